journal JES Journal of Estuary Studies
  v.1-6 (1990-1995) quarterly, dated spring summer fall winter
  v.7-12 (1996-2001) monthly, combining 7/8, dated Jan.-Dec.
  v.4:no.3, v.5:no.4 unpublished
  v.10:no.12/v.11:no.1 combined
  n.s. v.1-4 (2002-2005) bimonthly
  n.s. v.5 unpublished
  n.s. v.6/7 (2007) bimonthly
  n.s. v.8 (2008) 3 issues so far

journal TIDE Tide Tables Annual
  v.1-30 (1980-2009) annual
