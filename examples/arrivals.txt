MAR JES: v.7:no.3
MAR JES: n.s. v.1-6/7
QUAY JES: v.7 [annex]
QUAY JES: Mar. 1998
