#!/bin/sh
set -eu
# Exchanges parts of 10,000 monthlies, and hands over every other issue of a daily's 150 years.
awk 'BEGIN {
  print "library BIG\nstyle compact, lacking" > "big"
  print "library SMALL\nstyle compact" > "small"
  for (j = 1; j <= 10000; j++) {
    print "journal J" j "\nv.1-50 (1971-2020) monthly, combining 7/8" > "history"
    print "J" j ": v.2-20 [annex],v.21-50" > "big"
    print "J" j ": v.1 [annex]" > "small"
    print "BIG to SMALL J" j ": v.11-30\nSMALL to BIG J" j ": v.1" > "exchanges"
  }

  print "journal DAILY\nv.1-150 (1871-2020) 365 issues" > "history"
  print "DAILY: v.1-150" > "big"
  for (v = 1; v <= 150; v++)
    for (n = 2; n <= 365; n += 2) print "BIG to SMALL DAILY: v." v ":no." n > "halves"
}'

"$PROGRAM" apply --history history --transfers exchanges --transfers halves big small > report
test "$(grep -c ': v.1-10 \[annex\],v.31-50$' big)" = 10000
test "$(grep -c ': v.11-20 \[annex\],v.21-30$' small)" = 10000
test "$("$PROGRAM" expand --history history small | grep -c 'DAILY.*held$')" = 27300

# Each of those lines clashes with a withdrawal of its own.
sed 's/ to SMALL//' halves > withdrawals
status=0
"$PROGRAM" apply --history history --transfers halves --withdrawals withdrawals big small \
  2> errors || status=$?
test "$status" = 1
test "$(grep -c '^halves:\([0-9]*\): .* is also named for BIG, at withdrawals:\1$' errors)" = 27300

# Hands over nearly all of a journal that has a million dated numbers.
awk 'BEGIN {
  print "journal LONG\nv.1-9000 (1000-9999) monthly, dated Jan.-Dec." > "history"
  for (s = 2; s <= 10; s++) print "ser." s " v.1-8000 (2000-9999) monthly, dated Jan.-Dec." > "history"
  print "ser.11 v.1-7000 (3000-9999) quarterly, dated spring summer fall winter" > "history"
  print "library BIG\nstyle compact, lacking, dates\nLONG: Jan. 1000-winter 9999" > "big"
  for (y = 1000; y < 2000; y++) print "BIG to SMALL LONG: June " y > "moves"
  print "BIG to SMALL LONG: v.1001-ser.11 v.7000" > "moves"
  print "library SMALL\nstyle compact" > "small"
}'

"$PROGRAM" apply --history history --transfers moves big small > report
test "$("$PROGRAM" expand --history history big | grep -c 'held$')" = 11000
test "$("$PROGRAM" expand --history history small | grep -c 'held$')" = 989000
