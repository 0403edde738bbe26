#!/bin/sh
set -eu
# Revises 10,000 monthlies of 50 years each, and withdraws every other issue of a daily's 150 years.
awk 'BEGIN {
  print "library BIG\nstyle compact, lacking" > "holdings"
  for (j = 1; j <= 10000; j++) {
    print "journal J" j "\nv.1-50 (1971-2020) monthly, combining 7/8" > "history"
    print "J" j ": v.1-20 [annex],v.21-49, lacking v.30:no.3" > "holdings"
    print "BIG J" j ": v.30:no.3, v.50" > "arrivals"
    print "BIG J" j ": v.1" > "withdrawals"
  }

  print "journal DAILY\nv.1-150 (1871-2020) 365 issues" > "history"
  print "DAILY: v.1-150" > "holdings"
  for (v = 1; v <= 150; v++)
    for (n = 2; n <= 365; n += 2) print "BIG DAILY: v." v ":no." n > "halves"
}'

"$PROGRAM" apply --history history --arrivals arrivals \
  --withdrawals withdrawals --withdrawals halves holdings > report
test "$(grep -c ': v.2-20 \[annex\],v.21-50$' holdings)" = 10000
test "$("$PROGRAM" expand --history history holdings | grep -c 'lacking$')" = 27300

"$PROGRAM" apply --history history --arrivals halves holdings > report
grep -qx 'DAILY: v.1-150' holdings

# Withdraws by date from a journal that has a million dated numbers.
awk 'BEGIN {
  print "journal LONG\nv.1-9000 (1000-9999) monthly, dated Jan.-Dec." > "history"
  for (s = 2; s <= 10; s++) print "ser." s " v.1-8000 (2000-9999) monthly, dated Jan.-Dec." > "history"
  print "ser.11 v.1-7000 (3000-9999) quarterly, dated spring summer fall winter" > "history"
  print "library BIG\nstyle compact, lacking, dates\nLONG: Jan. 1000-winter 9999" > "dated"
  for (y = 1000; y < 2000; y++) print "BIG LONG: May " y > "withdrawals"
}'

"$PROGRAM" apply --history history --withdrawals withdrawals dated > report
test "$("$PROGRAM" expand --history history dated | grep -c ':May).lacking$')" = 1000

# A slip in a count is refused, and doesn't fill the memory.
for line in 'v.1 (1990) 99999999999 issues' 'v.1-99999999999 (1990) 0 issues'; do
  printf 'journal DAILY\n%s\n' "$line" > history
  status=0
  "$PROGRAM" expand --history history holdings 2> errors || status=$?
  test "$status" = 1
  grep -q "^history:2: a journal can't have more than" errors
done
