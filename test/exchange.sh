#!/bin/sh
set -eu
# Withdraws an issue as soon as an exchange has saved it. The 10,000 other journals keep the exchange
# running for long enough, but the answer is the same if it has ended.
awk 'BEGIN {
  print "journal JES\nv.1-6 (1990-1995) quarterly" > "history"
  print "library MAR\nstyle compact\nJES: v.1-2" > "mar"
  print "library QUAY\nstyle compact\nJES: v.3 [moldy]" > "quay"
  print "QUAY to MAR JES: v.3" > "moves"
  print "MAR JES: v.3" > "out"
  for (j = 1; j <= 10000; j++) {
    print "journal J" j "\nv.1-50 (1971-2020) monthly" > "others"
    print "J" j ": v.1-50" > "mar"
    print "MAR to QUAY J" j ": v.1-10" > "moves"
  }
}'

"$PROGRAM" apply --history history --history others --transfers moves mar quay > report &
exchange=$!
while kill -0 "$exchange" 2> /dev/null && ! grep -q moldy mar; do sleep 0.01; done
"$PROGRAM" apply --history history --withdrawals out mar > withdrawn
wait "$exchange"

grep -qx '+ v.1-2' withdrawn
grep -qx 'JES: v.1-2' mar
grep -qx 'JES: none' quay
grep -qxF '+ v.1-2,v.3 [moldy]' report
test "$(grep -c ': v.11-50$' mar)" = 10000
test "$(grep -c ': v.1-10$' quay)" = 10000
