#!/bin/sh
set -eu
# Runs the built program, $PROGRAM, on a copy of README.md's examples.
cp "$(dirname "$0")"/../examples/*.txt .

"$PROGRAM" expand --history history.txt marlow.txt > rows
grep lacking rows > gaps
printf 'MAR\tJES\tv.7:no.3 (1996:Mar.)\tlacking\n' | diff - gaps

"$PROGRAM" apply --dry-run --history history.txt --transfers transfers.txt marlow.txt quay.txt > out
diff - out <<'END'
MAR TIDE
- volumes 1 to 20 [map room]
+ volumes 1 to 15 [map room]
QUAY TIDE
+ v.16-20 (1995-1999) [map room]
END

cat > expected <<'END'
MAR JES
- volumes 1 to 12, lacking issue 3 of volume 7
+ volumes 1 to 12; new series, volumes 1 to 6/7
MAR TIDE
- volumes 1 to 20 [map room]
+ volumes 1 to 20 [map room], lacking volume 5
QUAY JES
- v.1-6 (1990-1995) [annex],v.8 (1997) [water damaged]
+ v.1-7 (1990-1996) [annex],v.8:no.1-6 (1997) [water damaged],v.8:no.9-12 (1997) [water damaged],v.9:no.3 (1998)
END

apply() {
  "$PROGRAM" apply --history history.txt --arrivals arrivals.txt --withdrawals withdrawals.txt "$@"
}

apply --dry-run marlow.txt quay.txt > out
diff expected out

# A file that's named by a link is revised where it really is.
ln -s quay.txt link.txt
apply marlow.txt link.txt > out
diff expected out
test -L link.txt

# The changes were saved, so a second run finds nothing to revise.
apply marlow.txt quay.txt > out 2> warnings
test ! -s out
test "$(grep -c ': warning: ' warnings)" = 6
