#!/bin/sh
set -eu
# Runs the built program, $PROGRAM, on a copy of README.md's examples.
cp "$(dirname "$0")"/../examples/*.txt .

"$PROGRAM" expand --history history.txt marlow.txt > rows
grep lacking rows > gaps
printf 'MAR\tJES\tv.7:no.3 (1996)\tlacking\n' | diff - gaps
