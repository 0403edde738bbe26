# Reviews
Each describes the program at the commit that it names. README.md's Limits has what still applies.

## 2027-01-08, at 352d4df
One bug was found, which needs two runs at once. None was found in a run by itself.

### Bug: an exchange silently undoes a withdrawal that's made while it runs
MAR gets v.3 from QUAY, in a run that also has MAR give something. As soon as MAR's file shows v.3,
a second run withdraws it. Both runs use the same writable history. The 10,000 other journals only
make the first run slow enough to catch. Run this in an empty folder, with `$PROGRAM` as the tool:

    awk 'BEGIN {
      print "journal JES\nv.1-6 (1990-1995) quarterly" > "history"
      print "library MAR\nstyle compact\nJES: v.1-2" > "mar"
      print "library QUAY\nstyle compact\nJES: v.3 [moldy]" > "quay"
      print "QUAY to MAR JES: v.3" > "moves"
      print "MAR JES: v.3" > "out"
      for (j = 1; j <= 10000; j++) {
        print "journal J" j "\nv.1-50 (1971-2020) monthly" > "others"
        print "J" j ": v.1-50" > "mar"
        print "MAR to QUAY J" j ": v.1-10" > "moves"
      }
    }'
    "$PROGRAM" apply --history history --history others --transfers moves mar quay > report &
    until grep -q moldy mar; do sleep 0.01; done
    "$PROGRAM" apply --history history --withdrawals out mar
    wait
    grep JES: mar

**The right answer** is `JES: v.1-2`. The withdrawal found v.3 held and saved its removal, and by
NOTES.md's rule 6 a second run at the same time never loses a change. Had the withdrawal come first,
it would have warned `not held` and reported nothing. NOTES.md's second open question doesn't excuse
this, since the runs share a history.

**What the program did:** the withdrawal printed `- v.1-2,v.3 [moldy]` and `+ v.1-2`. Both runs
exited with 0 and no warning, but MAR's file ended as `JES: v.1-2,v.3 [moldy]`, in 10 tries of 10.
Deleting v.3 by hand at that moment is undone too.

### For the owner to decide
README.md or NOTES.md allows each of these. Each was tried, and could hurt a user.
1. **"Run again to finish" can lose a note.** Above, in place of the withdrawal, add `[p.9 cut out]`
   to QUAY's v.3. The run exits with 3 and that advice. Running it again leaves the note in neither
   file, with only the `already held` warning that every other line gets too. If QUAY withdraws v.3
   just then, MAR still gets it.
2. **A giver's file that can't be written is noticed only after the receiver's is saved.** With a
   read-only giver (on the simulated disk) or a pipe, the run exits with 3 and both libraries hold
   the issues. Running again doesn't help until the file can be written.
3. **A killed run lets one copy go to two libraries** (open question 1). After a kill between the
   saves, `QUAY to WEIR JES: v.3` left v.3 with both MAR and WEIR, with no warning.
4. **So do two runs with their own copies of the history** (open question 2). Above, with
   `MAR to WEIR JES: v.3` as the second run, both exit with 0 and MAR and WEIR both hold v.3.
5. **A transfer misses the notes on a wrapped line.** If MAR has `JES: v.1-6` and then the line
   `,v.2:no.1 [torn]`, `MAR to QUAY JES: v.2` gives QUAY a plain `v.2`, and leaves that line with
   MAR. There's no warning.
6. **Another hard link to a library's file keeps the old statements,** with no warning.

### Tried, with nothing wrong
- About 60,000 generated runs against a new model, with three libraries, all three kinds of list,
  every style, dates, odd notes, CR LF, and shared, unpublished and double numbers. It checked issues,
  notes, clashes, transfers' `not held` and `already held` warnings, dry runs and repeats.
- 100 rounds of eight exchanges at once on one history, and a large exchange that was killed at six
  moments and run again.
- Symbolic links, piped lists, a file or list given twice, mistyped keys, bad transfer lines and a
  full output device. With more files than `ulimit -n`, a transfer exits with 2 and changes nothing.
- 60,000 transfers among 300 libraries (4.5 s), and a million issues shared among 50 (11 s).

## 2027-01-08, again, at 4914c41
The code is the same, so the bug above stands. This review looked at the reading of histories,
statements and keys, at `expand`, and at other shapes of large input. It found three lesser bugs.
None of them loses data, but the first item for the owner can.

### Bug 1: one arrival for each member takes minutes if a series has thousands of volumes
A numbered series of books can have 15,000 volumes, and README.md allows a million. Here 100
libraries each hold every fifth one, and receive the newest:

    printf 'journal B\nv.1-15000 (1975-2024) 1 issue\n' > history
    for n in $(seq 100); do
      printf 'library L%s\nstyle compact\nB: v.%s\n' $n "$(seq -s ,v. 1 5 15000)" > lib$n
      echo "L$n B: v.15000"
    done > in
    time "$PROGRAM" apply --history history --arrivals in lib* > report

**It should take seconds:** the same holdings take 1.7 s as 15,000 issues in 50 volumes.
**It took 110 s,** against 1.3 s for a tenth of the volumes. A run for one library that held a
random half of 100,000 volumes was stopped after 70 s.

### Bug 2: a sound range that begins with a double date is refused
The history here and below is `v.7-12 (1996-2001) monthly, combining 7/8, dated Jan.-Dec.`
Receive `MAR JES: 1996:July/Aug.-June 1997`.

**The right answer** is `v.7:no.7/8-v.8:no.6`, by NOTES.md's rule 11. Both ends are written as
README.md allows, and `1996:July-June 1997` and `July/Aug. 1996-1997:June` both give that answer.
**The program** exits with 1, about a date that nobody wrote:
`the history has no issue dated 1996:July/1997:Aug.` It refuses the same dates in parentheses too.

### Bug 3: an unseen control character in a key gives the journal a second statement
Make MAR's file with `printf 'library MAR\nstyle compact\nJES\037: v.7-9\n'`, and receive
`MAR JES: v.10`.

**The right answer** is a refusal, as for a zero-width space. NOTES.md says that a journal can't be
added beside a key that differs only "in characters that can't be seen".
**The program** exits with 0 and no warning, and adds `JES: v.10` below the old statement.
It does the same for U+0000, U+001A and U+007F.

### For the owner to decide
Each follows README.md's or NOTES.md's rules. Each was tried, and could hurt a user.
1. **`vol. 7, Mar. 1996` names all of volume 7,** though `vol. 7, no. 3` names just the March issue.
   Withdrawing it from `v.7-9, v.7:no.5 [torn]` leaves `v.8-9`, so ten other issues and a note go
   with no warning. Receiving it claims the whole volume. It's read as two ranges that overlap.
2. **A message's advice can turn a gap into a note.** `v.7-12 (lacks v.9)` is refused with "a note
   goes in square brackets". Once it's `v.7-12 [lacks v.9]`, v.9 counts as held. Its arrival is
   `already held`, and a transfer of v.8-10 gives the receiver `v.8-10 [lacks v.9]`.
3. **A slip in a history erases a real gap for good.** With a wrong `v.8:no.3 unpublished`, receiving
   v.10 turns `v.7-9, lacking v.8:no.3` into `v.7-10`, with no warning. Once the history is
   corrected, that issue is `held`. Leaving `n.s.` off a line below the new series is such a slip.
4. **In `v.7:no.1,3,5 [torn]`, only no.5 is torn.** Withdrawing it leaves the others with no note.

### Tried, with nothing wrong
- About 29,000 generated histories, with split years, several volumes a year, volumes of three
  years, years out of order, numbers from 0, double dates, and issues combined across volumes and
  lines. After an arrival in any style, every row of `expand` matched a new model, dates included.
- About 148,000 garbled histories and statements, some with huge numbers. None caused a panic.
- 50 rounds of 40 ordinary runs and a one-way transfer at once on one file, half of the ordinary
  runs through a symbolic link. No change was lost.
- Long and Latin-1 file names, UTF-16, two libraries in one file, closed standard streams, the
  program piped into itself, and a save that fails part way. Saving keeps a file's mode and
  extended attributes.
- 100,000 new journals (2 s), 500 dailies of 150 years (12 s), and a daily with a different note on
  every issue (1 s).
