# Reviews

## 2027-01-08, at 352d4df
One bug was found, which needs two runs at once. None was found in a run by itself.

### Bug: an exchange silently undoes a withdrawal that's made while it runs
MAR gets v.3 from QUAY, in a run that also has MAR give something. As soon as MAR's file shows v.3,
a second run withdraws it. Both runs use the same writable history. The 10,000 other journals only
make the first run slow enough to catch. Run this in an empty folder, with `$PROGRAM` as the tool:

    awk 'BEGIN {
      print "journal JES\nv.1-6 (1990-1995) quarterly" > "history"
      print "library MAR\nstyle compact\nJES: v.1-2" > "mar"
      print "library QUAY\nstyle compact\nJES: v.3 [moldy]" > "quay"
      print "QUAY to MAR JES: v.3" > "moves"
      print "MAR JES: v.3" > "out"
      for (j = 1; j <= 10000; j++) {
        print "journal J" j "\nv.1-50 (1971-2020) monthly" > "others"
        print "J" j ": v.1-50" > "mar"
        print "MAR to QUAY J" j ": v.1-10" > "moves"
      }
    }'
    "$PROGRAM" apply --history history --history others --transfers moves mar quay > report &
    until grep -q moldy mar; do sleep 0.01; done
    "$PROGRAM" apply --history history --withdrawals out mar
    wait
    grep JES: mar

**The right answer** is `JES: v.1-2`. The withdrawal found v.3 held and saved its removal, and by
NOTES.md's rule 6 a second run at the same time never loses a change. Had the withdrawal come first,
it would have warned `not held` and reported nothing. NOTES.md's second open question doesn't excuse
this, since the runs share a history.

**What the program did:** the withdrawal printed `- v.1-2,v.3 [moldy]` and `+ v.1-2`. Both runs
exited with 0 and no warning, but MAR's file ended as `JES: v.1-2,v.3 [moldy]`, in 10 tries of 10.
Deleting v.3 by hand at that moment is undone too.

### For the owner to decide
README.md or NOTES.md allows each of these. Each was tried, and could hurt a user.
1. **"Run again to finish" can lose a note.** Above, in place of the withdrawal, add `[p.9 cut out]`
   to QUAY's v.3. The run exits with 3 and that advice. Running it again leaves the note in neither
   file, with only the `already held` warning that every other line gets too. If QUAY withdraws v.3
   just then, MAR still gets it.
2. **A giver's file that can't be written is noticed only after the receiver's is saved.** With a
   read-only giver (on the simulated disk) or a pipe, the run exits with 3 and both libraries hold
   the issues. Running again doesn't help until the file can be written.
3. **A killed run lets one copy go to two libraries** (open question 1). After a kill between the
   saves, `QUAY to WEIR JES: v.3` left v.3 with both MAR and WEIR, with no warning.
4. **So do two runs with their own copies of the history** (open question 2). Above, with
   `MAR to WEIR JES: v.3` as the second run, both exit with 0 and MAR and WEIR both hold v.3.
5. **A transfer misses the notes on a wrapped line.** If MAR has `JES: v.1-6` and then the line
   `,v.2:no.1 [torn]`, `MAR to QUAY JES: v.2` gives QUAY a plain `v.2`, and leaves that line with
   MAR. There's no warning.
6. **Another hard link to a library's file keeps the old statements,** with no warning.

### Tried, with nothing wrong
- About 60,000 generated runs against a new model, with three libraries, all three kinds of list,
  every style, dates, odd notes, CR LF, and shared, unpublished and double numbers. It checked issues,
  notes, clashes, transfers' `not held` and `already held` warnings, dry runs and repeats.
- 100 rounds of eight exchanges at once on one history, and a large exchange that was killed at six
  moments and run again.
- Symbolic links, piped lists, a file or list given twice, mistyped keys, bad transfer lines and a
  full output device. With more files than `ulimit -n`, a transfer exits with 2 and changes nothing.
- 60,000 transfers among 300 libraries (4.5 s), and a million issues shared among 50 (11 s).
