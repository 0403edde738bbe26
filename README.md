# holdings

A library says which issues of a journal it owns in a short statement, such as "volumes 1 to 12,
lacking issue 3 of volume 7". `holdings` is a command that keeps such statements up to date. You give
it the libraries' files, each journal's publishing history, and lists of the issues that have
arrived, been withdrawn or gone to another library. It rewrites each affected statement in that
library's own style, and keeps the catalogers' notes on the issues that they were written for.

## An example
These files are in the folder examples. Each library has a file of statements. This is marlow.txt:

    library MAR Marlow College
    style prose, lacking

    JES: volumes 1 to 12, lacking issue 3 of volume 7
    TIDE: volumes 1 to 20 [map room]

Another library writes in a shorter style, in quay.txt. The words in square brackets are notes.

    library QUAY Quayside Public Library
    style compact, years

    # Shelf check, spring 2008.
    JES: v.1-6 (1990-1995) [annex],v.8 (1997) [water damaged]

The file history.txt says what each journal published:

    journal JES Journal of Estuary Studies
      v.1-6 (1990-1995) quarterly, dated spring summer fall winter
      v.7-12 (1996-2001) monthly, combining 7/8, dated Jan.-Dec.
      v.4:no.3, v.5:no.4 unpublished
      v.10:no.12/v.11:no.1 combined
      n.s. v.1-4 (2002-2005) bimonthly
      n.s. v.5 unpublished
      n.s. v.6/7 (2007) bimonthly
      n.s. v.8 (2008) 3 issues so far

    journal TIDE Tide Tables Annual
      v.1-30 (1980-2009) annual

The issues that have come in are listed in arrivals.txt:

    MAR JES: v.7:no.3
    MAR JES: n.s. v.1-6/7
    QUAY JES: v.7 [annex]
    QUAY JES: Mar. 1998

Those that have been taken off the shelves are listed in withdrawals.txt:

    MAR TIDE: v.5
    QUAY JES: v.8:no.7/8

From the top of this project, build the program and run it on those files:

    stet build -o tmp/holdings
    cd examples
    ../tmp/holdings apply --dry-run --history history.txt \
      --arrivals arrivals.txt --withdrawals withdrawals.txt marlow.txt quay.txt

It prints each statement that changes, with `-` before the old one and `+` before the new:

    MAR JES
    - volumes 1 to 12, lacking issue 3 of volume 7
    + volumes 1 to 12; new series, volumes 1 to 6/7
    MAR TIDE
    - volumes 1 to 20 [map room]
    + volumes 1 to 20 [map room], lacking volume 5
    QUAY JES
    - v.1-6 (1990-1995) [annex],v.8 (1997) [water damaged]
    + v.1-7 (1990-1996) [annex],v.8:no.1-6 (1997) [water damaged],v.8:no.9-12 (1997) [water damaged],v.9:no.3 (1998)

Without `--dry-run`, it also saves the new statements in the libraries' files. You can repeat any of
the other options, to give several histories or lists.

**Don't edit a library's file while a run is saving it.** Your edit could be lost with no warning,
and no backups are kept.

## Everyday use
All the files are plain UTF-8 text, and not MARC. Their lines end in LF or CR LF. Blank lines and
lines that begin with `#` are skipped.

### Receiving and withdrawing issues
Each line of a list has a library, a journal, a colon, and issues that are written as in a statement.
Arrivals may have notes. `apply` needs at least one list, of any kind.

### Handing issues to another library
Each line of a list of transfers has the giver, `to`, the receiver, a journal, and issues that are
written as in a withdrawal. This is transfers.txt:

    MAR to QUAY TIDE: v.16-20

You can give such a list with or without the others:

    ../tmp/holdings apply --dry-run --history history.txt \
      --transfers transfers.txt marlow.txt quay.txt

That prints both libraries' changes:

    MAR TIDE
    - volumes 1 to 20 [map room]
    + volumes 1 to 15 [map room]
    QUAY TIDE
    + v.16-20 (1995-1999) [map room]

Each of those issues that the giver holds is withdrawn there, and arrives at the receiver with the
notes that it had. A receiver that already holds it keeps its own notes, with a warning. An issue
that the giver doesn't hold gets a warning, and doesn't arrive.

### Checking what a statement means
To see how a library's statements are understood, run `holdings expand --history HISTORY FILE`. It
prints a row for each issue, with the library, the journal, the issue, `held` or `lacking`, and any
notes. There are tabs between them.

### How a run ends
Warnings and mistakes go to standard error, and the exit code says whether files may have changed.

| Exit code | Meaning |
|-|-|
| 0 | Done, perhaps with warnings on standard error. |
| 1 | The input has mistakes, which are listed. No file was changed. |
| 2 | The command line is wrong, or a file can't be read. No file was changed. |
| 3 | A file couldn't be saved. Others may have been, and the same command can be run again to finish. |
| 101 | The report couldn't be printed, or the program has a bug. Files may have been saved. |

## Writing a library's file
The file begins with a `library` line, which gives the code that the lists use, and a `style` line.
Each line after those has a journal's key, a colon and the whole of that journal's statement.

### Styles
The style is `compact`, `abbreviated` or `prose`, and may add any of `lacking`, `years` and `dates`.

| Style | Writes |
|-|-|
| `compact` | `v.1-v.7:no.2,v.7:no.4-v.12` |
| `compact, lacking, years` | `v.1-12 (1990-2001), lacking v.7:no.3 (1996)` |
| `abbreviated, lacking` | `vols. 1-12, lacking vol. 7 no. 3` |
| `prose, lacking` | `volumes 1 to 12, lacking issue 3 of volume 7` |
| `compact, dates` | `v.1-v.7:no.3 (1990-1996:Mar.),v.7:no.5-7/8 (1996:May-1996:July/Aug.)` |
| `abbreviated, dates` | `vol. 7 no. 3 (Mar. 1996)` |
| `prose, dates` | `issue 3 of volume 7 (March 1996)` |

`dates` includes `years`. An end that's written as a dated issue shows its date, or its first and
last if it has several. A whole volume or an undated issue shows its years. `expand` and warnings
show a dated issue's compact date, whatever the style.

### Statements
Any style is understood in any file, however long the gaps that it lists. A statement keeps its
wording until its issues change.

| A statement may have | Meaning |
|-|-|
| `v.1-3, 5, v.7:no.1-2, 4` | A bare number takes the last caption: here volume 5, and issue 4. |
| `v.7:no.7/8`, `v.10:no.12/v.11:no.1` | A combined issue. Either of its numbers also names all of it. |
| `n.s. v.1-2, v.6/7` | A series (`n.s.`, `ser.3`) applies until another is named. A statement starts in the original one, `o.s.` |
| `v.1-6 (1990-1995)`, `v.1 (1990)-v.6` | Years, which have to agree with the history. |
| `v.1:no.1 (1990:spring)-v.7:no.2 (Feb. 1996)` | Dates, each of which has to belong to the issue or unpublished number at its end. For a whole volume, that's its first or last published issue. |
| `Mar. 1996-June 1997`, `v.1-12, lacking fall 1993` | The issue or unpublished number that has each date, as if its number had been written. |
| `v.1-6 [annex], v.2:no.1 [torn]` | A note is on each issue of the range before it. Ranges may overlap, so v.2:no.1 has both. |
| `v.1-6, lacking v.2, v.3:no.1; v.9` | What's lacking runs to the next semicolon. |
| `none` | No issues. |

**A note's words never change which issues are held.** `v.7-12 [lacks v.9]` holds v.9. Missing issues
go after `lacking`, as in `v.7-12, lacking v.9`.

### Dates
A date is `1996:Mar.` or `Mar. 1996`, and can't have a day. A double one is `1997:July/Aug.`,
`July/Aug. 1997`, `1999:Dec./2000:Jan.` or `Dec. 1999/Jan. 2000`, and one issue has to have both its
halves. A range within a year may be `1996:Mar.-June` or `Mar.-June 1996`. If both ends have their own
year, neither changes the other, in any mix of forms, as in `1996:July/Aug.-June 1997`. The names are
Jan., Feb., Mar., Apr., May, June, July, Aug., Sept., Oct., Nov., Dec., spring, summer, fall and
winter. Full names, `Sep.` and `autumn` are read too, and capitals and the full stop don't
matter.

A date that stands alone is looked for in every series. It doesn't change which one is in force, and
no bare number may follow it. It's a mistake if nothing has that date, or if more than one issue or
unpublished number could be meant.

## Writing a publishing history
Each journal begins with a `journal` line, which gives its key, as in history.txt above.

- List every volume, in order, with its years. A year may be split, as in `(1990/91-1995/96)`.
- With one volume a year, give the frequency: `annual`, `semiannual`, `quarterly`, `bimonthly` (6),
  `monthly`, `semimonthly` (24), `biweekly` (26) or `weekly` (52). Otherwise give the issues in each
  volume, as in `10 issues`. A line's volumes have to share its years evenly.
- `combining 7/8` applies to each volume on its line. `numbered from 25` says that the line's issue
  numbers start there, and run on from volume to volume.
- `dated` lists months or seasons for the line's numbers, unpublished ones too, and repeats as
  needed. `Sept.-June` lists each of those months, and `Jan./Feb.` gives one number two dates. A
  combined issue has the dates of all its numbers.
- The dates start in the line's first year, which goes up whenever a month or season isn't later
  than the one before. Winter ends a year, but begins it if the list begins with winter. A date
  outside its volume's years is a mistake.
- `combined` and `unpublished` lines come after the volumes that they're about. A volume number
  that was skipped needs only its `unpublished` line.
- An `unpublished` line may cover a combined issue, if one of its ranges has all of that issue's
  numbers. After `combining 7/8`, `v.9:no.5-12` may be unpublished, but not `v.9:no.8-12`. A
  statement may still say `lacking v.9:no.7/8`, which is dropped when it's revised.
- If you list only part of the current volume, mark it `so far`. It's then never written as a whole
  volume, so no statement comes to claim its later issues.
- A journal may have up to a million volumes, and a million issue numbers in all.

## Rarer cases
### Which gaps are listed as lacking
A gap's neighbors are the two unbroken runs of held issues that touch it. Each stops at the next
gap, change of notes or change of series. A `lacking` style lists a gap exactly when its neighbors
are in one series, have the same notes, and together hold at least as many issues as the gap has.
Any other gap breaks the range, as in `v.1-4,v.10, lacking v.2-3`. A combined issue counts once, and
an unpublished one doesn't count.

### Ranges after `lacking`
What a statement lists as lacking stays lacking, whatever range or note comes later. So
`v.1-12, lacking v.3; v.3-5 [annex]` doesn't hold v.3. After a `lacking`, a range with no note is
refused as listed twice if it overlaps earlier ranges. The exception is one that overlaps them only
in issues that two volumes share, and has an issue of its own, as in `v.1-10, lacking v.3; v.11-12`.

### An issue that two volumes share
A whole volume includes an issue that it shares, so withdrawing v.11 can take v.10's last number.
If any issue of either volume is still held after the run, that line gets a warning:

    withdrawals.txt:3: warning: shared with a volume that's kept: v.10:no.12/v.11:no.1 (1999:Dec./2000:Jan.)

To keep that issue, withdraw `v.11:no.2-12` instead.

### A date after its own volume
**`vol. 7, Mar. 1996` is a mistake,** since it could mean one issue or all of volume 7. Write
`v.7:no.3` or `Mar. 1996` for the issue. The rule is that a range which ends with a whole volume and
has no note can't be followed, after just a comma, by a range that begins with a date standing alone
for one of that volume's issues or unpublished numbers. It applies to statements and every list,
after `lacking` too, and whether or not the second range has a note.

The rule goes no further. With a semicolon, a note or `lacking` between them, they're two ranges, and
the first takes in its whole volume. The same goes for a date in another volume (`v.7, Mar. 1997` or
`v.7-8, Mar. 1996`), so a mistyped year or a missing `n.s.` isn't caught. Nor is `Mar. 1996, v.7`.

### A statement that runs onto a second line
A statement has to be on one line. For each one that a change names, `apply` looks at the next line
that isn't blank or a comment. That line is a mistake if its key, the part before its colon, has no
history and begins with `[`, or with `v.` or `vol.` and then a digit, in capitals or not. So a
second line of `v.5:no.1-v.6` is refused. This can't catch them all: one that begins another way,
such as `,v.5:no.1`, `n.s.v.5:no.1` or `1996:Mar.`, is passed over as another journal's, and only
the first line is revised. `expand` reports every key that has no history.

### Mistakes in transfers
Whatever is a mistake in a withdrawal is one in a transfer, for both its libraries, and so is a
transfer from a library to itself. No other line of any list may name one of a transfer's issues for
either library, held or not, unless it's a transfer with the same giver and receiver. So adding
`MAR TIDE: v.20` to the withdrawals of the same run gives:

    transfers.txt:1: v.20:no.1 (1999) is also named for MAR, at withdrawals.txt:3

### Transfers that are cut short or run at once
Receivers' files are saved before givers'. So **a run that's cut short can leave issues in both
statements.** Run the same command again to finish it. A library that both gives and receives is
saved twice, first with all its changes but what it gives. The second save only takes those issues
out, so it doesn't put back one that you've removed in between.

Runs with transfers wait for each other, by locking the libraries' files and the histories. A history
is never changed, and isn't locked if you may not write it. See Limits for what that leaves open.

## Limits
Of files and statements:
- A hand edit that's saved at the instant when a run saves the same file is lost, with no warning.
- Saving replaces a file, so another hard link to it keeps the old statements, with no warning.
- If a history wrongly has an issue as `unpublished`, revising a statement drops that gap with no
  warning, and the issue counts as held once the history is corrected. Leaving `n.s.` off such a line
  is one way to do that.
- A note is only on the range just before it. In `v.7:no.1,3,5 [torn]`, only no.5 is torn.
- Scattered holdings in thousands of volumes are slow. Revising a statement of every fifth volume in
  15,000 takes about a second for each library, and a random half of 100,000 takes over a minute.

Of transfers:
- Until a run that was cut short is run again, the giver can hand the same issue to a second library,
  with no warning.
- Two runs at once can double or lose an issue that they both move, unless they share a history that
  they may write. Saving a library's file ends its lock, so only a history's lasts for a whole run.
- If the giver adds a note to an issue while it's being handed over, the run exits with 3, and running
  it again loses that note. If the giver withdraws the issue just then, the receiver still gets it.
- A giver's file that can't be written is noticed only after the receiver's is saved. The run exits
  with 3, and both hold the issues until it's run again with a file that can be written.
- Notes on a statement's second line aren't handed over, if that line passes for another journal's.

## What's proved, and what isn't
A rule that's proved has been shown to hold for every possible input, while one that's tested has
only been tried on many examples. It's proved that you end up with the issues that you had, plus
arrivals, minus withdrawals, and that each note stays on its own issues. It's also proved that an
issue which was never published is never a gap, and that an issue which you hand over reaches the
other library's file before it leaves yours.

Those proofs take it for granted that the program has understood what you typed, and that's only
tested, so use `expand` if you're in doubt. The wording of a new statement isn't proved either.
Instead, every run reads it back, and stops unless it means the right issues and notes. Messages,
and what happens in a crash or when two runs overlap, are only tested.

### The details
The proofs begin once a text has been read into lines and ranges, and take that reading as right.
They also assume that the run has gathered the lines of all your lists, which is only tested.

**Proved,** of a journal's numbering:
- A number that's recorded as unpublished is in no issue, and numbers that are recorded as combined
  are either in one issue together or all unpublished. No later line undoes either, and no number is
  in two issues. Recording a range as unpublished takes no number outside it.
- A range names exactly the published issues that have a number from one end to the other, and each
  of them once.
- The ends that are chosen for a range name exactly its issues. Neither is an unpublished number or
  volume, or the whole of a volume that's marked `so far`.
- A journal is divided into exactly its series, and every issue is in one.
- No journal has more than a million volumes or issue numbers.

**Proved,** of dates, once the history's lists have given each number its own:
- A date that's accepted alone names exactly the published issues that have it, and at most one. An
  issue that's to be held or withdrawn by itself is always found by a date that no other issue has.
- A date that's read as following a whole volume after just a comma is refused if a published issue
  of that volume has it. Noticing that it follows one is only tested.
- A date that's accepted in parentheses for a published issue is one that its numbers have. For a
  whole volume, it's one of its first or last published issue.
- A date that's chosen to be written for a range's end is one that the issue at that end has.
- Dating a number changes no issue, and a range that has no dates in it names the same issues
  whatever dates the history has.

**Proved,** of statements and changes:
- A statement expands to exactly the issues that it lists and doesn't lack, each with the notes of
  the ranges that it's in.
- Each change goes to its own library's statement for its own journal. None is dropped, and a
  statement or a change that can't be read is never taken for an empty one.
- The revised issues are the old ones plus arrivals minus withdrawals. An issue that stays keeps
  exactly its notes, a new one has those of all its arrivals, and making the same changes to the
  revised issues does nothing more.
- Compressing a series gives ranges of exactly its held issues, with their notes, and no two of them
  could be joined.
- In the ranges that are passed on to be worded, neighboring issues of a series with the same notes
  share a range, whatever was unpublished between them. Each gap has a published issue in it, and
  none that's held.
- When gaps are listed as `lacking`, one within a series is listed exactly when its two neighbors
  have the same notes and together hold at least as many issues as it has. Listing gaps changes
  neither which issues are held nor their notes.

**Proved,** of transfers, if nothing else changes the libraries' files during the run:
- An issue that a transfer names isn't in the giver's revised statement. It's in the receiver's if
  either library held it, and not otherwise. It keeps the receiver's notes if it was there already,
  and otherwise has exactly the giver's.
- An issue that's new to a library, and isn't among its arrivals, was held by a library that
  transferred it there.
- A transfer from a library to itself is refused. So is one whose issues another line names for
  either library, unless that line is a transfer with the same giver and receiver.

**Proved,** of files:
- A statement is replaced only if its issues change. Every other byte of the file stays, and a new
  journal's line goes at the end.
- A file is read again when it's to be saved, and the changes are made to what it holds then.
- A run that succeeds has saved the file of every library that has a change, unless it's a dry run.
- No transferred issue leaves a giver's file until every receiver's is saved with what it gets.
- If a second save finds that the file has changed since the first, it only withdraws issues.
- A file is never saved with a change to a statement whose next line has a key that has no history
  and looks like a continuation.
- A dry run saves nothing. Any other run saves nothing until its check of the changes has passed.

If a library both gives and receives in one run, its file is saved twice. Unless it's edited in
between, the second save starts over from a copy of the original file. The rules about transfers and
files assume that this copy is right, which is only tested.

**Checked on every run:** the wording isn't proved, so each revised statement is read back before
it's printed or saved, and the program stops unless it gives the same issues and notes. The proof
that a saved statement names the old issues plus arrivals minus withdrawals, with their notes, rests
on that check, as do those about the two statements in a transfer. src/terms/revision.stet and
src/terms/transfers.stet have the whole rules.

**Only tested:**
- Reading: the grammar of statements; dividing files and lists into libraries, journals, arrivals,
  withdrawals and transfers; and turning a history's lines into volumes, years, dates and
  exceptions.
- That a whole statement means the same by dates as by numbers; which end a date in parentheses is
  for; the dates of unpublished numbers; and that dating more lines never gives a date that stands
  alone another meaning.
- That a wrong year is refused, and that a key which only looks like a journal's is noticed. The
  proofs take a statement to be a journal's only if its key is spelled exactly the same.
- Which keys look like a continuation, and which ranges count as listed twice.
- Writing: that a statement is in its own library's style, with its gaps listed if that asks for it;
  its words, years and dates; that a whole volume is written as one; and that the saved file divides
  into the same lines when it's next read.
- That valid input is accepted, that doubtful input is refused, and that the program doesn't panic.
- Warnings, the printed report, exit codes and the rows of `expand`.
- That the check before saving covers every file, so that a mistake anywhere changes none.
- That a file which is saved twice ends up as a dry run shows it.
- Surviving crashes, simultaneous runs and an edit to a file during a run. What an editor saves just
  as the new file is being written is lost.

Whole runs are compared with a separate model, in src/model, on generated catalogs. Those have
several libraries and journals, every style, overlapping changes, transfers, issues with several
notes, shared issues, suspensions, double and skipped volumes, continuous numbering, `so far`, months
and seasons. Revising 10,000 journals of 50 years each takes about a second and 275 MB, or 80 MB more
if they're all dated. Exchanging parts of them all with another library takes about 2.5 s and 340 MB.
