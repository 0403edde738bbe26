# holdings

Works received and withdrawn issues into libraries' statements of which journal volumes they own.
It expands each affected statement into issues, applies the changes, and compresses it again in
that library's style, splitting and joining ranges around the catalogers' notes.

## Running it

    stet build -o tmp/holdings
    cd examples
    ../tmp/holdings apply --dry-run --history history.txt \
      --arrivals arrivals.txt --withdrawals withdrawals.txt marlow.txt quay.txt

This prints each statement that changes, beginning with:

    MAR JES
    - volumes 1 to 12, lacking issue 3 of volume 7
    + volumes 1 to 12; new series, volumes 1 to 6/7
    MAR TIDE
    - volumes 1 to 20 [map room]
    + volumes 1 to 20 [map room], lacking volume 5

Without `--dry-run`, it also saves the libraries' files. The other options can be repeated.

To see how statements are understood, list their issues. Each row has a library, a journal, an
issue, `held` or `lacking`, and any notes, with tabs between them.

    ../tmp/holdings expand --history history.txt quay.txt

| Exit code | Meaning |
|-|-|
| 0 | Done, perhaps with warnings on standard error. |
| 1 | The input has mistakes, which are listed. No file was changed. |
| 2 | The command line is wrong, or a file can't be read. No file was changed. |
| 3 | A file couldn't be saved. Earlier ones were, and the same command can be run again to finish. |

## The files
All are UTF-8 text. Blank lines and lines that begin with `#` are skipped.

### A library's holdings

    library MAR Marlow College
    style prose, lacking

    JES: volumes 1 to 12, lacking issue 3 of volume 7
    TIDE: volumes 1 to 20 [map room]

The style is `compact`, `abbreviated` or `prose`, and may add `lacking`, `years` or both.

| Style | Writes |
|-|-|
| `compact` | `v.1-v.7:no.2,v.7:no.4-v.12` |
| `compact, lacking, years` | `v.1-12 (1990-2001), lacking v.7:no.3 (1996)` |
| `abbreviated, lacking` | `vols. 1-12, lacking vol. 7 no. 3` |
| `prose, lacking` | `volumes 1 to 12, lacking issue 3 of volume 7` |

A gap's neighbors are the two unbroken runs of held issues that touch it. Each stops at the next
gap, change of notes or change of series. A `lacking` style lists a gap exactly when its neighbors
are in one series, have the same notes, and together hold at least as many issues as the gap has.
Any other gap breaks the range, as in `v.1-4,v.10, lacking v.2-3`. A combined issue counts once, and
an unpublished one doesn't count.

Any style is understood in any file, however long the gaps that it lists. A statement keeps its
wording until its issues change.

| A statement may have | Meaning |
|-|-|
| `v.1-3, 5, v.7:no.1-2, 4` | A bare number takes the last caption: here volume 5, and issue 4. |
| `v.7:no.7/8`, `v.10:no.12/v.11:no.1` | A combined issue. Either of its numbers also names all of it. |
| `n.s. v.1-2, v.6/7` | A series (`n.s.`, `ser.3`) applies until another is named. A statement starts in the original one, `o.s.` |
| `v.1-6 (1990-1995)` | Years, which have to agree with the history. |
| `v.1-6 [annex], v.2:no.1 [torn]` | A note is on each issue of the range before it. Ranges may overlap, so v.2:no.1 has both. |
| `v.1-6, lacking v.2, v.3:no.1; v.9` | What's lacking runs to the next semicolon. |
| `none` | No issues. |

### Arrivals and withdrawals
Each line has a library, a journal, and issues written as in a statement. Arrivals may have notes.

    MAR JES: n.s. v.1-6/7
    QUAY JES: v.7 [annex]

### Publishing histories

    journal JES Journal of Estuary Studies
      v.1-6 (1990-1995) quarterly
      v.7-12 (1996-2001) monthly, combining 7/8
      v.4:no.3, v.5:no.4 unpublished
      v.10:no.12/v.11:no.1 combined
      n.s. v.1-4 (2002-2005) bimonthly
      n.s. v.5 unpublished
      n.s. v.6/7 (2007) bimonthly
      n.s. v.8 (2008) 3 issues so far

- List every volume, in order, with its years. A year may be split, as in `(1990/91-1995/96)`.
- With one volume a year, give the frequency: `annual`, `semiannual`, `quarterly`, `bimonthly` (6),
  `monthly`, `semimonthly` (24), `biweekly` (26) or `weekly` (52). Otherwise give the issues in each
  volume, as in `10 issues`.
- `combining 7/8` applies to each volume on its line. `numbered from 25` says that the line's issue
  numbers start there, and run on from volume to volume.
- `combined` and `unpublished` lines come after the volumes that they're about. A volume number
  that was skipped needs only its `unpublished` line.
- If you list only part of the current volume, mark it `so far`. It's then never written as a whole
  volume, so no statement comes to claim its later issues.

## What's proved, and what isn't
**Proved,** of issues and ranges once they've been read:
- Ranges expand to exactly the issues that they list and don't lack, each with the notes of the
  ranges that it's in.
- The revised issues are the old ones plus arrivals minus withdrawals. An issue that stays keeps
  exactly its notes, a new one has those that it arrived with, and repeating the changes does
  nothing more.
- Compressing a series gives ranges of exactly its held issues, with their notes, and no two of them
  could be joined.
- Within a series, a gap is listed as `lacking` exactly when its two neighbors have the same notes
  and together hold at least as many issues as it has. Listing gaps changes neither which issues are
  held nor their notes.

It's also proved that a dry run saves nothing, and that nothing is saved until the step that works
out every file's revision has succeeded.

**Checked on every run:** each revised statement is read back before it's printed or saved, and the
program stops unless it gives the same issues and notes.

**Only tested:** reading statements, lists and histories; matching cover numbers to issues, and so
that combined ones count once and unpublished ones are never gaps; dividing a journal into its
series; the wording of each style; giving each change to the right statement; leaving the rest of a
file alone; and surviving crashes and simultaneous runs. Whole revisions are compared with a
separate model on generated journals. Revising 10,000 journals of 50 years each takes about a second
and 260 MB.
