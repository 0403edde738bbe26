# Notes

## Open questions
None.

## Rules that must always hold
1. My revised statement names exactly the issues that I had, plus arrivals, minus withdrawals,
   whether its gaps are listed or break its ranges.
2. A note stays on the issues that it was written for, however the gaps are written. It's never lost
   from an issue that I keep, and never spreads to another.
3. A number that's recorded as unpublished is in no issue, is never shown as a gap, and never breaks
   a range. Numbers that are recorded as combined are either in one issue together or all
   unpublished.
4. A revised statement is compact and in my library's style: neighboring issues of a series that
   have the same notes are in one range.
5. Whatever the changes don't affect stays in my file exactly as I wrote it.
6. A mistake in the input changes no file, and a crash or a second run at the same time never
   leaves my file half written or loses a change. I accept README.md's limit that a hand edit is
   lost if it's saved at the instant when a run saves the same file.
7. A run never puts back an issue that I removed after that run had saved it to my file. The same
   limit applies, if I remove it by hand at the instant of the run's next save.
8. A revised statement never lists as lacking a gap that has more issues than its two neighbors
   together. Those are the unbroken runs of held issues that touch it.
9. A run never succeeds with a change to a statement whose next line continues it, by README.md's
   rule, and such a run changes no file.
10. Whether I name an issue or a range's end by its number or by its date, in any form, I end up
    with the same issues and notes. The exception is a date that follows its own volume after just a
    comma. That's refused, so it never adds, removes or hands over the rest of the volume.
11. Every date that the program writes or accepts for an issue is one that the history gives that
    issue.
12. Adding valid dates to a history changes no statement's issues or notes. At most, a date that
    stands alone is refused once a second issue or number has it.
13. An issue that I hand over ends up in the receiver's statement and not in mine. If it's new
    there, it has exactly the notes that it had with me.
14. A transfer never gives a library an issue that the giver didn't hold.

## Other rules
Of arrivals and withdrawals:
- An issue that's both received and withdrawn in one run ends up not held, with a warning. To
  replace a damaged copy, withdraw it in one run and receive it in the next.
- Receiving an issue that's already held gives a warning, and so does withdrawing one that isn't.
- An arrival gets no notes from the range that it fills, and a withdrawn issue's notes go with it.
- A withdrawal can't have a note.
- The warning about a shared issue is given however the line names it. For that warning, a double
  volume such as `v.6/7` is one volume, and an issue that arrives in the same run counts as held.
- A change for a library whose file wasn't given is a mistake, and so are two files for one library.

Of transfers:
- In a library's report and warnings, transfers come after arrivals and withdrawals.
- A receiver has its statement read even if nothing arrives. It gets no warning about an issue that
  the giver doesn't hold.
- Two lines name the same issue even if it's only one that their volumes share. A line doesn't name
  what it lists as lacking.

Of statements:
- An open range such as `v.1-` is refused.
- To hold, receive or withdraw an issue that the history doesn't have is a mistake. A range may
  span or end on unpublished issues, even combined ones.
- A slash that the history doesn't have, as in `no.3/4` for two separate issues, is a mistake.
- Either number of a double volume names all of it.
- What's lacking has to be within the ranges before it, and can't have a note. A note elsewhere
  that's only on lacking issues is a mistake too.
- Parentheses hold only years and dates. Anything else is refused and not dropped.
- A message about a statement or a list that suggests square brackets for a note also says that
  missing issues go after "lacking". One about a history doesn't.
- A revised statement has one part for each series, with semicolons between them.
- `expand` lists from a statement's first held issue to its last, so it leaves out what's lacking
  before or after those.

Of dates:
- A date's year is written in full, since `June 15` could be a day.
- One date after a range or a whole volume is for both its ends, so `v.7 (1996:Jan.)` is a mistake
  for a monthly. An end may have two of its own, as in `v.7 (1996:Jan.-Dec.)-v.9`.
- A year before a colon is for both halves of a double date, unless the second has its own. So
  `1999:Dec./Jan.` has January 1999, even in `1999:Dec./Jan.-June 2000`. Any other half with no year
  may share a neighbor's, as in `Dec. 1999/Jan.-June 2000` or `1999:Mar.-Dec./2000:Jan.`
- A double date names the issue that has both its dates, even if another has one of them.
- A date that stands alone can't have a series' name before it. After it, `no.5` needs its volume.
- A date that an issue and an unpublished number both have is the issue's, if it's held, received or
  withdrawn by itself. As a range's end or after "lacking" it's a mistake.
- A combined issue that two volumes share is in both, even if it never came out. So none of its
  dates may follow either volume after just a comma.

Of histories:
- A number that's already unpublished can't be unpublished again, or combined.
- A double volume can't be written as `v.6/v.7`.
- A series may begin with skipped volumes, but can't have only those.
- Years or dates in parentheses on a `combined` or `unpublished` line have to agree with the lines
  above it. A line of volumes has only years there, and no date stands alone in a history.
- A line has one `dated` list, which may be longer than the line needs. A hyphen there lists only
  months, so `dated spring-winter` is refused.

Of files:
- `apply` doesn't read a statement that no change names, so that one needs no history.
- A journal that's wholly withdrawn keeps its line, as `none`.
- A journal can't be added to a file that has a key with no history which differs from the
  journal's only in case, in how an accent is typed or in characters that can't be seen. Those
  include every control character, but a tab or a form feed around a key is just spacing.
- Saving a file is refused if the user may not write it. A symbolic link leads to the new file.
- If an edit during a run gives a file a mistake or makes it another library's, it's left alone, and
  the run exits with 3.
- A transfer hands over what the giver held when the run read its file. If an edit then changes
  which of those issues it holds, or their notes, its file is left alone and the run exits with 3.
- If a file is changed between its two saves, each save has its own report and warnings.
