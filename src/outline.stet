// Expands ranges into issues, and compresses issues into ranges. An outline is a statement without
// its words.
import ./shelf { Notes, Shelf }

// The positions from start up to, but not including, end.
pub data Stretch { start: Size, end: Size }

pub fn Stretch.has(self, position: Int) -> Bool { @start <= position < @end }

pub fn Stretch.includes(self, other: Stretch) -> Bool {
  @start <= other.start and other.end <= @end
}

pub fn Stretch.length(self) -> Int { @end - @start }

pub data Run { issues: Stretch, notes: Notes }

// Runs may overlap, as when a cataloger writes one for a location and another for some damage.
pub data Outline { runs: List<Run> = [], lacking: List<Stretch> = [] }

pub spec fn covers(runs: [Run], issue: Int) -> Bool {
  any run in runs { run.issues.has(issue) }
}

pub spec fn gives_note(runs: [Run], issue: Int, note: Text) -> Bool {
  any run in runs { run.issues.has(issue) and run.notes.has(note) }
}

pub spec fn has_note(entry: Notes?, note: Text) -> Bool { entry is some(notes) and notes.has(note) }

pub spec fn Outline.holds(self, issue: Int) -> Bool {
  covers(@runs, issue) and not (any gap in @lacking { gap.has(issue) })
}

pub fn Outline.expand(self, issue_count: Size) -> Shelf {
  claim result.size == issue_count
  claim every issue in 0..issue_count { (result[issue] is not none) == @holds(issue) }

  // An issue has the notes of all the runs that it's in, and no others.
  claim every issue in 0..issue_count {
    every note: Text {
      has_note(result[issue], note) == (@holds(issue) and gives_note(@runs, issue, note))
    }
  }

  var held = expand_runs(@runs, issue_count)
  remove_gaps(edit held, @lacking)
  held
}

fn expand_runs(runs: [Run], issue_count: Size) -> Shelf {
  claim result.size == issue_count and is_expansion(result, runs)

  var held: Shelf = List.filled(issue_count, none)
  for run in runs { put_on_shelf(edit held, run) }

  held
}

pub spec fn is_expansion(held: Shelf, runs: [Run]) -> Bool {
  every issue in 0..held.size {
    (held[issue] is not none) == covers(runs, issue)
      and every note: Text { has_note(held[issue], note) == gives_note(runs, issue, note) }
  }
}

fn put_on_shelf(edit held: Shelf, run: Run) {
  claim has_gained(held, old held, run)

  for issue in run.issues.start..run.issues.end {
    if edit held[issue] is some(notes) { notes.add_all(run.notes) } else { held[issue] = run.notes }
  }
}

// The only change is that the run's issues are now held, with its notes added.
spec fn has_gained(now: Shelf, before: Shelf, run: Run) -> Bool {
  now.size == before.size and every issue in 0..now.size {
    if run.issues.has(issue) {
      now[issue] is not none and every note: Text {
        has_note(now[issue], note) == (has_note(before[issue], note) or run.notes.has(note))
      }
    } else {
      identical(now[issue], before[issue])
    }
  }
}

fn remove_gaps(edit held: Shelf, gaps: [Stretch]) {
  claim has_lost(held, old held, gaps)

  for gap in gaps { held[gap.start..gap.end].fill(none) }
}

spec fn has_lost(now: Shelf, before: Shelf, gaps: [Stretch]) -> Bool {
  now.size == before.size and every issue in 0..now.size {
    if any gap in gaps { gap.has(issue) } {
      now[issue] is none
    } else {
      identical(now[issue], before[issue])
    }
  }
}

// Returns the outline that's written for one part of the shelf.
pub fn summarize(held: Shelf, part: Stretch, lists_lacking: Bool) -> Outline {
  require part.start <= part.end <= held.size

  // Neighboring issues that have the same notes are in one run.
  claim every issue in part.start + 1..part.end {
    if held[issue] is not none and held[issue] == held[issue - 1] { joins(result.runs, issue) }
  }

  // A gap is never empty, and has no issue that's held.
  claim every gap in result.lacking {
    part.start <= gap.start < gap.end <= part.end
      and every issue in gap.start..gap.end { held[issue] is none }
  }

  claim every gap: Stretch {
    result.lacking.has(gap) == (lists_lacking and is_short_gap(gap, compress(held, part)))
  }

  runs = compress(held, part)
  prove every later in 0..runs.size {
    every earlier in 0..later { is_apart(runs[earlier], runs[later]) }
  }

  prove every issue in part.start + 1..part.end {
    if held[issue] is not none and held[issue] == held[issue - 1] { joins(runs, issue) }
  }

  if lists_lacking { bridge_gaps(runs) } else { Outline { runs } }
}

// One run has both this issue and the one before it.
pub spec fn joins(runs: [Run], issue: Int) -> Bool {
  any run in runs { run.issues.start < issue < run.issues.end }
}

// Returns the fewest runs that name what's held in one part of the shelf.
pub fn compress(held: Shelf, part: Stretch) -> List<Run> {
  require part.start <= part.end <= held.size

  // No held issue is left out.
  claim every issue in part.start..part.end {
    if held[issue] is not none {
      any run in result { run.issues.has(issue) }
    }
  }

  // Every issue in a run is held, and has exactly that run's notes.
  claim every run in result { matches_shelf(run, held, part) }

  // No two runs could be joined.
  claim every at in 1..result.size { is_apart(result[at - 1], result[at]) }

  var runs = List<Run>()
  for issue in part.start..part.end {
    notes = held[issue] else continue
    if edit runs.last() is some(run) and run.issues.end == issue and run.notes == notes {
      run.issues.end += 1
    } else {
      runs.push(Run { issues: Stretch { start: issue, end: issue + 1 }, notes })
    }
  }

  runs
}

// Returns runs of the named issues that are held, with the notes that they have on the shelf.
pub fn held_among(held: Shelf, named: [Run]) -> List<Run> {
  claim are_held_among(result, held, named)

  named.flat_map(run => compress(held, run.issues))
}

pub spec fn are_held_among(runs: [Run], held: Shelf, named: [Run]) -> Bool {
  every issue in 0..held.size {
    covers(runs, issue) == (covers(named, issue) and held[issue] is not none) and every note: Text {
      gives_note(runs, issue, note) == (covers(named, issue) and has_note(held[issue], note))
    }
  }
}

pub spec fn matches_shelf(run: Run, held: Shelf, part: Stretch) -> Bool {
  part.start <= run.issues.start < run.issues.end <= part.end <= held.size
    and every issue in run.issues.start..run.issues.end { held[issue] == run.notes }
}

pub spec fn is_apart(earlier: Run, later: Run) -> Bool {
  earlier.issues.end < later.issues.start
    or (earlier.issues.end == later.issues.start and earlier.notes != later.notes)
}

// Joins runs that have the same notes across short gaps, and lists those as lacking.
pub fn bridge_gaps(runs: [Run]) -> Outline {
  require every at in 1..runs.size { runs[at - 1].issues.end <= runs[at].issues.start }
  require every run in runs { run.issues.start < run.issues.end }

  // The same issues are held, and each has the same notes.
  claim every issue: Int { result.holds(issue) == covers(runs, issue) }
  claim keeps_notes(result, runs)

  // No run is split.
  claim every issue: Int {
    if joins(runs, issue) { joins(result.runs, issue) }
  }

  // A gap is listed exactly when its own two neighbors call for it.
  claim every gap: Stretch { result.lacking.has(gap) == is_short_gap(gap, runs) }

  var outline = Outline {}
  for at, run in runs {
    invariant every issue: Int { outline.holds(issue) == covers(runs[..at], issue) }
    invariant keeps_notes(outline, runs[..at])
    invariant every issue: Int {
      if joins(runs[..at], issue) { joins(outline.runs, issue) }
    }

    invariant every gap: Stretch { outline.lacking.has(gap) == is_short_gap(gap, runs[..at]) }
    invariant every range in outline.runs { at > 0 and range.issues.end <= runs[at - 1].issues.end }
    invariant if outline.runs.last() is some(last) {
      at > 0
        and last.issues.start < last.issues.end == runs[at - 1].issues.end
        and last.notes == runs[at - 1].notes
    } else {
      at == 0
    }

    invariant every gap in outline.lacking { at > 0 and gap.end <= runs[at - 1].issues.end }

    // The range so far may span earlier gaps, so only its last run is this gap's neighbor.
    if edit outline.runs.last() is some(range) and is_worth_bridging(runs[at - 1], run) {
      outline.lacking.push(Stretch { start: range.issues.end, end: run.issues.start })
      range.issues.end = run.issues.end
    } else {
      outline.runs.push(run)
    }
  }

  outline
}

pub spec fn keeps_notes(outline: Outline, runs: [Run]) -> Bool {
  every issue: Int {
    every note: Text {
      (outline.holds(issue) and gives_note(outline.runs, issue, note))
        == gives_note(runs, issue, note)
    }
  }
}

// The two runs that touch the gap have the same notes, and at least as many issues as it has.
pub spec fn is_short_gap(gap: Stretch, runs: [Run]) -> Bool {
  any at in 1..runs.size {
    runs[at - 1].issues.end == gap.start < gap.end == runs[at].issues.start
      and runs[at - 1].notes == runs[at].notes
      and gap.length() <= runs[at - 1].issues.length() + runs[at].issues.length()
  }
}

// What a reader finds on the shelf: right beside any gap that's listed as lacking, there are at
// least as many issues as it's missing.
pub proof fn no_long_gap_is_listed(held: Shelf, part: Stretch, gap: Stretch) {
  require part.start <= part.end <= held.size
  require bridge_gaps(compress(held, part)).lacking.has(gap)
  claim any first in part.start..gap.start {
    any end in gap.end + 1..=part.end {
      are_all_held(held, first, gap.start)
        and are_all_held(held, gap.end, end)
        and gap.end - gap.start <= (gap.start - first) + (end - gap.end)
    }
  }

  runs = compress(held, part)
  prove every run in runs { are_all_held(held, run.issues.start, run.issues.end) }
}

pub spec fn are_all_held(held: Shelf, start: Int, end: Int) -> Bool {
  every issue in start..end { held.get(issue) is some(some(_)) }
}

// A long gap still breaks the range, since "v.1-50, lacking v.2-49" would mislead a reader.
fn is_worth_bridging(earlier: Run, later: Run) -> Bool {
  gap = later.issues.start - earlier.issues.end
  earlier.notes == later.notes and 0 < gap <= earlier.issues.length() + later.issues.length()
}
