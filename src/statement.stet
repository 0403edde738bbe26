// Turns a statement into the issues that it names, and issues back into a statement.
import ./citation { Citation }
import ./journal { Journal }
import ./mistake { Mistake, StrayWords }
import ./outline { Outline, Run, Stretch, covers, gives_note, has_note }
import ./shelf { Shelf }
import ./style { Style }

// Whoever turned "(lacks v.9)" into a note would hold v.9.
const advice = "a note goes in square brackets, and missing issues go after 'lacking'"

fn parse(text: Str, journal: Journal) -> List<Citation> {
  citation.parse(text, lone => journal.numbering_of(lone)) catch StrayWords(stray) {
    fail stray.with_advice(advice)
  }
}

// Claims read a statement through this, since a proof takes it as none if the parser doesn't
// return.
fn ranges_of(text: Str, journal: Journal) -> List<Citation>? {
  parse(text, journal) catch _ { none }
}

// A statement that can't be read names no issues, and mustn't be taken for one that says "none".
pub spec fn is_readable(text: Str, journal: Journal) -> Bool {
  opaque
  ranges_of(text, journal) is some(ranges)
    and every range in ranges { journal.locate_or_none(range) is not none }
}

// One of the statement's ranges takes the issue in, and none that's lacking does.
pub spec fn names(text: Str, journal: Journal, issue: Int) -> Bool {
  opaque
  ranges_of(text, journal) is some(ranges)
    and (any range in ranges { not range.is_lacking and journal.takes_in(range, issue) })
    and not (any range in ranges { range.is_lacking and journal.takes_in(range, issue) })
}

// The statement names the issue, and has this note on one of the ranges that take it in.
pub spec fn annotates(text: Str, journal: Journal, issue: Int, note: Text) -> Bool {
  opaque
  names(text, journal, issue)
    and ranges_of(text, journal) is some(ranges)
    and any range in ranges { journal.takes_in(range, issue) and range.notes.has(note) }
}

// The shelf has just the statement's issues, with just its notes.
pub spec fn describes(text: Str, journal: Journal, held: Shelf) -> Bool {
  is_readable(text, journal)
    and held.size == journal.issue_count()
    and every issue in 0..held.size {
      (held[issue] is not none) == names(text, journal, issue) and every note: Text {
        has_note(held[issue], note) == annotates(text, journal, issue, note)
      }
    }
}

pub fn expand(text: Str, journal: Journal) -> Shelf {
  claim if succeeds { describes(text, journal, result) }

  resolve(text, journal).expand(journal.issue_count())
}

// Returns runs of just the issues that a statement names. A list of changes has many short
// statements, and this spares them a shelf each.
pub fn named_runs(text: Str, journal: Journal) -> List<Run> {
  claim if succeeds { are_runs_of(result, text, journal) }

  listed = resolve(text, journal)
  if listed.lacking.is_empty() { return listed.runs }
  held = listed.expand(journal.issue_count())
  runs = outline.compress(held, Stretch { start: 0, end: held.size })
  prove outline.is_expansion(held, runs)
  prove describes(text, journal, held)
  runs
}

pub spec fn are_runs_of(runs: [Run], text: Str, journal: Journal) -> Bool {
  is_readable(text, journal) and every issue in 0..journal.issue_count() {
    covers(runs, issue) == names(text, journal, issue) and every note: Text {
      gives_note(runs, issue, note) == annotates(text, journal, issue, note)
    }
  }
}

fn resolve(text: Str, journal: Journal) -> Outline {
  claim if succeeds { is_readable(text, journal) }
  claim if succeeds {
    every issue: Int { result.holds(issue) == names(text, journal, issue) }
  }

  claim if succeeds {
    every issue: Int {
      every note: Text {
        (result.holds(issue) and gives_note(result.runs, issue, note))
          == annotates(text, journal, issue, note)
      }
    }
  }

  ranges = parse(text, journal)
  var listed = Outline {}
  for at, range in ranges {
    invariant every done in ranges[..at] { journal.locate_or_none(done) is not none }
    invariant every issue: Int {
      covers(listed.runs, issue)
        == any done in ranges[..at] { not done.is_lacking and journal.takes_in(done, issue) }
    }

    invariant every issue: Int {
      (any gap in listed.lacking { gap.has(issue) })
        == any done in ranges[..at] { done.is_lacking and journal.takes_in(done, issue) }
    }

    invariant every issue: Int {
      every note: Text {
        gives_note(listed.runs, issue, note)
          == any done in ranges[..at] { journal.takes_in(done, issue) and done.notes.has(note) }
      }
    }

    issues = journal.locate(range)
    if range.is_lacking {
      add_gap(edit listed, range, issues)
    } else {
      add_run(edit listed, range, issues, journal)
    }
  }

  check_notes_are_kept(listed)
  listed
}

// In "v.1-12, lacking v.3; v.3:no.2 [torn]", the note has no issue to stay with.
fn check_notes_are_kept(listed: Outline) {
  for run in listed.runs {
    if not run.notes.is_empty() and is_covered(run.issues, listed.lacking, gap => gap) {
      fail Mistake("the note [{run.notes.keys()[0]}] is only on issues that are lacking")
    }
  }
}

fn add_run(edit listed: Outline, range: Citation, issues: Stretch, journal: Journal) {
  if issues.length() == 0 { fail Mistake("{range.from.first} was never published") }

  // In "v.1-12, lacking v.3; v.5", the cataloger may well have meant that v.5 is lacking.
  if range.notes.is_empty()
      and not listed.lacking.is_empty()
      and is_listed_twice(issues, listed.runs, journal) {
    fail Mistake("{range.from.first} is listed twice (if it's lacking, put a comma before it)")
  }

  listed.runs.push(Run { issues, notes: Set.of(range.notes) })
}

// "v.1-10" and "v.11-12" can't help overlapping in an issue that v.10 and v.11 share.
fn is_listed_twice(issues: Stretch, earlier: [Run], journal: Journal) -> Bool {
  for run in earlier {
    for issue in max(issues.start, run.issues.start)..min(issues.end, run.issues.end) {
      if not journal.is_shared(issue) { return true }
    }
  }

  is_covered(issues, earlier, run => run.issues)
}

fn add_gap(edit listed: Outline, range: Citation, issues: Stretch) {
  if not range.notes.is_empty() {
    fail Mistake("{range.from.first} is lacking, so it can't have a note")
  }

  // In "v.1-12, lacking v.3, v.14", the cataloger may well have meant that v.14 is held.
  if not is_covered(issues, listed.runs, run => run.issues) {
    fail Mistake("{range.from.first} is lacking, but isn't within the ranges before it")
  }

  listed.lacking.push(issues)
}

fn is_covered<T>(issues: Stretch, items: [T], issues_of: fn(T) -> Stretch) -> Bool {
  var next = issues.start
  while next < issues.end {
    item = items.first_where(each => issues_of(each).has(next)) else return false
    next = issues_of(item).end
  }

  true
}

pub fn compress(held: Shelf, journal: Journal, style: Style) -> Text {
  claim expands_to(result, journal, held)
  claim describes(result, journal, held)

  // Unlike the claims above, this doesn't rest on the read-back, which can't see a needless split.
  claim before Style.clause(used, series, ranges, gaps) {
    used == style and any part in journal.series() {
      part.0 == series and is_compact(ranges, gaps, held, part.1, journal)
    }
  }

  clauses = journal.series().filter_map(((series, issues)) => {
    (ranges, gaps) = citations(held, issues, journal, style.lists_lacking)
    if ranges.is_empty() { none } else { style.clause(series, ranges, gaps) }
  })

  text: Text = if clauses.is_empty() { "none" } else { clauses.join("; ") }

  // The wording isn't proved, so every statement is read back before anyone can save it.
  if not expands_to(text, journal, held) { panic("a revised statement doesn't read back the same") }
  text
}

// Neighboring issues with the same notes are in one range, whatever numbers were left unpublished
// between them. Each gap has a published issue in it, and none that's held.
spec fn is_compact(
  ranges: [Citation],
  gaps: [Citation],
  held: Shelf,
  part: Stretch,
  journal: Journal,
) -> Bool {
  part.end <= held.size
    and (every issue in part.start + 1..part.end {
      if held[issue] is not none and held[issue] == held[issue - 1] {
        any range in ranges {
          journal.takes_in(range, issue - 1) and journal.takes_in(range, issue)
        }
      }
    })
    and every gap in gaps {
      (any issue in part.start..part.end { journal.takes_in(gap, issue) })
        and every issue in 0..held.size {
          if journal.takes_in(gap, issue) { held[issue] is none }
        }
    }
}

// Returns the ranges for one part of the shelf, and the gaps to list as lacking.
fn citations(
  held: Shelf,
  part: Stretch,
  journal: Journal,
  lists_lacking: Bool,
) -> (List<Citation>, List<Citation>) {
  claim is_compact(result.0, result.1, held, part, journal)

  listed = outline.summarize(held, part, lists_lacking)
  ranges = listed.runs.map(run => cite(run.issues, journal, notes: run.notes.keys()))
  gaps = listed.lacking.map(gap => cite(gap, journal, is_lacking: true))

  prove every at, gap in listed.lacking { journal.takes_in(gaps[at], gap.start) }
  (ranges, gaps)
}

fn cite(
  issues: Stretch,
  journal: Journal,
  take notes: List<Text> = [],
  is_lacking: Bool = false,
) -> Citation {
  claim every issue: Int { journal.takes_in(result, issue) == issues.has(issue) }

  (from, to) = journal.ends(issues)
  Citation { from, to, notes, is_lacking }
}

pub fn expands_to(text: Str, journal: Journal, held: Shelf) -> Bool {
  (expand(text, journal) == held) catch _ { false }
}

// Names one issue, in a listing or a message.
pub fn issue_name(journal: Journal, issue: Size) -> Text { style.name_of(journal.cover(issue)) }
