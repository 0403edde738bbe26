// Lists of arrivals and withdrawals, and what they do to one library's run of one journal.
import ./journal { Journal }
import ./mistake { Mistake, Mistakes }
import ./outline { Outline, Run }
import ./shelf { Shelf }
import ./source { Source }
import ./statement

pub type Direction = arrival | withdrawal

// One line of a list. `issues` is written as a statement is.
pub data Change { place: Text, direction: Direction, library: Text, journal: Text, issues: Text }

pub fn parse(lists: [Source], direction: Direction) -> List<Change> {
  lists.flat_map(list => list.lines().map(line => {
    (names, rest) = line.text.cut(':')
    ([library, key], some(issues)) = (names.words().list(), rest)
      else fail Mistake("expected 'LIBRARY JOURNAL: issues'").at(line.place)
    Change { place: line.place, direction, library, journal: key, issues }
  }))
}

// A change whose issues have been found in the journal's history.
data Located { change: Change, runs: List<Run> }

pub data Outcome { held: Shelf, warnings: List<Text> }

pub fn apply(before: Shelf, changes: [Change], journal: Journal) -> Outcome {
  located = locate_all(changes, journal)
  arrivals = gather(located, :arrival, before.size)
  withdrawals = gather(located, :withdrawal, before.size)

  var warnings = List<Text>()
  for each in located {
    match each.change.direction {
      :arrival => {
        each.warn(
          edit warnings,
          journal,
          "already held",
          issue => before[issue] is not none and withdrawals[issue] is none,
        )
        each.warn(edit warnings, journal, "also withdrawn", issue => withdrawals[issue] is not none)
      }
      :withdrawal => each.warn(
        edit warnings,
        journal,
        "not held",
        issue => before[issue] is none and arrivals[issue] is none,
      )
    }
  }

  Outcome { held: shelf.revise(before, arrivals, withdrawals), warnings }
}

fn locate_all(changes: [Change], journal: Journal) -> List<Located> {
  var located = List<Located>(), mistakes = List<Mistake>()
  for change in changes {
    located.push(locate(change, journal)) catch e { mistakes.push(e.at(change.place)) }
  }

  if not mistakes.is_empty() { fail Mistakes { all: mistakes } }
  located
}

fn locate(change: Change, journal: Journal) -> Located {
  runs = statement.named_runs(change.issues, journal)

  // Someone who withdraws "v.1-12 [annex]" may mean only the issues that are in the annex.
  if change.direction == :withdrawal and runs.any(run => not run.notes.is_empty()) {
    fail Mistake("a withdrawal can't have a note")
  }

  Located { change, runs }
}

fn gather(located: [Located], direction: Direction, issue_count: Size) -> Shelf {
  runs = located.filter(each => each.change.direction == direction).flat_map(each => each.runs)
  Outline { runs }.expand(issue_count)
}

// Adds one warning for all of this change's issues that are in doubt, if any are.
fn Located.warn(
  self,
  edit warnings: List<Text>,
  journal: Journal,
  reason: Str,
  is_in_doubt: fn(Size) -> Bool,
) {
  var issues = Set<Size>()
  for run in @runs {
    for issue in run.issues.start..run.issues.end {
      if is_in_doubt(issue) { issues.add(issue) }
    }
  }

  first = issues.keys().min() else return
  others: Text = if issues.size > 1 { " and {issues.size - 1} more" } else { "" }
  warnings.push(
    "{@change.place}: warning: {reason}: {statement.issue_name(journal, first)}{others}"
  )
}
