// Arrivals, withdrawals and the two halves of transfers, and what they do to one library's run of
// one journal.
part handovers, warnings, terms/changes

import ./journal { Journal }
import ./lists
import ./mistake { Mistake, Mistakes }
import ./outline { Outline, Run, has_note }
import ./shelf { Shelf }
import ./source { Source }
import ./statement

// A transfer is two changes, one outgoing and one incoming, which share a handover.
pub type Kind = arrival | withdrawal | incoming(Frozen<Handover>) | outgoing(Frozen<Handover>)

// What one line of a list asks of one library. `issues` is written as a statement is.
pub data Change { place: Text, kind: Kind, library: Text, journal: Text, issues: Text }

// `runs` has those of a transfer's issues that the giver holds, with the giver's notes.
pub data Handover { giver: Text, receiver: Text, runs: List<Run> }

pub fn Change.is_outgoing(self) -> Bool { @kind is :outgoing(_) }
pub fn Change.is_incoming(self) -> Bool { @kind is :incoming(_) }
fn Change.adds_issues(self) -> Bool { @kind is :arrival | :incoming(_) }

// Returns a transfer's giver and receiver.
pub fn Change.route(self) -> (Text, Text)? {
  match @kind {
    :arrival | :withdrawal => none
    :incoming(handed) | :outgoing(handed) => (handed.giver, handed.receiver)
  }
}

// Reads lists of arrivals, or of withdrawals. transfers.stet makes the other two kinds.
pub fn parse(files: [Source], kind: Kind) -> List<Change> {
  lists.parse(files, "LIBRARY JOURNAL", entry => {
    [library, key] = entry.words else return none
    Change { place: entry.place, kind, library, journal: key, issues: entry.issues }
  })
}

// A change, with runs of the issues that it names.
data Itemized { change: Change, runs: List<Run> }

// Of the issues that a transfer names, only those that are handed over arrive.
fn Itemized.counted_runs(self) -> [Run] {
  if @change.kind is :incoming(handed) { handed.runs } else { @runs }
}

pub data Outcome { held: Shelf, warnings: List<Text> }

pub fn apply(before: Shelf, changes: [Change], journal: Journal) -> Outcome {
  require before.size == journal.issue_count()
  claim if succeeds { is_revised(result.held, before, changes, journal) }
  claim if succeeds {
    every change in changes { statement.is_readable(change.issues, journal) }
  }

  // A change with a mistake in it is never skipped. Nothing else is refused, but for a handover.
  spec are_valid = (every change in changes { itemize(change, journal) succeeds })
    and not have_clash(changes, journal)
  claim if succeeds { are_valid }
  claim if are_valid and not (any change in changes { change.is_outgoing() }) { succeeds }

  // A giver parts with just what its receivers get.
  claim if succeeds {
    every change in changes {
      if change.is_outgoing() { change.hands_over(before, journal) }
    }
  }

  itemized = itemize_all(changes, journal)
  check_for_clashes(itemized, journal)
  for each in itemized { each.check_handover(before) }
  arrivals = gather(itemized.filter(each => each.change.adds_issues()), before.size)
  withdrawals = gather(itemized.filter(each => not each.change.adds_issues()), before.size)

  // The two shelves are what the lists say, so the rest follows from shelf.revise's claims.
  prove every issue in 0..before.size {
    (arrivals[issue] is not none) == is_received(changes, journal, issue)
      and (withdrawals[issue] is not none) == is_withdrawn(changes, journal, issue)
      and every note: Text {
        has_note(arrivals[issue], note) == arrives_with(changes, journal, issue, note)
      }
  }

  held = shelf.revise(before, arrivals, withdrawals)
  shelves = Shelves { before, arrivals, withdrawals, after: held }
  warnings = warnings_for(itemized, shelves, journal)
  Outcome { held, warnings }
}

fn itemize_all(changes: [Change], journal: Journal) -> List<Itemized> {
  claim succeeds == every change in changes { itemize(change, journal) succeeds }
  claim if succeeds { identical(result.map(each => each.change), changes) }
  claim if succeeds {
    every each in result {
      statement.are_runs_of(each.runs, each.change.issues, journal)
    }
  }

  var itemized = List<Itemized>(), mistakes = List<Mistake>()
  for change in changes {
    itemized.push(itemize(change, journal)) catch e { mistakes.push(e.at(change.place)) }
  }

  if not mistakes.is_empty() { fail Mistakes { all: mistakes } }
  itemized
}

fn itemize(change: Change, journal: Journal) -> Itemized {
  runs = match change.kind {
    :arrival | :incoming(_) => statement.named_runs(change.issues, journal)
    :withdrawal | :outgoing(_) => lists.leaving_runs(change.issues, journal, "withdrawal")
  }

  Itemized { change, runs }
}

fn gather(itemized: [Itemized], issue_count: Size) -> Shelf {
  claim result.size == issue_count
  claim every issue in 0..issue_count {
    (result[issue] is not none)
      == any each in itemized { outline.covers(each.counted_runs(), issue) }
  }

  claim every issue in 0..issue_count {
    every note: Text {
      has_note(result[issue], note)
        == any each in itemized { outline.gives_note(each.counted_runs(), issue, note) }
    }
  }

  Outline { runs: itemized.flat_map(each => each.counted_runs()) }.expand(issue_count)
}
