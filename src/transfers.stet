// Lists of transfers, and the two changes that each one counts as.
part terms/transfers

import ./changes { Change, Handover }
import ./history { Histories }
import ./holdings { Holdings }
import ./journal { Journal }
import ./lists
import ./mistake { Mistake, Mistakes }
import ./outline { Run }
import ./revision
import ./source { Source }
import ./statement { annotates, names }

// One line of a list. `issues` is written as a statement is.
pub data Transfer { place: Text, giver: Text, receiver: Text, journal: Text, issues: Text }

pub fn parse(files: [Source]) -> List<Transfer> {
  lists.parse(files, "GIVER to RECEIVER JOURNAL", entry => {
    [giver, "to", receiver, key] = entry.words else return none
    Transfer { place: entry.place, giver, receiver, journal: key, issues: entry.issues }
  })
}

// Returns an outgoing and an incoming change for each transfer, in the lists' order.
pub fn as_changes(all: [Transfer], files: [Holdings], histories: Histories) -> List<Change> {
  claim if succeeds { are_halves(result, all, files, histories) }

  check_all(all, files, histories)

  handed = find_handed(all, files, histories)
  moved = all.flat_map(transfer => transfer.halves(handed[transfer]))

  prove every transfer in all {
    any change in moved { change.is_incoming() and transfer.has_half(change) }
  }

  moved
}

// A giver's statement is expanded once, however many lines take from it.
fn find_handed(
  all: [Transfer],
  files: [Holdings],
  histories: Histories,
) -> Map<Transfer, List<Run>> {
  claim if succeeds {
    every transfer, runs in result { transfer.takes(runs, files, histories) }
  }

  var handed = Map<Transfer, List<Run>>()
  for (giver, key), group in all.group_by(transfer => (transfer.giver, transfer.journal)) {
    invariant every done, runs in handed { done.takes(runs, files, histories) }

    journal = histories.journal(key)
    held = revision.shelf_of(file_of(giver, files), key, histories)
    for transfer in group {
      invariant every done, runs in handed { done.takes(runs, files, histories) }

      prove transfer.giver == giver and transfer.journal == key
      runs = outline.held_among(held, statement.named_runs(transfer.issues, journal))
      prove transfer.takes(runs, files, histories)
      handed[transfer] = runs
    }
  }

  handed
}

fn check_all(all: [Transfer], files: [Holdings], histories: Histories) {
  claim succeeds == every transfer in all { transfer.check(files, histories) succeeds }
  claim if succeeds {
    every transfer in all { transfer.giver != transfer.receiver }
  }

  var mistakes = List<Mistake>()
  for transfer in all {
    transfer.check(files, histories) catch e { mistakes.push(e.at(transfer.place)) }
  }

  if not mistakes.is_empty() { fail Mistakes { all: mistakes } }
}

fn Transfer.check(self, files: [Holdings], histories: Histories) {
  if @giver == @receiver { fail Mistake("{@giver} can't transfer issues to itself") }
  _ = file_of(@giver, files)
  _ = file_of(@receiver, files)
  _ = lists.leaving_runs(@issues, histories.journal(@journal), "transfer")
}

fn file_of(library: Str, files: [Holdings]) -> read Holdings {
  files.first_where(file => file.library == library) else fail revision.no_file_for(library)
}

fn Transfer.halves(self, take runs: List<Run>) -> List<Change> {
  handed = Frozen.of(Handover { giver: @giver, receiver: @receiver, runs })
  given = Change {
    place: @place,
    kind: :outgoing(handed),
    library: @giver,
    journal: @journal,
    issues: @issues,
  }

  [given, Change { ..given, kind: :incoming(handed), library: @receiver }]
}
