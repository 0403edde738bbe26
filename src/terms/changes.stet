// The words that changes.stet's claims use.
part of changes

pub spec fn Change.brings(self) -> Bool { @kind is :arrival | :incoming(_) }
pub spec fn Change.takes_away(self) -> Bool { @kind is :withdrawal | :outgoing(_) }
pub spec fn Change.is_transfer(self) -> Bool { @kind is :incoming(_) | :outgoing(_) }

pub spec fn Change.counts(self, journal: Journal, issue: Int) -> Bool {
  if @kind is :incoming(handed) {
    outline.covers(handed.runs, issue)
  } else {
    statement.names(@issues, journal, issue)
  }
}

pub spec fn Change.gives_note(self, journal: Journal, issue: Int, note: Text) -> Bool {
  if @kind is :incoming(handed) {
    outline.gives_note(handed.runs, issue, note)
  } else {
    statement.annotates(@issues, journal, issue, note)
  }
}

pub spec fn is_received(changes: [Change], journal: Journal, issue: Int) -> Bool {
  any change in changes { change.brings() and change.counts(journal, issue) }
}

pub spec fn is_withdrawn(changes: [Change], journal: Journal, issue: Int) -> Bool {
  any change in changes { change.takes_away() and change.counts(journal, issue) }
}

pub spec fn arrives_with(changes: [Change], journal: Journal, issue: Int, note: Text) -> Bool {
  any change in changes { change.brings() and change.gives_note(journal, issue, note) }
}

// `after` has the old issues, plus those that any arrival names, minus those of any withdrawal.
// An old issue has just the notes that it had, and a new one has those of all its arrivals.
pub spec fn is_revised(after: Shelf, before: Shelf, changes: [Change], journal: Journal) -> Bool {
  after.size == before.size and every issue in 0..before.size {
    is_kept = not is_withdrawn(changes, journal, issue)
    if is_kept and before[issue] is not none {
      after[issue] == before[issue]
    } else if is_kept and is_received(changes, journal, issue) {
      after[issue] is not none and every note: Text {
        has_note(after[issue], note) == arrives_with(changes, journal, issue, note)
      }
    } else {
      after[issue] is none
    }
  }
}

// Two changes name one issue, one is from a transfer, and the other doesn't take the same route.
pub spec fn have_clash(changes: [Change], journal: Journal) -> Bool {
  any one in changes {
    any other in changes {
      one.is_transfer() and one.route() != other.route() and any issue in 0..journal.issue_count() {
        statement.names(one.issues, journal, issue)
          and statement.names(other.issues, journal, issue)
      }
    }
  }
}

// The handover has just the change's issues that are on the giver's shelf, with just their notes.
pub spec fn Change.hands_over(self, held: Shelf, journal: Journal) -> Bool {
  @kind is :outgoing(handed) and every issue in 0..held.size {
    is_named = statement.names(@issues, journal, issue)
    outline.covers(handed.runs, issue) == (is_named and held[issue] is not none)
      and every note: Text {
        outline.gives_note(handed.runs, issue, note) == (is_named and has_note(held[issue], note))
      }
  }
}
