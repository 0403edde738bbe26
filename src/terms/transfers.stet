// What a list of transfers has to be turned into, and what that means for the two libraries.
part of transfers

// Each transfer has both its halves, and there's no other change.
pub spec fn are_halves(
  moved: [Change],
  all: [Transfer],
  files: [Holdings],
  histories: Histories,
) -> Bool {
  (every transfer in all {
    transfer.giver != transfer.receiver
      and (any change in moved { change.is_outgoing() and transfer.has_half(change) })
      and any change in moved { change.is_incoming() and transfer.has_half(change) }
  }) and every change in moved { is_half(change, all, files, histories) }
}

spec fn is_half(change: Change, all: [Transfer], files: [Holdings], histories: Histories) -> Bool {
  change.kind is :incoming(handed) | :outgoing(handed) and any transfer in all {
    transfer.has_half(change) and transfer.takes(handed.runs, files, histories)
  }
}

spec fn Transfer.has_half(self, change: Change) -> Bool {
  change.kind is :incoming(handed) | :outgoing(handed)
    and handed.giver == @giver
    and handed.receiver == @receiver
    and change.library == (if change.brings() { @receiver } else { @giver })
    and change.journal == @journal
    and change.issues == @issues
}

// The runs have just those of the issues that are in the giver's statement, with just their notes.
spec fn Transfer.takes(self, runs: [Run], files: [Holdings], histories: Histories) -> Bool {
  opaque
  histories.journals.get(@journal) is some(journal)
    and files.first_where(file => file.library == @giver) is some(giver)
    and every issue in 0..journal.issue_count() {
      had = revision.statement_in(giver, @journal)
      is_named = names(@issues, journal, issue)
      outline.covers(runs, issue) == (is_named and names(had, journal, issue))
        and every note: Text {
          outline.gives_note(runs, issue, note)
            == (is_named and annotates(had, journal, issue, note))
        }
    }
}

// `after` is what a run with these changes may make of the file's statement for this journal.
pub spec fn is_outcome(
  after: Text,
  file: Holdings,
  key: Text,
  made: [Change],
  histories: Histories,
) -> Bool {
  revision.is_revised_statement(after, file, key, group_for(file, key, made), histories)
}

pub spec fn group_for(file: Holdings, key: Text, made: [Change]) -> List<Change> {
  revision.changes_for(file, made).filter(change => change.journal == key)
}

// What the two libraries find afterward, whatever else the lists have. The giver's statement is
// then `kept`, and the receiver's is `gained`.
pub proof fn issue_changes_hands(
  transfer: Transfer,
  issue: Int,
  giver: Holdings,
  kept: Text,
  receiver: Holdings,
  gained: Text,
  journal: Journal,
  all: [Transfer],
  listed: [Change],
  moved: [Change],
  files: [Holdings],
  histories: Histories,
) {
  require all.has(transfer), are_halves(moved, all, files, histories)
  require every change in listed { not change.is_transfer() }
  require identical(files.first_where(file => file.library == transfer.giver), giver)
  require receiver.library == transfer.receiver
  require identical(histories.journals.get(transfer.journal), journal)
  require 0 <= issue < journal.issue_count(), names(transfer.issues, journal, issue)
  require is_outcome(kept, giver, transfer.journal, listed + moved, histories)
  require is_outcome(gained, receiver, transfer.journal, listed + moved, histories)

  spec givers = revision.statement_in(giver, transfer.journal)
  spec receivers = revision.statement_in(receiver, transfer.journal)

  claim not names(kept, journal, issue)
  claim names(gained, journal, issue)
    == (names(receivers, journal, issue) or names(givers, journal, issue))
  claim every note: Text {
    annotates(gained, journal, issue, note) == annotates(
      if names(receivers, journal, issue) { receivers } else { givers },
      journal,
      issue,
      note,
    )
  }

  key = transfer.journal
  given = group_for(giver, key, listed + moved)
  prove any change in given { change.is_outgoing() and transfer.has_half(change) }
  prove revision.is_right_about(issue, kept, givers, given, journal)

  group = group_for(receiver, key, listed + moved)
  prove not changes.have_clash(group, journal)
  prove revision.is_right_about(issue, gained, receivers, group, journal)
  prove any change in group { change.is_incoming() and transfer.has_half(change) }
  prove every change in group {
    change.library == transfer.receiver
      and change.journal == key
      and (not change.is_transfer() or is_half(change, all, files, histories))
  }

  // No other line names the issue for the receiver, unless it's from the same giver.
  prove every change in group {
    if names(change.issues, journal, issue) {
      change.route() == (transfer.giver, transfer.receiver)
    }
  }

  prove every change in group { brings_givers_copy(change, issue, givers, journal) } by {
    half_brings_givers_copy(change, issue, giver, journal, all, files, histories)
  }

  prove not changes.is_withdrawn(group, journal, issue)
  prove changes.is_received(group, journal, issue) == names(givers, journal, issue)
  prove every note: Text {
    changes.arrives_with(group, journal, issue, note) == annotates(givers, journal, issue, note)
  }
}

// An issue that's new to a library, and isn't among its arrivals, was held by one of its givers.
pub proof fn no_issue_comes_from_nowhere(
  issue: Int,
  receiver: Holdings,
  gained: Text,
  key: Text,
  journal: Journal,
  all: [Transfer],
  listed: [Change],
  moved: [Change],
  files: [Holdings],
  histories: Histories,
) {
  require are_halves(moved, all, files, histories)
  require identical(histories.journals.get(key), journal), 0 <= issue < journal.issue_count()
  require is_outcome(gained, receiver, key, listed + moved, histories)
  require names(gained, journal, issue),
    not names(revision.statement_in(receiver, key), journal, issue)
  require not changes.is_received(group_for(receiver, key, listed), journal, issue)
  claim any transfer in all {
    transfer.receiver == receiver.library
      and transfer.journal == key
      and names(transfer.issues, journal, issue)
      and any giver in files {
        giver.library == transfer.giver and names(revision.statement_in(giver, key), journal, issue)
      }
  }

  group = group_for(receiver, key, listed + moved)
  prove revision.is_right_about(issue, gained, revision.statement_in(receiver, key), group, journal)
  prove changes.is_received(group, journal, issue)

  // None of the listed changes brings the issue, so one of the moved ones does.
  prove every change in listed {
    if change.library == receiver.library and change.journal == key {
      not (change.brings() and change.counts(journal, issue))
    }
  }

  prove every change in moved { change.is_transfer() }
  prove any change in moved {
    change.library == receiver.library
      and change.journal == key
      and change.is_incoming()
      and change.counts(journal, issue)
  }
}

// The change either leaves the issue alone, or brings it just as the statement `givers` has it.
spec fn brings_givers_copy(change: Change, issue: Int, givers: Text, journal: Journal) -> Bool {
  is_named = names(change.issues, journal, issue)
  (not is_named or change.brings())
    and change.counts(journal, issue) == (is_named and names(givers, journal, issue))
    and every note: Text {
      change.gives_note(journal, issue, note)
        == (is_named and annotates(givers, journal, issue, note))
    }
}

proof fn half_brings_givers_copy(
  change: Change,
  issue: Int,
  giver: Holdings,
  journal: Journal,
  all: [Transfer],
  files: [Holdings],
  histories: Histories,
) {
  require not change.is_transfer() or is_half(change, all, files, histories)
  require identical(files.first_where(file => file.library == giver.library), giver)
  require identical(histories.journals.get(change.journal), journal)
  require 0 <= issue < journal.issue_count(), change.library != giver.library
  require if names(change.issues, journal, issue) {
    change.route() == (giver.library, change.library)
  }

  claim brings_givers_copy(change, issue, revision.statement_in(giver, change.journal), journal)
}
