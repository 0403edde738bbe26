// Saves the libraries' files, in an order that's safe for transfers.
//
// Every transferred issue reaches its receiver's file before any leaves its giver's. A run that's
// cut short then loses no issue or note, and the same command can finish it. So there are two
// rounds of saves, and only the second gives anything away. A library that both gives and receives
// is saved in each of them.
import cli
import io
import ./changes { Change }
import ./history { Histories }
import ./holdings
import ./mistake { Mistake, Mistakes }
import ./revision { Revision }
import ./source { Source }

// The saves before this one were made, and those after it weren't.
pub data SaveFailed { reason: Text }

// Makes each file's changes, and leaves the revisions to report for it in `saved`, even if a later
// save fails.
pub fn save_all(
  files: [cli.File],
  assigned: [List<Change>],
  histories: Histories,
  edit saved: [List<Revision>],
) {
  require assigned.size == files.size, saved.size == files.size
  require every revisions in saved { revisions.is_empty() }
  claim never uses files except [save, save_again]

  // A file is saved with all its changes. A giver's may be saved before that with all but what it
  // gives.
  claim before save(file, own, _) {
    any at in 0..files.size {
      identical(file, files[at])
        and (own == assigned[at] or own == changes_before_giving(assigned[at]))
    }
  }

  claim before save_again(file, own, _, _) {
    any at in 0..files.size { identical(file, files[at]) and own == assigned[at] }
  }

  // A second save is told only of what the first made of the same file, by all but its giving.
  claim before save_again(file, own, _, first) {
    any save(same, done, _) returned made {
      identical(same, file) and first == made and leaves_only_giving(done, own)
    }
  }

  // No issue leaves a giver's file until every receiver's has been saved.
  claim before save(_, own, _) { not is_giver(own) or are_receivers_saved(assigned) }
  claim before save_again(_, _, _, _) { are_receivers_saved(assigned) }

  // If this succeeds, it has saved every change.
  claim if succeeds {
    every own in assigned {
      every change in own { is_saved(change) or is_saved_again(change) }
    }
  }

  for at, file in files {
    invariant every done in 0..at {
      changes_before_giving(assigned[done]).is_empty()
        or any save(_, own, _) returned _ { identical(own, changes_before_giving(assigned[done])) }
    }

    invariant every index in 0..files.size {
      every revised in saved[index] {
        any save(same, done, _) returned first {
          identical(same, files[index])
            and revised == first
            and leaves_only_giving(done, assigned[index])
        }
      }
    }

    early = changes_before_giving(assigned[at])
    if not early.is_empty() { saved[at] = [save(file, early, histories)] }
  }

  prove are_receivers_saved(assigned)
  for at, file in files {
    invariant every done in 0..at {
      not is_giver(assigned[done])
        or (any save(_, own, _) returned _ { identical(own, assigned[done]) })
        or any save_again(_, own, _, _) returned _ { identical(own, assigned[done]) }
    }

    if not is_giver(assigned[at]) { continue }
    saved[at] = if saved[at].first() is some(first) {
      save_again(file, assigned[at], histories, first)
    } else {
      [save(file, assigned[at], histories)]
    }
  }
}

spec fn is_saved(change: Change) -> Bool {
  any save(_, done, _) returned _ { done.has(change) }
}

spec fn is_saved_again(change: Change) -> Bool {
  any save_again(_, done, _, _) returned _ { done.has(change) }
}

spec fn are_receivers_saved(assigned: [List<Change>]) -> Bool {
  every own in assigned {
    every change in own { not change.is_incoming() or is_saved(change) }
  }
}

fn is_giver(own: [Change]) -> Bool { own.any(change => change.is_outgoing()) }

spec fn leaves_only_giving(done: [Change], own: [Change]) -> Bool {
  every change in own { change.is_outgoing() or done.has(change) }
}

// Returns the changes for the first round. A giver that gets no transfer needs only the second.
fn changes_before_giving(own: [Change]) -> List<Change> {
  claim every change in result { own.has(change) and not change.is_outgoing() }
  claim result == own or any change in own { change.is_outgoing() }
  claim result.is_empty() or leaves_only_giving(result, own)

  if not is_giver(own) { return own }
  if own.any(change => change.is_incoming()) {
    own.filter(change => not change.is_outgoing())
  } else {
    []
  }
}

// Revises the file as it is now, in case it has changed since it was first read.
fn save(file: cli.File, own: [Change], histories: Histories) -> Revision {
  claim never uses files except [update]
  claim update.calls.size <= 1
  claim before update(same, _) { identical(same, file) }
  claim if succeeds { update returned _ }

  update(file, found => {
    claim if succeeds {
      result is [only] and is_revision_of(only.text, found, own, histories)
    }

    [parse_and_revise(found, own, histories)]
  })[0]
}

// Takes what a library gives out of its file, after `first` has saved its other changes. Returns
// the revisions to report for both saves.
fn save_again(
  file: cli.File,
  own: [Change],
  histories: Histories,
  first: Revision,
) -> List<Revision> {
  claim never uses files except [update]
  claim update.calls.size <= 1
  claim before update(same, _) { identical(same, file) }
  claim if succeeds { update returned _ }

  update(file, found => {
    claim if succeeds and found.text == first.text {
      result is [only]
        and is_revision_of(only.text, Source { ..found, text: first.original }, own, histories)
    }

    // Once someone has changed what this run saved, the run only takes issues out of the file.
    claim if succeeds and found.text != first.text {
      result is [_, second]
        and is_revision_of(
          second.text,
          found,
          own.filter(change => change.is_outgoing()),
          histories,
        )
        and holdings.parse(found) returns parsed
        and revision.only_withdraws(second.text, parsed, histories)
    }

    if found.text == first.text {
      // Starting over makes one revision of the file, which is the one that a dry run shows.
      [parse_and_revise(Source { ..found, text: first.original }, own, histories)]
    } else {
      // Making the first save's changes again would undo what someone has done since.
      [first, parse_and_revise(found, own.filter(change => change.is_outgoing()), histories)]
    }
  })
}

// `found` is still the file of the changes' library, and `text` is its revision.
spec fn is_revision_of(text: [u8], found: Source, own: [Change], histories: Histories) -> Bool {
  holdings.parse(found) returns parsed
    and (every change in own { change.library == parsed.library })
    and revision.is_revised_file(text, parsed, own, histories)
}

fn parse_and_revise(found: Source, own: [Change], histories: Histories) -> Revision {
  current = holdings.parse(found)
  if own.any(change => change.library != current.library) {
    fail Mistake("this is now another library's file").at(found.name)
  }

  revision.revise(current, own, histories)
}

// Reads the file while other runs wait, and saves the last of the revisions that are made of it.
fn update(
  file: cli.File,
  revisions_of: readonly fn(Source) -> List<Revision> fails Mistake | Mistakes,
) -> List<Revision> {
  claim never uses files except [io.update]
  claim io.update.calls.size <= 1
  claim before io.update(path, _, _, _) { path == file.path() }
  claim if succeeds { io.update returned _ }

  var revisions = List<Revision>()
  io.update(file.path(), contents => {
    claim if succeeds {
      contents?.utf8() is some(found)
        and revisions_of(Source { name: file.text(), text: found }) returns made
        and made.last() is some(latest)
        and result == latest.text
    }

    text = contents?.utf8() else fail io.error(file.path(), :changed)
    revisions = revisions_of(Source { name: file.text(), text })
    copy revisions[revisions.size - 1].text.bytes
  }) catch failure {
    // The file had no mistakes when it was first read.
    cause = if failure is io.Error(e) { e } else { io.error(file.path(), :changed) }
    fail SaveFailed { reason: "{cause}" }
  }

  revisions
}
