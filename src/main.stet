// The command line, and all of the program's input and output.
import cli
import io
import printf
import system
import ./changes { Change }
import ./history { Histories }
import ./holdings
import ./inventory
import ./mistake { Mistake, Mistakes }
import ./revision { Revision }
import ./source { Source }
import ./transfers
import ./turns

// Keeps libraries' statements of their journal holdings up to date.
type Command =
  | apply(files: Files, Apply)    // work arrivals, withdrawals and transfers into the files
  | expand(files: Files, Expand)  // list each issue that the files hold or lack

type Files = List<cli.File> where it.size > 0

data Apply {
  history: Files,               // a file of publishing histories
  arrivals: List<cli.File>,     // a list of issues received
  withdrawals: List<cli.File>,  // a list of issues withdrawn
  transfers: List<cli.File>,    // a list of issues handed to other libraries
  dry_run: Bool,                // show the revised statements, but save nothing
}
  where not (arrivals.is_empty() and withdrawals.is_empty() and transfers.is_empty()),
    "give --arrivals, --withdrawals or --transfers"

data Expand {
  history: Files,  // a file of publishing histories
}

Command is cli.Cli

Apply is cli.Cli {
  history as "--history FILE",
  arrivals as "--arrivals FILE",
  withdrawals as "--withdrawals FILE",
  transfers as "--transfers FILE"
}

Expand is cli.Cli { history as "--history FILE" }

// The saves before this one were made, and those after it weren't.
data SaveFailed { reason: Text }

claim never uses files except [files.read, turns.wait_for, save]
claim never uses save except [apply]

fn read_source(file: cli.File) -> Source {
  Source { name: file.text(), text: io.read_text(file.path()) }
}

fn read_sources(files: [cli.File]) -> List<Source> { files.map(file => read_source(file)) }

fn expand(files: [cli.File], options: Expand) {
  histories = history.parse(read_sources(options.history))
  libraries = read_sources(files).map(file => holdings.parse(file))
  rows = inventory.rows(libraries, histories)
  io.with_stdout(add => add(rows))
}

fn apply(files: [cli.File], options: Apply) {
  claim if options.dry_run { save never called }
  claim before save(_, _, _, _) { revision.revise_all returned _ }

  // A file is saved with all the changes for the library that it named when it was first read.
  // A giver's may be saved before that with all but what it gives.
  claim before save(file, own, _, _) {
    any revision.assign(all, parsed) returned _ {
      any at in 0..min(files.size, parsed.size) {
        whole = revision.changes_for(parsed[at], all)
        identical(file, files[at]) and (own == whole or own == changes_before_giving(whole))
      }
    }
  }

  // Those changes include the transfers, as worked out from the same reading of the files.
  claim before revision.assign(all, parsed) {
    any transfers.as_changes(_, same, _) returned halves {
      identical(same, parsed) and every change in halves { all.has(change) }
    }
  }

  // A second save is told only of what the first made of the same file, by all but its giving.
  claim before save(file, own, _, earlier) {
    earlier is none or any save(same, done, _, before_that) returned first {
      identical(same, file)
        and earlier == first.revision
        and before_that is none
        and leaves_only_giving(done, own)
    }
  }

  // No issue leaves a giver's file until every receiver's has been saved.
  claim before save(_, own, _, _) {
    if is_giver(own) {
      any revision.assign(all, _) returned _ {
        every change in all {
          if change.is_incoming() {
            any save(_, done, _, _) returned _ { done.has(change) }
          }
        }
      }
    }
  }

  // A run that succeeds has saved every change.
  claim if succeeds and not options.dry_run {
    any revision.assign(all, _) returned _ {
      every change in all {
        any save(_, own, _, _) returned _ { own.has(change) }
      }
    }
  }

  histories = history.parse(read_sources(options.history))

  // Two runs with transfers could give one issue to two libraries, or each take it from the other's
  // receiver. Saving a file replaces it and so ends its lock, so the histories are locked too.
  takes_turns = not (options.transfers.is_empty() or options.dry_run)
  _turn: List<turns.Locked> = if takes_turns { turns.wait_for(options.history + files) } else { [] }
  libraries = read_sources(files).map(file => holdings.parse(file))
  listed = changes.parse(read_sources(options.arrivals), :arrival)
    + changes.parse(read_sources(options.withdrawals), :withdrawal)
  moved =
    transfers.as_changes(transfers.parse(read_sources(options.transfers)), libraries, histories)
  requested = listed + moved
  assigned = revision.assign(requested, libraries)
  planned = revision.revise_all(libraries, assigned, histories)
  if options.dry_run { return report(planned) }
  prove every change in requested {
    any own in assigned {
      any mine in own { identical(mine, change) }
    }
  }

  // Nothing is printed between saves, since a closed pipe would end the program there.
  var saved = List.filled(files.size, List<Revision>())
  save_all(files, assigned, histories, edit saved) catch e {
    for revisions in saved { report(revisions) }
    fail e
  }

  for revisions in saved { report(revisions) }
}

// Every transferred issue reaches its receiver's file before any leaves its giver's. A run that's
// cut short then loses no issue or note, and the same command can finish it.
fn save_all(
  files: [cli.File],
  assigned: [List<Change>],
  histories: Histories,
  edit saved: [List<Revision>],
) {
  require assigned.size == files.size, saved.size == files.size
  require every revisions in saved { revisions.is_empty() }

  for at, file in files {
    invariant every done in 0..at {
      changes_before_giving(assigned[done]).is_empty() or any save(_, own, _, _) returned _ {
        identical(own, changes_before_giving(assigned[done]))
      }
    }

    invariant every index in 0..files.size {
      every revised in saved[index] {
        any save(same, done, _, before_that) returned first {
          identical(same, files[index])
            and revised == first.revision
            and before_that is none
            and leaves_only_giving(done, assigned[index])
        }
      }
    }

    early = changes_before_giving(assigned[at])
    if not early.is_empty() { saved[at].push(save(file, early, histories, none).revision) }
  }

  prove every at in 0..files.size {
    every change in assigned[at] {
      if change.is_incoming() {
        any save(_, done, _, _) returned _ { done.has(change) }
      }
    }
  }

  for at, file in files {
    invariant every done in 0..at {
      not is_giver(assigned[done])
        or any save(_, own, _, _) returned _ { identical(own, assigned[done]) }
    }

    if not is_giver(assigned[at]) { continue }
    last = save(file, assigned[at], histories, saved[at].first())
    if not last.only_gave { saved[at].clear() }
    saved[at].push(last.revision)
  }
}

fn is_giver(own: [Change]) -> Bool { own.any(change => change.is_outgoing()) }

spec fn leaves_only_giving(done: [Change], own: [Change]) -> Bool {
  every change in own { change.is_outgoing() or done.has(change) }
}

// A giver that gets no transfer needs only its last save.
fn changes_before_giving(own: [Change]) -> List<Change> {
  claim every change in result { own.has(change) and not change.is_outgoing() }
  claim result == own or any change in own { change.is_outgoing() }
  claim result.is_empty() or leaves_only_giving(result, own)

  if not is_giver(own) { return own }
  if own.any(change => change.is_incoming()) {
    own.filter(change => not change.is_outgoing())
  } else {
    []
  }
}

// A second save's revision includes the first's, unless it `only_gave`.
data Saved { revision: Revision, only_gave: Bool }

// Revises the file again while other runs wait, in case it has changed since it was first read.
// `earlier` is what this run has already saved there, for a library that both receives and gives.
fn save(file: cli.File, own: [Change], histories: Histories, earlier: Revision?) -> Saved {
  claim never uses files except [io.update]
  claim io.update.calls.size <= 1
  claim before io.update(path, _, _, _) { path == file.path() }
  claim if succeeds { io.update returned _ }

  var saved: Saved? = none
  io.update(file.path(), contents => {
    // What's saved is the revision of what the file holds now, which is still this library's.
    claim if succeeds {
      contents?.utf8() is some(found)
        and holdings.parse(Source {
          name: file.text(),
          text: text_to_revise(found, earlier),
        }) returns parsed
        and (every change in own { change.library == parsed.library })
        and revision.is_revised_file(
          result,
          parsed,
          if earlier is none or earlier?.text == found {
            own
          } else {
            own.filter(change => change.is_outgoing())
          },
          histories,
        )
    }

    // Once someone has changed what this run saved, the run only takes issues out of the file.
    claim if succeeds
        and earlier is some(first)
        and contents?.utf8() is some(found)
        and found != first.text {
      holdings.parse(Source { name: file.text(), text: found }) returns parsed
        and revision.only_withdraws(result, parsed, histories)
    }

    text = contents?.utf8() else fail io.error(file.path(), :changed)
    current = holdings.parse(Source { name: file.text(), text: text_to_revise(text, earlier) })
    if own.any(change => change.library != current.library) { fail io.error(file.path(), :changed) }

    // Making the first save's changes again would undo what someone has done since.
    only_gave = earlier is some(first) and first.text != text
    revised = revision.revise(
      current,
      if only_gave { own.filter(change => change.is_outgoing()) } else { own },
      histories,
    )
    saved = Saved { revision: revised, only_gave }
    copy revised.text.bytes
  }) catch failure {
    // The file had no mistakes when it was first read.
    cause = if failure is io.Error(e) { e } else { io.error(file.path(), :changed) }
    fail SaveFailed { reason: "{cause}" }
  }

  saved else panic("a file that was saved has been revised")
}

// If nobody has changed a file between its two saves, the second starts again from the original.
// That makes one revision of it, which is the one that a dry run shows.
fn text_to_revise(found: Str, earlier: Revision?) -> Text {
  // Nobody else's edit is ever dropped.
  claim result == found or (earlier?.text == found and earlier?.original == result)

  if earlier is some(first) and first.text == found { first.original } else { found }
}

fn report(revisions: [Revision]) {
  for revised in revisions {
    for warning in revised.warnings { Log.line(system.unquoted_line(warning)) }
    for line in revised.report_lines() { Console.print(printf.replace_control_chars(line)) }
  }
}

fn run(command: Command) {
  match command {
    :apply(files, options) => apply(files, options)
    :expand(files, options) => expand(files, options)
  }
}

fn report_mistakes(mistakes: [Mistake]) -> u8 {
  for found in mistakes { Log.line(system.unquoted_line(found.message)) }
  1
}

fn main() -> u8 {
  command = cli.read<Command>("holdings") catch e { return cli.report(e) }
  run(command) catch failure {
    return match failure {
      Mistake(one) => report_mistakes([one])
      Mistakes(several) => report_mistakes(several.all)
      io.Error(e) => io.report(2, "holdings: {e}")
      SaveFailed(e) => io.report(
        3,
        "holdings: couldn't save {system.unquoted_line(e.reason)}; run again to finish",
      )
    }
  }

  0
}
