// The command line, and all of the program's input and output.
import cli
import io
import printf
import system
import ./changes
import ./history { Histories }
import ./holdings
import ./inventory
import ./mistake { Mistake, Mistakes }
import ./revision { Revision }
import ./saving { SaveFailed }
import ./source { Source }
import ./transfers
import ./turns

// Keeps libraries' statements of their journal holdings up to date.
type Command =
  | apply(files: Files, Apply)    // work arrivals, withdrawals and transfers into the files
  | expand(files: Files, Expand)  // list each issue that the files hold or lack

type Files = List<cli.File> where it.size > 0

data Apply {
  history: Files,               // a file of publishing histories
  arrivals: List<cli.File>,     // a list of issues received
  withdrawals: List<cli.File>,  // a list of issues withdrawn
  transfers: List<cli.File>,    // a list of issues handed to other libraries
  dry_run: Bool,                // show the revised statements, but save nothing
}
  where not (arrivals.is_empty() and withdrawals.is_empty() and transfers.is_empty()),
    "give --arrivals, --withdrawals or --transfers"

data Expand {
  history: Files,  // a file of publishing histories
}

Command is cli.Cli

Apply is cli.Cli {
  history as "--history FILE",
  arrivals as "--arrivals FILE",
  withdrawals as "--withdrawals FILE",
  transfers as "--transfers FILE"
}

Expand is cli.Cli { history as "--history FILE" }

claim never uses files except [files.read, turns.wait_for, saving.save_all]
claim never uses saving.save_all except [apply]

fn read_source(file: cli.File) -> Source {
  Source { name: file.text(), text: io.read_text(file.path()) }
}

fn read_sources(files: [cli.File]) -> List<Source> { files.map(file => read_source(file)) }

fn expand(files: [cli.File], options: Expand) {
  histories = history.parse(read_sources(options.history))
  libraries = read_sources(files).map(file => holdings.parse(file))
  rows = inventory.rows(libraries, histories)
  io.with_stdout(add => add(rows))
}

fn apply(files: [cli.File], options: Apply) {
  claim if options.dry_run { saving.save_all never called }
  claim if succeeds and not options.dry_run { saving.save_all returned _ }
  claim before saving.save_all(_, _, _, _) { revision.revise_all returned _ }

  // Each file gets all the changes for the library that it named when it was first read, and every
  // change goes to a file.
  claim before saving.save_all(same, by_file, _, _) {
    identical(same, files) and any revision.assign(all, parsed) returned _ {
      identical(by_file, parsed.map(file => revision.changes_for(file, all)))
        and every change in all {
          any own in by_file { own.has(change) }
        }
    }
  }

  // Those changes include the transfers, as worked out from the same reading of the files.
  claim before revision.assign(all, parsed) {
    any transfers.as_changes(_, same, _) returned halves {
      identical(same, parsed) and every change in halves { all.has(change) }
    }
  }

  histories = history.parse(read_sources(options.history))

  // Two runs with transfers could give one issue to two libraries, or each take it from the other's
  // receiver. Saving a file replaces it and so ends its lock, so the histories are locked too.
  takes_turns = not (options.transfers.is_empty() or options.dry_run)
  _turn: List<turns.Locked> = if takes_turns { turns.wait_for(options.history + files) } else { [] }
  libraries = read_sources(files).map(file => holdings.parse(file))
  listed = changes.parse(read_sources(options.arrivals), :arrival)
    + changes.parse(read_sources(options.withdrawals), :withdrawal)
  moved =
    transfers.as_changes(transfers.parse(read_sources(options.transfers)), libraries, histories)
  requested = listed + moved
  assigned = revision.assign(requested, libraries)
  planned = revision.revise_all(libraries, assigned, histories)
  if options.dry_run { return report(planned) }

  // Nothing is printed between saves, since a closed pipe would end the program there.
  var saved = List.filled(files.size, List<Revision>())
  saving.save_all(files, assigned, histories, edit saved) catch e {
    for revisions in saved { report(revisions) }
    fail e
  }

  for revisions in saved { report(revisions) }
}

fn report(revisions: [Revision]) {
  for revised in revisions {
    for warning in revised.warnings { Log.line(system.unquoted_line(warning)) }
    for line in revised.report_lines() { Console.print(printf.replace_control_chars(line)) }
  }
}

fn run(command: Command) {
  match command {
    :apply(files, options) => apply(files, options)
    :expand(files, options) => expand(files, options)
  }
}

fn report_mistakes(mistakes: [Mistake]) -> u8 {
  for found in mistakes { Log.line(system.unquoted_line(found.message)) }
  1
}

fn main() -> u8 {
  command = cli.read<Command>("holdings") catch e { return cli.report(e) }
  run(command) catch failure {
    return match failure {
      Mistake(one) => report_mistakes([one])
      Mistakes(several) => report_mistakes(several.all)
      io.Error(e) => io.report(2, "holdings: {e}")
      SaveFailed(e) => io.report(
        3,
        "holdings: couldn't save {system.unquoted_line(e.reason)}; run again to finish",
      )
    }
  }

  0
}
