// Works out each library's revised file, without saving anything.
import ./changes { Change }
import ./history { Histories }
import ./holdings { Holdings }
import ./mistake { Mistake, Mistakes }
import ./shelf { Shelf }
import ./statement

// A statement that has changed. `before` is none if the library had none for this journal.
pub data Rewrite { journal: Text, before: Text?, after: Text }

pub data Revision { library: Text, text: Text, rewrites: List<Rewrite>, warnings: List<Text> }

// Returns the changes for each file, in the files' order.
pub fn assign(all: [Change], files: [Holdings]) -> List<List<Change>> {
  var by_library = Map<Text, List<Change>>(), mistakes = List<Mistake>()
  for file in files {
    if by_library.has(file.library) { fail Mistake("two files are for the library {file.library}") }
    by_library[file.library] = []
  }

  for change in all {
    if edit by_library.get(change.library) is some(own) {
      own.push(change)
    } else {
      mistakes.push(Mistake("no file was given for the library {change.library}").at(change.place))
    }
  }

  if not mistakes.is_empty() { fail Mistakes { all: mistakes } }
  by_library.values()
}

pub fn revise_all(
  files: [Holdings],
  assigned: [List<Change>],
  histories: Histories,
) -> List<Revision> {
  var revisions = List<Revision>(), mistakes = List<Mistake>()
  for at, file in files {
    revisions.push(revise(file, assigned[at], histories)) catch e { mistakes += e.all }
  }

  if not mistakes.is_empty() { fail Mistakes { all: mistakes } }
  revisions
}

pub fn revise(file: Holdings, own: [Change], histories: Histories) -> Revision {
  var rewrites = List<Rewrite>(), warnings = List<Text>(), mistakes = List<Mistake>()
  for _, group in own.group_by(change => change.journal) {
    rewrite = revise_statement(file, group, histories, edit warnings) catch e {
      match e {
        Mistake(one) => mistakes.push(one)
        Mistakes(several) => mistakes += several.all
      }

      continue
    }

    if rewrite is some(changed) { rewrites.push(changed) }
  }

  if not mistakes.is_empty() { fail Mistakes { all: mistakes } }
  text = file.with_statements(Map.of(rewrites, rewrite => (rewrite.journal, rewrite.after)))
  Revision { library: file.library, text, rewrites, warnings }
}

// Applies one journal's changes. Returns none if they leave the same issues, so that the statement
// keeps its cataloger's wording.
fn revise_statement(
  file: Holdings,
  group: [Change],
  histories: Histories,
  edit warnings: List<Text>,
) -> Rewrite? {
  key = group[0].journal
  journal = histories.journal(key) catch e { fail e.at(group[0].place) }
  entry = file.entries.get(key)
  before: Shelf = if entry is some(found) {
    statement.expand(found.statement, journal) catch e { fail e.at(found.place) }
  } else {
    List.filled(journal.issue_count(), none)
  }

  outcome = changes.apply(before, group, journal)
  warnings += outcome.warnings
  if outcome.held == before { return none }
  Rewrite {
    journal: key,
    before: entry?.statement,
    after: statement.compress(outcome.held, journal, file.style),
  }
}

pub fn Revision.report_lines(self) -> List<Text> {
  var lines = List<Text>()
  for rewrite in @rewrites {
    lines.push("{@library} {rewrite.journal}")
    if rewrite.before is some(before) { lines.push("- {before}") }
    lines.push("+ {rewrite.after}")
  }

  lines
}
