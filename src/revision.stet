// Works out each library's revised file, without saving anything.
import ./changes { Change }
import ./history { Histories }
import ./holdings { Holdings }
import ./journal { Journal }
import ./mistake { Mistake, Mistakes }
import ./shelf { Shelf }
import ./statement { annotates, describes, is_readable, names }

// A statement that has changed. `before` is none if the library had none for this journal.
pub data Rewrite { journal: Text, before: Text?, after: Text }

pub data Revision { library: Text, text: Text, rewrites: List<Rewrite>, warnings: List<Text> }

pub spec fn changes_for(file: Holdings, all: [Change]) -> List<Change> {
  all.filter(change => change.library == file.library)
}

// Returns the changes for each file, in the files' order.
pub fn assign(all: [Change], files: [Holdings]) -> List<List<Change>> {
  claim if succeeds { result == files.map(file => changes_for(file, all)) }

  // No change is dropped, or made in two files.
  claim succeeds
    == (files.all_distinct(file => file.library) and every change in all {
      any file in files { file.library == change.library }
    })

  var by_library = Map<Text, List<Change>>(), mistakes = List<Mistake>()
  for at, file in files {
    invariant by_library.size == at and every index, entry in by_library.entry_list() {
      entry.key == files[index].library and entry.value.size == 0
    }

    if by_library.has(file.library) { fail Mistake("two files are for the library {file.library}") }
    by_library[file.library] = []
  }

  for at, change in all {
    invariant by_library.size == files.size and every index, entry in by_library.entry_list() {
      entry.key == files[index].library and entry.value == changes_for(files[index], all[..at])
    }

    invariant mistakes.is_empty() == every done in all[..at] {
      any file in files { file.library == done.library }
    }

    if edit by_library.get(change.library) is some(own) {
      own.push(change)
    } else {
      mistakes.push(Mistake("no file was given for the library {change.library}").at(change.place))
    }
  }

  if not mistakes.is_empty() { fail Mistakes { all: mistakes } }
  by_library.values()
}

pub fn revise_all(
  files: [Holdings],
  assigned: [List<Change>],
  histories: Histories,
) -> List<Revision> {
  proved require assigned.size == files.size and every at, file in files {
    every change in assigned[at] { change.library == file.library }
  }

  // A mistake for any one library fails them all.
  claim if succeeds {
    result.size == files.size and every at, file in files {
      is_revised_file(result[at].text, file, assigned[at], histories)
    }
  }

  var revisions = List<Revision>(), mistakes = List<Mistake>()
  for at, file in files {
    invariant if mistakes.is_empty() {
      revisions.size == at and every done in 0..at {
        is_revised_file(revisions[done].text, files[done], assigned[done], histories)
      }
    }

    revisions.push(revise(file, assigned[at], histories)) catch e { mistakes += e.all }
  }

  if not mistakes.is_empty() { fail Mistakes { all: mistakes } }
  revisions
}

// `text` is the file with each statement revised by its own journal's changes, and with no other
// statement touched.
pub spec fn is_revised_file(
  text: [u8],
  file: Holdings,
  own: [Change],
  histories: Histories,
) -> Bool {
  opaque
  any statements: Map<Text, Text> {
    text == file.text_with(statements) and are_replacements(statements, file, own, histories)
  }
}

spec fn are_replacements(
  statements: Map<Text, Text>,
  file: Holdings,
  own: [Change],
  histories: Histories,
) -> Bool {
  (every key, text in statements {
    text != statement_in(file, key) and any change in own { change.journal == key }
  })
    and every change in own {
      key = change.journal
      after = statements.get(key) else statement_in(file, key)
      is_revised_statement(after, file, key, own.filter(other => other.journal == key), histories)
    }
}

spec fn statement_in(file: Holdings, key: Text) -> Text {
  file.entries.get(key)?.statement else "none"
}

// A journal with no history, or a statement or a change that can't be read, has no revision.
spec fn is_revised_statement(
  after: Text,
  file: Holdings,
  key: Text,
  group: [Change],
  histories: Histories,
) -> Bool {
  opaque
  before = statement_in(file, key)
  histories.journals.get(key) is some(journal)
    and is_readable(before, journal)
    and is_readable(after, journal)
    and (every change in group { is_readable(change.issues, journal) })
    and follows_changes(after, before, group, journal)
}

// The statement is right about every issue, and keeps its wording unless its issues change.
spec fn follows_changes(after: Text, before: Text, group: [Change], journal: Journal) -> Bool {
  (every issue in 0..journal.issue_count() { is_right_about(issue, after, before, group, journal) })
    and (after == before or any issue in 0..journal.issue_count() {
      names(after, journal, issue) != names(before, journal, issue)
    })
}

// The issue is held afterward if it was held or has arrived, and isn't withdrawn. It then has just
// the notes that it had, or if it's new, those that it arrived with.
spec fn is_right_about(
  issue: Int,
  after: Text,
  before: Text,
  group: [Change],
  journal: Journal,
) -> Bool {
  was_held = names(before, journal, issue)
  is_held = (was_held or changes.lists(group, :arrival, journal, issue))
    and not changes.lists(group, :withdrawal, journal, issue)
  names(after, journal, issue) == is_held and every note: Text {
    is_due = if was_held {
      annotates(before, journal, issue, note)
    } else {
      changes.arrives_with(group, journal, issue, note)
    }

    annotates(after, journal, issue, note) == (is_held and is_due)
  }
}

pub fn revise(file: Holdings, own: [Change], histories: Histories) -> Revision {
  proved require every change in own { change.library == file.library }
  claim if succeeds { is_revised_file(result.text, file, own, histories) }

  var rewrites = List<Rewrite>(), warnings = List<Text>(), mistakes = List<Mistake>()
  groups = own.group_by(change => change.journal)
  prove every key, group in groups { group == own.filter(change => change.journal == key) }
  prove every key, group in groups { group[0].journal == key and own.has(group[0]) }
  for _, group in groups {
    invariant every done in rewrites {
      groups.get(done.journal) is some(changed)
        and done.after != statement_in(file, done.journal)
        and is_revised_statement(done.after, file, done.journal, changed, histories)
    }

    invariant every key, changed in groups {
      _rest.has(key)
        or not mistakes.is_empty()
        or (any done in rewrites { done.journal == key })
        or is_revised_statement(statement_in(file, key), file, key, changed, histories)
    }

    rewrite = revise_statement(file, group, histories, edit warnings) catch e {
      match e {
        Mistake(one) => mistakes.push(one)
        Mistakes(several) => mistakes += several.all
      }

      continue
    }

    if rewrite is some(changed) { rewrites.push(changed) }
  }

  if not mistakes.is_empty() { fail Mistakes { all: mistakes } }
  statements = Map.of(rewrites, rewrite => (rewrite.journal, rewrite.after))
  prove every key, group in groups {
    is_revised_statement(
      statements.get(key) else statement_in(file, key),
      file,
      key,
      group,
      histories,
    )
  } by {
    cases statements.has(key)
  }

  prove every change in own {
    identical(groups.get(change.journal), own.filter(other => other.journal == change.journal))
  }

  prove are_replacements(statements, file, own, histories)
  text = file.with_statements(statements)
  Revision { library: file.library, text, rewrites, warnings }
}

// Applies one journal's changes. Returns none if they leave the same issues, so that the statement
// keeps its cataloger's wording.
fn revise_statement(
  file: Holdings,
  group: [Change],
  histories: Histories,
  edit warnings: List<Text>,
) -> Rewrite? {
  require not group.is_empty()
  claim if succeeds {
    was = statement_in(file, group[0].journal)
    if result is some(rewrite) {
      rewrite.journal == group[0].journal
        and rewrite.after != was
        and is_revised_statement(rewrite.after, file, group[0].journal, group, histories)
    } else {
      is_revised_statement(was, file, group[0].journal, group, histories)
    }
  }

  key = group[0].journal
  journal = histories.journal(key) catch e { fail e.at(group[0].place) }
  entry = file.entries.get(key)
  before: Shelf = if entry is some(found) {
    statement.expand(found.statement, journal) catch e { fail e.at(found.place) }
  } else {
    List.filled(journal.issue_count(), none)
  }

  outcome = changes.apply(before, group, journal)
  warnings += outcome.warnings
  spec written = statement_in(file, key)
  prove describes(written, journal, before)
  proof statements_follow_shelves(written, written, outcome.held, before, group, journal)
  if outcome.held == before { return none }
  after = statement.compress(outcome.held, journal, file.style)
  proof statements_follow_shelves(after, written, outcome.held, before, group, journal)
  Rewrite { journal: key, before: entry?.statement, after }
}

proof fn statements_follow_shelves(
  now: Text,
  was: Text,
  after: Shelf,
  before: Shelf,
  group: [Change],
  journal: Journal,
) {
  require describes(was, journal, before), changes.is_revised(after, before, group, journal)
  claim if after == before { follows_changes(was, was, group, journal) }
  claim if after != before and describes(now, journal, after) {
    follows_changes(now, was, group, journal)
  }

  prove every issue in 0..before.size {
    if before[issue] is some(had) and after[issue] is some(kept) {
      every note: Text { kept.has(note) == had.has(note) }
    }
  }
}

pub fn Revision.report_lines(self) -> List<Text> {
  var lines = List<Text>()
  for rewrite in @rewrites {
    lines.push("{@library} {rewrite.journal}")
    if rewrite.before is some(before) { lines.push("- {before}") }
    lines.push("+ {rewrite.after}")
  }

  lines
}
