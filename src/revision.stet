// Works out each library's revised file, without saving anything.
part terms/revision

import unicode
import ./changes { Change }
import ./history { Histories }
import ./holdings { Holdings }
import ./journal { Journal }
import ./mistake { Mistake, Mistakes }
import ./shelf { Shelf }
import ./statement { annotates, describes, is_readable, names }

// A statement that has changed. `before` is none if the library had none for this journal.
pub data Rewrite { journal: Text, before: Text?, after: Text }

// The file held `original`, and is to hold `text`.
pub data Revision {
  library: Text,
  original: Text,
  text: Text,
  rewrites: List<Rewrite>,
  warnings: List<Text>,
}

// Returns the changes for each file, in the files' order.
pub fn assign(all: [Change], files: [Holdings]) -> List<List<Change>> {
  claim if succeeds { identical(result, files.map(file => changes_for(file, all))) }

  // No change is dropped, or made in two files.
  claim succeeds
    == (files.all_distinct(file => file.library) and every change in all {
      any file in files { file.library == change.library }
    })

  var by_library = Map<Text, List<Change>>(), mistakes = List<Mistake>()
  for at, file in files {
    invariant by_library.size == at and every index, entry in by_library.entry_list() {
      entry.key == files[index].library and entry.value.size == 0
    }

    if by_library.has(file.library) { fail Mistake("two files are for the library {file.library}") }
    by_library[file.library] = []
  }

  for at, change in all {
    invariant by_library.size == files.size and every index, entry in by_library.entry_list() {
      entry.key == files[index].library
        and identical(entry.value, changes_for(files[index], all[..at]))
    }

    invariant mistakes.is_empty() == every done in all[..at] {
      any file in files { file.library == done.library }
    }

    if edit by_library.get(change.library) is some(own) {
      own.push(change)
    } else {
      mistakes.push(no_file_for(change.library).at(change.place))
    }
  }

  if not mistakes.is_empty() { fail Mistakes { all: mistakes } }
  by_library.values()
}

pub fn no_file_for(library: Str) -> Mistake {
  Mistake("no file was given for the library {library}")
}

pub fn revise_all(
  files: [Holdings],
  assigned: [List<Change>],
  histories: Histories,
) -> List<Revision> {
  proved require assigned.size == files.size and every at, file in files {
    every change in assigned[at] { change.library == file.library }
  }

  // A mistake for any one library fails them all.
  claim if succeeds {
    result.size == files.size and every at, file in files {
      is_revised_file(result[at].text, file, assigned[at], histories)
    }
  }

  var revisions = List<Revision>(), mistakes = List<Mistake>()
  for at, file in files {
    invariant if mistakes.is_empty() {
      revisions.size == at and every done in 0..at {
        is_revised_file(revisions[done].text, files[done], assigned[done], histories)
      }
    }

    revisions.push(revise(file, assigned[at], histories)) catch e { mistakes += e.all }
  }

  if not mistakes.is_empty() { fail Mistakes { all: mistakes } }
  revisions
}

pub fn revise(file: Holdings, own: [Change], histories: Histories) -> Revision {
  proved require every change in own { change.library == file.library }
  claim if succeeds { is_revised_file(result.text, file, own, histories) }
  claim if succeeds { result.original == file.text }

  var rewrites = List<Rewrite>(), warnings = List<Text>()
  var mistakes = mistyped_keys(file, own, histories)
  groups = own.group_by(change => change.journal)
  prove every key, group in groups {
    identical(group, own.filter(change => change.journal == key))
  }

  prove every key, group in groups { group[0].journal == key and own.has(group[0]) }
  for _, group in groups {
    invariant every done in rewrites {
      groups.get(done.journal) is some(changed)
        and done.after != statement_in(file, done.journal)
        and is_revised_statement(done.after, file, done.journal, changed, histories)
    }

    invariant every key, changed in groups {
      _rest.has(key)
        or not mistakes.is_empty()
        or (any done in rewrites { done.journal == key })
        or is_revised_statement(statement_in(file, key), file, key, changed, histories)
    }

    rewrite = revise_statement(file, group, histories, edit warnings) catch e {
      match e {
        Mistake(one) => mistakes.push(one)
        Mistakes(several) => mistakes += several.all
      }

      continue
    }

    if rewrite is some(changed) { rewrites.push(changed) }
  }

  if not mistakes.is_empty() { fail Mistakes { all: mistakes } }
  statements = Map.of(rewrites, rewrite => (rewrite.journal, rewrite.after))
  prove every key, group in groups {
    is_revised_statement(
      statements.get(key) else statement_in(file, key),
      file,
      key,
      group,
      histories,
    )
  } by {
    cases statements.has(key)
  }

  prove every change in own {
    identical(groups.get(change.journal), own.filter(other => other.journal == change.journal))
  }

  prove are_replacements(statements, file, own, histories)
  text = file.with_statements(statements)
  Revision { library: file.library, original: file.text, text, rewrites, warnings }
}

// A journal that seems new to the library may have a statement whose key only looks like its own.
// Adding another would leave those issues out.
fn mistyped_keys(file: Holdings, own: [Change], histories: Histories) -> List<Mistake> {
  added = Map.of(own.filter(change => not file.entries.has(change.journal)), change => {
    (as_read(change.journal), change.journal)
  })

  var mistakes = List<Mistake>()
  for key, entry in file.entries {
    if not histories.journals.has(key) and added.get(as_read(key)) is some(meant) {
      mistake = Mistake("this journal has no history, but looks like {meant} (retype its key)")
      mistakes.push(mistake.at(entry.place))
    }
  }

  mistakes
}

// Leaves out case, and whatever a reader can't see.
fn as_read(key: Str) -> Text {
  var visible = ""
  for c in key.chars {
    is_unseen = unicode.is_default_ignorable(c) or unicode.category(c) == :control
    if not is_unseen { visible.push_char(c) }
  }

  unicode.name_key(visible)
}

// Applies one journal's changes. Returns none if they leave the same issues, so that the statement
// keeps its cataloger's wording.
fn revise_statement(
  file: Holdings,
  group: [Change],
  histories: Histories,
  edit warnings: List<Text>,
) -> Rewrite? {
  require not group.is_empty()
  claim if succeeds {
    was = statement_in(file, group[0].journal)
    if result is some(rewrite) {
      rewrite.journal == group[0].journal
        and rewrite.after != was
        and is_revised_statement(rewrite.after, file, group[0].journal, group, histories)
    } else {
      is_revised_statement(was, file, group[0].journal, group, histories)
    }
  }

  key = group[0].journal
  journal = histories.journal(key) catch e { fail e.at(group[0].place) }
  before = shelf_of(file, key, histories)
  outcome = changes.apply(before, group, journal)
  warnings += outcome.warnings
  spec written = statement_in(file, key)
  prove describes(written, journal, before)
  proof statements_follow_shelves(written, written, outcome.held, before, group, journal)
  if outcome.held == before { return none }
  after = statement.compress(outcome.held, journal, file.style)
  proof statements_follow_shelves(after, written, outcome.held, before, group, journal)
  Rewrite { journal: key, before: file.entries.get(key)?.statement, after }
}

// Returns what the library holds of one journal.
pub fn shelf_of(file: Holdings, key: Text, histories: Histories) -> Shelf {
  claim if succeeds {
    histories.journals.get(key) is some(known)
      and describes(statement_in(file, key), known, result)
      and not is_wrapped(file, key, histories)
  }

  journal = histories.journal(key)
  check_is_on_one_line(file, key, histories)
  entry = file.entries.get(key) else return List.filled(journal.issue_count(), none)
  statement.expand(entry.statement, journal) catch e { fail e.at(entry.place) }
}

// A second line such as "v.5:no.1-v.6" reads as the statement of a journal named v.5. Revising only
// the first line would miss those issues.
fn check_is_on_one_line(file: Holdings, key: Text, histories: Histories) {
  at = file.entries.position(key) else return
  if at + 1 == file.entries.size { return }
  next = file.entries.key_at(at + 1)
  if not histories.journals.has(next) and holdings.looks_like_continuation(next) {
    mistake = Mistake("this looks like more of {key}'s statement ({holdings.one_line_rule})")
    fail mistake.at(file.entries.value_at(at + 1).place)
  }
}

pub fn Revision.report_lines(self) -> List<Text> {
  var lines = List<Text>()
  for rewrite in @rewrites {
    lines.push("{@library} {rewrite.journal}")
    if rewrite.before is some(before) { lines.push("- {before}") }
    lines.push("+ {rewrite.after}")
  }

  lines
}
