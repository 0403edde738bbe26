// What it means for a library's file to be revised correctly.
part of revision

pub spec fn changes_for(file: Holdings, all: [Change]) -> List<Change> {
  all.filter(change => change.library == file.library)
}

// `text` is the file with each statement revised by its own journal's changes, and with no other
// statement touched.
pub spec fn is_revised_file(
  text: [u8],
  file: Holdings,
  own: [Change],
  histories: Histories,
) -> Bool {
  opaque
  any statements: Map<Text, Text> {
    text == file.text_with(statements) and are_replacements(statements, file, own, histories)
  }
}

pub spec fn only_withdraws(text: [u8], file: Holdings, histories: Histories) -> Bool {
  any made: List<Change> {
    is_revised_file(text, file, made, histories) and every change in made { change.takes_away() }
  }
}

spec fn are_replacements(
  statements: Map<Text, Text>,
  file: Holdings,
  own: [Change],
  histories: Histories,
) -> Bool {
  (every key, text in statements {
    text != statement_in(file, key) and any change in own { change.journal == key }
  })
    and every change in own {
      key = change.journal
      after = statements.get(key) else statement_in(file, key)
      is_revised_statement(after, file, key, own.filter(other => other.journal == key), histories)
    }
}

pub spec fn statement_in(file: Holdings, key: Text) -> Text {
  file.entries.get(key)?.statement else "none"
}

// The line after this journal's is more of its statement, and not another journal's.
spec fn is_wrapped(file: Holdings, key: Text, histories: Histories) -> Bool {
  lines = file.entries.entry_list()
  any at in 1..lines.size {
    lines[at - 1].key == key
      and not histories.journals.has(lines[at].key)
      and holdings.looks_like_continuation(lines[at].key)
  }
}

// A journal with no history has no revision. Nor has one whose statement is wrapped, or with a
// statement or a change that can't be read, or with changes that clash.
pub spec fn is_revised_statement(
  after: Text,
  file: Holdings,
  key: Text,
  group: [Change],
  histories: Histories,
) -> Bool {
  opaque
  before = statement_in(file, key)
  histories.journals.get(key) is some(journal)
    and not is_wrapped(file, key, histories)
    and is_readable(before, journal)
    and is_readable(after, journal)
    and (every change in group { is_readable(change.issues, journal) })
    and not changes.have_clash(group, journal)
    and follows_changes(after, before, group, journal)
}

// The statement is right about every issue, and keeps its wording unless its issues change.
spec fn follows_changes(after: Text, before: Text, group: [Change], journal: Journal) -> Bool {
  (every issue in 0..journal.issue_count() { is_right_about(issue, after, before, group, journal) })
    and (after == before or any issue in 0..journal.issue_count() {
      names(after, journal, issue) != names(before, journal, issue)
    })
}

// The issue is held afterward if it was held or has arrived, and isn't withdrawn. It then has just
// the notes that it had, or if it's new, those that it arrived with.
pub spec fn is_right_about(
  issue: Int,
  after: Text,
  before: Text,
  group: [Change],
  journal: Journal,
) -> Bool {
  was_held = names(before, journal, issue)
  is_held = (was_held or changes.is_received(group, journal, issue))
    and not changes.is_withdrawn(group, journal, issue)
  names(after, journal, issue) == is_held and every note: Text {
    is_due = if was_held {
      annotates(before, journal, issue, note)
    } else {
      changes.arrives_with(group, journal, issue, note)
    }

    annotates(after, journal, issue, note) == (is_held and is_due)
  }
}

proof fn statements_follow_shelves(
  now: Text,
  was: Text,
  after: Shelf,
  before: Shelf,
  group: [Change],
  journal: Journal,
) {
  require describes(was, journal, before), changes.is_revised(after, before, group, journal)
  claim if after == before { follows_changes(was, was, group, journal) }
  claim if after != before and describes(now, journal, after) {
    follows_changes(now, was, group, journal)
  }

  prove every issue in 0..before.size {
    if before[issue] is some(had) and after[issue] is some(kept) {
      every note: Text { kept.has(note) == had.has(note) }
    }
  }
}
