// Lists a library's holdings issue by issue.
import printf
import ./history { Histories }
import ./holdings { Holdings }
import ./journal { Journal }
import ./mistake { Mistake, Mistakes }
import ./statement

// Returns a tab-separated row for each published issue from a statement's first to its last.
pub fn rows(libraries: [Holdings], histories: Histories) -> Text {
  var text = "", mistakes = List<Mistake>()
  for file in libraries {
    for key, entry in file.entries {
      add_rows(
        edit text,
        "{file.library}\t{key}",
        entry.statement,
        histories.journal(key),
      ) catch e {
        mistakes.push(e.at(entry.place))
      }
    }
  }

  if not mistakes.is_empty() { fail Mistakes { all: mistakes } }
  text
}

fn add_rows(edit text: Text, owner: Str, written: Str, journal: Journal) {
  held = statement.expand(written, journal)
  first = held.find_where(entry => entry is not none) else return
  last = held.find_last_where(entry => entry is not none) else panic("an issue is held")
  for issue in first..=last {
    text += "{owner}\t{statement.issue_name(journal, issue)}\t"
    if held[issue] is some(notes) {
      text += "held"
      for note in notes { text += "\t{printf.replace_control_chars(note)}" }
    } else {
      text += "lacking"
    }

    text += "\n"
  }
}
