// Reads the histories that tests write out.
import ./history { Histories }
import ./journal { Journal }
import ./source { Source }

pub fn histories_of(text: Str) -> Histories { history.parse([Source { name: "h", text }]) }

// Returns the journal whose key is J.
pub fn journal_of(text: Str) -> Journal {
  histories = histories_of(text)
  histories.journal("J")
}
