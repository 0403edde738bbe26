// What the lists of arrivals, withdrawals and transfers have in common.
import ./journal { Journal }
import ./mistake { Mistake }
import ./outline { Run }
import ./source { Source }
import ./statement

// One line of a list: the words before its colon, and the issues after it.
pub data Entry { place: Str, words: List<Str>, issues: Str }

// Reads every line with `item_of`, which returns none if the words don't fit the list's `form`.
pub fn parse<T: Owned>(files: [Source], form: Str, item_of: fn(Entry) -> T?) -> List<T> {
  files.flat_map(file => file.lines().map(line => {
    (heading, rest) = line.text.cut(':')
    words = heading.words().list()
    item = if rest is some(issues) {
      item_of(Entry { place: line.place, words, issues })
    } else {
      none
    }

    item else fail Mistake("expected '{form}: issues'").at(line.place)
  }))
}

// Returns the issues that a line takes from a library. They can't have a note, since someone who
// withdraws "v.1-12 [annex]" may mean only those that are in the annex.
pub fn leaving_runs(issues: Str, journal: Journal, noun: Str) -> List<Run> {
  runs = statement.named_runs(issues, journal)
  if runs.any(run => not run.notes.is_empty()) { fail Mistake("a {noun} can't have a note") }
  runs
}
