// One library's file of statements. It keeps the file's text, so that a revision touches only the
// statements that it replaces.
import ./mistake { Mistake }
import ./outline { Stretch }
import ./source { Line, Source }
import ./style { Style }

// `bytes` is where the statement is in the file.
pub data Entry { place: Text, statement: Text, bytes: Stretch }

pub type Holdings {
  pub readonly library: Text,
  pub readonly style: Style,
  pub readonly entries: Map<Text, Entry>,  // By journal, in the file's order.
  text: Text,
}

pub fn parse(file: Source) -> Holdings {
  lines = file.lines()
  if lines.size < 2 {
    fail Mistake("expected a 'library' line and a 'style' line").at(file.name)
  }

  library = parse_library(lines[0].text) catch e { fail e.at(lines[0].place) }
  house_style = parse_style(lines[1].text) catch e { fail e.at(lines[1].place) }
  var entries = Map<Text, Entry>()
  for line in lines[2..] {
    add_entry(edit entries, line) catch e { fail e.at(line.place) }
  }

  Holdings { library, style: house_style, entries, text: file.text }
}

fn parse_library(text: Str) -> Text {
  ["library", code, ..] = text.words_n(3) else fail Mistake("expected 'library CODE'")
  if code.has(':') or code.starts_with("#") { fail Mistake("{code} can't be a library's code") }
  code
}

fn parse_style(text: Str) -> Style {
  ["style", choices] = text.words_n(2) else fail Mistake("expected a line such as 'style compact'")
  style.parse(choices)
}

fn add_entry(edit entries: Map<Text, Entry>, line: Line) {
  (key, rest) = line.text.cut(':')
  ([journal], some(statement)) =
    (key.words().list(), rest?.trim()) else fail Mistake("expected 'JOURNAL: statement'")
  if entries.get(journal) is some(earlier) {
    fail Mistake("{journal} already has a statement, at {earlier.place}")
  }

  end = line.offset + line.text.size
  entries[journal] = Entry {
    place: line.place,
    statement,
    bytes: Stretch { start: end - statement.size, end },
  }
}

// Returns the file's text with these journals' statements replaced, or added at the end.
pub fn Holdings.with_statements(self, statements: Map<Text, Text>) -> Text {
  var text = "", copied = 0
  for journal, entry in @entries {
    statement = statements.get(journal) else continue
    text += @text[copied..entry.bytes.start]
    text += statement
    copied = entry.bytes.end
  }

  text += @text[copied..]

  newline = if @text.contains("\r\n") { "\r\n" } else { "\n" }
  for journal, statement in statements {
    if @entries.has(journal) { continue }
    if not text.ends_with("\n") { text += newline }
    text += "{journal}: {statement}{newline}"
  }

  text
}
