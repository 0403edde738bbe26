// One library's file of statements. It keeps the file's text, so that a revision touches only the
// statements that it replaces.
part terms/holdings

import ./mistake { Mistake }
import ./outline { Stretch }
import ./source { Line, Source }
import ./style { Style }

pub const one_line_rule = "a statement has to be on one line"

// `bytes` is where the statement is in the file.
pub data Entry { place: Text, statement: Text, bytes: Stretch }

pub type Holdings {
  pub readonly library: Text,
  pub readonly style: Style,
  pub readonly entries: Map<Text, Entry>,  // By journal, in the file's order.
  pub readonly text: Text,
}
  // Each entry's bytes are just its statement, and they're in order.
  claim every _, entry in @entries {
    entry.bytes.length() == entry.statement.size
      and appears_at(@text, entry.statement, entry.bytes.start)
  }
  claim every later, entry in @entries.entry_list() {
    every earlier in 0..later {
      @entries.entry_list()[earlier].value.bytes.end <= entry.value.bytes.start
    }
  }

pub fn parse(file: Source) -> Holdings {
  claim if succeeds { result.text == file.text }

  lines = file.lines()
  if lines.size < 2 {
    fail Mistake("expected a 'library' line and a 'style' line").at(file.name)
  }

  library = parse_library(lines[0].text) catch e { fail e.at(lines[0].place) }
  house_style = parse_style(lines[1].text) catch e { fail e.at(lines[1].place) }
  var entries = Map<Text, Entry>()
  for at in 2..lines.size {
    invariant every _, entry in entries {
      entry.bytes.length() == entry.statement.size
        and appears_at(file.text, entry.statement, entry.bytes.start)
        and entry.bytes.end <= lines[at - 1].offset + lines[at - 1].text.size
    }

    line = lines[at]
    add_entry(edit entries, line) catch e {
      if not looks_like_continuation(line.text) { fail e.at(line.place) }
      fail Mistake("{e.message} ({one_line_rule})").at(line.place)
    }
  }

  Holdings { library, style: house_style, entries, text: file.text }
}

fn parse_library(text: Str) -> Text {
  ["library", code, ..] = text.words_n(3) else fail Mistake("expected 'library CODE'")
  if code.has(':') or code.starts_with("#") { fail Mistake("{code} can't be a library's code") }
  code
}

fn parse_style(text: Str) -> Style {
  ["style", choices] = text.words_n(2) else fail Mistake("expected a line such as 'style compact'")
  style.parse(choices)
}

fn add_entry(edit entries: Map<Text, Entry>, line: Line) {
  proved require line.text == line.text.trim_end()
  claim if succeeds {
    entries.entry_list().last() is some(added)
      and entries.entry_list() == (old entries).entry_list() + [added]
      and line.text.ends_with(added.value.statement)
      and added.value.bytes.end == line.offset + line.text.size
      and added.value.bytes.length() == added.value.statement.size
  }

  (key, rest) = line.text.cut(':')
  ([journal], some(statement)) =
    (key.words().list(), rest?.trim()) else fail Mistake("expected 'JOURNAL: statement'")
  if entries.get(journal) is some(earlier) {
    fail Mistake("{journal} already has a statement, at {earlier.place}")
  }

  end = line.offset + line.text.size
  entries[journal] = Entry {
    place: line.place,
    statement,
    bytes: Stretch { start: end - statement.size, end },
  }
}

// A line that begins with a note or a volume may be the rest of the statement above it.
pub fn looks_like_continuation(text: Str) -> Bool {
  lower = text.lower_ascii()
  after_caption = lower.strip_prefix("v.") else lower.strip_prefix("vol.")
  text.starts_with("[") or after_caption?.get(0) is some('0'..='9')
}

// Returns the file's text with these journals' statements replaced, or added at the end.
pub fn Holdings.with_statements(self, statements: Map<Text, Text>) -> Text {
  claim result == @text_with(statements)
  claim if statements.is_empty() { result == @text }

  var text = "", copied = 0
  spec var done = 0
  for journal, entry in @entries {
    invariant 0 <= done <= @entries.size
      and identical(_rest.entry_list(), @entries.entry_list()[done..])
    invariant 0 <= copied <= @end_of(done)
    invariant text.bytes + @text.bytes[copied..@end_of(done)] == @up_to(done, statements)
    invariant if statements.is_empty() { copied == 0 and text == "" }

    spec done += 1
    statement = statements.get(journal) else continue
    text += @text[copied..entry.bytes.start]
    text += statement
    copied = entry.bytes.end
  }

  text += @text[copied..]

  newline = if @text.contains("\r\n") { "\r\n" } else { "\n" }
  spec kept = text.bytes
  spec var seen = 0
  for journal, statement in statements {
    invariant 0 <= seen <= statements.size
      and identical(_rest.entry_list(), statements.entry_list()[seen..])
    invariant text == @with_new_lines(kept, statements.entry_list()[..seen])
    invariant text == kept or text.ends_with("\n")

    spec seen += 1
    if @entries.has(journal) { continue }
    if not text.ends_with("\n") { text += newline }
    text += "{journal}: {statement}{newline}"
  }

  text
}
