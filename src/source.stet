// The lines of an input file. Every kind of file skips blank lines and those that begin with #.

pub data Source { name: Text, text: Text }

// `text` has no space around it, and starts at byte `offset` of the file. `place` is "file:line".
pub data Line { place: Text, offset: Size, text: Str }

const byte_order_mark = "\u{feff}"

pub fn Source.lines(self) -> List<Line> {
  body = @text.trim_prefix(byte_order_mark)
  var lines = List<Line>(), end = @text.size - body.size
  for index, whole in body.split_inclusive('\n') {
    end += whole.size
    text = whole.trim()
    if text.is_empty() or text.starts_with("#") { continue }
    lines.push(Line { place: "{@name}:{index + 1}", offset: end - whole.trim_start().size, text })
  }

  lines
}

test "lines keep their places, past comments, a byte-order mark and CR LF" {
  source = Source { name: "f", text: "\u{feff}a\r\n# b\n\n  c " }
  expect source.lines().map(line => "{line.place} {line.offset} {line.text}")
    == ["f:1 3 a", "f:4 13 c"]
}
