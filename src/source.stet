// The lines of an input file. Every kind of file skips blank lines and those that begin with #.
import ./mistake { Mistake }

pub data Source { name: Text, text: Text }

// `text` has no space around it, and starts at byte `offset` of the file. `place` is "file:line".
pub data Line { place: Text, offset: Size, text: Str }

const byte_order_mark = "\u{feff}"

pub fn Source.lines(self) -> List<Line> {
  // Each line is where it's said to be, and they're in order.
  claim if succeeds {
    every line in result { appears_at(@text, line.text, line.offset) }
  }

  claim if succeeds {
    every line in result { line.text == line.text.trim_end() }
  }

  claim if succeeds {
    every later in 0..result.size {
      every earlier in 0..later {
        result[earlier].offset + result[earlier].text.size <= result[later].offset
      }
    }
  }

  var lines = List<Line>(), number = 0
  var start = @text.size - @text.trim_prefix(byte_order_mark).size
  while start < @text.size {
    invariant every line in lines { line.offset + line.text.size <= start }

    number += 1
    (whole, _) = @text[start..].cut('\n')
    text = whole.trim()
    indent = whole.size - whole.trim_start().size
    place = "{@name}:{number}"

    // An editor shows two lines here, and the second would be lost in a comment or a statement.
    if text.has('\r') {
      fail Mistake("a line ends with CR alone (save the file with LF or CR LF)").at(place)
    }

    if not (text.is_empty() or text.starts_with("#")) {
      lines.push(Line { place, offset: start + indent, text })
    }

    start += whole.size + 1
  }

  lines
}

test "lines keep their places, past comments, a byte-order mark and CR LF" {
  source = Source { name: "f", text: "\u{feff}a\r\n# b\n\n  c " }
  expect source.lines().map(line => "{line.place} {line.offset} {line.text}")
    == ["f:1 3 a", "f:4 13 c"]
}
