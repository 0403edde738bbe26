import ./model/cataloger
import ./model/periodical
import ./model/wording
import ./source { Source }

test "a drawn statement of a drawn journal lists the model's issues" (_run: u64) {
  for _ in 0..10 {
    journal = periodical.draw("J")
    written = cataloger.draw(journal, longest_range: 20, may_have_notes: true)
    var expected = "", gap = ""
    for issue, entry in written.held {
      row = "L\tJ\t{wording.issue_name(journal, issue)}"
      if entry is some(notes) {
        expected += "{replace(edit gap, "")}{row}\theld{notes.map(note => "\t{note}").join("")}\n"
      } else if not expected.is_empty() {
        gap += "{row}\tlacking\n"
      }
    }

    file = Source { name: "file", text: "library L\nstyle compact\nJ: {written.text}" }
    histories = history.parse([Source { name: "history", text: journal.history }])
    expect rows([holdings.parse(file)], histories) == expected
  }
}

test "a drawn statement is refused if any of its years is wrong" (_run: u64) {
  drawn = periodical.draw("J")
  histories = history.parse([Source { name: "history", text: drawn.history }])
  text = cataloger.draw(drawn, longest_range: 20, may_have_notes: false).text
  _ = statement.expand(text, histories.journal("J"))
  for at in 0..=text.size - 4 {
    year = text[at..at + 4].parse_digits(10) else continue

    // An issue's years are at most six, in three volumes, so these are outside them.
    for wrong in [Int(year) - 6, Int(year) + 6] {
      misdated = "{text[..at]}{wrong}{text[at + 4..]}"
      expect statement.expand(misdated, histories.journal("J")) fails Mistake { .. }
    }
  }
}
