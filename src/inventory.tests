import ./fixtures { histories_of }
import ./model/cataloger
import ./model/periodical
import ./model/wording
import ./source { Source }

test "a drawn statement of a drawn journal lists the model's issues" (_run: u64) {
  for _ in 0..10 {
    journal = periodical.draw("J")
    written = cataloger.draw(journal, longest_range: 20, may_have_notes: true)
    var expected = "", gap = ""
    for issue, entry in written.held {
      row = "L\tJ\t{wording.issue_name(journal, issue)}"
      if entry is some(notes) {
        expected += "{replace(edit gap, "")}{row}\theld{notes.map(note => "\t{note}").join("")}\n"
      } else if not expected.is_empty() {
        gap += "{row}\tlacking\n"
      }
    }

    file = Source { name: "file", text: "library L\nstyle compact\nJ: {written.text}" }
    expect rows([holdings.parse(file)], histories_of(journal.history)) == expected
  }
}
