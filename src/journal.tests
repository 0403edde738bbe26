fn label(volume: Size, number: Size?) -> Label {
  Label { series: :original, volume: Span.only(volume), number }
}

// Publishes v.1:no.1, 2/3 and 4, and v.2:no.2, 3 and 4.
fn sample() -> Journal {
  var journal = Journal()
  for number in 1..=2 {
    journal.add(Volume {
      series: :original,
      number: Span.only(number),
      years: Span.only(1989 + number),
      slots: journal.next_slots(4),
    })
  }

  journal.combine(label(1, 2), label(1, 3))
  journal.unpublish(label(2, 1), label(2, 1))
  journal
}

fn positions(text: Str) -> Text {
  journal = sample()
  range = citation.parse(text, lone => journal.numbering_of(lone))[0]
  found = journal.locate(range) catch e { return e.message }
  "{found.start}..{found.end}"
}

test "a combined issue has one position, by any of its names" {
  expect positions(each("v.1:no.2", "v.1:no.3", "v.1:no.2/3", "v.1:no.2-3")) == "1..2"
  expect sample().cover(1)
    == Point { first: label(1, 2), last: label(1, 3), years: Span.only(1990) }
}

test "an unpublished issue has no position" {
  expect positions("v.2:no.1") == "3..3"
  expect positions("v.1-2") == "0..6"
  expect sample().cover(3).first == label(2, 2)
}

test "a range that disagrees with the history is refused" {
  expect positions("v.3") == "the history has no v.3"
  expect positions("v.1:no.5") == "the history has no v.1:no.5"
  expect positions("v.2:no.0") == "the history has no v.2:no.0"
  expect positions("n.s. v.1") == "the history has no n.s. v.1"
  expect positions("v.2-1") == "v.1 comes before v.2"
  expect positions("v.1-2 (1990-1992)") == "v.2 is from 1991, not 1992"
  expect positions("v.2:no.1/2") == "the history doesn't combine v.2:no.1 with v.2:no.2"
}

test "a number can't be in two combined issues" {
  var journal = sample()
  expect journal.combine(label(1, 3), label(1, 4)) fails Mistake { .. }
}

test "an unpublished number can't be combined, nor half of a combined issue unpublished" {
  var journal = sample()
  expect journal.combine(label(1, 4), label(2, each(1, 2))) fails Mistake { .. }
  expect journal.unpublish(label(1, each(1, 2)), label(1, 2)) fails Mistake { .. }
  expect journal.unpublish(label(2, 1), label(2, each(1, 2))) fails Mistake { .. }
}

test "years after a range's first end are that end's alone" {
  expect positions("v.1 (1990)-v.2") == "0..6"
  expect positions("v.1 (1990-2050)-v.2 (1991)") == "v.1 is from 1990, not 1990/2050"
}
