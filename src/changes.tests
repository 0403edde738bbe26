import ./fixtures { journal_of }
import ./pictures { pictured }

fn applied(
  before: Str,
  arrivals: Str = "",
  withdrawals: Str = "",
  published: Str = "v.1-4 (1991-1994) annual",
) -> Outcome {
  changes = parse([Source { name: "in", text: arrivals }], :arrival)
    + parse([Source { name: "out", text: withdrawals }], :withdrawal)
  apply(pictured(before), changes, journal_of("journal J\n{published}"))
}

test "a change is written as a statement is" {
  expect applied("#...", "L J: v.2-4 [a], lacking v.3", "L J: volume 1")
    == Outcome { held: pictured(".a.a"), warnings: [] }
}

test "what one arrival lacks, another may bring" {
  expect applied("....", "L J: v.2\nL J: v.1-3 [a], lacking v.2").held == pictured("a#a.")
}

test "a change that has no effect gets a warning" {
  expect applied("a#..", "L J: v.1 [b]\nL J: v.2", "L J: v.2-4") == Outcome {
    held: pictured("a..."),
    warnings: [
      "in:1: warning: already held: v.1:no.1 (1991)",
      "in:2: warning: also withdrawn: v.2:no.1 (1992)",
      "out:1: warning: not held: v.3:no.1 (1993) and 1 more",
    ],
  }
}

test "a warning gives a dated issue's date" {
  published = "v.1 (1991) annual, dated May\nv.2 (1992) annual"
  expect applied("#.", "L J: v.1", "L J: v.2", published).warnings == [
    "in:1: warning: already held: v.1:no.1 (1991:May)",
    "out:1: warning: not held: v.2:no.1 (1992)",
  ]
}

// Its issues are:  v.1 1 2 3/ | v.2 /1 2 3/ | v.3 /1 2 3
const sharing = "v.1-3 (1991-1993) 3 issues\nv.1:no.3/v.2:no.1, v.2:no.3/v.3:no.1 combined"
const first_shared = "warning: shared with a volume that's kept: v.1:no.3/v.2:no.1 (1991/1992)"

fn weeded(before: Str, withdrawals: Str, arrivals: Str = "") -> List<Text> {
  applied(before, arrivals, withdrawals, sharing).warnings
}

test "taking a shared issue from a volume that's kept gets a warning, however it's worded" {
  issues = each("v.1", "v.1:no.3", "issue 1 of volume 2", "v.1:no.3/v.2:no.1", "v.2-3")
  expect weeded("#######", "L J: {issues}") == ["out:1: {first_shared}"]
}

test "each line gets one warning for all its shared issues" {
  expect weeded("#######", "L J: v.2\nL J: v.1:no.3, v.2:no.1")
    == ["out:1: {first_shared} and 1 more", "out:2: {first_shared}"]
}

test "a volume is kept if any of its issues is held after the whole run" {
  expect weeded(each("#.#....", "..#.#.."), "L J: v.1:no.3") == ["out:1: {first_shared}"]
  expect weeded("..#....", "L J: v.1:no.3", "L J: v.2:no.2") == ["out:1: {first_shared}"]
  expect weeded("..#..##", "L J: v.1:no.3") == []
  expect weeded("#####..", each("L J: v.1-2", "L J: v.1\nL J: v.2")) == []
}

test "a shared issue gets no such warning unless it's taken" {
  expect weeded("#######", "L J: v.1, lacking v.1:no.3") == []
  expect weeded("##.####", "L J: v.1")
    == ["out:1: warning: not held: v.1:no.3/v.2:no.1 (1991/1992)"]
}

test "a shared issue that arrives in the same run counts as held" {
  expect weeded("##.....", "L J: v.1", "L J: v.2")
    == ["in:1: warning: also withdrawn: v.1:no.3/v.2:no.1 (1991/1992)", "out:1: {first_shared}"]
}

test "every change that can't be made is reported" {
  _ = applied("....", "L J: v.5", "L J: v.1 [annex]") catch Mistakes(found) {
    expect found.all
      == [Mistake("in:1: the history has no v.5"), Mistake("out:1: a withdrawal can't have a note")]
    return
  }

  expect false
}

test "a line needs a library and a journal" {
  expect applied("....", "J: v.1") fails Mistake {
    message: "in:1: expected 'LIBRARY JOURNAL: issues'",
  }
}

table Ending | text: Str {
  lf         | "\n"
  cr_lf      | "\r\n"
  cr         | "\r"
}

test "every line that an editor shows is read, or else the list is refused" (
  shown: List<(Bool, Ending)>,
) {
  var text = "", expected = List<Text>()
  for at, (is_comment, ending) in shown {
    text += "{if is_comment { "# " } else { "" }}L J:v.{at}{ending.text}"
    if not is_comment { expected.push("in:{at + 1} v.{at}") }
  }

  list = Source { name: "in", text }
  if shown.find_where(line => line.1 == :cr) is some(at) and at + 1 < shown.size {
    expect parse([list], :arrival) fails Mistake { .. }
  } else {
    expect parse([list], :arrival).map(change => "{change.place} {change.issues}") == expected
  }
}
