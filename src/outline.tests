import ./pictures { pictured }

fn run(start: Size, end: Size, notes: [Text] = []) -> Run {
  Run { issues: Stretch { start, end }, notes: Set.of(notes) }
}

fn runs_of(picture: Str) -> List<Run> {
  compress(pictured(picture), Stretch { start: 0, end: picture.size })
}

test "runs split at gaps and where the notes change" {
  expect runs_of("##.#aab.") == [run(0, 2), run(3, 4), run(4, 6, ["a"]), run(6, 7, ["b"])]
  expect runs_of("...").is_empty() and runs_of("").is_empty()
}

test "runs stay inside the part that's asked for" {
  expect compress(pictured("####"), Stretch { start: 1, end: 3 }) == [run(1, 3)]
}

test "the order of an issue's notes doesn't split a run" {
  held = Outline { runs: [run(0, 1, ["a", "b"]), run(1, 2, ["b", "a"])] }.expand(2)
  expect compress(held, Stretch { start: 0, end: 2 }) == [run(0, 2, ["a", "b"])]
}

test "where runs overlap an issue has the notes of both, and what's lacking isn't held" {
  outline = Outline {
    runs: [run(0, 3, ["a"]), run(1, 3, ["b"])],
    lacking: [Stretch { start: 2, end: 3 }],
  }

  expect compress(outline.expand(4), Stretch { start: 0, end: 4 })
    == [run(0, 1, ["a"]), run(1, 2, ["a", "b"])]
}

test "a gap is bridged only if it's short and has the same notes on both sides" {
  expect bridge_gaps(runs_of("#..#"))
    == Outline { runs: [run(0, 4)], lacking: [Stretch { start: 1, end: 3 }] }
  expect bridge_gaps(runs_of("#...#")) == Outline { runs: [run(0, 1), run(4, 5)] }
  expect bridge_gaps(runs_of("#.a")) == Outline { runs: [run(0, 1), run(2, 3, ["a"])] }
}

table Mark | picture: Str {
  missing  | "."
  plain    | "#"
  noted    | "a"
}

test "compressed issues expand to the same issues and notes" (marks: List<Mark>) {
  picture = marks.map(mark => mark.picture).join("")
  expect Outline { runs: runs_of(picture) }.expand(marks.size) == pictured(picture)
  expect bridge_gaps(runs_of(picture)).expand(marks.size) == pictured(picture)
}
