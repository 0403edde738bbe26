import ./fixtures { histories_of }

// v.5 and v.6 share an issue.
const history_text = """
  journal J
  v.1-4 (1991-1994) annual, dated May
  v.5-6 (1995-1996) semiannual
  v.5:no.2/v.6:no.1 combined
  journal K
  v.1-4 (1991-1994) annual
  """

// Returns the report and then the warnings, or else the mistakes. The libraries A, B and C have
// the statements `a`, `b` and `c`.
fn outcome(
  moves: Str,
  a: Str = "",
  b: Str = "",
  c: Str = "",
  arrivals: Str = "",
  withdrawals: Str = "",
) -> List<Text> {
  histories = histories_of(history_text)
  files = [("A", a), ("B", b), ("C", c)].map(((code, lines)) => {
    holdings.parse(Source { name: code, text: "library {code}\nstyle compact\n{lines}" })
  })

  listed = changes.parse([Source { name: "in", text: arrivals }], :arrival)
    + changes.parse([Source { name: "out", text: withdrawals }], :withdrawal)
  revised = {
    moved = as_changes(parse([Source { name: "moves", text: moves }]), files, histories)
    revision.revise_all(files, revision.assign(listed + moved, files), histories)
  } catch e {
    return match e {
      Mistake(one) => [one.message]
      Mistakes(several) => several.all.map(one => one.message)
    }
  }

  revised.flat_map(file => file.rewrites.map(one => "{file.library} {one.journal}: {one.after}"))
    + revised.flat_map(file => file.warnings)
}

test "each issue arrives with its own notes, and none from the range that it fills" {
  expect outcome("A to B J: v.2-3", a: "J: v.1-3 [a], v.3 [b]", b: "J: v.1-4 [c], lacking v.2-3")
    == ["A J: v.1 [a]", "B J: v.1 [c],v.2 [a],v.3 [a] [b],v.4 [c]"]
}

test "a receiver that has the issue keeps its notes, and the giver still parts with it" {
  expect outcome("A to B J: May 1991", a: "J: v.1 [a]", b: "J: v.1 [b]")
    == ["A J: none", "moves:1: warning: already held: v.1:no.1 (1991:May)"]
}

test "an issue that the giver doesn't hold gets one warning, and doesn't arrive" {
  expect outcome("A to B J: v.2", a: each("", "J: none", "J: v.1,3"), b: each("", "J: v.2"))
    == ["moves:1: warning: not held: v.2:no.1 (1992:May)"]
}

test "what a transfer lists as lacking stays with the giver" {
  expect outcome("A to B J: v.1-3, lacking v.2", a: "J: v.1-3") == ["A J: v.2", "B J: v.1,v.3"]
  expect outcome("A to B J: none", a: "J: v.1-3") == []
}

test "handing over a volume warns of the issue that it takes from its neighbor" {
  expect outcome("A to B J: v.6", a: "J: v.5-6") == [
    "A J: v.5:no.1",
    "B J: v.6",
    "moves:1: warning: shared with a volume that's kept: v.5:no.2/v.6:no.1 (1995/1996)",
  ]
}

test "a library's journals are reported in the order that its own lines name them" {
  moves = "A to C J: v.1\nA to B K: v.1\nA to B J: v.2"
  expect outcome(moves, a: "K: v.1\nJ: v.1-2")
    == ["A J: none", "A K: none", "B K: v.1", "B J: v.2", "C J: v.1"]
}

test "a line needs a giver, 'to', a receiver and a journal" {
  line = each("A J: v.1", "A B J: v.1", "A from B J: v.1", "A to B: v.1", "A to B J v.1")
  expect outcome(line) == ["moves:1: expected 'GIVER to RECEIVER JOURNAL: issues'"]
}

test "every transfer that can't be made is reported, once" {
  moves = """
    A to A J: none
    Z to B J: v.1
    A to Z J: v.1
    A to B X: v.1
    A to B J: v.7
    A to B J: v.1 [a]
    """

  expect outcome(moves) == [
    "moves:1: A can't transfer issues to itself",
    "moves:2: no file was given for the library Z",
    "moves:3: no file was given for the library Z",
    "moves:4: there's no history for the journal X",
    "moves:5: the history has no v.7",
    "moves:6: a transfer can't have a note",
  ]
}

test "a statement that a withdrawal would refuse is refused in either library" {
  lines = each("J: v.7", "J: v.1\nv.5:no.1", "J: v.1,\nv.5:no.1", "j: v.1")
  expect outcome("", a: lines, withdrawals: "A J: v.1") is [only] and only.starts_with("A:")
  expect outcome("A to B J: v.1", a: lines) == outcome("", a: lines, withdrawals: "A J: v.1")
  expect outcome("A to B J: v.1", b: lines) == outcome("", b: lines, withdrawals: "B J: v.1")
}

const second_is_named = "v.2:no.1 (1992:May) is also named for"

test "no other list may name a transfer's issue for either library, held or not" {
  (library, held) = (each("A", "B"), each("", "J: v.1-4"))
  line = "{library} J: {each("v.2-3", "May 1992")}"
  expect outcome("A to B J: v.1-2", a: held, arrivals: line)
    == ["moves:1: {second_is_named} {library}, at in:1"]
  expect outcome("A to B J: v.1-2", a: held, withdrawals: line)
    == ["moves:1: {second_is_named} {library}, at out:1"]
}

test "an issue can't go to two libraries, come from two or be passed along" {
  (route, library) = each(("A to C", "A"), ("C to B", "B"), ("B to C", "B"), ("C to A", "A"))
  expect outcome("A to B J: v.1-2\n{route} J: v.2-3", a: each("", "J: v.1-4")) == [
    "moves:1: {second_is_named} {library}, at moves:2",
    "moves:2: {second_is_named} {library}, at moves:1",
  ]
}

test "an issue can't go both ways" {
  expect outcome("A to B J: v.2\nB to A J: v.2") == [
    "moves:1: {second_is_named} A, at moves:2",
    "moves:2: {second_is_named} A, at moves:1",
    "moves:1: {second_is_named} B, at moves:2",
    "moves:2: {second_is_named} B, at moves:1",
  ]
}

test "lines for two volumes clash in the issue that those share, unless one lacks it" {
  expect outcome("A to B J: v.5", a: "J: v.5-6", withdrawals: "A J: v.6")
    == ["moves:1: v.5:no.2/v.6:no.1 (1995/1996) is also named for A, at out:1"]
  expect outcome("A to B J: v.5", a: "J: v.5-6", withdrawals: "A J: v.6, lacking v.6:no.1")
    == ["A J: none", "B J: v.5"]
}

test "transfers with the same giver and receiver may overlap" {
  expect outcome("A to B J: v.1-2\nA to B J: v.2-3\nA to B J: v.2", a: "J: v.1-4 [a]")
    == ["A J: v.4 [a]", "B J: v.1-3 [a]"]
}

test "another library, journal or issue doesn't clash with a transfer" {
  expect outcome("A to B J: v.1", a: "J: v.1", arrivals: "C J: v.1\nA K: v.1\nB J: v.2")
    == ["A K: v.1", "A J: none", "B J: v.1-2", "C J: v.1"]
}
