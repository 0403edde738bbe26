import ./history
import ./pictures { drawn }
import ./source { Source }

// Its issues are:  v.1 1 2 3 | v.2 1 2/3 | v.3 2 3/ | v.4 /1 2 3 | n.s. v.1 1 2 | v.3/4 1 2 | v.5 1
const sample_history = """
  journal J
  v.1-4 (1990-1993) 3 issues
  v.2:no.2/3, v.3:no.3/v.4:no.1 combined
  v.3:no.1 unpublished
  n.s. v.1 (2000) semiannual
  n.s. v.2 unpublished
  n.s. v.3/4 (2001/02) semiannual
  n.s. v.5 (2003) 1 issue so far
  """

fn sample() -> Journal {
  histories = history.parse([Source { name: "history", text: sample_history }])
  histories.journal("J")
}

// The pictures have a space between volumes.
fn pictured(picture: Str) -> Shelf { drawn(picture.replace(" ", "")) }

fn complaint(text: Str) -> Text {
  _ = expand(text, sample()) catch e { return e.message }
  "accepted"
}

test "a statement expands to published issues" {
  expect expand("none", sample()) == pictured("... .. .. .. .. .. .")
  expect expand("volumes 1 to 3, lacking issue 2 of volume 1", sample())
    == pictured("#.# ## ## .. .. .. .")
  expect expand("v.1 [a]; n.s. v.1-4 [b]", sample()) == pictured("aaa .. .. .. bb bb .")
  expect expand("v.4:no.3-n.s. v.1:no.1", sample()) == pictured("... .. .. .# #. .. .")
}

test "an issue that two volumes share is in both" {
  expect expand("v.3", sample()) == pictured("... .. ## .. .. .. .")
  expect expand("v.4", sample()) == pictured("... .. .# ## .. .. .")
}

test "a note may be added to part of a range, and doesn't bring back what's lacking" {
  expect expand("v.1-2, lacking v.1:no.2; v.1 [a]", sample()) == pictured("a.a ## .. .. .. .. .")
}

test "to lack an unpublished issue is to lack nothing" {
  expect expand("v.1-4, lacking v.3:no.1", sample()) == expand("v.1-4", sample())
}

test "a statement whose meaning is in doubt is refused" {
  expect complaint("v.3:no.1") == "v.3:no.1 was never published"
  expect complaint("v.1-2, lacking v.1:no.2, v.4")
    == "v.4 is lacking, but isn't within the ranges before it"
  expect complaint("v.1-4, lacking v.1:no.2; v.2")
    == "v.2 is listed twice (if it's lacking, put a comma before it)"
  expect complaint("v.1-4, lacking v.2 [annex]") == "v.2 is lacking, so it can't have a note"
}
