import ./mistake { StrayWords }

fn Point.spelled(self) -> Text {
  labels = if @first == @last { "{@first}" } else { "{@first}/{@last}" }
  if @years is some(years) { "{labels}({years})" } else { labels }
}

fn Citation.spelled(self) -> Text {
  var text = if @is_lacking { "not {@from.spelled()}" } else { @from.spelled() }
  if @to != @from { text += "-{@to.spelled()}" }
  text + @notes.map(note => "[{note}]").join("")
}

// Spells out all that a statement leaves implied.
fn spelled(text: Str) -> Text {
  parse(text, lone => fail Mistake("no issue is dated {lone.date}"))
    .map(citation => citation.spelled())
    .join(" ")
}

fn complaint(text: Str) -> Text {
  spelled(text) catch Mistake(e) { e.message }
}

test "the spec's example, in each style" {
  text = each(
    "volumes 1 to 12, lacking issue 3 of volume 7",
    "vols. 1-12; lacks vol. 7, no. 3",
    "v.1-v.12 lacking v.7:no.3",
  )

  expect spelled(text) == "v.1-v.12 not v.7:no.3"
}

test "a bare number takes the last caption" {
  expect spelled("v.1,3-4,v.7:no.1-2,4,no.6") == "v.1 v.3-v.4 v.7:no.1-v.7:no.2 v.7:no.4 v.7:no.6"
}

test "in prose the volume comes after its issues" {
  expect spelled("volume 6, issues 1 to 3/4 of volume 8") == "v.6 v.8:no.1-v.8:no.3/v.8:no.4"
}

test "combined issues and double volumes" {
  expect spelled("v.5/6:no.1/2, v.7:no.4/v.8:no.1") == "v.5/6:no.1/v.5/6:no.2 v.7:no.4/v.8:no.1"
}

test "a series carries over, and a semicolon ends what's lacking" {
  expect spelled("v.1-9, lacking v.2, 4; n.s.:v.1, v.3; series 3, v.1; o.s. v.10")
    == "v.1-v.9 not v.2 not v.4 n.s. v.1 n.s. v.3 ser.3 v.1 v.10"
}

test "years and notes" {
  expect spelled(each("v.1(1998)-4(2001)", "v.1-4 (1998-01)")) == "v.1(1998)-v.4(2001)"
  expect spelled("v.1 (1999/00) [torn] [annex]") == "v.1(1999/2000)[torn][annex]"
}

test "what could be read in two ways is refused" {
  expect complaint("v.1-") == "the range from v.1 is open, so it doesn't say which issues it holds"
  expect complaint("v.1-6, no.3") == "an issue needs its volume, as in v.7:no.3"
  expect complaint("v.7:3") == "expected an issue, such as no.3, but found '3'"
  expect complaint("v.1-7:no.2") == "expected a comma or the end of the line, but found ':no.2'"
  expect complaint("v.7:no.1-9 lacking 3") == "expected a volume, such as v.7, but found '3'"
  expect complaint("v.7:no.1, 5 of v.8") == "write 'issue' before '5 of volume 8'"
  expect spelled("v.1 (torn)") fails StrayWords { reason: "can't read '(torn)' as years or dates" }
  expect complaint("") == "expected a volume, such as v.7, but the line ends"
}
