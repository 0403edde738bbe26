fn parsed(text: Str) -> Holdings { parse(Source { name: "f", text }) }

fn complaint(text: Str) -> Text {
  parsed(text).library catch e { e.message }
}

test "a file names its library and its style" {
  file = parsed("library MAR Marlow: Science\nstyle prose, years\nJ: v.1 [torn: badly]\n")
  expect file.library == "MAR" and file.style == Style { wording: :prose, shows_years: true }
  expect file.entries["J"].statement == "v.1 [torn: badly]"
}

test "only the statements that are replaced change" {
  head = "\u{feff}# Ours\r\nlibrary MAR\r\nstyle compact\r\n\r\n"
  file = parsed("{head}  A :\tv.1  \r\nB: ask Ann\r\nC: v.3")
  expect file.with_statements(Map()) == file.text
  expect file.with_statements(Map.of_pairs([("D", "v.4"), ("C", "none"), ("A", "v.1-2")]))
    == "{head}  A :\tv.1-2  \r\nB: ask Ann\r\nC: none\r\nD: v.4\r\n"
}

test "a file that isn't laid out as holdings is refused" {
  head = "library MAR\nstyle compact\n"
  expect complaint("") == "f: expected a 'library' line and a 'style' line"
  expect complaint("J: v.1\nK: v.1") == "f:1: expected 'library CODE'"
  expect complaint("library MAR\nJ: v.1") == "f:2: expected a line such as 'style compact'"
  expect complaint("{head}J v.1:no.2") == "f:3: expected 'JOURNAL: statement'"
  expect complaint("{head}J: v.1\nJ: v.2") == "f:4: J already has a statement, at f:3"
}

test "a continuation begins with a bracket, or with v. or vol. and a digit" {
  caption = each("v.", "V.", "vol.", "Vol.", "VOL.", "vOl.")
  expect looks_like_continuation("{caption}{each(0..=9)}")
  for rest in ["", "A.M.", " 5", ".5", "é"] { expect not looks_like_continuation(caption + rest) }
  for key in ["[", "[torn", "v.5-v.6"] { expect looks_like_continuation(key) }
  for key in ["", "5", "v5", "vols.5", "no.5", "n.s.v.5", "Rev.5", "J[1]"] {
    expect not looks_like_continuation(key)
  }
}

test "a second line that can't pass for another journal's gets the reason too" {
  head = "library MAR\nstyle compact\nJ: v.1\n"
  expect complaint("{head}{each("v.5-6", "v.4, v.5:no.1", "[torn cover: see Ann]")}")
    == "f:4: expected 'JOURNAL: statement' (a statement has to be on one line)"
  expect complaint("{head}v.5:no.1\nK: v.1\nv.5:no.2")
    == "f:6: v.5 already has a statement, at f:4 (a statement has to be on one line)"
}
