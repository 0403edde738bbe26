fn kinds(line: Str) -> Text { Tokens(line).all.map(token => token.kind.name).join(" ") }

test "every style's spellings give the same tokens" {
  line = each("n.s. v.1-12", "new ser. Vols. 1–12", "New Series volumes 1 to 12")
  expect kinds(line) == "new_word series volume number to number"
}

test "a note may hold any punctuation but square brackets" {
  var tokens = Tokens("[ torn; see v.2 (café), lacking cover ]")
  expect tokens.demand(:note) == "torn; see v.2 (café), lacking cover"
  expect tokens.peek() == :end
}

test "a note that's left open doesn't swallow what follows" {
  expect kinds(each("v.1 [torn", "v.1 [torn, v.2 [annex]")) fails Mistake {
    message: "a '[' has no ']'",
  }
}

test "unknown words and huge numbers are refused" {
  expect kinds("v.1 torn") fails StrayWords { reason: "can't understand 'torn'" }
  expect parse_number("999999999999999999") fails Mistake {
    message: "999999999999999999 is too large",
  }
}

test "no text crashes the tokenizer" (line: Text) {
  _ = kinds(line) catch _ { "" }
}
