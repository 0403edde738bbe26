import ./pictures { drawn }

test "arrivals are added and withdrawals are taken away" {
  expect revise(drawn("##.."), drawn("..#."), drawn("#...")) == drawn(".##.")
}

test "an issue that's both received and withdrawn isn't held" {
  expect revise(drawn("#."), drawn("##"), drawn("##")) == drawn("..")
}

test "an arrival has its own notes, and a second copy leaves the first one's alone" {
  expect revise(drawn("a..a#"), drawn("b#b.b"), drawn(".....")) == drawn("a#ba#")
}
