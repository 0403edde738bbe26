import ./pictures { pictured }

test "arrivals are added and withdrawals are taken away" {
  expect revise(pictured("##.."), pictured("..#."), pictured("#...")) == pictured(".##.")
}

test "an issue that's both received and withdrawn isn't held" {
  expect revise(pictured("#."), pictured("##"), pictured("##")) == pictured("..")
}

test "an arrival has its own notes, and a second copy leaves the first one's alone" {
  expect revise(pictured("a..a#"), pictured("b#b.b"), pictured(".....")) == pictured("a#ba#")
}
