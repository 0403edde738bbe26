import ./shelf { Notes, Shelf }

// Reads a picture of a shelf, with one character for each issue: a dot if it isn't held, # if it's
// held, and a letter if it's held with that letter as its note. Spaces may set volumes apart.
pub fn pictured(picture: Str) -> Shelf {
  picture.replace(" ", "").char_list().map(mark => entry_for(mark))
}

fn entry_for(mark: Char) -> Notes? {
  if mark == '.' { return none }
  var notes = Set<Text>()
  if mark != '#' { notes.add("{mark}") }
  notes
}
