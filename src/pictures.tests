import ./shelf { Notes, Shelf }

// Draws a shelf with one character for each issue: a dot if it isn't held, # if it's held, and a
// letter if it's held with that letter as its note.
pub fn drawn(picture: Str) -> Shelf { picture.char_list().map(mark => entry_for(mark)) }

fn entry_for(mark: Char) -> Notes? {
  if mark == '.' { return none }
  var notes = Set<Text>()
  if mark != '#' { notes.add("{mark}") }
  notes
}
