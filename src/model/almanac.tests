// Draws cover dates, and then words the `dated` list that should give them.
import sim
import ./periodical { one_in }

pub data Date { year: Int, name: Text }

pub const months: List<Text> = [
  "January", "February", "March", "April", "May", "June", "July", "August", "September", "October",
  "November", "December",
]

pub const seasons: List<Text> = ["spring", "summer", "fall", "winter"]
const seasons_from_winter: List<Text> = ["winter", "spring", "summer", "fall"]

pub fn Date.short(self) -> Text {
  if @name == "September" { return "Sept." }
  if months.has(@name) and @name.size > 4 { "{@name[..3]}." } else { @name }
}

// Each of a volume's numbers has one or two dates, whose years count from the volume's first.
pub data Dating { list: Text, numbers: List<List<Date>> }

// `size` is at most four. Only a volume with a split year runs into a second one.
pub fn draw(size: Int, is_split: Bool) -> Dating {
  names = sim.one_of([months, months, seasons, seasons_from_winter])
  count = min(size + Sim.below(3), names.size)

  // A list begins with winter just if its year does.
  starts = if names == months { 12 } else if names == seasons { 3 } else { 1 }
  start = Sim.below(if is_split { starts } else { min(starts, names.size - count + 1) })
  var places: List<Int> =
    List.filled_by(if is_split { names.size } else { names.size - start }, at => start + at)
  is_unbroken = one_in(3)
  if is_unbroken { places.truncate(count) }
  while places.size > count { places.remove(1 + Sim.below(places.size - 1)) }

  var left = places.map(place => Date { year: place / names.size, name: names[place % names.size] })
  var numbers = List<List<Date>>()
  for numbers_left in reverse 1..=size {
    is_double = Sim.below(numbers_left) < left.size - numbers_left
    numbers.push(List.filled_by(if is_double { 2 } else { 1 }, _ => left.remove(0)))
  }

  words = numbers.map(dates => dates.map(date => date.short()).join("/"))
  has_hyphen = names == months and is_unbroken and count == size
  Dating {
    list: if has_hyphen { "{words[0]}-{words[size - 1]}" } else { words.join(" ") },
    numbers,
  }
}
