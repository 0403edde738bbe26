// The grammar of years and dates in a statement.
//
//   parentheses = "(" time ["-" time] ")"
//   time        = year ["/" year] | date ["/" date]
//   date        = "1996:Mar." | "Mar. 1996" | "Mar."
//
// A date with no year shares a neighbor's, as in "1996:Mar.-June" or "July/Aug. 1997".
import ./calendar { CoverDate, Date }
import ./mistake { Mistake }
import ./numbering { Span }
import ./tokens { Tokens, note_advice, parse_number }

pub type Year = u16 where 1000 <= it <= 9999

// What parentheses say of one end of a range.
pub type Time = years(Span) | date(CoverDate)

pub fn Time.as_years(self) -> Span? {
  if self is :years(years) { years } else { none }
}

pub fn Time.as_date(self) -> CoverDate? {
  if self is :date(date) { date } else { none }
}

fn Time.first_year(self) -> Size {
  match self {
    :years(years) => years.first
    :date(date) => date.first.year
  }
}

// Reads the one or two times of "1990", "1990-95", "1990/91-1995/96" or "1990-1996:Mar."
pub fn parse(text: Str) -> List<Time> {
  read_times(Tokens(text)) catch _ {
    fail Mistake("can't read '({text})' as years or dates {note_advice}")
  }
}

fn read_times(take words: Tokens) -> List<Time> {
  var shared_year: Year? = none
  var times: List<Time> = [read_time(edit words, edit shared_year, after: none)]
  if words.eat(:to) {
    times.push(read_time(edit words, edit shared_year, after: times[0].first_year()))
  }

  _ = words.demand(:end)
  times
}

fn read_time(edit words: Tokens, edit shared_year: Year?, after: Size?) -> Time {
  if is_at_date(words) { return :date(read_cover_date(edit words, edit shared_year)) }
  first = read_year(edit words, after)
  last = if words.eat(:slash) { read_year(edit words, after: first) } else { first }
  if last < first { fail Mistake("{last} comes before {first}") }
  :years(Span { first, last })
}

pub fn is_at_date(words: Tokens) -> Bool {
  words.peek() == :period
    or (words.peek() == :number and words.peek(1) == :colon and words.peek(2) == :period)
}

// `shared_year` is the year that was last written before a colon in this range.
pub fn read_cover_date(edit words: Tokens, edit shared_year: Year?) -> CoverDate {
  begins_with_year = words.peek() == :number
  first = read_date(edit words, edit shared_year)

  // The year in "1996:July/Aug." is for both halves, whatever year the range ends with.
  own_year: Year? = if begins_with_year { shared_year } else { none }
  last = if words.eat(:slash) { read_date(edit words, edit shared_year, own_year) } else { first }
  CoverDate { first, last }
}

// A date's year always has its century, since "June 15" could be a day.
fn read_date(edit words: Tokens, edit shared_year: Year?, own_year: Year? = none) -> Date {
  if words.peek() == :number {
    year = read_year(edit words)
    _ = words.demand(:colon)
    shared_year = year
    return Date { year, period: words.period() }
  }

  period = words.period()
  if words.peek() == :number { return Date { year: read_year(edit words), period } }
  year = own_year
    else year_ahead(edit words)
    else shared_year
    else fail Mistake("{period.short} needs its year")
  Date { year, period }
}

// Finds the year at the end of a phrase such as "-July/Aug. 1997", and consumes nothing.
fn year_ahead(edit words: Tokens) -> Year? {
  start = words.next
  while words.peek() is :slash | :to and words.peek(1) == :period { words.next += 2 }
  year: Year? = if words.peek() == :number { read_year(edit words) } else { none }
  words.next = start
  year
}

// A year that follows another may leave out its century.
fn read_year(edit words: Tokens, after: Size? = none) -> Year {
  digits = words.demand(:number)
  var year: Int = parse_number(digits)
  if digits.size == 2 and after is some(earlier) {
    year = earlier + (year - earlier).floor_mod(100)
  }

  Year.of(year) else fail Mistake("{digits} isn't a year (a date can't have a day)")
}
