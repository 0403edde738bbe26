// The grammar of years and dates in a statement.
//
//   parentheses = "(" time ["-" time] ")"
//   time        = year ["/" year] | date ["/" date]
//   date        = "1996:Mar." | "Mar. 1996" | "Mar."
//
// A date with no year shares a neighbor's, as in "1996:Mar.-June" or "July/Aug. 1997".
import ./calendar { CoverDate, Date }
import ./mistake { Mistake, StrayWords }
import ./numbering { Span }
import ./tokens { Tokens, parse_number }

pub type Year = u16 where 1000 <= it <= 9999

// What parentheses say of one end of a range.
pub type Time = years(Span) | date(CoverDate)

pub fn Time.as_years(self) -> Span? {
  if self is :years(years) { years } else { none }
}

pub fn Time.as_date(self) -> CoverDate? {
  if self is :date(date) { date } else { none }
}

fn Time.first_year(self) -> Size {
  match self {
    :years(years) => years.first
    :date(date) => date.first.year
  }
}

// Reads the one or two times of "1990", "1990-95", "1990/91-1995/96" or "1990-1996:Mar."
pub fn parse(text: Str) -> List<Time> {
  read_times(Tokens(text)) catch _ {
    fail StrayWords { reason: "can't read '({text})' as years or dates" }
  }
}

fn read_times(take words: Tokens) -> List<Time> {
  var times: List<Time> = [read_time(edit words, after: none)]
  if words.eat(:to) {
    times.push(read_time(edit words, after: times[0].first_year()))
  }

  _ = words.demand(:end)
  times
}

fn read_time(edit words: Tokens, after: Size?) -> Time {
  if is_at_date(words) { return :date(read_cover_date(edit words)) }
  first = read_year(edit words, after)
  last = if words.eat(:slash) { read_year(edit words, after: first) } else { first }
  if last < first { fail Mistake("{last} comes before {first}") }
  :years(Span { first, last })
}

pub fn is_at_date(words: Tokens) -> Bool { words.peek() == :period or is_year_first(words, 0) }

// A date such as "1996:Mar." begins at this offset.
fn is_year_first(words: Tokens, at: Int) -> Bool {
  words.peek(at) == :number and words.peek(at + 1) == :colon and words.peek(at + 2) == :period
}

pub fn read_cover_date(edit words: Tokens) -> CoverDate {
  first = read_date(edit words)
  CoverDate { first, last: if words.eat(:slash) { read_date(edit words) } else { first } }
}

// A date's year always has its century, since "June 15" could be a day.
fn read_date(edit words: Tokens) -> Date {
  if words.peek() == :number {
    year = read_year(edit words)
    _ = words.demand(:colon)
    return Date { year, period: words.period() }
  }

  period = words.period()
  if words.peek() == :number { return Date { year: read_year(edit words), period } }
  at = find_shared_year(words) else fail Mistake("{period.short} needs its year")
  Date { year: parse_year(words.text_at(at)), period }
}

// Returns the offset of the year for a month or season that has just been read without one.
//
// A double date is one issue's, so a year that's written in it comes before one at the range's
// other end. That's why August is in 1996 in "1996:July/Aug.-June 1997", and July is in 1997 in
// "1996:Mar.-July/Aug. 1997".
fn find_shared_year(words: Tokens) -> Int? {
  find_year_of_first_half(words) else find_year_ahead(words) else find_year_behind(words)
}

// As for August, in "1996:July/Aug."
fn find_year_of_first_half(words: Tokens) -> Int? {
  if words.peek(-2) == :slash and is_year_first(words, -5) { -5 } else { none }
}

// As for March and July, in "Mar.-July/Aug. 1997".
fn find_year_ahead(words: Tokens) -> Int? {
  var at = 0
  while words.peek(at) is :slash | :to and words.peek(at + 1) == :period { at += 2 }
  if words.peek(at) == :number { at } else { none }
}

// As for June, in "1996:Mar.-June". This looks no further back than the start of the range.
fn find_year_behind(words: Tokens) -> Int? {
  var at = -1
  while words.peek(at) is :period | :number | :colon | :slash | :to | :parentheses {
    if is_year_first(words, at) { return at }
    at -= 1
  }

  none
}

fn read_year(edit words: Tokens, after: Size? = none) -> Year {
  parse_year(words.demand(:number), after)
}

// A year that follows another may leave out its century.
fn parse_year(digits: Str, after: Size? = none) -> Year {
  var year: Int = parse_number(digits)
  if digits.size == 2 and after is some(earlier) {
    year = earlier + (year - earlier).floor_mod(100)
  }

  Year.of(year) else fail Mistake("{digits} isn't a year (a date can't have a day)")
}
