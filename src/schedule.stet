// The list after `dated` in a history, and the dates that it gives a line's numbers.
import ./calendar { CoverDate, Date, Period }
import ./mistake { Mistake }
import ./tokens { Tokens }

// What the list gives one number.
data Entry { first: Period, second: Period? = none }

pub type Schedule { entries: List<Entry>, year: u16, next: Size = 0, previous: Period? = none }
  where next < entries.size

pub fn Schedule.new(list: Str, first_year: u16) -> Schedule {
  var words = Tokens(list)
  var entries = read_entries(edit words)
  while words.peek() != :end { entries += read_entries(edit words) }

  is_seasonal = entries[0].first.is_season
  for entry in entries {
    if entry.first.is_season != is_seasonal or entry.second?.is_season == (not is_seasonal) {
      fail Mistake("a line is dated by months or by seasons, but not by both")
    }
  }

  Schedule { entries, year: first_year }
}

// Reads "Jan.", "Jan./Feb." or "Sept.-June".
fn read_entries(edit words: Tokens) -> List<Entry> {
  first = words.period()
  if words.eat(:slash) { return [Entry { first, second: words.period() }] }
  if not words.eat(:to) { return [Entry { first }] }
  last = words.period()
  if first.is_season or last.is_season {
    fail Mistake("a hyphen is only for months, so list each season")
  }

  count = (Int(last) - Int(first)).floor_mod(12) + 1
  List.filled_by(count, offset => Entry { first: Period.all[(Int(first) + offset) % 12] })
}

// Returns the date of the line's next number.
pub fn Schedule.next_date(edit self) -> CoverDate {
  entry = @entries[@next]
  @next = (@next + 1) % @entries.size
  first = @advance_to(entry.first)
  CoverDate { first, last: if entry.second is some(period) { @advance_to(period) } else { first } }
}

fn Schedule.advance_to(edit self, period: Period) -> Date {
  if @previous is some(before) and @place_in_year(period) <= @place_in_year(before) { @year += 1 }
  @previous = period
  Date { year: @year, period }
}

// Winter ends a year, but begins it if the list begins with winter.
fn Schedule.place_in_year(self, period: Period) -> Int {
  if period == :winter and @entries[0].first == :winter { -1 } else { Int(period) }
}
