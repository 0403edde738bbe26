// The months and seasons that are printed on an issue's cover.

// A period is a month or a season. The mark that ends "Jan." is called a full stop here.
pub table Period | short: Str | full: Str   | is_season: Bool {
  january        | "Jan."     | "January"   | false
  february       | "Feb."     | "February"  | false
  march          | "Mar."     | "March"     | false
  april          | "Apr."     | "April"     | false
  may            | "May"      | "May"       | false
  june           | "June"     | "June"      | false
  july           | "July"     | "July"      | false
  august         | "Aug."     | "August"    | false
  september      | "Sept."    | "September" | false
  october        | "Oct."     | "October"   | false
  november       | "Nov."     | "November"  | false
  december       | "Dec."     | "December"  | false
  spring         | "spring"   | "spring"    | true
  summer         | "summer"   | "summer"    | true
  fall           | "fall"     | "fall"      | true
  winter         | "winter"   | "winter"    | true
}

// `word` is in lower case, with no full stop.
pub fn period_named(word: Str) -> Period? {
  match word {
    "sep" => :september
    "autumn" => :fall
    else => Period.all.first_where(
      period => period.name == word or period.short.trim_suffix(".").equals_no_case_ascii(word)
    )
  }
}

// A journal keeps two of these for each dated number, so the year is small.
pub data Date { year: u16, period: Period }

// One date, or a double one such as 1997:July/Aug.
pub data CoverDate { first: Date, last: Date }

pub fn CoverDate.has(self, date: Date) -> Bool { date == @first or date == @last }

pub CoverDate is Shown {
  fn text(self) -> Text {
    start = "{@first.year}:{@first.period.short}"
    if @first == @last { return start }
    if @first.year == @last.year { return "{start}/{@last.period.short}" }
    "{start}/{@last.year}:{@last.period.short}"
  }
}
