// How the model words a range, whether it's an input or what the program should write.
import ./almanac { Date }
import ./periodical { Number, Pair, Periodical, Series, Volume }

pub type Wording = compact | abbreviated | prose

// One end of a range: a whole volume, or the first and last numbers of an issue.
pub type End = whole(Volume) | issue(Number, Number)

pub fn cover(journal: Periodical, issue: Int) -> End {
  (first, last) = journal.cover(issue)
  :issue(first, last)
}

fn End.volumes(self) -> (Volume, Volume) {
  match self {
    :whole(volume) => (volume, volume)
    :issue(first, last) => (first.volume, last.volume)
  }
}

pub fn End.series(self) -> Series { @volumes().0.series }

pub fn End.years(self) -> Pair {
  Pair { first: @volumes().0.years.first, last: @volumes().1.years.last }
}

pub fn parentheses(from: Str, to: Str) -> Text {
  if from == to { " ({from})" } else { " ({from}-{to})" }
}

pub fn years(from: End, to: End) -> Text { parentheses("{from.years()}", "{to.years()}") }

pub fn Wording.dates(self, journal: Periodical, from: End, to: End) -> Text {
  parentheses(@date_or_years(journal, from), @date_or_years(journal, to))
}

fn Wording.date_or_years(self, journal: Periodical, end: End) -> Text {
  dates: List<Date> = if end is :issue(number, _) { journal.dates_of(number) } else { [] }
  if dates.is_empty() { "{end.years()}" } else { @date(dates[0], dates[dates.size - 1]) }
}

pub fn Wording.date(self, first: Date, last: Date) -> Text {
  if first.year != last.year { return "{@date(first, first)}/{@date(last, last)}" }
  var names = [first, last].map(date => if self == :prose { date.name } else { date.short() })
  names.dedup()
  if self == :compact { "{first.year}:{names.join("/")}" } else { "{names.join("/")} {first.year}" }
}

pub fn Wording.series(self, series: Series) -> Text {
  match self {
    :compact => series.compact
    :abbreviated => series.abbreviated
    :prose => series.prose
  }
}

pub fn Wording.to(self) -> Text {
  if self == :prose { " to " } else { "-" }
}

pub fn Wording.end(self, end: End) -> Text {
  match end {
    :whole(volume) => match self {
      :compact => "v.{volume.number}"
      :abbreviated => "vol. {volume.number}"
      :prose => "volume {volume.number}"
    }
    :issue(first, last) if first.volume != last.volume =>
      "{@end(:issue(first, first))}/{@end(:issue(last, last))}"
    :issue(first, last) => match self {
      :compact => "v.{first.volume.number}:no.{numbers(first, last)}"
      :abbreviated => "vol. {first.volume.number} no. {numbers(first, last)}"
      :prose => "issue {numbers(first, last)} of volume {first.volume.number}"
    }
  }
}

fn numbers(first: Number, last: Number) -> Pair { Pair { first: first.number, last: last.number } }

pub fn Wording.range(self, from: End, to: End) -> Text {
  if from == to { return @end(from) }
  match (from, to) {
    (:whole(first), :whole(last)) => match self {
      :compact => "v.{first.number}-{last.number}"
      :abbreviated => "vols. {first.number}-{last.number}"
      :prose => "volumes {first.number} to {last.number}"
    }
    (:issue(a, b), :issue(c, d)) if [b, c, d].all(each => each.volume == a.volume) => match self {
      :compact => "v.{a.volume.number}:no.{numbers(a, b)}-{numbers(c, d)}"
      :abbreviated => "vol. {a.volume.number} nos. {numbers(a, b)}-{numbers(c, d)}"
      :prose => "issues {numbers(a, b)} to {numbers(c, d)} of volume {a.volume.number}"
    }
    else => "{@end(from)}{@to()}{@end(to)}"
  }
}

// How a listing or a warning names an issue.
pub fn issue_name(journal: Periodical, issue: Int) -> Text {
  end = cover(journal, issue)
  "{end.series().compact}{Wording.compact.end(end)}{Wording.compact.dates(journal, end, end)}"
}
