// A library's house style, and how a list of ranges is worded in it.
import ./calendar { CoverDate }
import ./citation { Citation, Point }
import ./mistake { Mistake }
import ./numbering { Label, Series, Span }

pub table Wording | volume: Str | volumes: Str | issue: Str | issues: Str | to: Str | comma: Str {
  compact         | "v."        | "v."         | "no."      | "no."       | "-"     | ","
  abbreviated     | "vol. "     | "vols. "     | "no. "     | "nos. "     | "-"     | ", "
  prose           | "volume "   | "volumes "   | "issue "   | "issues "   | " to "  | ", "
}

pub data Style {
  wording: Wording,
  lists_lacking: Bool = false,
  shows_years: Bool = false,
  shows_dates: Bool = false,
}

// Reads a style such as "prose, lacking, years".
pub fn parse(text: Str) -> Style {
  parts = text.split(',').map(part => part.trim())
  wording = Wording.from_name(parts[0])
    else fail Mistake("expected 'compact', 'abbreviated' or 'prose', but found '{parts[0]}'")
  var style = Style { wording }
  for option in parts[1..] {
    match option {
      "lacking" => style.lists_lacking = true
      "years" => style.shows_years = true
      "dates" => style = Style { ..style, shows_years: true, shows_dates: true }
      else => fail Mistake("expected 'lacking', 'years' or 'dates', but found '{option}'")
    }
  }

  style
}

// Words what's on a cover in the same way for every library.
pub fn name_of(cover: Point) -> Text {
  plain = Style { wording: :compact, shows_years: true, shows_dates: true }
  plain.wording.series_prefix(cover.first.series)
    + plain.annotated(Citation { from: cover, to: cover })
}

// Words the part of a statement that's about one series.
pub fn Style.clause(self, series: Series, held: [Citation], lacking: [Citation]) -> Text {
  text = @wording.series_prefix(series) + @list(held)
  if lacking.is_empty() { text } else { "{text}, lacking {@list(lacking)}" }
}

fn Style.list(self, ranges: [Citation]) -> Text {
  ranges.map(range => @annotated(range)).join(@wording.comma)
}

fn Style.annotated(self, range: Citation) -> Text {
  var text = @wording.range(range.from, range.to)
  if @chronology(range.from.years, range.from.opening_date) is some(first)
      and @chronology(range.to.years, range.to.closing_date) is some(last) {
    text += if first == last { " ({first})" } else { " ({first}-{last})" }
  }

  for note in range.notes { text += " [{note}]" }
  text
}

// Returns what the parentheses show for one end of a range.
fn Style.chronology(self, years: Span?, date: CoverDate?) -> Text? {
  if @shows_dates and date is some(known) { return @wording.date(known) }
  if @shows_years { "{try years}" } else { none }
}

fn Wording.date(self, date: CoverDate) -> Text {
  (first, last) = (date.first, date.last)
  (start, end) = match self {
    :compact => return "{date}"
    :abbreviated => (first.period.short, last.period.short)
    :prose => (first.period.full, last.period.full)
  }

  if first == last { return "{start} {first.year}" }
  if first.year == last.year { return "{start}/{end} {last.year}" }
  "{start} {first.year}/{end} {last.year}"
}

fn Wording.series_prefix(self, series: Series) -> Text {
  match (series, self) {
    (:original, _) => ""
    (:new, :compact) => "n.s. "
    (:new, :abbreviated) => "new ser. "
    (:new, :prose) => "new series, "
    (:numbered(number), :compact) => "ser.{number} "
    (:numbered(number), :abbreviated) => "ser. {number} "
    (:numbered(number), :prose) => "series {number}, "
  }
}

fn Wording.range(self, from: Point, to: Point) -> Text {
  if from == to { return @point(from) }
  match (issue_number(from), issue_number(to)) {
    (none, none) => "{@volumes}{from.first.volume}{@to}{to.last.volume}"
    (some(first), some(last)) if from.first.volume == to.last.volume =>
      @in_volume("{@issues}{first}{@to}{last}", from.first.volume)
    else => "{@point(from)}{@to}{@point(to)}"
  }
}

fn issue_number(point: Point) -> Span? {
  Span { first: try point.first.number, last: try point.last.number }
}

fn Wording.point(self, point: Point) -> Text {
  (first, last) = (point.first, point.last)
  if first.volume != last.volume {
    return "{@point(Point { first, last: first })}/{@point(Point { first: last, last })}"
  }

  number = issue_number(point) else return "{@volume}{first.volume}"
  @in_volume("{@issue}{number}", first.volume)
}

fn Wording.in_volume(self, issues: Str, volume: Span) -> Text {
  match self {
    :compact => "{@volume}{volume}:{issues}"
    :abbreviated => "{@volume}{volume} {issues}"
    :prose => "{issues} of {@volume}{volume}"
  }
}
