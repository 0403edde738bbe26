// The grammar of statements. It knows nothing of what was published.
//
//   statement = "none" | range { ("," | ";") ["lacking"] range }
//   range     = point ["-" point] { note }
//   point     = label ["/" label] [years]
//   label     = [series] ("v.7" | "v.7:no.3" | "no.3 of v.7") | "no.3" | "3"
import ./calendar { CoverDate }
import ./mistake { Mistake }
import ./numbering { Label, Series, Span }
import ./tokens { Tokens, parse_number }

// One end of a range. `first` and `last` differ only for a combined issue.
pub data Point {
  first: Label,
  last: Label,
  years: Span? = none,
  opening_date: CoverDate? = none,  // A date of the issue, or of a whole volume's first issue.
  closing_date: CoverDate? = none,  // A date of the issue, or of a whole volume's last issue.
}

pub data Citation { from: Point, to: Point, notes: List<Text> = [], is_lacking: Bool = false }

// What a number with no caption of its own means.
type Caption = unknown | volume | issue_of(Span)

// A series and a caption carry over to what follows, as in "n.s. v.7:no.1-2, 4".
type Parser { tokens: Tokens, series: Series = :original, caption: Caption = :unknown }

pub fn parse(text: Str) -> List<Citation> {
  if text.trim() == "none" { return [] }
  var parser = Parser { tokens: Tokens(text) }
  parser.statement()
}

fn Parser.statement(edit self) -> List<Citation> {
  var citations = List<Citation>(), is_lacking = false
  loop {
    citations.push(@range(is_lacking))
    if @tokens.peek() == :end { return citations }

    if @tokens.eat(:semicolon) {
      is_lacking = false
      @caption = :unknown
    } else if not @tokens.eat(:comma) and @tokens.peek() != :lacking {
      fail @tokens.expected(:end)
    }

    if @tokens.eat(:lacking) {
      is_lacking = true
      @caption = :unknown
    }
  }
}

fn Parser.range(edit self, is_lacking: Bool) -> Citation {
  var from = @point(), to = from
  var early_dates = List<Span>(), dates = @dates()
  if @tokens.eat(:to) {
    if @tokens.peek() is :end | :comma | :semicolon | :note | :lacking | :years {
      fail Mistake("the range from {from.first} is open, so it doesn't say which issues it holds")
    }

    to = @point()
    early_dates = replace(edit dates, @dates())
  }

  // The years after a range are for both its ends, unless the first end has its own.
  from.years = covering(early_dates) else dates.first()
  to.years = if early_dates.is_empty() { dates.last() } else { covering(dates) }

  var notes = List<Text>()
  while @tokens.peek() == :note { notes.push(@tokens.demand(:note)) }
  Citation { from, to, notes, is_lacking }
}

fn covering(dates: [Span]) -> Span? {
  Span {
    first: try dates.map(date => date.first).min(),
    last: try dates.map(date => date.last).max(),
  }
}

fn Parser.point(edit self) -> Point {
  first = @label()
  Point { first, last: if @tokens.eat(:slash) { @label() } else { first } }
}

fn Parser.label(edit self) -> Label {
  if @series_name() is some(series) {
    @series = series
    @caption = :unknown
    _ = @tokens.eat(:colon) or @tokens.eat(:comma)
  }

  if @tokens.eat(:volume) {
    volume = @volume_number()
    return if @eat_issue_caption() { @issue_in(volume) } else { @whole(volume) }
  }

  if @tokens.eat(:issue) {
    if @volume_ahead() is some(volume) { return @issue_in(volume) }
    :issue_of(volume) = @caption else fail Mistake("an issue needs its volume, as in v.7:no.3")
    return @issue_in(volume)
  }

  match @caption {
    :unknown => fail @tokens.expected(:volume)
    :volume => @whole(@volume_number())
    :issue_of(volume) => @issue_in(volume)
  }
}

fn Parser.series_name(edit self) -> Series? {
  if @tokens.eat(:series) { return :numbered(@tokens.number()) }
  is_new = @tokens.eat(:new_word)
  if not is_new and not @tokens.eat(:old_word) { return none }
  _ = @tokens.demand(:series)
  if is_new { :new } else { :original }
}

fn Parser.volume_number(edit self) -> Span {
  first = @tokens.number()
  is_double = @tokens.peek(1) == :number and @tokens.eat(:slash)
  Span { first, last: if is_double { @tokens.number() } else { first } }
}

// Consumes what joins a volume to its issue, as in "v.7:no.3", "vol. 7 no. 3" or "vol. 7, no. 3".
fn Parser.eat_issue_caption(edit self) -> Bool {
  if @tokens.eat(:colon) {
    _ = @tokens.demand(:issue)
    return true
  }

  // But "volume 7, issue 3 of volume 8" is two ranges.
  if @tokens.peek(1) == :issue and @volume_ahead(skip: 1) is none { _ = @tokens.eat(:comma) }
  @tokens.eat(:issue)
}

// Finds the volume at the end of a phrase such as "issues 1 to 3/4 of volume 7", and consumes
// nothing.
fn Parser.volume_ahead(edit self, skip: Size = 0) -> Span? {
  start = @tokens.next
  @tokens.next += skip
  while @tokens.peek() is :number | :slash | :to | :issue { @tokens.next += 1 }
  volume = @of_volume()
  @tokens.next = start
  volume
}

fn Parser.of_volume(edit self) -> Span? {
  if not @tokens.eat(:of) { return none }
  _ = @tokens.demand(:volume)
  @volume_number()
}

fn Parser.whole(edit self, volume: Span) -> Label {
  @caption = :volume
  Label { series: @series, volume, number: none }
}

fn Parser.issue_in(edit self, volume: Span) -> Label {
  number = @tokens.number()
  @caption = :issue_of(volume)
  if @of_volume() is some(named) {
    if named != volume {
      fail Mistake("write 'issue' before '{number} of volume {named}'")
    }

    @caption = :unknown
  }

  Label { series: @series, volume, number }
}

// Reads the one or two dates of "(1990)", "(1990-95)" or "(1990/91-1995/96)", if that comes next.
fn Parser.dates(edit self) -> List<Span> {
  if @tokens.peek() != :years { return [] }
  text = @tokens.demand(:years)
  parse_dates(text.replace("–", "-").replace(" to ", "-"))
    else fail Mistake("can't read '({text})' as years (a note goes in square brackets)")
}

fn parse_dates(text: Str) -> List<Span>? {
  (start, end) = text.cut('-')
  first = try parse_date(start, after: none)
  if end is some(rest) { [first, try parse_date(rest, after: first.first)] } else { [first] }
}

fn parse_date(text: Str, after: Size?) -> Span? {
  (start, end) = text.cut('/')
  first = try parse_year(start.trim(), after)
  last = if end is some(rest) { try parse_year(rest.trim(), after: first) } else { first }
  if first <= last { Span { first, last } } else { none }
}

type Year = Int where 1000 <= it <= 9999

// A year that follows another may leave out its century.
fn parse_year(digits: Str, after: Size?) -> Year? {
  year = parse_number(digits) catch _ { return none }
  if digits.size != 2 { return Year.of(year) }
  earlier = try after
  Year.of(earlier + (year - earlier).floor_mod(100))
}
