// The grammar of statements. It knows nothing of what was published.
//
//   statement = "none" | range { ("," | ";") ["lacking"] range }
//   range     = point ["-" point] { note }
//   point     = (label ["/" label] | date ["/" date]) [parentheses]
//   label     = [series] ("v.7" | "v.7:no.3" | "no.3 of v.7") | "no.3" | "3"
//
// chronology.stet has the grammar of dates and parentheses.
import ./calendar { CoverDate }
import ./chronology { Time }
import ./mistake { Mistake }
import ./numbering { Label, Series, Span }
import ./tokens { Tokens }

// One end of a range. `first` and `last` differ only for a combined issue.
pub data Point {
  first: Label,
  last: Label,
  years: Span? = none,
  opening_date: CoverDate? = none,  // A date of the issue, or of a whole volume's first issue.
  closing_date: CoverDate? = none,  // A date of the issue, or of a whole volume's last issue.
}

pub data Citation { from: Point, to: Point, notes: List<Text> = [], is_lacking: Bool = false }

// Which end of a range, or of a whole volume, is meant.
pub type Side = opening | closing

// A date that stands in place of a number. If it's all of a range that isn't lacking, it can't mean
// an unpublished one.
pub data LoneDate {
  date: CoverDate,
  must_be_published: Bool,
  volume_before: Label?,  // A whole volume that only a comma separates from the date.
}

// `numbering_of` turns a date into the numbers that could have been written instead, so that no
// later step can tell which was.
pub fn parse(text: Str, numbering_of: fn(LoneDate) -> Point fails Mistake) -> List<Citation> {
  if text.trim() == "none" { return [] }
  var parser = Parser { tokens: Tokens(text) }
  parser.statement(numbering_of)
}

// A range as it's written, before its dates are looked up.
data WrittenRange {
  from: End,
  to: End?,
  notes: List<Text>,
  is_lacking: Bool,
  volume_before: Label?,
}

// One end of such a range, and what's in the parentheses after it.
data End { name: Name, times: List<Time> }

type Name = numbered(Point) | dated(CoverDate)

Name is Shown {
  fn text(self) -> Text {
    match self {
      :numbered(point) => "{point.first}"
      :dated(date) => "{date}"
    }
  }
}

fn WrittenRange.cite(take self, numbering_of: fn(LoneDate) -> Point fails Mistake) -> Citation {
  from = @point_at(:opening, numbering_of)
  to = if @has_one_name() { from } else { @point_at(:closing, numbering_of) }
  Citation {
    from: from.with_times(@times_at(:opening), :opening),
    to: to.with_times(@times_at(:closing), :closing),
    notes: @notes,
    is_lacking: @is_lacking,
  }
}

fn WrittenRange.end_at(self, side: Side) -> read End {
  if side == :closing and @to is some(end) { end } else { @from }
}

fn WrittenRange.has_one_name(self) -> Bool { @from.name == @end_at(:closing).name }

fn WrittenRange.point_at(
  self,
  side: Side,
  numbering_of: fn(LoneDate) -> Point fails Mistake,
) -> Point {
  match @end_at(side).name {
    :numbered(point) => point
    :dated(date) => numbering_of(LoneDate {
      date,
      must_be_published: @has_one_name() and not @is_lacking,
      volume_before: if side == :opening { @volume_before } else { none },
    })
  }
}

// The parentheses after a range are for both its ends, unless the first end has its own.
fn WrittenRange.times_at(self, side: Side) -> [Time] {
  if @to is not none and not @from.times.is_empty() { return @end_at(side).times }
  for_both = @end_at(:closing).times
  if side == :opening { for_both.first_items(1) } else { for_both.last_items(1) }
}

// One date is for the range's own end. Two are for both ends of this point, as in
// "v.7 (1996:Jan.-Dec.)-v.9".
fn Point.with_times(self, times: [Time], side: Side) -> Point {
  var point = Point { ..self, years: covering(times.filter_map(time => time.as_years())) }
  if side == :opening or times.size == 2 { point.opening_date = times.first()?.as_date() }
  if side == :closing or times.size == 2 { point.closing_date = times.last()?.as_date() }
  point
}

fn covering(years: [Span]) -> Span? {
  Span {
    first: try years.map(each => each.first).min(),
    last: try years.map(each => each.last).max(),
  }
}

// What a number with no caption of its own means.
type Caption = unknown | volume | issue_of(Span)

// A series and a caption carry over to what follows, as in "n.s. v.7:no.1-2, 4". So does "lacking".
type Parser {
  tokens: Tokens,
  series: Series = :original,
  caption: Caption = :unknown,
  is_lacking: Bool = false,
  volume_before: Label? = none,  // A whole volume that only a comma separates from the next range.
}

fn Parser.statement(
  edit self,
  numbering_of: fn(LoneDate) -> Point fails Mistake,
) -> List<Citation> {
  var citations = List<Citation>()
  loop {
    citations.push(@range().cite(numbering_of))
    if @tokens.peek() == :end { return citations }
    @separator(after: citations[citations.size - 1])
  }
}

// Reads what's between two ranges.
fn Parser.separator(edit self, after: Citation) {
  @volume_before = after.bare_volume_at_end()
  if @tokens.eat(:semicolon) {
    @begin_list(is_lacking: false)
  } else if not @tokens.eat(:comma) and @tokens.peek() != :lacking {
    fail @tokens.expected(:end)
  }

  if @tokens.eat(:lacking) { @begin_list(is_lacking: true) }
}

// Returns the whole volume that ends the range, if no note follows it.
fn Citation.bare_volume_at_end(self) -> Label? {
  if @to.last.number is none and @notes.is_empty() { @to.last } else { none }
}

// Only the series carries over into a new list of ranges.
fn Parser.begin_list(edit self, is_lacking: Bool) {
  @is_lacking = is_lacking
  @caption = :unknown
  @volume_before = none
}

fn Parser.range(edit self) -> WrittenRange {
  from = @end()
  var to: End? = none
  if @tokens.eat(:to) {
    if @tokens.peek() is :end | :comma | :semicolon | :note | :lacking | :parentheses {
      fail Mistake("the range from {from.name} is open, so it doesn't say which issues it holds")
    }

    to = @end()
  }

  var notes = List<Text>()
  while @tokens.peek() == :note { notes.push(@tokens.demand(:note)) }
  WrittenRange { from, to, notes, is_lacking: @is_lacking, volume_before: @volume_before }
}

fn Parser.end(edit self) -> End { End { name: @name(), times: @times() } }

fn Parser.name(edit self) -> Name {
  if chronology.is_at_date(@tokens) {
    @caption = :unknown
    return :dated(chronology.read_cover_date(edit @tokens))
  }

  first = @label()
  :numbered(Point { first, last: if @tokens.eat(:slash) { @label() } else { first } })
}

fn Parser.label(edit self) -> Label {
  if @series_name() is some(series) {
    @series = series
    @caption = :unknown
    _ = @tokens.eat(:colon) or @tokens.eat(:comma)
  }

  if @tokens.eat(:volume) {
    volume = @volume_number()
    return if @eat_issue_caption() { @issue_in(volume) } else { @whole(volume) }
  }

  if @tokens.eat(:issue) {
    if @volume_ahead() is some(volume) { return @issue_in(volume) }
    :issue_of(volume) = @caption else fail Mistake("an issue needs its volume, as in v.7:no.3")
    return @issue_in(volume)
  }

  match @caption {
    :unknown => fail @tokens.expected(:volume)
    :volume => @whole(@volume_number())
    :issue_of(volume) => @issue_in(volume)
  }
}

fn Parser.series_name(edit self) -> Series? {
  if @tokens.eat(:series) { return :numbered(@tokens.number()) }
  is_new = @tokens.eat(:new_word)
  if not is_new and not @tokens.eat(:old_word) { return none }
  _ = @tokens.demand(:series)
  if is_new { :new } else { :original }
}

fn Parser.volume_number(edit self) -> Span {
  first = @tokens.number()
  is_double = @tokens.peek(1) == :number and @tokens.eat(:slash)
  Span { first, last: if is_double { @tokens.number() } else { first } }
}

// Consumes what joins a volume to its issue, as in "v.7:no.3", "vol. 7 no. 3" or "vol. 7, no. 3".
fn Parser.eat_issue_caption(edit self) -> Bool {
  if @tokens.eat(:colon) {
    _ = @tokens.demand(:issue)
    return true
  }

  // But "volume 7, issue 3 of volume 8" is two ranges.
  if @tokens.peek(1) == :issue and @volume_ahead(skip: 1) is none { _ = @tokens.eat(:comma) }
  @tokens.eat(:issue)
}

// Finds the volume at the end of a phrase such as "issues 1 to 3/4 of volume 7", and consumes
// nothing.
fn Parser.volume_ahead(edit self, skip: Size = 0) -> Span? {
  start = @tokens.next
  @tokens.next += skip
  while @tokens.peek() is :number | :slash | :to | :issue { @tokens.next += 1 }
  volume = @of_volume()
  @tokens.next = start
  volume
}

fn Parser.of_volume(edit self) -> Span? {
  if not @tokens.eat(:of) { return none }
  _ = @tokens.demand(:volume)
  @volume_number()
}

fn Parser.whole(edit self, volume: Span) -> Label {
  @caption = :volume
  Label { series: @series, volume, number: none }
}

fn Parser.issue_in(edit self, volume: Span) -> Label {
  number = @tokens.number()
  @caption = :issue_of(volume)
  if @of_volume() is some(named) {
    if named != volume {
      fail Mistake("write 'issue' before '{number} of volume {named}'")
    }

    @caption = :unknown
  }

  Label { series: @series, volume, number }
}

// Reads what's in parentheses, if they come next.
fn Parser.times(edit self) -> List<Time> {
  if @tokens.peek() == :parentheses { chronology.parse(@tokens.demand(:parentheses)) } else { [] }
}
