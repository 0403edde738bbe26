// Draws a statement as a cataloger might write it, and works out what it means.
import sim
import ./periodical { Number, Pair, Periodical, Series, Volume, one_in }
import ./wording { End, Wording }

// Each issue's notes in the order that they were written, or none if it isn't held.
pub type Held = List<List<Text>?>

// `undated` has the same ranges as `text`, by their numbers and years alone.
pub data Statement { text: Text, undated: Text, held: Held }

const possible_notes: List<Text> = ["annex", "torn", "été: v.2; lacking (maps), #3"]

// No rule says which of a range's notes comes first, so this puts them in one order.
pub fn with_notes_in_order(text: Str) -> Text {
  var ordered: Text = text
  for (earlier, later) in [(0, 1), (0, 2), (1, 2), (0, 2), (0, 1)] {
    (first, second) = (possible_notes[earlier], possible_notes[later])
    ordered = ordered.replace("[{second}] [{first}]", "[{first}] [{second}]")
  }

  ordered
}

// `issues` has the published issues with any number from one end to the other.
data Range { from: End, to: End, issues: List<Int>, notes: List<Text> = [] }

// Names the number at this place by itself, by its issue's cover or by its volume. Also returns the
// first and last places that the name takes in.
fn draw_end(journal: Periodical, at: Int) -> (End, Int, Int) {
  number = journal.numbers[at]
  if one_in(3) {
    places = List
      .filled_by(journal.numbers.size, place => place)
      .filter(place => journal.numbers[place].volume == number.volume)
    return (:whole(draw_name(number.volume)), places[0], places[places.size - 1])
  }

  combined = journal.numbers.filter(each => each.group == number.group)
  if one_in(2) {
    return (:issue(combined[0], combined[combined.size - 1]), at, at)
  }

  (:issue(number, number), at, at)
}

// Either number of a double volume names all of it.
fn draw_name(volume: Volume) -> Volume {
  if not one_in(3) { return volume }
  half = sim.one_of([volume.number.first, volume.number.last])
  Volume { ..volume, number: Pair { first: half, last: half } }
}

fn draw_range(journal: Periodical, longest: Int) -> Range {
  start = Sim.below(journal.numbers.size)
  (from, first, _) = draw_end(journal, start)
  (to, _, last) = draw_end(journal, min(start + Sim.below(longest), journal.numbers.size - 1))
  Range { from, to, issues: journal.numbers[first..last + 1].filter_map(number => number.issue) }
}

// The ranges come in any order, and may overlap or run on into another series.
pub fn draw(journal: Periodical, longest_range: Int, may_have_notes: Bool) -> Statement {
  var held: Held = List.filled(journal.issue_count, none)
  var ranges = List<Range>(), gaps = List<Range>()
  for _ in 0..1 + Sim.below(3) {
    var range = draw_range(journal, longest_range)
    if range.issues.is_empty() { continue }
    for _ in 0..2 {
      if may_have_notes and one_in(4) { range.notes.push(sim.one_of(possible_notes)) }
    }

    for issue in range.issues { held[issue] = with_notes(held[issue], range.notes) }
    ranges.push(range)
  }

  // What's lacking has to be within the ranges, and leave each note an issue to be on.
  for _ in 0..Sim.below(5) {
    gap = draw_range(journal, 2)
    is_within = gap.issues.all(issue => ranges.any(range => range.issues.has(issue)))
    keeps_notes = ranges.all(
      range => range.notes.is_empty()
        or range.issues.any(issue => held[issue] is not none and not gap.issues.has(issue))
    )
    if ranges.is_empty() or not is_within or not keeps_notes { continue }
    for issue in gap.issues { held[issue] = none }
    gaps.push(gap)
  }

  Statement {
    text: draw_words(journal, ranges, gaps, may_have_dates: true),
    undated: draw_words(journal, ranges, gaps, may_have_dates: false),
    held,
  }
}

pub fn with_notes(had: List<Text>?, more: [Text]) -> List<Text> {
  var notes = copy had else []
  for note in more { notes.push_unique(note) }
  notes
}

fn draw_words(journal: Periodical, ranges: [Range], gaps: [Range], may_have_dates: Bool) -> Text {
  if ranges.is_empty() { return "none" }
  words = sim.one_of(Wording.all)
  var text = "", series = Series.original
  all = ranges + gaps
  for at, range in all {
    if at > 0 {
      text += if at == ranges.size { ", lacking " } else { ", " }
    }

    text += if may_have_dates and one_in(2) {
      needs_number = at > 0 and at != ranges.size and could_cite(journal, all[at - 1], range.from)
      draw_dated(journal, range, edit series, words, needs_number)
    } else {
      draw_numbered(range, edit series, words)
    }

    for note in range.notes { text += " [{note}]" }
  }

  text
}

fn draw_numbered(range: Range, edit series: Series, words: Wording) -> Text {
  var text = enter(edit series, range.from.series(), words)
  dates_each_end = one_in(4)
  if range.to.series() == series and not dates_each_end {
    text += words.range(range.from, range.to)
  } else {
    text += words.end(range.from)
    if dates_each_end { text += draw_own_years(range.from) }
    text += words.to() + enter(edit series, range.to.series(), words) + words.end(range.to)
  }

  if one_in(3) {
    text += if dates_each_end {
      draw_own_years(range.to)
    } else {
      wording.years(range.from, range.to)
    }
  }

  text
}

// After this range and a comma, the end's date alone could be citing an issue of the last volume.
fn could_cite(journal: Periodical, previous: Range, end: End) -> Bool {
  (:whole(volume), :issue(number, _)) = (previous.to, end) else return false
  previous.notes.is_empty()
    and journal.numbers.any(each => each.group == number.group and is_in(each, volume))
}

fn is_in(number: Number, named: Volume) -> Bool {
  number.volume.series == named.series
    and number.volume.number.first <= named.number.first <= number.volume.number.last
}

// Either end may have a date in parentheses, or be a date alone, unless the first `needs_number`.
fn draw_dated(
  journal: Periodical,
  range: Range,
  edit series: Series,
  words: Wording,
  needs_number: Bool,
) -> Text {
  ends = [(range.from, needs_number), (range.to, false)].map(((end, is_numbered)) => {
    lone: Text? = if is_numbered { none } else { draw_lone_date(journal, end) }
    lone else (enter(edit series, end.series(), words) + words.end(end))
  })

  opening = draw_time(journal, range.from, numbers_of(journal, range.from).first())
  closing = draw_time(journal, range.to, numbers_of(journal, range.to).last())
  text = ends.join(words.to())
  sim.one_of([
    text,
    text + wording.parentheses(opening, closing),
    "{ends[0]}({opening}){words.to()}{ends[1]}({closing})",
  ])
}

fn draw_lone_date(journal: Periodical, end: End) -> Text? {
  :issue(first, last) = end else return none
  if first.dates.is_empty() or last.dates.is_empty() or one_in(4) { return none }
  (one, other) = (sim.one_of(first.dates), sim.one_of(last.dates))
  is_repeated = journal.numbers.any(each => {
    each.group != first.group and each.dates.has(one) and journal.dates_of(each).has(other)
  })

  if is_repeated { none } else { sim.one_of(Wording.all).date(one, other) }
}

// A whole volume is dated by its published numbers alone.
fn numbers_of(journal: Periodical, end: End) -> List<Number> {
  match end {
    :issue(first, last) => [first, last]
    :whole(named) => journal.numbers.filter(each => each.issue is not none and is_in(each, named))
  }
}

fn draw_time(journal: Periodical, end: End, number: Number?) -> Text {
  dates = number.map(each => journal.dates_of(each)) else []
  if dates.is_empty() or one_in(4) { return "{end.years()}" }
  at = Sim.below(dates.size)
  sim.one_of(Wording.all).date(dates[at], sim.one_of(dates[at..]))
}

fn draw_own_years(end: End) -> Text { wording.years(end, end).replace("/", sim.one_of(["/", "-"])) }

// A series applies until another is named.
fn enter(edit current: Series, next: Series, words: Wording) -> Text {
  if replace(edit current, next) == next { return "" }
  if next == :original { "o.s. " } else { words.series(next) }
}
