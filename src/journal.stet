// What one journal published, and the translation between cover numbering and positions.
//
// Each issue number that a volume was meant to have is a *slot*. A published issue fills one slot,
// or several if it's combined, and a slot that no issue fills was never published.
import ./citation { Citation, Point }
import ./mistake { Mistake }
import ./numbering { Label, Series, Span }
import ./outline { Stretch }

pub data Volume {
  series: Series,
  number: Span,
  years: Span?,  // Volume numbers that the publisher skipped have no years, and no slots.
  slots: Stretch,
  first_issue_number: Size = 1,
  is_unfinished: Bool = false,
}

pub fn Volume.label(self) -> Label { Label { series: @series, volume: @number, number: none } }

pub type Journal {
  pub readonly volumes: List<Volume> = [],
  issues: List<Stretch> = [],  // The slots of each published issue.
}
  // The volumes share out all the slots, in order.
  claim every volume in @volumes { volume.slots.start <= volume.slots.end }
  claim every at, volume in @volumes { volume.slots.start == slot_count(@volumes[..at]) }
  claim every later in 0..@volumes.size {
    every earlier in 0..later { @volumes[earlier].slots.end <= @volumes[later].slots.start }
  }

  // The issues are in order too, and no number is in two of them, so none is counted twice.
  claim every issue in @issues { issue.start < issue.end <= slot_count(@volumes) }
  claim every later in 0..@issues.size {
    every earlier in 0..later { @issues[earlier].end <= @issues[later].start }
  }

spec fn slot_count(volumes: [Volume]) -> Int {
  if volumes.size == 0 { 0 } else { volumes[volumes.size - 1].slots.end }
}

// Whether an issue fills any slot from `start` up to `end`.
spec fn fills_any(issue: Stretch, start: Int, end: Int) -> Bool {
  max(issue.start, start) < min(issue.end, end)
}

pub fn Journal.new() -> Journal { Journal {} }
pub fn Journal.issue_count(self) -> Size { @issues.size }

pub fn Journal.next_slots(self, count: Size) -> Stretch {
  start = @volumes.last()?.slots.end else 0
  Stretch { start, end: Size.of(start + count) else fail Mistake("{count} is too large") }
}

pub fn Journal.add(edit self, volume: Volume) {
  require (@volumes.last()?.slots.end else 0) == volume.slots.start <= volume.slots.end

  // Each of the volume's numbers becomes an issue of its own.
  claim if succeeds {
    @volumes == old @volumes + [volume] and every issue: Stretch {
      @issues.has(issue)
        == ((old @issues).has(issue) or (issue.length() == 1 and volume.slots.has(issue.start)))
    }
  }

  if @volumes.last() is some(previous) {
    if previous.is_unfinished {
      fail Mistake("{previous.label()} is marked 'so far', so no volume can follow it")
    }

    // A volume that's left out by mistake would otherwise look as if it was never published.
    if previous.series == volume.series and volume.number.first != previous.number.last + 1 {
      fail Mistake("{volume.label()} doesn't follow {previous.label()}")
    }
  }

  @volumes.push(volume)
  for slot in volume.slots.start..volume.slots.end {
    @issues.push(Stretch { start: slot, end: slot + 1 })
  }
}

// Records that the numbers from `first` to `last` came out as one issue.
pub fn Journal.combine(edit self, first: Label, last: Label) {
  claim @volumes == old @volumes

  // One issue now has all these numbers, and the issues that had none of them are as they were.
  claim if succeeds {
    any slots: Stretch {
      @spans(first, last, slots) and every issue: Stretch {
        @issues.has(issue) == (issue == slots or (old self).has_outside(issue, slots))
      }
    }
  }

  slots = @slots_between(first, last)
  if first.number is none or last.number is none or slots.length() < 2 {
    fail Mistake("a combined issue has two numbers, as in v.7:no.3/4")
  }

  if first.series != last.series { fail Mistake("a combined issue can't be in two series") }

  at = @remove_single_issues(slots)
  @issues.insert(at, slots)
}

pub fn Journal.unpublish(edit self, first: Label, last: Label) {
  claim @volumes == old @volumes

  // No issue has any of these numbers now, and the other issues are as they were.
  claim if succeeds {
    any slots: Stretch {
      @spans(first, last, slots)
        and every issue: Stretch { @issues.has(issue) == (old self).has_outside(issue, slots) }
    }
  }

  _ = @remove_single_issues(@slots_between(first, last))
}

spec fn Journal.has_outside(self, issue: Stretch, slots: Stretch) -> Bool {
  @issues.has(issue) and not fills_any(issue, slots.start, slots.end)
}

// Returns the position that they had.
fn Journal.remove_single_issues(edit self, slots: Stretch) -> Size {
  proved require slots.start <= slots.end
  claim @volumes == old @volumes
  claim if succeeds {
    every issue: Stretch { @issues.has(issue) == (old self).has_outside(issue, slots) }
  }

  claim if succeeds and slots.start < slots.end {
    every at, issue in @issues {
      if at < result { issue.end <= slots.start } else { slots.end <= issue.start }
    }
  }

  found = @issues_in(slots)
  if @issues[found.start..found.end].count(issue => issue.length() == 1) != slots.length() {
    fail Mistake("some of these numbers are already combined or unpublished")
  }

  @issues.remove_range(found.start, found.end)
  found.start
}

// Returns the published issues in a range, which may be none.
pub fn Journal.locate(self, range: Citation) -> Stretch {
  claim if succeeds {
    any slots: Stretch {
      @spans(range.from.first, range.to.last, slots) and @are_in(result, slots)
    }
  }

  @check_point(range.from)
  @check_point(range.to)
  @issues_in(@slots_between(range.from.first, range.to.last))
}

// These are the label's slots: all of its volume's, or the one that has its issue number.
spec fn Volume.has_label(self, label: Label, slots: Stretch) -> Bool {
  @series == label.series
    and @number.first <= label.volume.first <= label.volume.last <= @number.last
    and if label.number is some(number) {
      @slots.has(slots.start)
        and slots.length() == 1
        and number == @first_issue_number + (slots.start - @slots.start)
    } else {
      slots == @slots
    }
}

// The slots run from the first label's to the last one's.
spec fn Journal.spans(self, first: Label, last: Label, slots: Stretch) -> Bool {
  (any from: Stretch { @has_label(first, from) and from.start == slots.start })
    and any to: Stretch { @has_label(last, to) and to.end == slots.end }
}

spec fn Journal.has_label(self, label: Label, slots: Stretch) -> Bool {
  any volume in @volumes { volume.has_label(label, slots) }
}

// These are the positions of just the issues that fill any of the slots.
spec fn Journal.are_in(self, positions: Stretch, slots: Stretch) -> Bool {
  positions.start <= positions.end <= @issues.size and every at, issue in @issues {
    positions.has(at) == fills_any(issue, slots.start, slots.end)
  }
}

// A year or a slash that disagrees with the history suggests that some other issue was meant.
fn Journal.check_point(self, point: Point) {
  first = @volume_named(point.first)
  last = @volume_named(point.last)
  if point.years is some(given) and years_between(first, last) is some(known) {
    if not known.includes(given) { fail Mistake("{point.first} is from {known}, not {given}") }
  }

  if point.first == point.last { return }
  slots = @slots_between(point.first, point.last)
  is_combined = @issues.get(@issues_in(slots).start) is some(issue)
    and issue.start <= slots.start
    and slots.end <= issue.end
  if not is_combined {
    fail Mistake("the history doesn't combine {point.first} with {point.last}")
  }
}

// A volume may have come out later than the one that follows it.
fn years_between(first: Volume, last: Volume) -> Span? {
  (one, other) = (try first.years, try last.years)
  Span { first: min(one.first, other.first), last: max(one.last, other.last) }
}

fn Journal.volume_named(self, label: Label) -> Volume {
  @volumes.first_where(
    volume => volume.series == label.series and volume.number.includes(label.volume)
  ) else fail Mistake("the history has no {label}")
}

fn Journal.slots_of(self, label: Label) -> Stretch {
  claim if succeeds { @has_label(label, result) }

  volume = @volume_named(label)
  number = label.number else return volume.slots
  offset = number - volume.first_issue_number
  if not (0 <= offset < volume.slots.length()) { fail Mistake("the history has no {label}") }
  Stretch { start: volume.slots.start + offset, end: volume.slots.start + offset + 1 }
}

fn Journal.slots_between(self, first: Label, last: Label) -> Stretch {
  claim if succeeds { @spans(first, last, result) }
  claim if succeeds { result.start <= result.end <= slot_count(@volumes) }

  from = @slots_of(first)
  to = @slots_of(last)
  if to != from and to.end <= from.start { fail Mistake("{last} comes before {first}") }
  Stretch { start: from.start, end: to.end }
}

// Returns the issues that fill any of these slots, so half of a combined issue names all of it.
fn Journal.issues_in(self, slots: Stretch) -> Stretch {
  claim if slots.start <= slots.end { @are_in(result, slots) }

  start = @issues.partition_point(issue => issue.end <= slots.start)
  end = @issues.partition_point(issue => issue.start < slots.end)
  Stretch { start, end: if slots.length() == 0 { start } else { end } }
}

// Returns the numbering on an issue's cover.
pub fn Journal.cover(self, issue: Size) -> Point {
  slots = @issues[issue]
  first = @volume_at(slots.start)
  last = @volume_at(slots.end - 1)
  Point {
    first: first.label_at(slots.start),
    last: last.label_at(slots.end - 1),
    years: years_between(first, last),
  }
}

fn Journal.volume_at(self, slot: Size) -> Volume {
  @volumes[@volumes.partition_point(volume => volume.slots.end <= slot)]
}

fn Volume.label_at(self, slot: Size) -> Label {
  Label { ..@label(), number: @first_issue_number + slot - @slots.start }
}

// Returns the ends of a range of issues. An end is named by its volume if all of that is in range.
pub fn Journal.ends(self, issues: Stretch) -> (Point, Point) {
  require issues.start < issues.end

  // An issue that two volumes share may complete either of them.
  (first, last) = (@issues[issues.start], @issues[issues.end - 1])
  from = @whole_volume_at(first.start, issues) else @whole_volume_at(first.end - 1, issues)
  to = @whole_volume_at(last.end - 1, issues) else @whole_volume_at(last.start, issues)
  (from else @cover(issues.start), to else @cover(issues.end - 1))
}

fn Journal.whole_volume_at(self, slot: Size, held: Stretch) -> Point? {
  volume = @volume_at(slot)
  issues = @issues_in(volume.slots)

  // Naming an unfinished volume would claim its later issues as soon as the history had them.
  if volume.is_unfinished or issues.start < held.start or held.end < issues.end { return none }
  Point { first: volume.label(), last: volume.label(), years: volume.years }
}

// Returns each series with its issues.
pub fn Journal.series(self) -> List<(Series, Stretch)> {
  @volumes.chunks_by(volume => volume.series).map(volumes => {
    slots = Stretch { start: volumes[0].slots.start, end: volumes[volumes.size - 1].slots.end }
    (volumes[0].series, @issues_in(slots))
  })
}
