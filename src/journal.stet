// What one journal published, and the translation between cover numbering and positions.
//
// Each issue number that a volume was meant to have is a *slot*. A published issue fills one slot,
// or several if it's combined, and a slot that no issue fills was never published.
part dating, terms/dating, terms/journal

import ./calendar { CoverDate, Date }
import ./citation { Citation, LoneDate, Point, Side }
import ./mistake { Mistake }
import ./numbering { Label, Series, Span }
import ./outline { Stretch }
import ./style

pub data Volume {
  series: Series,
  number: Span,
  years: Span?,  // Volume numbers that the publisher skipped have no years, and no slots.
  slots: Stretch,
  first_issue_number: Size = 1,
  is_unfinished: Bool = false,
}

pub fn Volume.label(self) -> Label { Label { series: @series, volume: @number, number: none } }

pub fn Volume.is_well_formed(self) -> Bool {
  @slots.start <= @slots.end
    and @number.first <= @number.last
    and not (@years is some(years) and years.last < years.first)
}

// A daily would take over 2,700 years to reach this, so more is a slip that could fill the memory.
const max_count = 1_000_000

pub type Journal {
  pub readonly volumes: List<Volume> = [],
  issues: List<Stretch> = [],    // The slots of each published issue.
  canceled: List<Stretch> = [],  // The slots of each combined issue that never came out.
  dates: List<CoverDate?> = [],  // Each slot's date, as far as the last slot that has one.
}
  claim @volumes.size <= max_count and slot_count(@volumes) <= max_count

  // The volumes share out all the slots, in order.
  claim every volume in @volumes { volume.is_well_formed() }
  claim every at, volume in @volumes { volume.slots.start == slot_count(@volumes[..at]) }
  claim every later in 0..@volumes.size {
    every earlier in 0..later { @volumes[earlier].slots.end <= @volumes[later].slots.start }
  }

  // A series isn't resumed once it has ended, and has no volume number twice.
  claim every later in 0..@volumes.size {
    every earlier in 0..later {
      if @volumes[earlier].series == @volumes[later].series {
        (every at in earlier..later { @volumes[at].series == @volumes[later].series })
          and @volumes[earlier].number.last < @volumes[later].number.first
      }
    }
  }

  // The issues are in order too, and no number is in two of them, so none is counted twice.
  claim every issue in @issues { issue.start < issue.end <= slot_count(@volumes) }
  claim every later in 0..@issues.size {
    every earlier in 0..later { @issues[earlier].end <= @issues[later].start }
  }

  // No issue is in two series.
  claim every issue in @issues { is_in_one_series(issue, @volumes) }

  // None of a canceled issue's numbers is in a published one.
  claim every planned in @canceled {
    planned.end <= slot_count(@volumes) and every issue in @issues { not fills_any(issue, planned) }
  }

  // No later line of a history brings back an unpublished number. A combined issue stays whole, or
  // else is canceled whole.
  claim every method {
    (every slot in 0..slot_count(old @volumes) {
      (old self).is_published(slot) or not @is_published(slot)
    })
      and (every issue in old @issues {
        issue.length() == 1 or @issues.has(issue) or @canceled.has(issue)
      })
      and every planned in old @canceled { @canceled.has(planned) }
  }

pub fn Journal.new() -> Journal { Journal {} }
pub fn Journal.issue_count(self) -> Size { @issues.size }

pub fn Journal.next_slots(self, count: Size) -> Stretch {
  start = @volumes.last()?.slots.end else 0
  Stretch { start, end: Size.of(start + count) else fail Mistake("{count} is too large") }
}

pub fn Journal.add(edit self, volume: Volume) {
  require volume.is_well_formed(), volume.slots.start == (@volumes.last()?.slots.end else 0)

  // Each of the volume's numbers becomes an issue of its own.
  claim if succeeds {
    @volumes == old @volumes + [volume] and every issue: Stretch {
      @issues.has(issue)
        == ((old @issues).has(issue) or (issue.length() == 1 and volume.slots.has(issue.start)))
    }
  }

  if @volumes.last() is some(previous) {
    if previous.series != volume.series
        and (volume.series == :original or @volumes.any(each => each.series == volume.series)) {
      fail Mistake("{volume.label()} is in a series that has ended")
    }

    if previous.is_unfinished {
      fail Mistake("{previous.label()} is marked 'so far', so no volume can follow it")
    }

    // A volume that's left out by mistake would otherwise look as if it was never published.
    if previous.series == volume.series and volume.number.first != previous.number.last + 1 {
      fail Mistake("{volume.label()} doesn't follow {previous.label()}")
    }
  }

  if @volumes.size == max_count or volume.slots.end > max_count {
    fail Mistake(
      "a journal can't have more than {max_count.with_commas()} volumes or issue numbers"
    )
  }

  @volumes.push(volume)
  for slot in volume.slots.start..volume.slots.end {
    @issues.push(Stretch { start: slot, end: slot + 1 })
  }
}

// Records that the numbers from `first` to `last` came out as one issue.
pub fn Journal.combine(edit self, first: Label, last: Label) {
  claim @volumes == old @volumes

  // One issue now has all these numbers, and the issues that had none of them are as they were.
  claim if succeeds {
    any slots: Stretch {
      @spans(first, last, slots) and every issue: Stretch {
        @issues.has(issue) == (issue == slots or (old self).has_outside(issue, slots))
      }
    }
  }

  slots = @slots_between(first, last)
  if first.number is none or last.number is none or slots.length() < 2 {
    fail Mistake("a combined issue has two numbers, as in v.7:no.3/4")
  }

  if first.series != last.series { fail Mistake("a combined issue can't be in two series") }

  found = @issues_filling(slots)
  if @issues[found.start..found.end].any(issue => issue.length() > 1) { fail already_recorded() }
  prove every planned in @canceled { not fills_any(slots, planned) } by {
    prove if fills_any(slots, planned) { @is_published(max(slots.start, planned.start)) }
  }

  @issues.remove_range(found.start, found.end)
  prove every issue: Stretch { @issues.has(issue) == (old self).has_outside(issue, slots) }
  @issues.insert(found.start, slots)
}

pub fn Journal.unpublish(edit self, first: Label, last: Label) {
  claim @volumes == old @volumes

  // No issue has any of these numbers now, and the other issues and numbers are as they were.
  claim if succeeds {
    any slots: Stretch {
      @spans(first, last, slots)
        and (every issue: Stretch { @issues.has(issue) == (old self).has_outside(issue, slots) })
        and every slot: Int {
          (old self).is_published(slot) == (@is_published(slot) or slots.has(slot))
        }
    }
  }

  found = @issues_filling(@slots_between(first, last))
  @canceled += @issues[found.start..found.end].filter(issue => issue.length() > 1)
  @issues.remove_range(found.start, found.end)
}

// Returns the issues that fill all of these slots, and no others.
fn Journal.issues_filling(self, slots: Stretch) -> Stretch {
  proved require slots.start <= slots.end
  claim if succeeds { result == @issues_in(slots) }
  claim if succeeds {
    every slot in slots.start..slots.end { @is_published(slot) }
  }

  claim if succeeds {
    every issue in @issues {
      if fills_any(issue, slots) { slots.includes(issue) }
    }
  }

  found = @issues_in(slots)
  var next = slots.start
  for issue in @issues[found.start..found.end] {
    if issue.start != next { fail already_recorded() }
    next = issue.end
  }

  if next != slots.end { fail already_recorded() }
  found
}

fn already_recorded() -> Mistake {
  Mistake("some of these numbers are already combined or unpublished")
}

// Returns the published issues in a range, which may be none.
pub fn Journal.locate(self, range: Citation) -> Stretch {
  claim if succeeds {
    any slots: Stretch {
      @spans(range.from.first, range.to.last, slots) and @are_in(result, slots)
    }
  }

  claim if succeeds {
    @is_rightly_dated(range.from) and @is_rightly_dated(range.to)
  }

  claim if @check_point(range.from) succeeds and @check_point(range.to) succeeds {
    every slots: Stretch {
      if @spans(range.from.first, range.to.last, slots) and slots.start < slots.end {
        succeeds and @are_in(result, slots)
      }
    }
  }

  @check_point(range.from)
  @check_point(range.to)
  @issues_in(@slots_between(range.from.first, range.to.last))
}

// A year that disagrees with the history suggests that some other issue was meant.
pub fn Journal.check_years(self, point: Point) {
  first = @volume_named(point.first)
  last = @volume_named(point.last)
  if point.years is some(given) and years_between(first, last) is some(known) {
    if not known.includes(given) { fail Mistake("{point.first} is from {known}, not {given}") }
  }
}

// So does a date or a slash that the history doesn't have.
fn Journal.check_point(self, point: Point) {
  @check_years(point)
  @check_dates(point)
  if point.first == point.last { return }
  slots = @slots_between(point.first, point.last)
  is_combined = (@issues.get(@issues_in(slots).start) is some(issue) and issue.includes(slots))
    or @canceled.any(planned => planned.includes(slots))
  if not is_combined {
    fail Mistake("the history doesn't combine {point.first} with {point.last}")
  }
}

// A volume may have come out later than the one that follows it.
fn years_between(first: Volume, last: Volume) -> Span? {
  (one, other) = (try first.years, try last.years)
  Span { first: min(one.first, other.first), last: max(one.last, other.last) }
}

fn Journal.volume_named(self, label: Label) -> Volume {
  @volumes.first_where(
    volume => volume.series == label.series and volume.number.includes(label.volume)
  ) else fail Mistake("the history has no {label}")
}

fn Journal.slots_of(self, label: Label) -> Stretch {
  claim if succeeds { @has_label(label, result) }
  claim every slots: Stretch {
    if @has_label(label, slots) { succeeds and result == slots }
  }

  volume = @volume_named(label)
  number = label.number else return volume.slots
  offset = number - volume.first_issue_number
  if not (0 <= offset < volume.slots.length()) { fail Mistake("the history has no {label}") }
  Stretch { start: volume.slots.start + offset, end: volume.slots.start + offset + 1 }
}

fn Journal.slots_between(self, first: Label, last: Label) -> Stretch {
  claim if succeeds { @spans(first, last, result) }
  claim every slots: Stretch {
    if @spans(first, last, slots) and slots.start < slots.end { succeeds and result == slots }
  }

  claim if succeeds { result.start <= result.end <= slot_count(@volumes) }

  from = @slots_of(first)
  to = @slots_of(last)
  if to != from and to.end <= from.start { fail Mistake("{last} comes before {first}") }
  Stretch { start: from.start, end: to.end }
}

// Returns the issues that fill any of these slots, so half of a combined issue names all of it.
fn Journal.issues_in(self, slots: Stretch) -> Stretch {
  claim if slots.start <= slots.end { @are_in(result, slots) }

  start = @issues.partition_point(issue => issue.end <= slots.start)
  end = @issues.partition_point(issue => issue.start < slots.end)
  Stretch { start, end: if slots.length() == 0 { start } else { end } }
}

// Returns the numbering on an issue's cover.
pub fn Journal.cover(self, issue: Size) -> Point {
  claim @spans(result.first, result.last, @issues[issue])
  claim result.first.number is not none and result.last.number is not none
  claim @may_cite(result.first) and @may_cite(result.last)
  claim @check_point(result) succeeds
  claim result.closing_date == result.opening_date
  claim if result.opening_date is some(date) { @bears(@issues[issue], date) }

  slots = @issues[issue]
  first = @volume_at(slots.start)
  last = @volume_at(slots.end - 1)
  date = @date_of(slots)
  prove @has_label(first.label_at(slots.start), Stretch { ..slots, end: slots.start + 1 })
  prove @has_label(last.label_at(slots.end - 1), Stretch { ..slots, start: slots.end - 1 })
  Point {
    first: first.label_at(slots.start),
    last: last.label_at(slots.end - 1),
    years: years_between(first, last),
    opening_date: date,
    closing_date: date,
  }
}

// Whether the issue has numbers in more than one volume, as v.10:no.12/v.11:no.1 does.
pub fn Journal.is_shared(self, issue: Size) -> Bool {
  claim result == any one in @volumes {
    any other in @volumes {
      one != other and @is_in_volume(issue, one) and @is_in_volume(issue, other)
    }
  }

  slots = @issues[issue]
  @volume_at(slots.start) != @volume_at(slots.end - 1)
}

// Returns all the issues of the volumes that this one is in.
pub fn Journal.volumes_around(self, issue: Size) -> Stretch {
  claim every other in 0..@issues.size {
    result.has(other) == any volume in @volumes {
      @is_in_volume(issue, volume) and @is_in_volume(other, volume)
    }
  }

  slots = @issues[issue]
  (first, last) = (@volume_at(slots.start), @volume_at(slots.end - 1))
  @issues_in(Stretch { start: first.slots.start, end: last.slots.end })
}

fn Journal.volume_at(self, slot: Size) -> Volume {
  claim @volumes.has(result) and result.slots.has(slot)

  @volumes[@volumes.partition_point(volume => volume.slots.end <= slot)]
}

fn Volume.label_at(self, slot: Size) -> Label {
  Label { ..@label(), number: @first_issue_number + slot - @slots.start }
}

// Returns the ends of a range of issues. An end is named by its volume if all of that is in range.
pub fn Journal.ends(self, issues: Stretch) -> (Point, Point) {
  require issues.start < issues.end

  // The numbers from one end to the other are in just these issues.
  claim any slots: Stretch {
    @spans(result.0.first, result.1.last, slots) and @are_in(issues, slots)
  }

  // No end is a number or a volume that was never published, or a volume that's still coming out.
  claim @may_cite(result.0.first) and @may_cite(result.0.last)
  claim @may_cite(result.1.first) and @may_cite(result.1.last)

  // The dates to be written are those of the range's first and last issues.
  claim if result.0.opening_date is some(date) { @bears(@issues[issues.start], date) }
  claim if result.1.closing_date is some(date) { @bears(@issues[issues.end - 1], date) }

  // The range is accepted, with its years and dates, and read as the same issues.
  claim @locate(Citation { from: result.0, to: result.1 }) == issues

  // An issue that two volumes share may complete either of them.
  (first, last) = (@issues[issues.start], @issues[issues.end - 1])
  from = @whole_volume_at(first.start, issues) else @whole_volume_at(first.end - 1, issues)
  to = @whole_volume_at(last.end - 1, issues) else @whole_volume_at(last.start, issues)
  ends = (from else @cover(issues.start), to else @cover(issues.end - 1))
  spec slots = Stretch {
    start: (@whole_slots(first.start, issues)
      else @whole_slots(first.end - 1, issues)
      else first).start,
    end: (@whole_slots(last.end - 1, issues) else @whole_slots(last.start, issues) else last).end,
  }

  prove @spans(ends.0.first, ends.1.last, slots)
  prove @are_in(issues, slots)
  prove every found: Stretch {
    if @are_in(found, slots) { found == issues }
  } by {
    prove fills_any(@issues[found.start], slots)
    prove fills_any(@issues[found.end - 1], slots)  // So both its ends are among `issues`.
  }

  ends
}

fn Journal.whole_volume_at(self, slot: Size, held: Stretch) -> Point? {
  proved require @is_published(slot)
  claim if result is some(point) { @may_cite(point.first) and @may_cite(point.last) }
  claim if result is some(point) { @check_point(point) succeeds }

  volume = @volume_at(slot)
  issues = @issues_in(volume.slots)

  // Naming an unfinished volume would claim its later issues as soon as the history had them.
  if volume.is_unfinished or issues.start < held.start or held.end < issues.end { return none }
  Point { first: volume.label(), last: volume.label(), years: volume.years }
}

// Returns each series with its issues.
pub fn Journal.series(self) -> List<(Series, Stretch)> {
  // Every issue is in one of the parts.
  claim every at in 0..@issues.size {
    any part in result { part.1.has(at) }
  }

  claim every part in result { part.1.start <= part.1.end <= @issues.size }

  // A series has one part, with just its own issues, so nothing else breaks a range.
  claim result.all_distinct(part => part.0)
  claim every part in result {
    every at in 0..@issues.size { part.1.has(at) == @is_in_series(at, part.0) }
  }

  parts = @series_slots()
  prove every issue in @issues {
    any volume in @volumes { volume.slots.has(issue.start) }
  } by {
    slot_has_a_volume(self, issue.start, @volumes.size)
  }

  prove every part in parts {
    every at, issue in @issues { fills_any(issue, part.1) == @is_in_series(at, part.0) }
  } by {
    if fills_any(issue, part.1) {
      slot_has_a_volume(self, max(issue.start, part.1.start), @volumes.size)
    }
  }

  parts.map(((series, slots)) => (series, @issues_in(slots)))
}

fn Journal.series_slots(self) -> List<(Series, Stretch)> {
  claim are_series_of(result, @volumes)

  var parts = List<(Series, Stretch)>()
  for at, volume in @volumes {
    invariant if parts.last() is some(last) {
      at > 0
        and last.0 == @volumes[at - 1].series
        and last.1.end == @volumes[at - 1].slots.end
        and every earlier in @volumes[..at] {
          earlier.series == last.0 or earlier.slots.end <= last.1.start
        }
    } else {
      at == 0
    }

    if edit parts.last() is some(part) and part.0 == volume.series {
      part.1.end = volume.slots.end
    } else {
      parts.push((volume.series, volume.slots))
    }
  }

  parts
}
