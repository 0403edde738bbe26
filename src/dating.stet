// The cover dates of a journal's issues.
//
// A *unit* is the slots that a date names together: those of a published issue, those of a combined
// issue that never came out, or else the one slot of an unpublished number.
part of journal

// Gives a number its date. Numbers are dated in order, but some may be left undated.
pub fn Journal.add_date(edit self, slot: Size, date: CoverDate) {
  require @dates.size <= slot

  // No issue changes, and no other number's date.
  claim @volumes == old @volumes and @issues == old @issues and @canceled == old @canceled
  claim if succeeds {
    every other: Size {
      @date_at(other) == if other == slot { date } else { (old self).date_at(other) }
    }
  }

  volume = @volume_at(slot)
  years = volume.years else panic("a volume that has numbers has years")
  if not years.includes(Span { first: date.first.year, last: date.last.year }) {
    fail Mistake("{volume.label_at(slot)} would be dated {date}, but its volume is from {years}")
  }

  @dates.grow_to(slot, none)
  @dates.push(date)
}

fn Journal.date_at(self, slot: Int) -> CoverDate? { try @dates.get(slot) }

// Returns the first and last dates of an issue. It may have undated numbers too, from another line.
fn Journal.date_of(self, slots: Stretch) -> CoverDate? {
  claim if result is some(date) { @bears(slots, date) }

  var found: CoverDate? = none
  for slot in slots.start..slots.end {
    own = @date_at(slot) else continue
    found = CoverDate { first: found?.first else own.first, last: own.last }
  }

  found
}

// A date in parentheses has to belong to the issue, or unpublished number, at its end.
pub fn Journal.check_dates(self, point: Point) {
  claim if succeeds { @is_rightly_dated(point) }

  if point.opening_date is some(date) { @check_date(point.first, date, :opening) }
  if point.closing_date is some(date) { @check_date(point.last, date, :closing) }
}

fn Journal.check_date(self, label: Label, date: CoverDate, side: Side) {
  claim if succeeds {
    @end_bears(label, date, if side == :closing { 1 } else { -1 })
  }

  slots = @unit_at_end(label, side)
  if @has_date(slots, date) { return }
  which = if side == :closing { "last" } else { "first" }
  name = if label.number is none { "the {which} issue of {label}" } else { "{label}" }
  known = @date_of(slots) else fail Mistake("the history doesn't date {name}, so it isn't {date}")
  fail Mistake("{name} is dated {known}, not {date}")
}

// A whole volume ends with its first and last published issues.
fn Journal.unit_at_end(self, label: Label, side: Side) -> Stretch {
  slots = @slots_of(label)
  if label.number is not none { return @unit_at(slots.start) }
  found = @issues_in(slots)
  if found.length() == 0 {
    fail Mistake("{label} was never published, so it has no dates")
  }

  @issues[if side == :closing { found.end - 1 } else { found.start }]
}

// Returns the numbering of the issue, or unpublished number, that has a date.
pub fn Journal.numbering_of(self, lone: LoneDate) -> Point {
  // Both numbers are in each issue that has the date, and in no other.
  claim if succeeds {
    every issue in @issues {
      @is_under(issue, result.first) == @bears(issue, lone.date)
        and @is_under(issue, result.last) == @bears(issue, lone.date)
    }
  }

  // No issue is cited by its volume, a comma and its date.
  claim if succeeds and lone.volume_before is some(volume) {
    every issue in @issues { not (@is_under(issue, volume) and @bears(issue, lone.date)) }
  }

  slots = @unit_dated(lone)
  if lone.volume_before is some(volume) { @check_is_outside(volume, lone.date, slots) }
  (some(from), some(to)) = (
    @slots_dated(slots, lone.date.first),
    @slots_dated(slots, lone.date.last),
  ) else panic("these numbers have the date")
  Point { first: @label_of(from.first), last: @label_of(to.last) }
}

// "vol. 7, Mar. 1996" is a common way to cite one issue, but as two ranges it's all of volume 7.
fn Journal.check_is_outside(self, volume: Label, date: CoverDate, slots: Stretch) {
  whole = @slots_of(volume)
  if max(whole.start, slots.start) >= min(whole.end, slots.end) { return }
  issue = style.name_of(Point { first: @label_of(slots.start), last: @label_of(slots.end - 1) })
  fail Mistake(
    "'{volume}, {date}' could mean just {issue} or all of {volume}, "
      + "so give the issue by its number"
  )
}

// An issue doesn't win over an unpublished number where either could be meant. If it did, dating
// one more line of a history could change a statement's issues.
fn Journal.unit_dated(self, lone: LoneDate) -> Stretch {
  claim if succeeds { @bears(result, lone.date) }
  claim if succeeds {
    every issue in @issues {
      @bears(issue, lone.date) == (issue == result)
        and fills_any(issue, result) == (issue == result)
    }
  }

  // An issue can always be received or withdrawn by a date that no other issue has.
  claim every issue in @issues {
    if lone.must_be_published
        and (every other in @issues { @bears(other, lone.date) == (other == issue) }) {
      succeeds
    }
  }

  units = @units_dated(lone.date)
  published = units.filter(slots => @issues_in(slots).length() > 0)
  prove every slots in published { @issues.has(slots) }
  prove every issue in @issues {
    if @bears(issue, lone.date) { published.has(issue) }
  }

  meant = if lone.must_be_published and not published.is_empty() { published } else { units }
  found = meant.first() else fail Mistake("the history has no issue dated {lone.date}")
  if meant.first_where(slots => slots != found) is some(other) {
    fail Mistake(
      "{lone.date} could be {@label_of(found.start)} or {@label_of(other.start)}, so give its number"
    )
  }

  found
}

// Returns each unit that has the date, perhaps more than once.
fn Journal.units_dated(self, date: CoverDate) -> List<Stretch> {
  claim every slots in result {
    slots.start < slots.end
      and @bears(slots, date)
      and every issue in @issues { fills_any(issue, slots) == (issue == slots) }
  }

  claim every issue in @issues {
    if @bears(issue, date) { result.has(issue) }
  }

  var units = List<Stretch>()
  for slot, entry in @dates {
    invariant every issue in @issues {
      every done in issue.start..min(issue.end, slot) {
        if @gives(done, date.first) and @bears(issue, date) { units.has(issue) }
      }
    }

    if entry is some(own) and own.has(date.first) and @has_date(@unit_at(slot), date) {
      units.push(@unit_at(slot))
    }
  }

  units
}

// Returns the unit that this slot is in.
fn Journal.unit_at(self, slot: Size) -> Stretch {
  claim result.has(slot)
  claim every issue in @issues { fills_any(issue, result) == (issue == result) }

  own = Stretch { start: slot, end: slot + 1 }
  found = @issues_in(own)
  if found.length() > 0 { return @issues[found.start] }
  @canceled.first_where(planned => planned.has(slot)) else own
}

fn Journal.has_date(self, slots: Stretch, date: CoverDate) -> Bool {
  claim result == @bears(slots, date)

  @slots_dated(slots, date.first) is not none and @slots_dated(slots, date.last) is not none
}

// Returns the first and last of these slots that have the date. Two lines may both give it.
fn Journal.slots_dated(self, slots: Stretch, date: Date) -> Span? {
  claim (result is not none) == any slot in slots.start..slots.end { @gives(slot, date) }
  claim if result is some(own) { slots.has(own.first) and @gives(own.first, date) }
  claim if result is some(own) { slots.has(own.last) and @gives(own.last, date) }

  var found: Span? = none
  for slot in slots.start..slots.end {
    if @date_at(slot) is some(own) and own.has(date) {
      found = Span { first: found?.first else slot, last: slot }
    }
  }

  found
}

fn Journal.label_of(self, slot: Size) -> Label {
  claim @has_label(result, Stretch { start: slot, end: slot + 1 })
  claim every issue: Stretch { @is_under(issue, result) == issue.has(slot) }

  @volume_at(slot).label_at(slot)
}
