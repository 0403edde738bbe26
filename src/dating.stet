// The cover dates of a journal's issues.
part of journal

// Gives a number its date. Numbers are dated in order, but some may be left undated.
pub fn Journal.add_date(edit self, slot: Size, date: CoverDate) {
  require @dates.size <= slot

  volume = @volume_at(slot)
  years = volume.years else panic("a volume that has numbers has years")
  if not years.includes(Span { first: date.first.year, last: date.last.year }) {
    fail Mistake("{volume.label_at(slot)} would be dated {date}, but its volume is from {years}")
  }

  @dates.grow_to(slot, none)
  @dates.push(date)
}

fn Journal.date_at(self, slot: Int) -> CoverDate? { try @dates.get(slot) }

// Returns the first and last dates of an issue. It may have undated numbers too, from another line.
fn Journal.date_of(self, slots: Stretch) -> CoverDate? {
  var found: CoverDate? = none
  for slot in slots.start..slots.end {
    own = @date_at(slot) else continue
    found = CoverDate { first: found?.first else own.first, last: own.last }
  }

  found
}

// A date in parentheses has to belong to the issue, or unpublished number, at its end.
pub fn Journal.check_dates(self, point: Point) {
  if point.opening_date is some(date) { @check_date(point.first, date, is_closing: false) }
  if point.closing_date is some(date) { @check_date(point.last, date, is_closing: true) }
}

fn Journal.check_date(self, label: Label, date: CoverDate, is_closing: Bool) {
  slots = @unit_at_end(label, is_closing)
  if @has_date(slots, date) { return }
  name = @label_of(slots.start)
  known = @date_of(slots) else fail Mistake("the history doesn't date {name}, so it isn't {date}")
  fail Mistake("{name} is dated {known}, not {date}")
}

// A whole volume ends with its first and last published issues.
fn Journal.unit_at_end(self, label: Label, is_closing: Bool) -> Stretch {
  slots = @slots_of(label)
  if label.number is not none { return @unit_at(slots.start) }
  found = @issues_in(slots)
  if found.length() == 0 {
    fail Mistake("{label} was never published, so it has no dates")
  }

  @issues[if is_closing { found.end - 1 } else { found.start }]
}

// Returns the slots that share their dates with this one: those of its issue, even if that was
// canceled, or else just an unpublished number's own.
fn Journal.unit_at(self, slot: Size) -> Stretch {
  own = Stretch { start: slot, end: slot + 1 }
  found = @issues_in(own)
  if found.length() > 0 { return @issues[found.start] }
  @canceled.first_where(planned => planned.has(slot)) else own
}

fn Journal.has_date(self, slots: Stretch, date: CoverDate) -> Bool {
  @slot_dated(slots, date.first) is not none and @slot_dated(slots, date.last) is not none
}

fn Journal.slot_dated(self, slots: Stretch, date: Date) -> Size? {
  for slot in slots.start..slots.end {
    if @date_at(slot) is some(own) and own.has(date) { return slot }
  }

  none
}

fn Journal.label_of(self, slot: Size) -> Label { @volume_at(slot).label_at(slot) }
