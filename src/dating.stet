// The cover dates of a journal's issues.
part of journal

// Gives a number its date. Numbers are dated in order, but some may be left undated.
pub fn Journal.add_date(edit self, slot: Size, date: CoverDate) {
  require @dates.size <= slot

  volume = @volume_at(slot)
  years = volume.years else panic("a volume that has numbers has years")
  if not years.includes(Span { first: date.first.year, last: date.last.year }) {
    fail Mistake("{volume.label_at(slot)} would be dated {date}, but its volume is from {years}")
  }

  @dates.grow_to(slot, none)
  @dates.push(date)
}

fn Journal.date_at(self, slot: Int) -> CoverDate? { try @dates.get(slot) }

// Returns the first and last dates of an issue. It may have undated numbers too, from another line.
fn Journal.date_of(self, slots: Stretch) -> CoverDate? {
  var found: CoverDate? = none
  for slot in slots.start..slots.end {
    own = @date_at(slot) else continue
    found = CoverDate { first: found?.first else own.first, last: own.last }
  }

  found
}
