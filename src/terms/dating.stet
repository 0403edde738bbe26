// The words that dating.stet's claims use, and the rules that follow from them.
part of journal

// The history gives this number the date, alone or as half of a double one.
spec fn Journal.gives(self, slot: Int, date: Date) -> Bool {
  @dates.get(slot) is some(some(own)) and (own.first == date or own.last == date)
}

// Between them, these numbers have both halves of the date.
spec fn Journal.bears(self, slots: Stretch, date: CoverDate) -> Bool {
  (any slot in slots.start..slots.end { @gives(slot, date.first) })
    and any slot in slots.start..slots.end { @gives(slot, date.last) }
}

// The issue has the label's number, or is in the volume that it names.
spec fn Journal.is_under(self, issue: Stretch, label: Label) -> Bool {
  any slots: Stretch { @has_label(label, slots) and fills_any(issue, slots) }
}

// The point's dates belong to the first and last published issues that it names.
spec fn Journal.is_rightly_dated(self, point: Point) -> Bool {
  opaque
  (if point.opening_date is some(date) { @end_bears(point.first, date, -1) })
    and if point.closing_date is some(date) { @end_bears(point.last, date, 1) }
}

// An issue under the label has the date, unless the one that's a step further is under it too.
spec fn Journal.end_bears(self, label: Label, date: CoverDate, step: Int) -> Bool {
  every at, issue in @issues {
    if @is_under(issue, label) {
      @bears(issue, date) or (@issues.get(at + step) is some(further) and @is_under(further, label))
    }
  }
}

// A date that stands alone takes in just the issues that have it, and never more than one.
pub proof fn a_date_names_its_own_issue(journal: Journal, lone: LoneDate) {
  claim if journal.numbering_of(lone) returns point
      and journal.locate(Citation { from: point, to: point }) returns found {
    found.length() <= 1
      and every at, issue in journal.issues { found.has(at) == journal.bears(issue, lone.date) }
  }
}

// A range with no dates in it is read in the same way, whatever dates the history has.
pub proof fn dates_move_no_range(one: Journal, other: Journal, range: Citation) {
  require one.volumes == other.volumes, one.issues == other.issues, one.canceled == other.canceled
  require range.from.opening_date is none, range.from.closing_date is none
  require range.to.opening_date is none, range.to.closing_date is none
  claim one.locate_or_none(range) == other.locate_or_none(range)
}
