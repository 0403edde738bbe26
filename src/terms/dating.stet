// The words that dating.stet's claims use, and the rules that follow from them.
part of journal

// The history gives this number the date, alone or as half of a double one.
spec fn Journal.gives(self, slot: Int, date: Date) -> Bool {
  @dates.get(slot) is some(some(own)) and (own.first == date or own.last == date)
}

// Between them, these numbers have both halves of the date.
spec fn Journal.bears(self, slots: Stretch, date: CoverDate) -> Bool {
  (any slot in slots.start..slots.end { @gives(slot, date.first) })
    and any slot in slots.start..slots.end { @gives(slot, date.last) }
}
