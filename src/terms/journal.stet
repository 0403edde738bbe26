// The words that journal.stet's claims use, and lemmas about them.
part of journal

spec fn Journal.is_published(self, slot: Int) -> Bool {
  any issue in @issues { issue.has(slot) }
}

spec fn is_in_one_series(slots: Stretch, volumes: [Volume]) -> Bool {
  every one in volumes {
    every other in volumes {
      if fills_any(slots, one.slots) and fills_any(slots, other.slots) {
        one.series == other.series
      }
    }
  }
}

spec fn slot_count(volumes: [Volume]) -> Int {
  if volumes.size == 0 { 0 } else { volumes[volumes.size - 1].slots.end }
}

spec fn fills_any(issue: Stretch, slots: Stretch) -> Bool {
  max(issue.start, slots.start) < min(issue.end, slots.end)
}

spec fn Journal.has_outside(self, issue: Stretch, slots: Stretch) -> Bool {
  @issues.has(issue) and not fills_any(issue, slots)
}

pub spec fn Journal.takes_in(self, range: Citation, issue: Int) -> Bool {
  @locate_or_none(range) is some(issues) and issues.has(issue)
}

pub fn Journal.locate_or_none(self, range: Citation) -> Stretch? {
  @locate(range) catch _ { none }
}

// These are the label's slots: all of its volume's, or the one that has its issue number.
spec fn Volume.has_label(self, label: Label, slots: Stretch) -> Bool {
  @series == label.series
    and @number.first <= label.volume.first <= label.volume.last <= @number.last
    and if label.number is some(number) {
      @slots.has(slots.start)
        and slots.length() == 1
        and number == @first_issue_number + (slots.start - @slots.start)
    } else {
      slots == @slots
    }
}

// The slots run from the first label's to the last one's.
spec fn Journal.spans(self, first: Label, last: Label, slots: Stretch) -> Bool {
  (any from: Stretch { @has_label(first, from) and from.start == slots.start })
    and any to: Stretch { @has_label(last, to) and to.end == slots.end }
}

spec fn Journal.has_label(self, label: Label, slots: Stretch) -> Bool {
  any volume in @volumes { volume.has_label(label, slots) }
}

// So what one claim says of a label's slots is about the same numbers as any other.
pub proof fn a_label_has_one_meaning(journal: Journal, label: Label, one: Stretch, other: Stretch) {
  claim if journal.has_label(label, one) and journal.has_label(label, other) { one == other }
}

// These are the positions of just the issues that fill any of the slots.
spec fn Journal.are_in(self, positions: Stretch, slots: Stretch) -> Bool {
  positions.start <= positions.end <= @issues.size
    and every at, issue in @issues { positions.has(at) == fills_any(issue, slots) }
}

spec fn Journal.whole_slots(self, slot: Size, held: Stretch) -> Stretch? {
  if @whole_volume_at(slot, held) is none { none } else { @volume_at(slot).slots }
}

// Something was published under the label, and it isn't the whole of an unfinished volume.
spec fn Journal.may_cite(self, label: Label) -> Bool {
  any volume in @volumes {
    (label.number is not none or not volume.is_unfinished) and any slots: Stretch {
      volume.has_label(label, slots) and any issue in @issues { fills_any(issue, slots) }
    }
  }
}

spec fn Journal.is_in_volume(self, at: Int, volume: Volume) -> Bool {
  @issues.get(at) is some(issue) and fills_any(issue, volume.slots)
}

pub spec fn Journal.is_in_series(self, at: Int, series: Series) -> Bool {
  @issues.get(at) is some(issue)
    and any volume in @volumes { volume.series == series and fills_any(issue, volume.slots) }
}

proof fn slot_has_a_volume(journal: Journal, slot: Int, count: Int) {
  require 0 <= count <= journal.volumes.size, 0 <= slot < slot_count(journal.volumes[..count])
  claim any volume in journal.volumes { volume.slots.has(slot) }

  if slot < journal.volumes[count - 1].slots.start { slot_has_a_volume(journal, slot, count - 1) }
}

// Each series is listed once, with the slots of all its volumes and of no others.
spec fn are_series_of(parts: [(Series, Stretch)], volumes: [Volume]) -> Bool {
  parts.all_distinct(part => part.0)
    and (every volume in volumes {
      any part in parts { part.0 == volume.series }
    })
    and (every part in parts {
      any volume in volumes { part.0 == volume.series }
    })
    and every part in parts {
      part.1.start <= part.1.end <= slot_count(volumes) and every volume in volumes {
        if volume.series == part.0 {
          part.1.start <= volume.slots.start and volume.slots.end <= part.1.end
        } else {
          volume.slots.end <= part.1.start or part.1.end <= volume.slots.start
        }
      }
    }
}
