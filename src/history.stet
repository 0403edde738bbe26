// Reads files of publishing histories. README.md describes their lines.
import ./citation { Citation }
import ./journal { Journal, Volume }
import ./mistake { Mistake, StrayWords }
import ./numbering { Label, Series, Span }
import ./schedule { Schedule }
import ./source { Source }
import ./tokens { parse_number }

// A history can't have "lacking", so this doesn't suggest it.
const advice = "a note goes in square brackets"

pub type Histories { pub readonly journals: Map<Text, Journal> }

pub fn Histories.journal(self, key: Str) -> read Journal {
  @journals.get(key) else fail Mistake("there's no history for the journal {key}")
}

pub fn parse(sources: [Source]) -> Histories {
  var journals = Map<Text, Journal>()
  for file in sources {
    var current: Text? = none
    for line in file.lines() {
      read_line(edit journals, edit current, line.text) catch e { fail e.at(line.place) }
    }
  }

  for key, journal in journals {
    check_series(journal) catch e { fail e.at("journal {key}") }
  }

  Histories { journals }
}

// A series of nothing but skipped volumes is a slip, as when "ser.2 v.3 unpublished" means n.s.
fn check_series(journal: Journal) {
  for volumes in journal.volumes.chunks_by(volume => volume.series) {
    if volumes.all(volume => volume.years is none) {
      fail Mistake("{volumes[0].label()} is unpublished, but its series has no other volumes")
    }
  }
}

fn read_line(edit journals: Map<Text, Journal>, edit current: Text?, text: Str) {
  if text.words_n(3) is ["journal", key, ..] {
    if key.has(':') or key.starts_with("#") { fail Mistake("{key} can't be a journal's key") }
    if journals.has(key) { fail Mistake("the journal {key} already has a history") }
    journals[key] = Journal()
    current = key
    return
  }

  key = current else fail Mistake("expected 'journal KEY'")
  read_event(edit journals[key], text) catch StrayWords(stray) { fail stray.with_advice(advice) }
}

fn read_event(edit journal: Journal, text: Str) {
  if text.strip_suffix(" combined") is some(issues) {
    for range in plain_ranges(issues) {
      // "v.7:no.7/8-v.9:no.7/8" would otherwise turn two years into one issue.
      if range.from.first != range.to.first or range.from.last != range.to.last {
        fail Mistake("write a combined issue as v.7:no.3/4")
      }

      journal.combine(range.from.first, range.to.last)
      check_years(journal, range)
      check_dates(journal, range)
    }
  } else if text.strip_suffix(" unpublished") is some(issues) {
    for range in plain_ranges(issues) {
      check_dates(journal, range)  // A whole volume has no dates once it's unpublished.
      unpublish(edit journal, range)
      check_years(journal, range)
    }
  } else if text.find_last(')') is some(end) and plain_ranges(text[..end + 1]) is [range] {
    add_volumes(edit journal, range, parse_pattern(text[end + 1..]))
  } else {
    fail Mistake("expected a line such as 'v.1-6 (1990-1995) quarterly'")
  }
}

fn check_years(journal: Journal, range: Citation) {
  journal.check_years(range.from)
  journal.check_years(range.to)
}

fn check_dates(journal: Journal, range: Citation) {
  journal.check_dates(range.from)
  journal.check_dates(range.to)
}

fn plain_ranges(text: Str) -> List<Citation> {
  ranges = citation.parse(text, lone => {
    fail Mistake("a history names an issue by its number, and not as {lone.date}")
  })

  if ranges.any(range => range.is_lacking or not range.notes.is_empty()) {
    fail Mistake("a history can't have notes or 'lacking'")
  }

  ranges
}

// Returns the volume numbers in a range, if it's of whole volumes in one series.
fn volume_numbers(range: Citation) -> Span? {
  (first, last) = (range.from.first, range.to.last)
  numbers = Span { first: first.volume.first, last: last.volume.last }
  is_whole = first.number is none and last.number is none and first.series == last.series
  if is_whole and numbers.count() > 0 { numbers } else { none }
}

// Volumes that haven't been listed are numbers that the publisher skipped.
fn unpublish(edit journal: Journal, range: Citation) {
  series = range.from.first.series
  if volume_numbers(range) is some(number)
      and journal.volumes.all(each => each.series != series or each.number.last < number.first) {
    journal.add(Volume { series, number, years: none, slots: journal.next_slots(0) })
  } else {
    journal.unpublish(range.from.first, range.to.last)
  }
}

table Frequency | issues_a_year: Size {
  annual        | 1
  semiannual    | 2
  quarterly     | 4
  bimonthly     | 6
  monthly       | 12
  semimonthly   | 24
  biweekly      | 26
  weekly        | 52
}

// How the volumes on one line of a history are divided into issues.
data Pattern {
  issue_count: Size,
  is_yearly: Bool,
  is_unfinished: Bool = false,
  numbered_from: Size? = none,
  combined: List<Span> = [],
  dated: Text? = none,
}

fn parse_pattern(text: Str) -> Pattern {
  parts = text.split(',').map(part => part.trim())
  var pattern = parse_frequency(parts[0].trim_suffix(" so far"))
  pattern.is_unfinished = parts[0].ends_with(" so far")
  for part in parts[1..] {
    match part.words().list() {
      ["numbered", "from", number] => pattern.numbered_from = parse_number(number)
      ["combining", numbers] if numbers.cut('/') is (first, some(last)) =>
        pattern.combined.push(Span { first: parse_number(first), last: parse_number(last) })
      ["dated", ..] if pattern.dated is none => pattern.dated = part.trim_prefix("dated")
      ["dated", ..] => fail Mistake("a line can have only one 'dated' list")
      else => fail Mistake(
        "expected 'combining 7/8', 'numbered from 25' or 'dated Jan.-Dec.', but found '{part}'"
      )
    }
  }

  pattern
}

fn parse_frequency(text: Str) -> Pattern {
  if Frequency.from_name(text) is some(frequency) {
    return Pattern { issue_count: frequency.issues_a_year, is_yearly: true }
  }

  [count, "issue" | "issues"] = text.words().list()
    else fail Mistake("expected a frequency such as 'monthly' or '10 issues', but found '{text}'")
  Pattern { issue_count: parse_number(count), is_yearly: false }
}

fn add_volumes(edit journal: Journal, range: Citation, pattern: Pattern) {
  numbers = volume_numbers(range) else fail Mistake("expected volumes in order, as in v.1-6")
  (first, last) = (range.from.first, range.to.last)
  if range.from.last != first or range.to.first != last {
    fail Mistake("write a double volume as v.6/7")
  }

  if [range.from, range.to].any(
    end => end.opening_date is not none or end.closing_date is not none
  ) {
    fail Mistake("a line of volumes has years in its parentheses, and its dates after 'dated'")
  }

  is_one_volume = first == last
  if not is_one_volume and (first.volume.count() != 1 or last.volume.count() != 1) {
    fail Mistake("a double volume needs a line of its own")
  }

  count = if is_one_volume { 1 } else { numbers.count() }
  first_year = range.from.years?.first else panic("the line has years")
  var dates = pattern.dated.map(list => Schedule(list, u16(first_year)))
  for index in 0..count {
    volume = Volume {
      series: first.series,
      number: if is_one_volume { numbers } else { Span.only(numbers.first + index) },
      years: years_of_volume(range, index, count, pattern.is_yearly),
      slots: journal.next_slots(pattern.issue_count),
      first_issue_number: pattern.first_issue_number(index),
      is_unfinished: pattern.is_unfinished,
    }

    journal.add(volume)
    if edit dates is some(list) {
      for slot in volume.slots.start..volume.slots.end { journal.add_date(slot, list.next_date()) }
    }

    for issue in pattern.combined {
      label = volume.label()
      journal.combine(Label { ..label, number: issue.first }, Label { ..label, number: issue.last })
    }
  }
}

fn Pattern.first_issue_number(self, volume_index: Size) -> Size {
  start = @numbered_from else return 1
  first = start + volume_index * @issue_count
  if Size.of(first + @issue_count) is none { fail Mistake("{start} is too large") }
  first
}

// Shares a line's years evenly among its volumes.
fn years_of_volume(range: Citation, index: Size, count: Int, is_yearly: Bool) -> Span {
  (some(first), some(last)) = (range.from.years, range.to.years) else panic("the line has years")
  years = Span { first: first.first, last: last.last }.count()
  if years < 1 { fail Mistake("{last} comes before {first}") }

  // One volume a year or several, where a year may be split, as 1990/91 is.
  steps = last.first - first.first + 1
  fits = if is_yearly { count == steps } else { steps > 0 and count % steps == 0 }
  if first.count() == last.count() <= 2 and fits {
    step = index * steps / count
    return Span { first: first.first + step, last: first.last + step }
  }

  if is_yearly {
    fail Mistake("this isn't one volume a year, so give each volume's issues, as in '6 issues'")
  }

  // Otherwise each volume has several years, and a split year at either end is all in one volume.
  share = years / count
  if years % count != 0 or share < max(first.count(), last.count()) {
    fail Mistake("{count} volumes don't fit evenly in {first}-{last}, so list them separately")
  }

  Span { first: first.first + index * share, last: first.first + (index + 1) * share - 1 }
}
