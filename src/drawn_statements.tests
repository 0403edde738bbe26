// Reads statements of journals that are drawn at random.
import sim
import ./fixtures { journal_of }
import ./journal { Journal }
import ./mistake { Mistake }
import ./model/almanac { Date }
import ./model/cataloger
import ./model/periodical
import ./model/wording { End, Wording }
import ./shelf { Shelf }
import ./statement { complaint }

fn meaning(text: Str, journal: Journal) -> Shelf? {
  statement.expand(text, journal) catch _ { none }
}

// Names the series too, so that it doesn't matter which one is in force.
fn in_full(end: End) -> Text {
  words = sim.one_of(Wording.all)
  (if end.series() == :original { "o.s. " } else { words.series(end.series()) }) + words.end(end)
}

test "a drawn statement is refused if any of its years is wrong" (_run: u64) {
  drawn = periodical.draw("J")
  journal = journal_of(drawn.history)
  text = cataloger.draw(drawn, longest_range: 20, may_have_notes: false).undated
  _ = statement.expand(text, journal)
  for at in 0..=text.size - 4 {
    year = text[at..at + 4].parse_digits(10) else continue

    // An issue's years are at most six, in three volumes, so these are outside them.
    for wrong in [Int(year) - 6, Int(year) + 6] {
      misdated = "{text[..at]}{wrong}{text[at + 4..]}"
      expect statement.expand(misdated, journal) fails Mistake { .. }
    }
  }
}

test "dates change nothing that a drawn statement holds, in it or in its history" (_run: u64) {
  drawn = periodical.draw("J")
  written = cataloger.draw(drawn, longest_range: 20, may_have_notes: true)
  held = statement.expand(written.undated, journal_of(drawn.undated_history()))
  expect statement.expand(written.undated, journal_of(drawn.history)) == held
  expect statement.expand(written.text, journal_of(drawn.history)) == held
}

test "a date is accepted for just the numbers of a drawn journal that have it" (_run: u64) {
  set_time_limit(120s)
  drawn = periodical.draw("J")
  journal = journal_of(drawn.history)
  names = drawn.numbers.map(
    each => "{each.volume.series.compact}{Wording.compact.end(:issue(each, each))}"
  )
  whole_run = "{names[0]}-{names[names.size - 1]}"
  if drawn.issue_count == 0 { return }
  for at, number in drawn.numbers {
    name = if number.volume.series == :original { "o.s. {names[at]}" } else { names[at] }
    stray = Date {
      year: number.volume.years.first,
      name: sim.one_of(almanac.months + almanac.seasons),
    }

    nearby = drawn.numbers[max(at - 4, 0)..].first_items(9).flat_map(each => each.dates)
    for date in nearby + [stray] {
      written = sim.one_of(Wording.all).date(date, date)
      without = statement.expand("{whole_run}, lacking {name}", journal)
      expect meaning("{whole_run}, lacking {name} ({written})", journal)
        == if drawn.dates_of(number).has(date) { without } else { none }

      // Alone, it's refused unless just one issue or unpublished number could be meant.
      owners = drawn.numbers.filter(each => each.dates.has(date))
      if owners.is_empty() {
        expect meaning("{whole_run}, lacking {written}", journal) is none
      }

      if not owners.has(number) { continue }
      rivals = owners.filter(each => each.group != number.group)
      expect meaning("{whole_run}, lacking {written}", journal)
        == if rivals.is_empty() { without } else { none }
      if number.issue is none { continue }
      expect meaning(written, journal)
        == if rivals.all(each => each.issue is none) {
          statement.expand(name, journal)
        } else {
          none
        }
    }
  }
}

test "a date after a drawn volume is read as its number, unless it could be citing that volume" (
  _run: u64,
) {
  set_time_limit(120s)
  drawn = periodical.draw("J")
  journal = journal_of(drawn.history)
  names = drawn.numbers.map(each => in_full(:issue(each, each)))
  (first, last) = (names[0], names[names.size - 1])
  for at, number in drawn.numbers {
    if number.dates.is_empty() { continue }
    date = sim.one_of(number.dates)
    if drawn.numbers.any(each => each.group != number.group and each.dates.has(date)) { continue }
    written = sim.one_of(Wording.all).date(date, date)
    own = drawn.numbers.filter(each => each.group == number.group)
    cover = number.volume.series.compact + Wording.compact.end(:issue(own[0], own[own.size - 1]))
    for near in drawn.numbers[max(at - 3, 0)..].first_items(7) {
      is_whole = not periodical.one_in(4)
      before = sim.one_of(["", "{first}-", "{first} [annex], ", "{first}-{last}, lacking "])
        + in_full(if is_whole { :whole(near.volume) } else { :issue(near, near) })
        + sim.one_of(["", " ({near.volume.years})"])
      between = sim.one_of([",", ", ", " , ", "; ", " [annex], ", ", lacking ", " lacking "])
      after = sim.one_of(["", "-{last}", " [torn]"])
      text = "{before}{between}{written}{after}"
      if is_whole and between.trim() == "," and own.any(each => each.volume == near.volume) {
        expect complaint(text, journal).contains(" could mean just {cover} or ")
      } else {
        expect meaning(text, journal) == meaning("{before}{between}{names[at]}{after}", journal)
      }
    }
  }
}

test "whatever stray words a drawn statement has, advice on notes comes with advice on gaps" (
  _run: u64,
) {
  drawn = periodical.draw("J")
  journal = journal_of(drawn.history)
  text = cataloger.draw(drawn, longest_range: 20, may_have_notes: false).text
  for at in 0..=text.size {
    stray = sim.one_of([" missing ", " wanting v.2 ", "(lacks v.2)", "(no.3 lost)", "()", "?", "]"])
    message = complaint("{text[..at]}{stray}{text[at..]}", journal)
    expect message.contains("square brackets") == message.contains("go after 'lacking'")
  }
}
