// A journal that's drawn at random, with the text of its history. Like the rest of this folder, it
// follows README.md and shares no code with the program.
import sim
import ./almanac { Date, Dating }

pub fn one_in(chances: Size) -> Bool { Sim.below(chances) == chances - 1 }

// One number or year, or a double one.
pub data Pair { first: Int, last: Int }

pub Pair is Shown {
  fn text(self) -> Text {
    if @first == @last { "{@first}" } else { "{@first}/{@last}" }
  }
}

pub table Series | compact: Str | abbreviated: Str | prose: Str {
  original       | ""           | ""               | ""
  new            | "n.s. "      | "new ser. "      | "new series, "
  third          | "ser.3 "     | "ser. 3 "        | "series 3, "
}

pub data Volume { series: Series, number: Pair, years: Pair, is_unfinished: Bool }

// A number that a volume was meant to have, and which issue it came out in, if any. Numbers that
// are combined have the same `group`, even if they never came out.
pub data Number { volume: Volume, number: Int, issue: Int?, group: Int, dates: List<Date> }

pub data Periodical { key: Text, history: Text, numbers: List<Number> = [], issue_count: Int = 0 }

// Returns the first and last numbers on an issue's cover.
pub fn Periodical.cover(self, issue: Int) -> (Number, Number) {
  own = @numbers.filter(number => number.issue == issue)
  (own[0], own[own.size - 1])
}

// Returns the dates of this number and of those that it's combined with, in order.
pub fn Periodical.dates_of(self, number: Number) -> List<Date> {
  @numbers.filter(each => each.group == number.group).flat_map(each => each.dates)
}

pub fn Periodical.undated_history(self) -> Text {
  @history.lines().map(line => line.cut_text(", dated ").0).join("\n")
}

// Returns the issues that have a number in any of these volumes.
pub fn Periodical.issues_where(self, is_wanted: fn(Volume) -> Bool) -> List<Int> {
  var issues = @numbers.filter(each => is_wanted(each.volume)).filter_map(each => each.issue)
  issues.dedup()
  issues
}

// `joined` is a number that came out in one issue with the number before it.
type Fate = issued | joined | unpublished

data Planned {
  volume: Volume,
  number: Int,
  fate: Fate,
  dates: List<Date>,
  is_suspended: Bool = false,
}

pub fn draw(key: Str) -> Periodical {
  var history = "journal {key} A Title\n", plan = List<Planned>()
  line_count = 1 + Sim.below(5)
  for line in 1..=line_count {
    draw_volumes(edit history, edit plan, is_unfinished: line == line_count and one_in(3))
  }

  draw_exceptions(edit history, edit plan)
  draw_suspensions(edit history, edit plan)
  var periodical = Periodical { key, history }, group = 0
  for each in plan {
    is_published = each.fate != :unpublished and not each.is_suspended
    if each.fate != :joined { group += 1 }
    if each.fate == :issued and is_published { periodical.issue_count += 1 }
    issue: Int? = if is_published { periodical.issue_count - 1 } else { none }
    periodical.numbers.push(Number {
      volume: each.volume,
      number: each.number,
      issue,
      group,
      dates: each.dates,
    })
  }

  periodical
}

// Returns the next volume's series and number, which may start a series.
fn draw_next(previous: Volume?) -> (Series, Int) {
  last = previous else return (if one_in(6) { :new } else { :original }, 1 + Sim.below(9))
  if last.series != :third and one_in(4) { return (Series.all[Int(last.series) + 1], 1) }
  (last.series, last.number.last + 1)
}

// Does the same, but may skip some numbers first.
fn draw_start(edit history: Text, previous: Volume?) -> (Series, Int) {
  (series, next) = draw_next(previous)
  if not one_in(5) { return (series, next) }
  history += "{series.compact}v.{next}-{next + 1} unpublished\n"
  (series, next + 2)
}

// Adds one line of volumes.
fn draw_volumes(edit history: Text, edit plan: List<Planned>, is_unfinished: Bool) {
  (series, start) = draw_start(edit history, plan.last()?.volume)
  is_double = one_in(5)
  count = if is_double or is_unfinished { 1 } else { 1 + Sim.below(3) }

  // A line that starts in the last one's year may repeat its dates.
  year = (plan.last()?.volume.years.last else 1995) + if one_in(4) { 0 } else { 1 }
  split = if one_in(4) { 1 } else { 0 }
  volumes = List.filled_by(count, at => Volume {
    series,
    number: Pair { first: start + at, last: if is_double { start + 1 } else { start + at } },
    years: Pair { first: year + at, last: year + at + split },
    is_unfinished,
  })

  (first, last) = (volumes[0], volumes[count - 1])
  (frequency, size) =
    sim.one_of([("annual", 1), ("semiannual", 2), ("3 issues", 3), ("quarterly", 4)])
  history += if count == 1 {
    "{series.compact}v.{first.number} ({first.years}) {frequency}"
  } else {
    "{series.compact}v.{first.number}-{last.number} ({first.years}-{last.years}) {frequency}"
  }

  runs_on = one_in(3)
  is_combining = not runs_on and size >= 3 and one_in(3)
  var number = plan.last()?.number else 24
  if is_unfinished { history += " so far" }
  if runs_on { history += ", numbered from {number + 1}" }
  if is_combining { history += ", combining 2/3" }
  dating: Dating? = if one_in(3) { none } else { almanac.draw(size, is_split: split == 1) }
  if dating is some(drawn) { history += ", dated {drawn.list}" }
  history += "\n"
  for volume in volumes {
    if not runs_on { number = 0 }
    for at in 0..size {
      number += 1
      fate: Fate = if is_combining and number == 3 { :joined } else { :issued }
      dates = (dating?.numbers[at] else []).map(date => Date {
        ..date,
        year: volume.years.first + date.year,
      })

      plan.push(Planned { volume, number, fate, dates })
    }
  }
}

// Leaves some numbers unpublished, and combines others by twos and threes, even across volumes.
fn draw_exceptions(edit history: Text, edit plan: List<Planned>) {
  for first in 0..plan.size {
    if not one_in(3) { continue }
    last = first + sim.one_of([0, 0, 1, 1, 2])
    series = plan[first].volume.series
    is_free = plan.get(last)?.volume.series == series
      and plan[first..last + 1].all(each => each.fate == :issued)
      and plan.get(last + 1)?.fate != :joined
    if not is_free { continue }
    history += "{series.compact}{plan[first].name()}"
    years = draw_years(plan[first].volume.years, plan[last].volume.years)
    if first == last {
      history += "{years} unpublished\n"
      plan[first].fate = :unpublished
    } else {
      history += "/{plan[last].name()}{years} combined\n"
      for at in first + 1..=last { plan[at].fate = :joined }
    }
  }
}

// Leaves some ranges unpublished, with the whole of any combined issue in them.
fn draw_suspensions(edit history: Text, edit plan: List<Planned>) {
  for first in 0..plan.size {
    if plan[first].fate != :issued or not one_in(8) { continue }
    var last = first + Sim.below(3)
    while plan.get(last + 1)?.fate == :joined { last += 1 }
    series = plan[first].volume.series
    is_free = plan.get(last)?.volume.series == series
      and plan[first..last + 1].all(each => each.fate != :unpublished and not each.is_suspended)
    if not is_free { continue }
    years = draw_years(plan[first].volume.years, plan[last].volume.years)
    history += "{series.compact}{plan[first].name()}-{plan[last].name()}{years} unpublished\n"
    for at in first..=last { plan[at].is_suspended = true }
  }
}

fn draw_years(first: Pair, last: Pair) -> Text {
  if one_in(2) { return "" }
  if first == last { " ({first})" } else { " ({first}-{last})" }
}

fn Planned.name(self) -> Text { "v.{@volume.number}:no.{@number}" }
