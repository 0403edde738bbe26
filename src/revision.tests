// Compares whole revisions with a model, on generated journals. The model writes its input one
// issue at a time, and reads the revised statement with a small reader of its own.
import sim
import ./fixtures { histories_of }
import ./model/cataloger
import ./model/periodical
import ./source { Source }

type Opens = nothing | volume | series
type Form = single | double | unpublished

table Piece | note: Str? {
  absent    | none
  plain     | ""
  torn      | " [torn]"
  stored    | " [annex]"
}

data Plan { opens: Opens, form: Form, before: Piece, arrival: Piece, is_withdrawn: Bool }
data Issue { series: Int, volume: Text, name: Text, plan: Plan }

fn Plan.after(self) -> Str? {
  if @is_withdrawn { none } else { @before.note else @arrival.note }
}

// Returns the text of a history, and the issues that it published.
fn publish(plans: [Plan]) -> (Text, List<Issue>) {
  var text = "journal J\n", exceptions = "", issues = List<Issue>()
  var series = 1, volume = 1, numbers = 0
  for at, plan in plans {
    numbers += 1
    var name = "v.{volume}:no.{numbers}"
    if plan.form == :double {
      numbers += 1
      name += "/{numbers}"
      exceptions += "ser.{series} {name} combined\n"
    }

    if plan.form == :unpublished {
      exceptions += "ser.{series} {name} unpublished\n"
    } else {
      issues.push(Issue { series, volume: "v.{volume}", name, plan })
    }

    next = plans.get(at + 1)?.opens else :volume
    if next == :nothing { continue }
    text += "ser.{series} v.{volume} ({1900 + at}) {numbers} issues\n{exceptions}"
    exceptions = ""
    numbers = 0
    volume = if next == :series { 1 } else { volume + 1 }
    if next == :series { series += 1 }
  }

  (text, issues)
}

// Returns the positions that a range such as "v.1-3" or "v.1:no.2-v.3" covers.
fn positions(range: Str, series: Str, issues: [Issue]) -> List<Int> {
  (from, rest) = range.cut('-')
  end = rest else from
  to: Text = if end.starts_with("v.") { end } else { "{from.cut_last('.').0}.{end}" }
  first = issues.find_where(issue => issue.is_named(series, from)) else panic("an unknown start")
  last = issues.find_last_where(issue => issue.is_named(series, to)) else panic("an unknown end")
  List.filled_by(last + 1 - first, offset => first + offset)
}

fn Issue.is_named(self, series: Str, name: Str) -> Bool {
  series == "ser.{@series}" and (name == @name or name == @volume)
}

data Reading { notes: List<Text?>, range_count: Int = 0, lacking: List<List<Int>> = [] }

fn read_compact(written: Str, issues: [Issue]) -> Reading {
  var reading = Reading { notes: List.filled(issues.size, none) }
  if written == "none" { return reading }
  for clause in written.split_text("; ") {
    (series, some(ranges)) = clause.cut(' ') else panic("a clause without its series")
    (held, lacking) = ranges.cut_text(", lacking ")
    for item in held.split(',') {
      range = item.cut(' ').0
      for at in positions(range, series, issues) { reading.notes[at] = item[range.size..] }
      reading.range_count += 1
    }

    gaps = lacking else continue
    for range in gaps.split(',') {
      gap = positions(range, series, issues)
      for at in gap { reading.notes[at] = none }
      reading.lacking.push(gap)
    }
  }

  reading
}

// Returns the positions in each gap that a lacking style has to list.
fn gaps_to_list(issues: [Issue]) -> List<List<Int>> {
  blocks = issues.chunks_by(issue => (issue.series, issue.plan.after()))
  var gaps = List<List<Int>>(), start = 0
  for at in 2..blocks.size {
    (left, gap, right) = (blocks[at - 2], blocks[at - 1], blocks[at])
    start += left.size
    is_listed = gap[0].plan.after() is none
      and left[0].series == right[0].series
      and left[0].plan.after() == right[0].plan.after()
      and left.size + right.size >= gap.size
    if is_listed {
      gaps.push(List.filled_by(gap.size, offset => start + offset))
    }
  }

  gaps
}

fn Issue.cited(self, piece: Piece) -> Text? { "ser.{@series} {@name}{try piece.note}" }

fn change_list(citations: [Text], kind: changes.Kind) -> List<Change> {
  changes.parse(
    [Source { name: "list", text: citations.map(each => "L J: {each}\n").join("") }],
    kind,
  )
}

fn check_revision(plans: [Plan], lists_lacking: Bool) {
  (history_text, issues) = publish(plans)
  held = issues.filter_map(issue => issue.cited(issue.plan.before))
  before: Text = if held.is_empty() { "none" } else { held.join(",").replace(",ser", "; ser") }
  head = if lists_lacking {
    "library L\nstyle compact, lacking\nJ: "
  } else {
    "library L\nstyle compact\nJ: "
  }

  arrivals = issues.filter_map(issue => issue.cited(issue.plan.arrival))
  withdrawals =
    issues.filter(issue => issue.plan.is_withdrawn).filter_map(issue => issue.cited(:plain))

  revised = revise(
    holdings.parse(Source { name: "file", text: head + before }),
    change_list(withdrawals, :withdrawal) + change_list(arrivals.reversed(), :arrival),
    histories_of(history_text),
  )

  after = revised.text.strip_prefix(head) else panic("the file's head has changed")
  reading = read_compact(after, issues)
  var fewest_ranges = 0
  for at, issue in issues {
    expect reading.notes[at] == issue.plan.after()
    continues = issues.get(at - 1) is some(previous)
      and previous.series == issue.series
      and previous.plan.after() == issue.plan.after()
    if issue.plan.after() is not none and not continues { fewest_ranges += 1 }
  }

  if issues.all(issue => issue.plan.after() == issue.plan.before.note) {
    expect after == before
  } else {
    gaps: List<List<Int>> = if lists_lacking { gaps_to_list(issues) } else { [] }
    expect reading.lacking == gaps
    expect reading.range_count == fewest_ranges - gaps.size
  }
}

test "a revision matches the model" (plans: List<Plan>, lists_lacking: Bool) {
  check_revision(plans, lists_lacking)
}

// Independent plans seldom make a range longer than an issue or two, so this repeats each one.
test "a revision of long runs matches the model" (
  stretches: List<(Plan, u8)>,
  lists_lacking: Bool,
) {
  var plans = List<Plan>()
  for (plan, length) in stretches {
    plans.push(plan)
    for _ in 0..length % 12 {
      plans.push(Plan { ..plan, opens: if plans.size % 4 == 0 { :volume } else { :nothing } })
    }
  }

  check_revision(plans, lists_lacking)
}

// Nor do they often put several gaps between runs with the same notes, so this follows each run
// with a gap of up to seven issues, and seldom changes the notes or the series.
test "a revision that leaves many gaps matches the model" (
  stretches: List<(Plan, u8, u8)>,
  lists_lacking: Bool,
) {
  var plans = List<Plan>(), piece = Piece.plain
  for at, (plan, kept, withdrawn) in stretches {
    may_change = at % 4 == 3
    if may_change { piece = plan.before }
    held = Plan {
      opens: :nothing,
      form: :single,
      before: piece,
      arrival: :absent,
      is_withdrawn: false,
    }

    plans.push(Plan {
      ..held,
      opens: if may_change { plan.opens } else { :volume },
      form: plan.form,
    })

    for _ in 0..kept % 3 { plans.push(held) }
    for offset in 0..withdrawn % 8 {
      plans.push(Plan {
        ..held,
        form: if offset == 1 { plan.form } else { :single },
        is_withdrawn: true,
      })
    }
  }

  check_revision(plans, lists_lacking)
}

// Revises a file with a line for `written`, by an arrival for Études. Returns the file's
// statements.
fn received_beside(written: Str, also_known: Str = "") -> Text {
  head = "library L\nstyle compact\n"
  revise(
    holdings.parse(Source { name: "file", text: "{head}{written}: v.1\n" }),
    changes.parse([Source { name: "list", text: "L Études: v.2" }], :arrival),
    histories_of("journal Études\nv.1-2 (1990-1991) annual\n{also_known}"),
  ).text.trim_prefix(head)
}

test "a journal is never new to a library that has a key that reads the same" {
  unseen = ["", "\u{a0}", "\u{202f}", "\u{3000}", "\u{feff}", "\u{200b}", "\u{200e}", "\u{ad}"]
  written = "{each(unseen)}{each("Études", "E\u{301}tudes", "ÉTUDES", "études")}{each(unseen)}"
  if written == "Études" {
    expect received_beside(written) == "Études: v.1-2\n"
  } else {
    expect received_beside(written) fails Mistakes { .. }
  }
}

test "any control character, anywhere in a key, is refused as a zero-width space is" {
  (start, end) = each(("", "Études"), ("É", "tudes"), ("e", "\u{301}tudes"), ("Études", ""))
  for code in 0..0xa0 {
    if 0x20 <= code < 0x7f { continue }
    written = "{start}{Char(u8(code))}{end}"

    // Tabs, form feeds and line breaks divide words or lines, so they're never part of a key.
    if not u8(code).is_space() {
      expect refusal_beside(written)
        == ["file:3: this journal has no history, but looks like Études (retype its key)"]
    } else if not start.is_empty() and not end.is_empty() {
      expect received_beside(written) fails Mistake { .. }
    }
  }
}

fn refusal_beside(written: Str) -> List<Text> {
  _ = received_beside(written) catch Mistakes(found) { return found.all.map(one => one.message) }
  []
}

test "a key that reads differently, or has its own history, is another journal's" {
  expect received_beside("Études2") == "Études2: v.1\nÉtudes: v.2\n"
  expect received_beside("ÉTUDES", also_known: "journal ÉTUDES") == "ÉTUDES: v.1\nÉtudes: v.2\n"
}

// Returns the mistakes in withdrawing issues of J from a file that has these lines, from its third.
fn mistakes_in(lines: Str, history_text: Str, withdrawn: Str) -> List<Text> {
  _ = revise(
    holdings.parse(Source { name: "file", text: "library L\nstyle compact\n{lines}" }),
    change_list([withdrawn], :withdrawal),
    histories_of(history_text),
  ) catch e {
    return match e {
      Mistake(one) => [one.message]
      Mistakes(several) => several.all.map(one => one.message)
    }
  }

  []
}

test "a drawn statement that's wrapped before any volume or note is refused there" (_run: u64) {
  journal = periodical.draw("J")
  text = cataloger.draw(journal, longest_range: 20, may_have_notes: true).text
  withdrawn = cataloger.draw(journal, longest_range: 2, may_have_notes: false).text
  expect mistakes_in("J: {text}", journal.history, withdrawn) == []
  for at in 0..text.size {
    if not ["[", "v.", "vol. "].any(start => text.bytes[at..].starts_with(start)) { continue }
    if text[..at].ends_with("No") { continue }  // The end of "Nov." isn't a volume.
    rest = text[at..].replace("vol. ", sim.one_of(["vol.", "Vol."]))
    line_break = sim.one_of(["\n", "\r\n\t", "\n\n# More\n  "])
    found = mistakes_in("J: {text[..at]}{line_break}{rest}\nK: v.1", journal.history, withdrawn)
    expect found.size == 1
    expect found[0].starts_with("file:{3 + line_break.count("\n")}: ")
    expect found[0].contains("a statement has to be on one line")
  }
}

test "only a line with no history, right after a named statement, is taken for more of it" {
  known = "journal J\nv.1-6 (1990-1995) annual\njournal v.2\njournal [K]"
  lines = each(
    "J: v.1-3\nv.2: v.1",
    "J: v.1-3\n[K]: v.1",
    "J: v.1-3\nV.A.M.: v.1\nv.5:no.1",
    "v.5:no.1\nJ: v.1-3",
    "K: v.1-3\nv.5:no.1",
  )

  expect mistakes_in(lines, known, "v.1") == []
}
