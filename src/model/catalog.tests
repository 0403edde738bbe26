// Draws all the files for one run of `apply`, and works out what the run should print and save.
import sim
import ./cataloger { Held, Statement }
import ./editor { Style }
import ./periodical { Periodical, one_in }
import ./wording { Wording }

pub data LibraryFile { code: Text, before: Text, after: Text }

pub data Catalog {
  histories: Text,
  arrivals: Text = "",
  withdrawals: Text = "",
  transfers: Text = "",
  clashing: List<Text> = [],  // Each of these lines would be a mistake as one more transfer.
  files: List<LibraryFile> = [],
  report: Text = "",
  warnings: Text = "",
}

data Change { library: Text, journal: Text, is_arrival: Bool, place: Text, named: Held }

data Transfer { giver: Text, receiver: Text, journal: Text, place: Text, named: Held }

// A library's statements, by journal.
type Statements = Map<Text, Statement>

// Some of these start as others do, and one is both a library's and a journal's.
const library_codes: List<Text> = ["A", "AB", "J"]
const journal_keys: List<Text> = ["J", "JK", "style"]

pub fn draw(most_transfers: Int = 0) -> Catalog {
  journals = draw_some(journal_keys).map(key => periodical.draw(key))
  codes = draw_some(library_codes)
  var catalog = Catalog { histories: journals.map(journal => journal.history).join("") }
  libraries = Map.of(codes, code => (code, draw_statements(journals)))
  listed = draw_list(edit catalog.arrivals, codes, journals, is_arrival: true)
    + draw_list(edit catalog.withdrawals, codes, journals, is_arrival: false)
  transfers = catalog.draw_transfers(most_transfers, codes, journals, listed)
  changes = listed + transfers.flat_map(transfer => transfer.changes(libraries[transfer.giver]))
  for code, statements in libraries {
    catalog.draw_library(
      code,
      statements,
      journals,
      changes.filter(change => change.library == code),
    )
  }

  catalog
}

// Returns at least one of the items, in any order.
fn draw_some<T: Copy>(items: [T]) -> List<T> {
  var left = copy items
  List.filled_by(1 + Sim.below(items.size), _ => left.remove(Sim.below(left.size)))
}

fn draw_list(
  edit text: Text,
  codes: [Text],
  journals: [Periodical],
  is_arrival: Bool,
) -> List<Change> {
  name = if is_arrival { "in" } else { "out" }
  List.filled_by(Sim.below(if is_arrival { 8 } else { 12 }), line => {
    (library, journal) = (sim.one_of(codes), sim.one_of(journals))
    listed = cataloger.draw(journal, if is_arrival { 6 } else { 1 }, may_have_notes: is_arrival)
    text += "{library} {journal.key}: {listed.text}\n"
    Change {
      library,
      journal: journal.key,
      is_arrival,
      place: "{name}:{line + 1}",
      named: listed.held,
    }
  })
}

fn Catalog.draw_transfers(
  edit self,
  most: Int,
  codes: [Text],
  journals: [Periodical],
  listed: [Change],
) -> List<Transfer> {
  var transfers = List<Transfer>()
  for _ in 0..most {
    (giver, receiver, journal) = (sim.one_of(codes), sim.one_of(codes), sim.one_of(journals))
    if giver == receiver { continue }
    issues = cataloger.draw(journal, longest_range: 6, may_have_notes: false)
    line = "{giver} to {receiver} {journal.key}: {issues.text}\n"
    place = "moves:{transfers.size + 1}"
    transfer = Transfer { giver, receiver, journal: journal.key, place, named: issues.held }
    if transfer.clashes(listed, transfers) {
      @clashing.push(line)
    } else {
      @transfers += line
      transfers.push(transfer)
    }
  }

  transfers
}

fn Transfer.clashes(self, listed: [Change], others: [Transfer]) -> Bool {
  listed.any(change => @overlaps(change.library, change.journal, change.named))
    or others.any(other => {
      (other.giver != @giver or other.receiver != @receiver)
        and [other.giver, other.receiver].any(code => @overlaps(code, other.journal, other.named))
    })
}

fn Transfer.overlaps(self, library: Text, journal: Text, named: Held) -> Bool {
  (library == @giver or library == @receiver)
    and journal == @journal
    and any issue in 0..named.size { named[issue] is not none and @named[issue] is not none }
}

fn Transfer.changes(self, givers: Statements) -> List<Change> {
  arriving: Held = List.filled_by(@named.size, issue => {
    if @named[issue] is not none and givers.get(@journal) is some(had) {
      had.held[issue]
    } else {
      none
    }
  })

  given = Change {
    library: @giver,
    journal: @journal,
    is_arrival: false,
    place: @place,
    named: @named,
  }

  [given, Change { ..given, library: @receiver, is_arrival: true, named: arriving }]
}

fn draw_statements(journals: [Periodical]) -> Statements {
  Map.of(draw_some(journals), journal => {
    (journal.key, cataloger.draw(journal, longest_range: 40, may_have_notes: true))
  })
}

fn Catalog.draw_library(
  edit self,
  code: Text,
  statements: Statements,
  journals: [Periodical],
  own: [Change],
) {
  style = Style {
    words: sim.one_of(Wording.all),
    lists_lacking: one_in(2),
    shows_years: one_in(2),
    shows_dates: one_in(3),
  }

  // Journals are reported, and added to the file, in the order that the lists first name them.
  var revised = Map<Text, Text>()
  for key in Set.of(own.map(change => change.journal)) {
    journal = journals.first_where(each => each.key == key) else panic("a change has a journal")
    before: Held = statements.get(key)?.held else List.filled(journal.issue_count, none)
    changes = own.filter(change => change.journal == key)
    @warnings += warnings(journal, before, changes)
    after = List.filled_by(before.size, issue => notes_after(issue, before, changes))
    if editor.with_sorted_notes(after) == editor.with_sorted_notes(before) { continue }
    revised[key] = editor.statement(journal, after, style)
    @report += "{code} {key}\n"
    if statements.get(key) is some(had) { @report += "- {had.text}\n" }
    @report += "+ {revised[key]}\n"
  }

  @files.push(draw_file(code, style, statements, revised))
}

fn is_received(issue: Int, changes: [Change]) -> Bool {
  changes.any(change => change.is_arrival and change.named[issue] is not none)
}

fn is_withdrawn(issue: Int, changes: [Change]) -> Bool {
  changes.any(change => not change.is_arrival and change.named[issue] is not none)
}

fn notes_after(issue: Int, before: Held, changes: [Change]) -> List<Text>? {
  if is_withdrawn(issue, changes) { return none }
  if before[issue] is not none or not is_received(issue, changes) { return before[issue] }
  cataloger.with_notes(none, changes.flat_map(change => change.named[issue] else []))
}

const breaks_a_volume = "shared with a volume that's kept"

fn warnings(journal: Periodical, before: Held, changes: [Change]) -> Text {
  var text = ""
  for change in changes {
    for reason in ["already held", "also withdrawn", "not held", breaks_a_volume] {
      issues = journal
        .issues_where(_ => true)
        .filter(issue => doubt(journal, change, issue, before, changes) == reason)
      first = issues.first() else continue
      text += "{change.place}: warning: {reason}: {wording.issue_name(journal, first)}"
      text += if issues.size == 1 { "\n" } else { " and {issues.size - 1} more\n" }
    }
  }

  text
}

fn doubt(
  journal: Periodical,
  change: Change,
  issue: Int,
  before: Held,
  changes: [Change],
) -> Text? {
  if change.named[issue] is none { return none }
  if change.is_arrival and is_withdrawn(issue, changes) { return "also withdrawn" }
  if change.is_arrival and before[issue] is not none { return "already held" }
  if before[issue] is none and not is_received(issue, changes) { return "not held" }
  volumes = journal.numbers.filter(each => each.issue == issue).map(each => each.volume)
  if change.is_arrival or volumes.all(volume => volume == volumes[0]) { return none }
  is_kept = journal
    .issues_where(volume => volumes.has(volume))
    .any(other => notes_after(other, before, changes) is not none)
  if is_kept { breaks_a_volume } else { none }
}

// Lays a file out untidily, twice over: with its old statements, and with the revised ones.
fn draw_file(
  code: Text,
  style: Style,
  statements: Map<Text, Statement>,
  revised: Map<Text, Text>,
) -> LibraryFile {
  newline = sim.one_of(["\n", "\r\n"])
  var head =
    "{sim.one_of(["", "\u{feff}"])}library {code} Médiathèque{newline}style {style.words.name}"
  if style.lists_lacking { head += ", lacking" }
  if style.shows_years { head += ", years" }
  if style.shows_dates { head += ", dates" }
  var file = LibraryFile { code, before: head, after: head }
  for key, had in statements {
    if one_in(3) { file.keep("{newline}{newline}# {key}: {had.text}") }
    file.keep(newline + sim.one_of(["{key}: ", "{key}:", "  {key} :\t"]))
    file.before += had.text
    file.after += revised.get(key) else had.text
    file.keep(sim.one_of(["", " \t", "{newline}{key}2: ask Zoë"]))
  }

  if one_in(2) { file.keep(newline) }
  for key, text in revised {
    if statements.has(key) { continue }
    file.after = "{file.after.trim_suffix(newline)}{newline}{key}: {text}{newline}"
  }

  file
}

fn LibraryFile.keep(edit self, text: Str) {
  @before += text
  @after += text
}
