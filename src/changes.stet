// Lists of arrivals and withdrawals, and what they do to one library's run of one journal.
import ./journal { Journal }
import ./lists
import ./mistake { Mistake, Mistakes }
import ./outline { Outline, Run, has_note }
import ./shelf { Shelf }
import ./source { Source }
import ./statement

// A transfer is two changes, one outgoing and one incoming, which share a handover.
pub type Kind = arrival | withdrawal | incoming(Frozen<Handover>) | outgoing(Frozen<Handover>)

// What one line of a list asks of one library. `issues` is written as a statement is.
pub data Change { place: Text, kind: Kind, library: Text, journal: Text, issues: Text }

// `runs` has those of a transfer's issues that the giver holds, with the giver's notes.
pub data Handover { giver: Text, receiver: Text, runs: List<Run> }

pub fn Change.is_outgoing(self) -> Bool { @kind is :outgoing(_) }
pub fn Change.is_incoming(self) -> Bool { @kind is :incoming(_) }
fn Change.adds_issues(self) -> Bool { @kind is :arrival | :incoming(_) }

// Returns a transfer's giver and receiver.
pub fn Change.route(self) -> (Text, Text)? {
  match @kind {
    :arrival | :withdrawal => none
    :incoming(handed) | :outgoing(handed) => (handed.giver, handed.receiver)
  }
}

// Reads lists of arrivals, or of withdrawals. transfers.stet makes the other two kinds.
pub fn parse(files: [Source], kind: Kind) -> List<Change> {
  lists.parse(files, "LIBRARY JOURNAL", entry => {
    [library, key] = entry.words else return none
    Change { place: entry.place, kind, library, journal: key, issues: entry.issues }
  })
}

// A change whose issues have been found in the journal's history.
data Located { change: Change, runs: List<Run> }

// Of the issues that a transfer names, only those that are handed over arrive.
fn Located.counted_runs(self) -> [Run] {
  if @change.kind is :incoming(handed) { handed.runs } else { @runs }
}

pub data Outcome { held: Shelf, warnings: List<Text> }

pub spec fn Change.brings(self) -> Bool { @kind is :arrival | :incoming(_) }
pub spec fn Change.takes_away(self) -> Bool { @kind is :withdrawal | :outgoing(_) }
pub spec fn Change.is_transfer(self) -> Bool { @kind is :incoming(_) | :outgoing(_) }

pub spec fn Change.counts(self, journal: Journal, issue: Int) -> Bool {
  if @kind is :incoming(handed) {
    outline.covers(handed.runs, issue)
  } else {
    statement.names(@issues, journal, issue)
  }
}

pub spec fn Change.gives_note(self, journal: Journal, issue: Int, note: Text) -> Bool {
  if @kind is :incoming(handed) {
    outline.gives_note(handed.runs, issue, note)
  } else {
    statement.annotates(@issues, journal, issue, note)
  }
}

pub spec fn is_received(changes: [Change], journal: Journal, issue: Int) -> Bool {
  any change in changes { change.brings() and change.counts(journal, issue) }
}

pub spec fn is_withdrawn(changes: [Change], journal: Journal, issue: Int) -> Bool {
  any change in changes { change.takes_away() and change.counts(journal, issue) }
}

pub spec fn arrives_with(changes: [Change], journal: Journal, issue: Int, note: Text) -> Bool {
  any change in changes { change.brings() and change.gives_note(journal, issue, note) }
}

// `after` has the old issues, plus those that any arrival names, minus those of any withdrawal.
// An old issue has just the notes that it had, and a new one has those of all its arrivals.
pub spec fn is_revised(after: Shelf, before: Shelf, changes: [Change], journal: Journal) -> Bool {
  after.size == before.size and every issue in 0..before.size {
    is_kept = not is_withdrawn(changes, journal, issue)
    if is_kept and before[issue] is not none {
      after[issue] == before[issue]
    } else if is_kept and is_received(changes, journal, issue) {
      after[issue] is not none and every note: Text {
        has_note(after[issue], note) == arrives_with(changes, journal, issue, note)
      }
    } else {
      after[issue] is none
    }
  }
}

// Two changes name one issue, one is from a transfer, and the other doesn't take the same route.
pub spec fn have_clash(changes: [Change], journal: Journal) -> Bool {
  any one in changes {
    any other in changes {
      one.is_transfer() and one.route() != other.route() and any issue in 0..journal.issue_count() {
        statement.names(one.issues, journal, issue)
          and statement.names(other.issues, journal, issue)
      }
    }
  }
}

// The handover has just the change's issues that are on the giver's shelf, with just their notes.
pub spec fn Change.hands_over(self, held: Shelf, journal: Journal) -> Bool {
  @kind is :outgoing(handed) and every issue in 0..held.size {
    is_named = statement.names(@issues, journal, issue)
    outline.covers(handed.runs, issue) == (is_named and held[issue] is not none)
      and every note: Text {
        outline.gives_note(handed.runs, issue, note) == (is_named and has_note(held[issue], note))
      }
  }
}

pub fn apply(before: Shelf, changes: [Change], journal: Journal) -> Outcome {
  require before.size == journal.issue_count()
  claim if succeeds { is_revised(result.held, before, changes, journal) }
  claim if succeeds {
    every change in changes { statement.is_readable(change.issues, journal) }
  }

  // A change with a mistake in it is never skipped. Nothing else is refused, but for a handover.
  spec are_valid = (every change in changes { locate(change, journal) succeeds })
    and not have_clash(changes, journal)
  claim if succeeds { are_valid }
  claim if are_valid and not (any change in changes { change.is_outgoing() }) { succeeds }

  // A giver parts with just what its receivers get.
  claim if succeeds {
    every change in changes {
      if change.is_outgoing() { change.hands_over(before, journal) }
    }
  }

  located = locate_all(changes, journal)
  check_for_clashes(located, journal)
  for each in located { each.check_handover(before) }
  arrivals = gather(located.filter(each => each.change.adds_issues()), before.size)
  withdrawals = gather(located.filter(each => not each.change.adds_issues()), before.size)

  // The two shelves are what the lists say, so the rest follows from shelf.revise's claims.
  prove every issue in 0..before.size {
    (arrivals[issue] is not none) == is_received(changes, journal, issue)
      and (withdrawals[issue] is not none) == is_withdrawn(changes, journal, issue)
      and every note: Text {
        has_note(arrivals[issue], note) == arrives_with(changes, journal, issue, note)
      }
  }

  held = shelf.revise(before, arrivals, withdrawals)
  var warnings = List<Text>()
  for each in located {
    match each.change.kind {
      :arrival | :incoming(_) => {
        each.warn(
          edit warnings,
          journal,
          "already held",
          issue => before[issue] is not none and withdrawals[issue] is none,
        )
        each.warn(edit warnings, journal, "also withdrawn", issue => withdrawals[issue] is not none)
      }
      :withdrawal | :outgoing(_) => {
        each.warn(edit warnings, journal, "not held", issue => is_absent(issue, before, arrivals))
        each.warn(
          edit warnings,
          journal,
          "shared with a volume that's kept",
          issue => not is_absent(issue, before, arrivals)
            and is_shared_with_kept(issue, held, journal),
        )
      }
    }
  }

  Outcome { held, warnings }
}

// There's no copy for a withdrawal to take.
fn is_absent(issue: Size, before: Shelf, arrivals: Shelf) -> Bool {
  before[issue] is none and arrivals[issue] is none
}

fn is_shared_with_kept(issue: Size, kept: Shelf, journal: Journal) -> Bool {
  if not journal.is_shared(issue) { return false }
  around = journal.volumes_around(issue)
  kept[around.start..around.end].any(entry => entry is not none)
}

fn locate_all(changes: [Change], journal: Journal) -> List<Located> {
  claim succeeds == every change in changes { locate(change, journal) succeeds }
  claim if succeeds { identical(result.map(each => each.change), changes) }
  claim if succeeds {
    every each in result {
      statement.are_runs_of(each.runs, each.change.issues, journal)
    }
  }

  var located = List<Located>(), mistakes = List<Mistake>()
  for change in changes {
    located.push(locate(change, journal)) catch e { mistakes.push(e.at(change.place)) }
  }

  if not mistakes.is_empty() { fail Mistakes { all: mistakes } }
  located
}

fn locate(change: Change, journal: Journal) -> Located {
  runs = match change.kind {
    :arrival | :incoming(_) => statement.named_runs(change.issues, journal)
    :withdrawal | :outgoing(_) => lists.leaving_runs(change.issues, journal, "withdrawal")
  }

  Located { change, runs }
}

// A giver's file may have been edited since its receivers' were saved. Parting with an issue or a
// note that they didn't get would lose it.
fn Located.check_handover(self, before: Shelf) {
  claim if not @change.is_outgoing() { succeeds }
  claim if succeeds and @change.is_outgoing() {
    @change.kind is :outgoing(given) and outline.are_held_among(given.runs, before, @runs)
  }

  :outgoing(handed) = @change.kind else return
  if handed.runs != outline.held_among(before, @runs) {
    fail Mistake("these issues have changed during the run").at(@change.place)
  }
}

// Only transfers along the same route may name a transfer's issues.
fn check_for_clashes(located: [Located], journal: Journal) {
  claim fails == any one in located { one.clashes(located, journal) }

  var mistakes = List<Mistake>()
  routes = Set.of(located.filter_map(each => each.change.route())).keys()
  prove every one in located {
    if one.change.route() is some(taken) { routes.has(taken) }
  }

  for done, route in routes {
    invariant mistakes.is_empty() == every one in located {
      not (one.clashes(located, journal)
        and any earlier in routes[..done] { one.change.route() == earlier })
    }

    rivals = rivals_of(route, located, journal.issue_count())
    spec was_clear = mistakes.is_empty()
    for at, each in located {
      invariant mistakes.is_empty()
        == (was_clear and every one in located[..at] {
          not (one.clashes(located, journal) and one.change.route() == route)
        })

      if each.change.route() != route { continue }
      (issue, rival) = first_clash(each.runs, rivals) else continue
      (name, other) = (statement.issue_name(journal, issue), located[rival].change)
      mistake = Mistake("{name} is also named for {other.library}, at {other.place}")
      mistakes.push(mistake.at(each.change.place))
    }
  }

  if not mistakes.is_empty() { fail Mistakes { all: mistakes } }
}

spec fn Located.clashes(self, located: [Located], journal: Journal) -> Bool {
  @change.is_transfer() and any issue in 0..journal.issue_count() {
    outline.covers(@runs, issue) and any other in located {
      other.change.route() != @change.route() and outline.covers(other.runs, issue)
    }
  }
}

// For each issue, returns the position of a change that names it and doesn't take this route.
fn rivals_of(route: (Text, Text), located: [Located], issue_count: Size) -> List<Size?> {
  claim result.size == issue_count
  claim every issue in 0..issue_count {
    (result[issue] is not none) == any each in located {
      each.change.route() != route and outline.covers(each.runs, issue)
    }
  }

  var rivals: List<Size?> = List.filled(issue_count, none)
  for at, each in located {
    if each.change.route() == route { continue }
    for run in each.runs { rivals[run.issues.start..run.issues.end].fill(at) }
  }

  rivals
}

// Returns the first of these issues that has a rival, and that rival.
fn first_clash(runs: [Run], rivals: [Size?]) -> (Size, Size)? {
  claim (result is not none)
    == any issue in 0..rivals.size { outline.covers(runs, issue) and rivals[issue] is not none }

  for run in runs {
    for issue in run.issues.start..run.issues.end {
      if rivals[issue] is some(rival) { return (issue, rival) }
    }
  }

  none
}

fn gather(located: [Located], issue_count: Size) -> Shelf {
  claim result.size == issue_count
  claim every issue in 0..issue_count {
    (result[issue] is not none)
      == any each in located { outline.covers(each.counted_runs(), issue) }
  }

  claim every issue in 0..issue_count {
    every note: Text {
      has_note(result[issue], note)
        == any each in located { outline.gives_note(each.counted_runs(), issue, note) }
    }
  }

  Outline { runs: located.flat_map(each => each.counted_runs()) }.expand(issue_count)
}

// Adds one warning for all of this change's issues that are in doubt, if any are.
fn Located.warn(
  self,
  edit warnings: List<Text>,
  journal: Journal,
  reason: Str,
  is_in_doubt: fn(Size) -> Bool,
) {
  var issues = Set<Size>()
  for run in @counted_runs() {
    for issue in run.issues.start..run.issues.end {
      if is_in_doubt(issue) { issues.add(issue) }
    }
  }

  first = issues.keys().min() else return
  others: Text = if issues.size > 1 { " and {issues.size - 1} more" } else { "" }
  warnings.push(
    "{@change.place}: warning: {reason}: {statement.issue_name(journal, first)}{others}"
  )
}
