// The checks that the halves of transfers need, before a library's changes are made.
part of changes

// A giver's file may have been edited since its receivers' were saved. Parting with an issue or a
// note that they didn't get would lose it.
fn Itemized.check_handover(self, before: Shelf) {
  claim if not @change.is_outgoing() { succeeds }
  claim if succeeds and @change.is_outgoing() {
    @change.kind is :outgoing(given) and outline.are_held_among(given.runs, before, @runs)
  }

  :outgoing(handed) = @change.kind else return
  if handed.runs != outline.held_among(before, @runs) {
    fail Mistake("these issues have changed during the run").at(@change.place)
  }
}

// Only transfers along the same route may name a transfer's issues.
fn check_for_clashes(itemized: [Itemized], journal: Journal) {
  claim fails == any one in itemized { one.clashes(itemized, journal) }

  var mistakes = List<Mistake>()
  routes = Set.of(itemized.filter_map(each => each.change.route())).keys()
  prove every one in itemized {
    if one.change.route() is some(taken) { routes.has(taken) }
  }

  for done, route in routes {
    invariant mistakes.is_empty() == every one in itemized {
      not (one.clashes(itemized, journal)
        and any earlier in routes[..done] { one.change.route() == earlier })
    }

    rivals = rivals_of(route, itemized, journal.issue_count())
    spec was_clear = mistakes.is_empty()
    for at, each in itemized {
      invariant mistakes.is_empty()
        == (was_clear and every one in itemized[..at] {
          not (one.clashes(itemized, journal) and one.change.route() == route)
        })

      if each.change.route() != route { continue }
      (issue, rival) = first_clash(each.runs, rivals) else continue
      (name, other) = (statement.issue_name(journal, issue), itemized[rival].change)
      mistake = Mistake("{name} is also named for {other.library}, at {other.place}")
      mistakes.push(mistake.at(each.change.place))
    }
  }

  if not mistakes.is_empty() { fail Mistakes { all: mistakes } }
}

spec fn Itemized.clashes(self, itemized: [Itemized], journal: Journal) -> Bool {
  @change.is_transfer() and any issue in 0..journal.issue_count() {
    outline.covers(@runs, issue) and any other in itemized {
      other.change.route() != @change.route() and outline.covers(other.runs, issue)
    }
  }
}

// For each issue, returns the position of a change that names it and doesn't take this route.
fn rivals_of(route: (Text, Text), itemized: [Itemized], issue_count: Size) -> List<Size?> {
  claim result.size == issue_count
  claim every issue in 0..issue_count {
    (result[issue] is not none) == any each in itemized {
      each.change.route() != route and outline.covers(each.runs, issue)
    }
  }

  var rivals: List<Size?> = List.filled(issue_count, none)
  for at, each in itemized {
    if each.change.route() == route { continue }
    for run in each.runs { rivals[run.issues.start..run.issues.end].fill(at) }
  }

  rivals
}

// Returns the first of these issues that has a rival, and that rival.
fn first_clash(runs: [Run], rivals: [Size?]) -> (Size, Size)? {
  claim (result is not none)
    == any issue in 0..rivals.size { outline.covers(runs, issue) and rivals[issue] is not none }

  for run in runs {
    for issue in run.issues.start..run.issues.end {
      if rivals[issue] is some(rival) { return (issue, rival) }
    }
  }

  none
}
