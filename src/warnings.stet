// Warnings about changes that may not do what was meant.
part of changes

table Doubt        | is_about_adding: Bool | reason: Str {
  already_held     | true                  | "already held"
  also_withdrawn   | true                  | "also withdrawn"
  not_held         | false                 | "not held"
  shared_with_kept | false                 | "shared with a volume that's kept"
}

// What a library held of one journal, what all its changes name, and what it holds now.
data Shelves {
  before: read Shelf,
  arrivals: read Shelf,
  withdrawals: read Shelf,
  after: read Shelf,
}

// A change gets one warning for each doubt, however many of its issues raise that.
fn warnings_for(itemized: [Itemized], shelves: Shelves, journal: Journal) -> List<Text> {
  var warnings = List<Text>()
  for each in itemized {
    for doubt in Doubt.all {
      if doubt.is_about_adding != each.change.adds_issues() { continue }
      issues = each.issues_where(issue => shelves.raises(doubt, issue, journal))
      first = issues.keys().min() else continue
      name = statement.issue_name(journal, first)
      others: Text = if issues.size > 1 { " and {issues.size - 1} more" } else { "" }
      warnings.push("{each.change.place}: warning: {doubt.reason}: {name}{others}")
    }
  }

  warnings
}

fn Itemized.issues_where(self, is_wanted: fn(Size) -> Bool) -> Set<Size> {
  var issues = Set<Size>()
  for run in @counted_runs() {
    for issue in run.issues.start..run.issues.end {
      if is_wanted(issue) { issues.add(issue) }
    }
  }

  issues
}

fn Shelves.raises(self, doubt: Doubt, issue: Size, journal: Journal) -> Bool {
  match doubt {
    :already_held => @before[issue] is not none and @withdrawals[issue] is none
    :also_withdrawn => @withdrawals[issue] is not none
    :not_held => @is_absent(issue)
    :shared_with_kept => not @is_absent(issue) and @is_shared_with_kept(issue, journal)
  }
}

// There's no copy for a withdrawal to take.
fn Shelves.is_absent(self, issue: Size) -> Bool {
  @before[issue] is none and @arrivals[issue] is none
}

fn Shelves.is_shared_with_kept(self, issue: Size, journal: Journal) -> Bool {
  if not journal.is_shared(issue) { return false }
  around = journal.volumes_around(issue)
  @after[around.start..around.end].any(entry => entry is not none)
}
