// Compares runs over catalogs that are drawn at random with the model in src/model.
import sim
import server/scenarios { CommandResult, run_command, write_file }
import /src/model/catalog { Catalog }
import /src/model/cataloger { with_notes_in_order }
import ./harness { Layout, apply, contents, with_files }

// Passes `scene` the names of the libraries' files, which are their codes, after the option for
// any transfers.
fn with_catalog(drawn: Catalog, scene: fn(Str)) {
  lists = Layout {
    arrivals: drawn.arrivals,
    withdrawals: drawn.withdrawals,
    transfers: drawn.transfers,
  }

  with_files(lists, () => {
    // A catalog has its own journals and libraries.
    write_file("h", drawn.histories)
    for file in drawn.files { write_file(file.code, file.before) }
    option = if drawn.transfers.is_empty() { "" } else { "--transfers moves " }
    scene(option + drawn.files.map(file => file.code).join(" "))
  })
}

fn check_against_model(drawn: Catalog) {
  with_catalog(drawn, names => {
    shown = run_command("{apply} --dry-run {names}")
    expect CommandResult { ..shown, stdout: with_notes_in_order(shown.stdout) }
      == CommandResult { stdout: with_notes_in_order(drawn.report), stderr: drawn.warnings }
    for file in drawn.files { expect contents(file.code) == file.before }

    expect run_command("{apply} {names}") == shown
    saved = drawn.files.map(file => contents(file.code))
    for at, file in drawn.files {
      expect with_notes_in_order(saved[at]) == with_notes_in_order(file.after)
    }

    again = run_command("{apply} {names}")
    expect again.exit_code == 0 and again.stdout == ""
    expect drawn.files.map(file => contents(file.code)) == saved
  })
}

test "a run over a drawn catalog prints and saves what the model does" (_run: u64) with scenarios {
  set_time_limit(120s)
  check_against_model(catalog.draw())
}

test "a run with drawn transfers prints and saves what the model does" (_run: u64) with scenarios {
  set_time_limit(120s)
  check_against_model(catalog.draw(most_transfers: 16))
}

test "a drawn transfer that clashes with another line is refused" (_run: u64) with scenarios {
  set_time_limit(120s)
  drawn = catalog.draw(most_transfers: 8)
  with_catalog(drawn, names => {
    for line in drawn.clashing {
      write_file("more", line)
      refused = run_command("{apply} --transfers more {names}")
      expect refused.exit_code == 1 and refused.stdout == ""
      expect refused.stderr.lines().all(mistake => mistake.contains(" is also named for "))
      expect refused.stderr.lines().any(mistake => mistake.starts_with("more:1: "))
      for file in drawn.files { expect contents(file.code) == file.before }
    }
  })
}

test "one bad line leaves every file of a drawn catalog alone" (_run: u64) with scenarios {
  drawn = catalog.draw()
  (library, key) = (sim.one_of(drawn.files).code, drawn.histories.words().list()[1])
  bad = sim.one_of([
    "{library} {key}: v.999",
    "{library} {key}: v.1-",
    "{library} ZED: v.1",
    "ZED {key}: none",
  ])

  with_catalog(Catalog { ..drawn, withdrawals: drawn.withdrawals + bad }, names => {
    refused = run_command("{apply} {names}")
    expect refused.exit_code == 1 and refused.stdout == ""
    expect refused.stderr.lines() is [only]
      and only.starts_with("out:{drawn.withdrawals.count("\n") + 1}: ")
    for file in drawn.files { expect contents(file.code) == file.before }
  })
}
