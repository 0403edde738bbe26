// These tests run the real main on a simulated machine.
import sim
import server/scenarios {
  CommandResult, check_all_or_nothing, check_concurrent, read_file, run_command, start_command,
  write_file,
}
import ./model/catalog { Catalog }
import ./model/cataloger { with_notes_in_order }

const history_text = """
  journal J
  v.1-6 (1990-1995) quarterly
  v.7-12 (1996-2001) monthly, combining 7/8
  v.4:no.3 unpublished
  n.s. v.1-2 (2002-2003) semiannual
  journal K
  v.1-9 (1990-1998) annual
  """

const marlow_head = "library MAR\nstyle prose, lacking\n"
const marlow = "{marlow_head}J: volumes 1 to 12, lacking issue 3 of volume 7\n"
const quay_head = "library QUAY\nstyle compact\n"
const quay = "{quay_head}J: v.1-3 [annex]\nK: vols. 1-2, 3\n"

pub fn with_tool(scene: fn()) {
  scenarios.run(
    main,
    autostart: false,
    files: [("h", history_text), ("mar", marlow), ("quay", quay)],
    scene,
  )
}

test "a missing file or option exits with 2" with scenarios {
  with_tool(() => {
    expect run_command("expand --history h x")
      == CommandResult { exit_code: 2, stderr: "holdings: \"x\": no such file or folder\n" }
    expect run_command("expand mar").exit_code == 2
    expect run_command("--help").stdout.contains("usage")
  })
}

test "a reader that goes away ends the tool with 141" with scenarios {
  with_tool(() => {
    process = start_command("expand --history h mar")
    process.close_output()
    expect process.wait_for_exit(1m) == 141
  })
}

fn run_apply(
  arrivals: Str = "",
  withdrawals: Str = "",
  operands: Str = "mar quay",
) -> CommandResult {
  write_file("in", arrivals)
  write_file("out", withdrawals)
  run_command("apply --history h --arrivals in --withdrawals out {operands}")
}

// Passes `scene` the names of the libraries' files, which are their codes, after the option for
// any transfers.
fn with_catalog(drawn: Catalog, scene: fn(Str)) {
  with_tool(() => {
    write_file("h", drawn.histories)
    for file in drawn.files { write_file(file.code, file.before) }
    write_file("moves", drawn.transfers)
    option = if drawn.transfers.is_empty() { "" } else { "--transfers moves " }
    scene(option + drawn.files.map(file => file.code).join(" "))
  })
}

fn contents(name: Str) -> Text { read_file(name) else panic("a library's file is gone") }

fn check_against_model(drawn: Catalog) {
  with_catalog(drawn, names => {
    shown = run_apply(drawn.arrivals, drawn.withdrawals, "--dry-run {names}")
    expect CommandResult { ..shown, stdout: with_notes_in_order(shown.stdout) }
      == CommandResult { stdout: with_notes_in_order(drawn.report), stderr: drawn.warnings }
    for file in drawn.files { expect contents(file.code) == file.before }

    expect run_apply(drawn.arrivals, drawn.withdrawals, names) == shown
    saved = drawn.files.map(file => contents(file.code))
    for at, file in drawn.files {
      expect with_notes_in_order(saved[at]) == with_notes_in_order(file.after)
    }

    again = run_apply(drawn.arrivals, drawn.withdrawals, names)
    expect again.exit_code == 0 and again.stdout == ""
    expect drawn.files.map(file => contents(file.code)) == saved
  })
}

test "a run over a drawn catalog prints and saves what the model does" (_run: u64) with scenarios {
  set_time_limit(120s)
  check_against_model(catalog.draw())
}

test "a run with drawn transfers prints and saves what the model does" (_run: u64) with scenarios {
  set_time_limit(120s)
  check_against_model(catalog.draw(most_transfers: 16))
}

test "a drawn transfer that clashes with another line is refused" (_run: u64) with scenarios {
  set_time_limit(120s)
  drawn = catalog.draw(most_transfers: 8)
  with_catalog(drawn, names => {
    for line in drawn.clashing {
      write_file("more", line)
      refused = run_apply(drawn.arrivals, drawn.withdrawals, "--transfers more {names}")
      expect refused.exit_code == 1 and refused.stdout == ""
      expect refused.stderr.lines().all(mistake => mistake.contains(" is also named for "))
      expect refused.stderr.lines().any(mistake => mistake.starts_with("more:1: "))
      for file in drawn.files { expect contents(file.code) == file.before }
    }
  })
}

test "one bad line leaves every file of a drawn catalog alone" (_run: u64) with scenarios {
  drawn = catalog.draw()
  (library, key) = (sim.one_of(drawn.files).code, drawn.histories.words().list()[1])
  bad = sim.one_of([
    "{library} {key}: v.999",
    "{library} {key}: v.1-",
    "{library} ZED: v.1",
    "ZED {key}: none",
  ])

  with_catalog(drawn, names => {
    refused = run_apply(drawn.arrivals, drawn.withdrawals + bad, names)
    expect refused.exit_code == 1 and refused.stdout == ""
    expect refused.stderr.lines() is [only]
      and only.starts_with("out:{drawn.withdrawals.count("\n") + 1}: ")
    for file in drawn.files { expect contents(file.code) == file.before }
  })
}
