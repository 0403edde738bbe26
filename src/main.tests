// These tests run the real main on a simulated machine.
import file_details
import sim
import server/scenarios {
  CommandResult, check_all_or_nothing, check_concurrent, read_file, run_command, start_command,
  write_file,
}
import ./model/catalog { Catalog }
import ./model/cataloger { with_notes_in_order }

const history_text = """
  journal J
  v.1-6 (1990-1995) quarterly
  v.7-12 (1996-2001) monthly, combining 7/8
  v.4:no.3 unpublished
  n.s. v.1-2 (2002-2003) semiannual
  journal K
  v.1-9 (1990-1998) annual
  """

const marlow_head = "library MAR\nstyle prose, lacking\n"
const marlow = "{marlow_head}J: volumes 1 to 12, lacking issue 3 of volume 7\n"
const quay_head = "library QUAY\nstyle compact\n"
const quay = "{quay_head}J: v.1-3 [annex]\nK: vols. 1-2, 3\n"

pub fn with_tool(scene: fn()) {
  scenarios.run(
    main,
    autostart: false,
    files: [("h", history_text), ("mar", marlow), ("quay", quay)],
    scene,
  )
}

test "a missing file or option exits with 2" with scenarios {
  with_tool(() => {
    expect run_command("expand --history h x")
      == CommandResult { exit_code: 2, stderr: "holdings: \"x\": no such file or folder\n" }
    expect run_command("expand mar").exit_code == 2
    expect run_command("--help").stdout.contains("usage")
  })
}

test "a reader that goes away ends the tool with 141" with scenarios {
  with_tool(() => {
    process = start_command("expand --history h mar")
    process.close_output()
    expect process.wait_for_exit(1m) == 141
  })
}

fn run_apply(
  arrivals: Str = "",
  withdrawals: Str = "",
  operands: Str = "mar quay",
) -> CommandResult {
  write_file("in", arrivals)
  write_file("out", withdrawals)
  run_command("apply --history h --arrivals in --withdrawals out {operands}")
}

const transfer = "apply --history h --transfers moves"

test "a transfer that's cut short is finished by running it again" with scenarios {
  watched = each("mar", "quay")
  with_tool(() => {
    write_file("moves", "QUAY to MAR K: v.2")
    check_all_or_nothing("{transfer} quay mar", reads: ["expand --history h {watched}"])
  })
}

// Each library hands the other a volume, so neither file can simply be saved first.
const exchange = "MAR to QUAY K: v.5\nQUAY to MAR K: v.2"

const before_exchange: List<Text> = [
  "{marlow_head}K: v.4-5 [torn]\n",
  "{quay_head}K: v.1-2 [annex]\n",
]

const after_exchange: List<Text> = [
  "{marlow_head}K: volume 2 [annex], volume 4 [torn]\n",
  "{quay_head}K: v.1 [annex],v.5 [torn]\n",
]

fn prepare(moves: Str) {
  write_file("moves", moves)
  write_file("mar", before_exchange[0])
  write_file("quay", before_exchange[1])
}

fn both_files() -> List<Text> { [contents("mar"), contents("quay")] }

test "a library that gives and receives has one revision, as in a dry run" with scenarios {
  with_tool(() => {
    prepare(exchange)
    shown = CommandResult {
      stdout: "MAR K\n- v.4-5 [torn]\n+ volume 2 [annex], volume 4 [torn]\n"
        + "QUAY K\n- v.1-2 [annex]\n+ v.1 [annex],v.5 [torn]\n",
    }

    expect run_command("{transfer} --dry-run mar quay") == shown
    expect run_command("{transfer} mar quay") == shown
    expect both_files() == after_exchange
  })
}

type Mishap = kill | power_loss | full_disk

test "an exchange that's cut short anywhere loses no issue or note" with scenarios {
  mishap = each(Mishap.all)
  with_tool(() => {
    var operation = 1
    loop {
      prepare(exchange)
      (_, cut) = sim.pause_at_file_operation(
        operation,
        1m,
        () => start_command("{transfer} mar quay").wait_for_exit(2m),
        _ => match mishap {
          :kill => scenarios.kill()
          :power_loss => scenarios.power_loss()
          :full_disk => scenarios.set_disk_fault(:full, optional: true)
        },
      )

      if cut is none { break }
      scenarios.set_disk_fault(:ok)
      expect run_command("{transfer} mar quay").exit_code == 0
      expect both_files() == after_exchange
      operation += 1
    }
  })
}

test "whatever fails, a file is the old one or the new one" with scenarios {
  with_tool(() => {
    write_file("in", "MAR J: v.7:no.3\nMAR K: v.1")
    check_all_or_nothing("apply --history h --arrivals in mar", reads: ["expand --history h mar"])
  })
}

test "a run over two files that's cut short is finished by running it again" with scenarios {
  watched = each("mar", "quay")
  with_tool(() => {
    write_file("in", "MAR J: v.7:no.3\nQUAY J: v.4 [torn]")
    write_file("out", "MAR J: v.1\nQUAY J: v.4:no.1")
    check_all_or_nothing("apply --history h --arrivals in --withdrawals out mar quay", reads: [
      "expand --history h {watched}",
    ])
  })
}

table Concurrent | arguments: Str {
  receive        | "apply --history h --arrivals in mar"
  withdraw       | "apply --history h --withdrawals out mar"
  list           | "expand --history h mar"
}

test "two commands at once act as if one ran after the other" (
  first: Concurrent,
  second: Concurrent,
) with scenarios {
  with_tool(() => {
    write_file("in", "MAR J: v.7:no.3")
    write_file("out", "MAR J: v.2")
    check_concurrent(first.arguments, second.arguments)
  })
}

test "two runs with transfers act as if one ran after the other" with scenarios {
  (moves, other_history) = each((exchange, "h"), ("MAR to QUAY K: v.5", "h2"))
  other_moves = "{each("QUAY to MAR", "MAR to WEIR", "QUAY to WEIR", "MAR to QUAY")} K: v.5"
  with_tool(() => {
    prepare(moves)
    write_file("weir", "library WEIR\nstyle compact\n")
    write_file(other_history, history_text)
    write_file("other", other_moves)
    check_concurrent(
      "{transfer} mar quay",
      "apply --history {other_history} --transfers other weir quay mar",
    )
  })
}

test "runs without transfers lose nothing to an exchange at the same time" with scenarios {
  with_tool(() => {
    prepare(exchange)
    write_file("in", "MAR K: v.9")
    write_file("out", "QUAY K: v.1")
    simulate(only: [], () => {
      runs = [
        transfer,
        "apply --history h --arrivals in",
        "apply --history h --withdrawals out",
      ].map(command => start_command("{command} mar quay"))
      for process in runs { expect process.wait_for_exit(10m) == 0 }
    })

    expect contents("mar") == "{marlow_head}K: volume 2 [annex], volume 4 [torn], volume 9\n"
    expect contents("quay") == "{quay_head}K: v.5 [torn]\n"
  })
}

test "a transfer that's given one file twice doesn't wait for itself" with scenarios {
  with_tool(() => {
    prepare(exchange)
    expect run_command("{transfer} mar quay mar")
      == CommandResult { exit_code: 1, stderr: "two files are for the library MAR\n" }
  })
}

fn make_read_only(name: Str) {
  scenarios.main_host().run_function(() => file_details.chmod("./{name}", 0o444))
}

test "a transfer works with a read-only history, though it can't lock that" with scenarios {
  with_tool(() => {
    prepare(exchange)
    make_read_only("h")
    expect run_command("{transfer} mar quay").exit_code == 0
    expect both_files() == after_exchange
  })
}

test "a read-only receiver is refused as for an arrival, and the giver keeps all" with scenarios {
  with_tool(() => {
    prepare("MAR to QUAY K: v.5")
    make_read_only("quay")
    refused = run_apply("QUAY K: v.5")
    expect refused.exit_code == 3
    expect run_command("{transfer} mar quay") == refused
    expect both_files() == before_exchange
  })
}

// Has someone save `edited` over Marlow's file before each of a run's file operations in turn, and
// returns each run's exit code and what it left there.
fn outcomes_of_editing(edited: Str) -> List<(Int, Text)> {
  var outcomes = List<(Int, Text)>()
  write_file("in", "MAR J: v.7:no.3")
  loop {
    write_file("mar", marlow)
    (ran, editing) = sim.pause_at_file_operation(
      outcomes.size + 1,
      1m,
      () => run_command("apply --history h --arrivals in mar"),
      _ => write_file("mar", edited),
    )

    if editing is none { return outcomes }
    outcomes.push((ran.exit_code, contents("mar")))
  }
}

test "a file that's edited during a run is revised as it then is, or left alone" with scenarios {
  revised = "{marlow_head}J: volumes 1 to 12\n"
  extended = "{marlow}K: v.1\n"
  spoiled = each(marlow.replace("MAR", "QUAY"), marlow.replace("12", "13"))
  with_tool(() => {
    // The edit comes before the first read, before the save last looks, between then and the
    // rename, or after it. An editor takes no lock, so io.update loses it in the third case.
    stages: List<(Int, Text)> = [(1, spoiled), (3, spoiled), (0, revised), (0, spoiled)]
    outcomes = outcomes_of_editing(spoiled)
    expect outcomes.chunks_by(outcome => outcome).map(alike => alike[0]) == stages

    // Wherever a bad edit is refused, a good one is kept.
    kept: List<Text> = ["{revised}K: v.1\n", "{revised}K: v.1\n", revised, extended]
    expect outcomes_of_editing(extended)
      == outcomes.map(outcome => (0, kept[stages.find(outcome) else panic("it's a stage")]))
  })
}

// Has `interfere` act before each of a transfer's file operations in turn. Returns the transfer's
// exit code and the two files, each time that those differ from the time before.
fn outcomes_of_interfering(
  moves: Str,
  interfere: concurrent fn(),
  operands: Str = "mar quay",
) -> List<(Int, List<Text>)> {
  var outcomes = List<(Int, List<Text>)>()
  loop {
    prepare(moves)
    (ran, interfered) = sim.pause_at_file_operation(
      outcomes.size + 1,
      1m,
      () => start_command("{transfer} {operands}").wait_for_exit(2m),
      _ => interfere(),
    )

    if interfered is none {
      return outcomes.chunks_by(outcome => outcome).map(alike => alike[0])
    }

    outcomes.push((ran else panic("the transfer never ended"), both_files()))
  }
}

test "a giver that's edited during a run parts with nothing that wasn't handed over"
    with scenarios {
  edited = "{marlow_head}K: {each("v.4-6 [torn]", "v.4-5 [torn], v.5 [foxed]", "v.4 [torn]")}\n"
  with_tool(() => {
    prepare("MAR to QUAY K: v.5-6")
    write_file("mar", edited)
    expect run_command("{transfer} mar quay").exit_code == 0
    edited_first = both_files()

    // These are the same four stages as in the test above.
    received = "{quay_head}K: v.1-2 [annex],v.5 [torn]\n"
    expect outcomes_of_interfering("MAR to QUAY K: v.5-6", () => write_file("mar", edited)) == [
      (0, edited_first),
      (3, [edited, received]),
      (0, ["{marlow_head}K: volume 4 [torn]\n", received]),
      (0, [edited, received]),
    ]
  })
}

test "an edit between a file's two saves is kept, like any other" with scenarios {
  added = "J: volume 1\n"
  with_tool(() => {
    // Only an edit just before one of its two renames is lost.
    kept: List<Text> = [after_exchange[0] + added, after_exchange[1]]
    lost = after_exchange
    expect outcomes_of_interfering(exchange, () => write_file("mar", contents("mar") + added))
      == [(0, kept), (0, lost), (0, kept), (0, lost), (0, kept)]
  })
}

test "an issue that's deleted between a file's two saves isn't put back" with scenarios {
  with_tool(() => {
    // There's nothing to delete until the first save, and an edit just before a rename is lost.
    deleted: List<Text> = ["{marlow_head}K: volume 4 [torn]\n", after_exchange[1]]
    outcomes = outcomes_of_interfering(exchange, () => {
      write_file("mar", contents("mar").replace("volume 2 [annex], ", ""))
    })

    expect outcomes == [(0, after_exchange), (0, deleted), (0, after_exchange), (0, deleted)]
  })
}

test "whatever is deleted between either file's two saves stays deleted, however it came"
    with scenarios {
  set_time_limit(120s)
  (at, name, head, to_give) =
    each((0, "mar", marlow_head, "v.5 [torn]"), (1, "quay", quay_head, "v.2 [annex]"))

  // Each library receives a new volume, a second copy of one, or a new journal.
  arrivals = each("MAR K: v.9\nQUAY K: v.9", "MAR K: v.4\nQUAY K: v.1", "MAR J: v.1\nQUAY J: v.1")
  operands = "--arrivals in mar quay"
  with_tool(() => {
    prepare(exchange)
    write_file("in", arrivals)
    expect run_command("{transfer} {operands}").exit_code == 0
    unedited = contents(name)
    edited = "{head}K: {to_give}\n"
    outcomes = outcomes_of_interfering(
      exchange,
      () => if contents(name) != before_exchange[at] { write_file(name, edited) },
      operands,
    )

    // These are the same four stages as in the test above.
    expect outcomes.map(((code, files)) => (code, files[at]))
      == [(0, unedited), (0, "{head}K: none\n"), (0, unedited), (0, edited)]
  })
}

test "both saves are reported if a file is changed between them, even to its old text"
    with scenarios {
  with_tool(() => {
    var reports = Set<Text>()
    var operation = 1
    loop {
      prepare(exchange)
      (ran, restored) = sim.pause_at_file_operation(
        operation,
        1m,
        () => run_command("{transfer} mar quay"),
        _ => write_file("mar", before_exchange[0]),
      )

      if restored is none { break }
      expect ran.exit_code == 0 and ran.stderr == ""
      reports.add(ran.stdout.cut_text("QUAY").0)
      operation += 1
    }

    start = "MAR K\n- v.4-5 [torn]\n+ "
    expect reports.keys() == [
      "{start}volume 2 [annex], volume 4 [torn]\n",
      "{start}volume 2 [annex], volumes 4 to 5 [torn]\n{start}volume 4 [torn]\n",
    ]
  })
}

// Passes `scene` the names of the libraries' files, which are their codes, after the option for
// any transfers.
fn with_catalog(drawn: Catalog, scene: fn(Str)) {
  with_tool(() => {
    write_file("h", drawn.histories)
    for file in drawn.files { write_file(file.code, file.before) }
    write_file("moves", drawn.transfers)
    option = if drawn.transfers.is_empty() { "" } else { "--transfers moves " }
    scene(option + drawn.files.map(file => file.code).join(" "))
  })
}

fn contents(name: Str) -> Text { read_file(name) else panic("a library's file is gone") }

fn check_against_model(drawn: Catalog) {
  with_catalog(drawn, names => {
    shown = run_apply(drawn.arrivals, drawn.withdrawals, "--dry-run {names}")
    expect CommandResult { ..shown, stdout: with_notes_in_order(shown.stdout) }
      == CommandResult { stdout: with_notes_in_order(drawn.report), stderr: drawn.warnings }
    for file in drawn.files { expect contents(file.code) == file.before }

    expect run_apply(drawn.arrivals, drawn.withdrawals, names) == shown
    saved = drawn.files.map(file => contents(file.code))
    for at, file in drawn.files {
      expect with_notes_in_order(saved[at]) == with_notes_in_order(file.after)
    }

    again = run_apply(drawn.arrivals, drawn.withdrawals, names)
    expect again.exit_code == 0 and again.stdout == ""
    expect drawn.files.map(file => contents(file.code)) == saved
  })
}

test "a run over a drawn catalog prints and saves what the model does" (_run: u64) with scenarios {
  set_time_limit(120s)
  check_against_model(catalog.draw())
}

test "a run with drawn transfers prints and saves what the model does" (_run: u64) with scenarios {
  set_time_limit(120s)
  check_against_model(catalog.draw(most_transfers: 16))
}

test "a drawn transfer that clashes with another line is refused" (_run: u64) with scenarios {
  set_time_limit(120s)
  drawn = catalog.draw(most_transfers: 8)
  with_catalog(drawn, names => {
    for line in drawn.clashing {
      write_file("more", line)
      refused = run_apply(drawn.arrivals, drawn.withdrawals, "--transfers more {names}")
      expect refused.exit_code == 1 and refused.stdout == ""
      expect refused.stderr.lines().all(mistake => mistake.contains(" is also named for "))
      expect refused.stderr.lines().any(mistake => mistake.starts_with("more:1: "))
      for file in drawn.files { expect contents(file.code) == file.before }
    }
  })
}

test "one bad line leaves every file of a drawn catalog alone" (_run: u64) with scenarios {
  drawn = catalog.draw()
  (library, key) = (sim.one_of(drawn.files).code, drawn.histories.words().list()[1])
  bad = sim.one_of([
    "{library} {key}: v.999",
    "{library} {key}: v.1-",
    "{library} ZED: v.1",
    "ZED {key}: none",
  ])

  with_catalog(drawn, names => {
    refused = run_apply(drawn.arrivals, drawn.withdrawals + bad, names)
    expect refused.exit_code == 1 and refused.stdout == ""
    expect refused.stderr.lines() is [only]
      and only.starts_with("out:{drawn.withdrawals.count("\n") + 1}: ")
    for file in drawn.files { expect contents(file.code) == file.before }
  })
}
