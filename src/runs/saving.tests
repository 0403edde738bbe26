// Runs that are cut short, that overlap, or whose files are edited or can't be written.
import file_details
import sim
import server/scenarios {
  CommandResult, check_all_or_nothing, check_concurrent, run_command, start_command, write_file,
}
import ./harness {
  Layout, apply, both_files, check_refusal, contents, expand, mar_file, quay_file, transfer,
  with_files,
}

// Each library hands the other a volume, so neither file can simply be saved first.
const exchange = Layout {
  mar: mar_file("K: v.4-5 [torn]"),
  quay: quay_file("K: v.1-2 [annex]"),
  transfers: "MAR to QUAY K: v.5\nQUAY to MAR K: v.2",
}

const after_exchange: List<Text> = [
  mar_file("K: volume 2 [annex], volume 4 [torn]"),
  quay_file("K: v.1 [annex],v.5 [torn]"),
]

type Mishap = kill | power_loss | full_disk

table Concurrent | arguments: Str {
  receive        | "apply --history h --arrivals in mar"
  withdraw       | "apply --history h --withdrawals out mar"
  list           | "expand --history h mar"
}

fn make_read_only(name: Str) {
  scenarios.main_host().run_function(() => file_details.chmod("./{name}", 0o444))
}

// Runs the command on fresh files once for each of its file operations, and has `interfere` act
// just before that one. Passes `inspect` the result of each run.
fn at_each_file_operation(
  layout: Layout,
  command: Str,
  interfere: concurrent fn(),
  inspect: fn(CommandResult),
) {
  var operation = 1
  loop {
    layout.write()
    (ran, interfered) =
      sim.pause_at_file_operation(operation, 1m, () => run_command(command), _ => interfere())
    if interfered is none { return }
    inspect(ran)
    operation += 1
  }
}

// Returns the exit code of each such run and the two files, if those differ from the run before.
fn outcomes_of_interfering(
  layout: Layout,
  interfere: concurrent fn(),
  command: Str = "{transfer} mar quay",
) -> List<(Int, List<Text>)> {
  var outcomes = List<(Int, List<Text>)>()
  at_each_file_operation(layout, command, interfere, ran => {
    outcomes.push((ran.exit_code, both_files()))
  })

  outcomes.dedup()
  outcomes
}

// Has someone save `edited` over Marlow's file at each point of a run with one arrival, and returns
// every run's exit code and what it left there.
fn outcomes_of_editing(edited: Str) -> List<(Int, Text)> {
  var outcomes = List<(Int, Text)>()
  at_each_file_operation(
    Layout { arrivals: "MAR J: v.7:no.3" },
    "apply --history h --arrivals in mar",
    () => write_file("mar", edited),
    ran => outcomes.push((ran.exit_code, contents("mar"))),
  )

  outcomes
}

test "a library that gives and receives has one revision, as in a dry run" with scenarios {
  with_files(exchange, () => {
    shown = CommandResult {
      stdout: "MAR K\n- v.4-5 [torn]\n+ volume 2 [annex], volume 4 [torn]\n"
        + "QUAY K\n- v.1-2 [annex]\n+ v.1 [annex],v.5 [torn]\n",
    }

    expect run_command("{transfer} --dry-run mar quay") == shown
    expect run_command("{transfer} mar quay") == shown
    expect both_files() == after_exchange
  })
}

test "whatever fails, a file is the old one or the new one" with scenarios {
  with_files(Layout { arrivals: "MAR J: v.7:no.3\nMAR K: v.1" }, () => {
    check_all_or_nothing("apply --history h --arrivals in mar", reads: ["{expand} mar"])
  })
}

test "a run over two files that's cut short is finished by running it again" with scenarios {
  watched = each("mar", "quay")
  layout = Layout {
    arrivals: "MAR J: v.7:no.3\nQUAY J: v.4 [torn]",
    withdrawals: "MAR J: v.1\nQUAY J: v.4:no.1",
  }

  with_files(layout, () => check_all_or_nothing("{apply} mar quay", reads: ["{expand} {watched}"]))
}

test "a transfer that's cut short is finished by running it again" with scenarios {
  watched = each("mar", "quay")
  with_files(Layout { transfers: "QUAY to MAR K: v.2" }, () => {
    check_all_or_nothing("{transfer} quay mar", reads: ["{expand} {watched}"])
  })
}

test "an exchange that's cut short anywhere loses no issue or note" with scenarios {
  mishap = each(Mishap.all)
  with_files(exchange, () => {
    at_each_file_operation(
      exchange,
      "{transfer} mar quay",
      () => match mishap {
        :kill => scenarios.kill()
        :power_loss => scenarios.power_loss()
        :full_disk => scenarios.set_disk_fault(:full, optional: true)
      },
      _ => {
        scenarios.set_disk_fault(:ok)
        expect run_command("{transfer} mar quay").exit_code == 0
        expect both_files() == after_exchange
      },
    )
  })
}

test "two commands at once act as if one ran after the other" (
  first: Concurrent,
  second: Concurrent,
) with scenarios {
  with_files(Layout { arrivals: "MAR J: v.7:no.3", withdrawals: "MAR J: v.2" }, () => {
    check_concurrent(first.arguments, second.arguments)
  })
}

test "two runs with transfers act as if one ran after the other" with scenarios {
  (transfers, other_history) = each((exchange.transfers, "h"), ("MAR to QUAY K: v.5", "h2"))
  other_moves = "{each("QUAY to MAR", "MAR to WEIR", "QUAY to WEIR", "MAR to QUAY")} K: v.5"
  with_files(Layout { ..exchange, transfers }, () => {
    write_file("weir", "library WEIR\nstyle compact\n")
    write_file(other_history, contents("h"))
    write_file("other", other_moves)
    check_concurrent(
      "{transfer} mar quay",
      "apply --history {other_history} --transfers other weir quay mar",
    )
  })
}

test "runs without transfers lose nothing to an exchange at the same time" with scenarios {
  with_files(Layout { ..exchange, arrivals: "MAR K: v.9", withdrawals: "QUAY K: v.1" }, () => {
    simulate(only: [], () => {
      runs = [
        transfer,
        "apply --history h --arrivals in",
        "apply --history h --withdrawals out",
      ].map(command => start_command("{command} mar quay"))
      for process in runs { expect process.wait_for_exit(10m) == 0 }
    })

    expect contents("mar") == mar_file("K: volume 2 [annex], volume 4 [torn], volume 9")
    expect contents("quay") == quay_file("K: v.5 [torn]")
  })
}

test "a transfer that's given one file twice doesn't wait for itself" with scenarios {
  check_refusal(exchange, "two files are for the library MAR", "{transfer} mar quay mar")
}

test "a transfer works with a read-only history, though it can't lock that" with scenarios {
  with_files(exchange, () => {
    make_read_only("h")
    expect run_command("{transfer} mar quay").exit_code == 0
    expect both_files() == after_exchange
  })
}

test "a read-only receiver is refused as for an arrival, and the giver keeps all" with scenarios {
  layout = Layout { ..exchange, arrivals: "QUAY K: v.5", transfers: "MAR to QUAY K: v.5" }
  with_files(layout, () => {
    make_read_only("quay")
    refused = run_command("{apply} mar quay")
    expect refused.exit_code == 3
    expect run_command("{transfer} mar quay") == refused
    expect both_files() == [layout.mar, layout.quay]
  })
}

test "a file that's edited during a run is revised as it then is, or left alone" with scenarios {
  marlow = Layout {}.mar
  revised = mar_file("J: volumes 1 to 12")
  extended = "{marlow}K: v.1\n"
  spoiled = each(marlow.replace("MAR", "QUAY"), marlow.replace("12", "13"))
  with_files(Layout {}, () => {
    // The edit comes before the first read, before the save last looks, between then and the
    // rename, or after it. An editor takes no lock, so io.update loses it in the third case.
    stages: List<(Int, Text)> = [(1, spoiled), (3, spoiled), (0, revised), (0, spoiled)]
    outcomes = outcomes_of_editing(spoiled)
    expect outcomes.chunks_by(outcome => outcome).map(alike => alike[0]) == stages

    // Wherever a bad edit is refused, a good one is kept.
    kept: List<Text> = ["{revised}K: v.1\n", "{revised}K: v.1\n", revised, extended]
    expect outcomes_of_editing(extended)
      == outcomes.map(outcome => (0, kept[stages.find(outcome) else panic("it's a stage")]))
  })
}

test "a giver that's edited during a run parts with nothing that wasn't handed over"
    with scenarios {
  edited = mar_file("K: {each("v.4-6 [torn]", "v.4-5 [torn], v.5 [foxed]", "v.4 [torn]")}")
  layout = Layout { ..exchange, transfers: "MAR to QUAY K: v.5-6" }
  with_files(Layout { ..layout, mar: edited }, () => {
    expect run_command("{transfer} mar quay").exit_code == 0
    edited_first = both_files()

    // These are the same four stages as in the test above.
    received = quay_file("K: v.1-2 [annex],v.5 [torn]")
    expect outcomes_of_interfering(layout, () => write_file("mar", edited)) == [
      (0, edited_first),
      (3, [edited, received]),
      (0, [mar_file("K: volume 4 [torn]"), received]),
      (0, [edited, received]),
    ]
  })
}

test "an edit between a file's two saves is kept, like any other" with scenarios {
  added = "J: volume 1\n"
  with_files(exchange, () => {
    // Only an edit just before one of its two renames is lost.
    kept: List<Text> = [after_exchange[0] + added, after_exchange[1]]
    lost = after_exchange
    expect outcomes_of_interfering(exchange, () => write_file("mar", contents("mar") + added))
      == [(0, kept), (0, lost), (0, kept), (0, lost), (0, kept)]
  })
}

test "an issue that's deleted between a file's two saves isn't put back" with scenarios {
  with_files(exchange, () => {
    // There's nothing to delete until the first save, and an edit just before a rename is lost.
    deleted: List<Text> = [mar_file("K: volume 4 [torn]"), after_exchange[1]]
    outcomes = outcomes_of_interfering(exchange, () => {
      write_file("mar", contents("mar").replace("volume 2 [annex], ", ""))
    })

    expect outcomes == [(0, after_exchange), (0, deleted), (0, after_exchange), (0, deleted)]
  })
}

test "whatever is deleted between either file's two saves stays deleted, however it came"
    with scenarios {
  set_time_limit(120s)
  (at, name, before, edited, emptied) = each(
    (0, "mar", exchange.mar, mar_file("K: v.5 [torn]"), mar_file("K: none")),
    (1, "quay", exchange.quay, quay_file("K: v.2 [annex]"), quay_file("K: none")),
  )

  // Each library receives a new volume, a second copy of one, or a new journal.
  arrivals = each("MAR K: v.9\nQUAY K: v.9", "MAR K: v.4\nQUAY K: v.1", "MAR J: v.1\nQUAY J: v.1")
  command = "{transfer} --arrivals in mar quay"
  layout = Layout { ..exchange, arrivals }
  with_files(layout, () => {
    expect run_command(command).exit_code == 0
    unedited = contents(name)
    outcomes = outcomes_of_interfering(
      layout,
      () => if contents(name) != before { write_file(name, edited) },
      command,
    )

    // These are the same four stages as in the test above.
    expect outcomes.map(((code, files)) => (code, files[at]))
      == [(0, unedited), (0, emptied), (0, unedited), (0, edited)]
  })
}

test "both saves are reported if a file is changed between them, even to its old text"
    with scenarios {
  with_files(exchange, () => {
    var reports = Set<Text>()
    at_each_file_operation(
      exchange,
      "{transfer} mar quay",
      () => write_file("mar", exchange.mar),
      ran => {
        expect ran.exit_code == 0 and ran.stderr == ""
        reports.add(ran.stdout.cut_text("QUAY").0)
      },
    )

    start = "MAR K\n- v.4-5 [torn]\n+ "
    expect reports.keys() == [
      "{start}volume 2 [annex], volume 4 [torn]\n",
      "{start}volume 2 [annex], volumes 4 to 5 [torn]\n{start}volume 4 [torn]\n",
    ]
  })
}
