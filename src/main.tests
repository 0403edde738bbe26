// These tests run the real main on a simulated machine.
import server/scenarios {
  CommandResult, check_all_or_nothing, check_concurrent, read_file, run_command, start_command,
  write_file,
}

const history_text = """
  journal J
  v.1-6 (1990-1995) quarterly
  v.7-12 (1996-2001) monthly, combining 7/8
  v.4:no.3 unpublished
  n.s. v.1-2 (2002-2003) semiannual
  journal K
  v.1-9 (1990-1998) annual
  """

const marlow_head = "library MAR\nstyle prose, lacking\n"
const marlow = "{marlow_head}J: volumes 1 to 12, lacking issue 3 of volume 7\n"
const quay_head = "library QUAY\nstyle compact\n"
const quay = "{quay_head}J: v.1-3 [annex]\nK: vols. 1-2, 3\n"

fn with_tool(scene: fn()) {
  scenarios.run(
    main,
    autostart: false,
    files: [("h", history_text), ("mar", marlow), ("quay", quay)],
    scene,
  )
}

test "expand lists what's held and lacking, but not what was never published" with scenarios {
  with_tool(() => {
    write_file("quay", "{quay_head}J: v.4:no.1 [torn] [annex], v.4:no.4\nK: none\n")
    expect run_command("expand --history h quay") == CommandResult {
      stdout: "QUAY\tJ\tv.4:no.1 (1993)\theld\ttorn\tannex\n"
        + "QUAY\tJ\tv.4:no.2 (1993)\tlacking\n"
        + "QUAY\tJ\tv.4:no.4 (1993)\theld\n",
    }
  })
}

test "expand reports every statement that it can't read" with scenarios {
  with_tool(() => {
    write_file("quay", "{quay_head}J: v.13\nX: v.1\n")
    expect run_command("expand --history h mar quay") == CommandResult {
      exit_code: 1,
      stderr: "quay:3: the history has no v.13\nquay:4: there's no history for the journal X\n",
    }
  })
}

test "a missing file or option exits with 2" with scenarios {
  with_tool(() => {
    expect run_command("expand --history h x")
      == CommandResult { exit_code: 2, stderr: "holdings: \"x\": no such file or folder\n" }
    expect run_command("expand mar").exit_code == 2
    expect run_command("--help").stdout.contains("usage")
  })
}

test "a reader that goes away ends the tool with 141" with scenarios {
  with_tool(() => {
    process = start_command("expand --history h mar")
    process.close_output()
    expect process.wait_for_exit(1m) == 141
  })
}

fn run_apply(
  arrivals: Str = "",
  withdrawals: Str = "",
  operands: Str = "mar quay",
) -> CommandResult {
  write_file("in", arrivals)
  write_file("out", withdrawals)
  run_command("apply --history h --arrivals in --withdrawals out {operands}")
}

test "the spec's example: the missing issue arrives" with scenarios {
  with_tool(() => {
    shown = CommandResult {
      stdout: "MAR J\n- volumes 1 to 12, lacking issue 3 of volume 7\n+ volumes 1 to 12\n",
    }

    expect run_apply("MAR J: v.7:no.3", operands: "--dry-run mar") == shown
    expect read_file("mar") == marlow
    expect run_apply("MAR J: v.7:no.3") == shown
    expect read_file("mar") == "{marlow_head}J: volumes 1 to 12\n"
    expect read_file("quay") == quay
  })
}

test "a withdrawal splits a range, and both halves keep its note" with scenarios {
  with_tool(() => {
    expect run_apply("QUAY J: v.4 [annex], v.5; n.s. v.1", "QUAY J: v.2:no.2").exit_code == 0
    expect read_file("quay")
      == "{quay_head}J: v.1-v.2:no.1 [annex],v.2:no.3-v.4 [annex],v.5; n.s. v.1\nK: vols. 1-2, 3\n"
  })
}

test "a journal may be started or given up" with scenarios {
  with_tool(() => {
    expect run_apply("MAR K: v.2", "MAR J: v.1-12").exit_code == 0
    expect read_file("mar") == "{marlow_head}J: none\nK: volume 2\n"
  })
}

test "a statement keeps its wording if its issues don't change" with scenarios {
  with_tool(() => {
    expect run_apply("QUAY K: v.2")
      == CommandResult { stderr: "in:1: warning: already held: v.2:no.1 (1991)\n" }
    expect read_file("quay") == quay
  })
}

test "a statement that isn't affected needn't be understood" with scenarios {
  with_tool(() => {
    write_file("quay", "{quay_head}X: current year only\nK: v.1\n")
    expect run_apply("QUAY K: v.2").exit_code == 0
    expect read_file("quay") == "{quay_head}X: current year only\nK: v.1-2\n"
  })
}

test "a mistake anywhere leaves every file alone" with scenarios {
  with_tool(() => {
    good = "MAR J: v.7:no.3\n"
    expect run_apply("{good}QUAY J: v.4:no.3", "QUAY X: v.1") == CommandResult {
      exit_code: 1,
      stderr: "in:2: v.4:no.3 was never published\nout:1: there's no history for the journal X\n",
    }

    expect run_apply("{good}ZED J: v.1")
      == CommandResult { exit_code: 1, stderr: "in:2: no file was given for the library ZED\n" }
    expect run_apply(good, operands: "mar mar")
      == CommandResult { exit_code: 1, stderr: "two files are for the library MAR\n" }
    expect run_command("apply --history h mar").exit_code == 2
    expect read_file("mar") == marlow and read_file("quay") == quay
  })
}

test "whatever fails, a file is the old one or the new one" with scenarios {
  with_tool(() => {
    write_file("in", "MAR J: v.7:no.3\nMAR K: v.1")
    check_all_or_nothing("apply --history h --arrivals in mar", reads: ["expand --history h mar"])
  })
}

test "a run over two files that's cut short is finished by running it again" with scenarios {
  watched = each("mar", "quay")
  with_tool(() => {
    write_file("in", "MAR J: v.7:no.3\nQUAY J: v.4 [torn]")
    write_file("out", "MAR J: v.1\nQUAY J: v.4:no.1")
    check_all_or_nothing("apply --history h --arrivals in --withdrawals out mar quay", reads: [
      "expand --history h {watched}",
    ])
  })
}

table Concurrent | arguments: Str {
  receive        | "apply --history h --arrivals in mar"
  withdraw       | "apply --history h --withdrawals out mar"
  list           | "expand --history h mar"
}

test "two commands at once act as if one ran after the other" (
  first: Concurrent,
  second: Concurrent,
) with scenarios {
  with_tool(() => {
    write_file("in", "MAR J: v.7:no.3")
    write_file("out", "MAR J: v.2")
    check_concurrent(first.arguments, second.arguments)
  })
}
