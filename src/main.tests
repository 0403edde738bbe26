// These tests run the real main on a simulated machine.
import server/scenarios { CommandResult, run_command, start_command, write_file }

const history_text = """
  journal J
  v.1-6 (1990-1995) quarterly
  v.7-12 (1996-2001) monthly, combining 7/8
  v.4:no.3 unpublished
  n.s. v.1-2 (2002-2003) semiannual
  journal K
  v.1-9 (1990-1998) annual
  """

const marlow_head = "library MAR\nstyle prose, lacking\n"
const marlow = "{marlow_head}J: volumes 1 to 12, lacking issue 3 of volume 7\n"
const quay_head = "library QUAY\nstyle compact\n"
const quay = "{quay_head}J: v.1-3 [annex]\nK: vols. 1-2, 3\n"

fn with_tool(scene: fn()) {
  scenarios.run(
    main,
    autostart: false,
    files: [("h", history_text), ("mar", marlow), ("quay", quay)],
    scene,
  )
}

test "expand lists what's held and lacking, but not what was never published" with scenarios {
  with_tool(() => {
    write_file("quay", "{quay_head}J: v.4:no.1 [torn] [annex], v.4:no.4\nK: none\n")
    expect run_command("expand --history h quay") == CommandResult {
      stdout: "QUAY\tJ\tv.4:no.1 (1993)\theld\ttorn\tannex\n"
        + "QUAY\tJ\tv.4:no.2 (1993)\tlacking\n"
        + "QUAY\tJ\tv.4:no.4 (1993)\theld\n",
    }
  })
}

test "expand reports every statement that it can't read" with scenarios {
  with_tool(() => {
    write_file("quay", "{quay_head}J: v.13\nX: v.1\n")
    expect run_command("expand --history h mar quay") == CommandResult {
      exit_code: 1,
      stderr: "quay:3: the history has no v.13\nquay:4: there's no history for the journal X\n",
    }
  })
}

test "a missing file or option exits with 2" with scenarios {
  with_tool(() => {
    expect run_command("expand --history h x")
      == CommandResult { exit_code: 2, stderr: "holdings: \"x\": no such file or folder\n" }
    expect run_command("expand mar").exit_code == 2
    expect run_command("--help").stdout.contains("usage")
  })
}

test "a reader that goes away ends the tool with 141" with scenarios {
  with_tool(() => {
    process = start_command("expand --history h mar")
    process.close_output()
    expect process.wait_for_exit(1m) == 141
  })
}
