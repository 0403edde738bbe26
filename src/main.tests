// The command line. The other tests of whole runs are in runs/.
import server/scenarios { CommandResult, run_command, start_command }
import ./runs/harness { Layout, with_files }

// Installs the real main on a simulated machine.
pub fn with_tool(scene: fn()) { scenarios.run(main, autostart: false, scene) }

test "a missing file or option exits with 2" with scenarios {
  with_files(Layout {}, () => {
    expect run_command("expand --history h x")
      == CommandResult { exit_code: 2, stderr: "holdings: \"x\": no such file or folder\n" }
    expect run_command("expand mar").exit_code == 2
    expect run_command("--help").stdout.contains("usage")
  })
}

test "a reader that goes away ends the tool with 141" with scenarios {
  with_files(Layout {}, () => {
    process = start_command("expand --history h mar")
    process.close_output()
    expect process.wait_for_exit(1m) == 141
  })
}
