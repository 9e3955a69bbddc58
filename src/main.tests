// These tests run the real main on a simulated machine.
import server/scenarios { CommandResult, run_command }

const empty_log = "station,date,event\n"
const two_days = """
  station,date,up_mm
  A,2024-01-01,0
  A,2024-01-02,0
  B,2024-01-01,0
  B,2024-01-02,0
  """

fn with_files(positions: Str, log: Str, scene: fn()) {
  scenarios.run(main, autostart: false, files: [("positions", positions), ("log", log)], scene)
}

fn refusal(exit_code: u8, message: Str) -> CommandResult {
  CommandResult { exit_code, stderr: "groundswell: {message}\n" }
}

test "a swap at an unknown station gets a warning" with scenarios {
  with_files(two_days, empty_log + "C,2024-01-01,antenna", () => {
    outcome = run_command("positions log")
    expect outcome.exit_code == 0
    expect outcome.stderr
      == "groundswell: warning: the log has a swap at C, which has no positions\n"
  })
}

test "bad input exits with 1, and names its file and line" with scenarios {
  with_files(two_days + "\nB,2024-01-02,1", empty_log, () => {
    expect run_command("positions log")
      == refusal(1, "positions: line 6: B already has a position for 2024-01-02")
  })
}

test "a bad log exits with 1" with scenarios {
  with_files(two_days, empty_log + ",2024-01-01,antenna", () => {
    expect run_command("positions log") == refusal(1, "log: line 2: the station has no name")
  })
}

test "a missing file or a wrong command line exits with 2" with scenarios {
  with_files(two_days, empty_log, () => {
    expect run_command("positions x") == refusal(2, "x: no such file or folder")
    expect run_command("positions").exit_code == 2
  })
}
