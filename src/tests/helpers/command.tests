// Runs the real main on a simulated machine, for the tests of other modules.
import server/scenarios { CommandResult, run_command }
import ../../main
import ../../network { Millimeters, Station, date }

pub const empty_log = "station,date,event\n"

// Each day's error is added to every station's height. The errors are in ticks, and repeat.
pub fn as_csv(stations: [Station], errors: [Int] = [0]) -> Text {
  var text = "station,date,up_mm\n"
  for watched in stations {
    for reading in watched.readings {
      mm = Millimeters.units(100_000 * reading.height + errors[reading.day % errors.size])
      text.add("{watched.name},{date(reading.day)},{mm.text().without_trailing_zeros()}\n")
    }
  }

  text
}

pub fn with_files(positions: Str, log: Str, scene: fn()) {
  scenarios.run(main.main, autostart: false, files: [("positions", positions), ("log", log)], scene)
}

pub fn with_no_files(scene: fn()) { scenarios.run(main.main, autostart: false, scene) }

pub fn expect_output(stations: [Station], expected: Str, options: Str = "", log_rows: Str = "") {
  with_files(as_csv(stations), empty_log + log_rows, () => {
    expect run_command("positions log {options}") == CommandResult { stdout: expected }
  })
}

pub fn refusal(exit_code: u8, message: Str) -> CommandResult {
  CommandResult { exit_code, stderr: "groundswell: {message}\n" }
}
