// These tests run the real main on a simulated machine.
import json
import server/scenarios { CommandResult, run_command }
import ./ground { ground, station, with_gap, with_jump }
import ./network { date }

const empty_log = "station,date,event\n"
const two_days = """
  station,date,up_mm
  A,2024-01-01,0
  A,2024-01-02,0
  B,2024-01-01,0
  B,2024-01-02,0
  """

fn as_csv(stations: [Station]) -> Text {
  var text = "station,date,up_mm\n"
  for watched in stations {
    for reading in watched.readings {
      text.add("{watched.name},{date(reading.day)},{F64(reading.height) / 1000.0}\n")
    }
  }

  text
}

// Two sinkings, of which the second is in a gap. THOB's antenna is swapped on January 16.
fn two_cycles() -> Text {
  heights = ground([(30, 0.0), (30, 4.0), (2, -50.0), (40, 4.0), (1, -200.0), (27, 4.0)])
  as_csv([
    with_gap(station("SENG", heights), 100, 105),
    with_gap(with_jump(station("THOB", heights, 0.5), 15, 300.0), 100, 105),
    station("REYK", heights, 0.0),
  ])
}

const swap_log = "station,date,event\nTHOB,1970-01-16,antenna\n"

fn with_files(positions: Str, log: Str, scene: fn()) {
  scenarios.run(main, autostart: false, files: [("positions", positions), ("log", log)], scene)
}

fn refusal(exit_code: u8, message: Str) -> CommandResult {
  CommandResult { exit_code, stderr: "groundswell: {message}\n" }
}

test "the catalog is a table" with scenarios {
  expected = """
    KIND      START                   END                     MOVEMENT  PEAK REGAINED  STATIONS
    pause     1970-01-01              1970-01-31                  0 mm                 REYK 0, SENG 0, THOB 0
    swelling  1970-02-01              1970-03-02                +60 mm                 SENG +120, THOB +60
    sinking   1970-03-03              1970-03-04                -50 mm  1970-03-29     SENG -100, THOB -50
    swelling  1970-03-05              1970-04-10..1970-04-16    +74 mm                 SENG ~+148, THOB ~+74
    sinking   1970-04-11..1970-04-17  1970-04-11..1970-04-17    -88 mm  not yet        SENG ~-176, THOB ~-88
    swelling  1970-04-12..1970-04-18  ongoing                   +48 mm                 SENG ~+96, THOB ~+48

    """
  with_files(two_cycles(), swap_log, () => {
    expect run_command("positions log") == CommandResult { stdout: expected }
  })
}

test "--json prints the same catalog" with scenarios {
  hidden_sinking = """
    \{"kind":"sinking","first_day":"1970-04-17","last_day":"1970-04-17",
    "start":\{"earliest":"1970-04-11","latest":"1970-04-17"},
    "end":\{"earliest":"1970-04-11","latest":"1970-04-17"},
    "movement_mm":-88,"peak":\{"status":"not_yet"},"stations":[
    \{"name":"SENG","movement_mm":-176,"is_approximate":true},
    \{"name":"THOB","movement_mm":-88,"is_approximate":true}]}
    """
  with_files(two_cycles(), swap_log, () => {
    output = run_command("positions log --json").stdout
    document = json.parse(output)
    expect document.at("episodes").items().map(episode => copy episode.at("kind").text())
      == ["pause", "swelling", "sinking", "swelling", "sinking", "swelling"]
    expect output.contains(hidden_sinking.replace("\n", ""))
    expect output.contains(`{"status":"regained","earliest":"1970-03-29","latest":"1970-03-29"}`)
  })
}

test "the thresholds can be changed" with scenarios {
  with_files(two_cycles(), swap_log, () => {
    expect not run_command("positions log --swelling-rate 3").stdout.contains("swelling")
    expect not run_command("positions log --min-movement 500").stdout.contains("sinking")
    expect run_command("positions log --min-movement {each("0", "-1", "NaN", "inf")}").exit_code
      == 2
  })
}

test "too little input for an episode exits with 1" with scenarios {
  positions = match each(0..3) {
    0 => as_csv([])
    1 => as_csv([station("A", ground([(60, 4.0)]))])
    else => copy two_days
  }

  with_files(positions, empty_log, () => {
    expect run_command("positions log")
      == refusal(1, "positions: no two stations overlap for long enough to establish an episode")
  })
}

test "a swap at an unknown station gets a warning" with scenarios {
  with_files(two_cycles(), swap_log + "C,2024-01-01,antenna", () => {
    outcome = run_command("positions log")
    expect outcome.exit_code == 0
    expect outcome.stderr
      == "groundswell: warning: the log has a swap at C, which has no positions\n"
  })
}

test "bad input exits with 1, and names its file and line" with scenarios {
  with_files(two_days + "\nB,2024-01-02,1", empty_log, () => {
    expect run_command("positions log")
      == refusal(1, "positions: line 6: B already has a position for 2024-01-02")
  })
}

test "a bad log exits with 1" with scenarios {
  with_files(two_days, empty_log + ",2024-01-01,antenna", () => {
    expect run_command("positions log") == refusal(1, "log: line 2: the station has no name")
  })
}

test "a missing file or a wrong command line exits with 2" with scenarios {
  with_files(two_days, empty_log, () => {
    expect run_command("positions x") == refusal(2, "x: no such file or folder")
    expect run_command("positions").exit_code == 2
  })
}
