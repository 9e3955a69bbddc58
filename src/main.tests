// The command's formats, options and exit codes. The rules are tested by subject, in tests/.
import json
import server/scenarios { CommandResult, run_command }
import ./tests/helpers/command { as_csv, empty_log, expect_output, refusal, with_files }
import ./tests/helpers/ground { ground, in_year, pair, station }
import ./tests/helpers/networks { swap_log, two_cycles, two_days }

// --- Formats ---

test "the catalog is a table" with scenarios {
  expected = """
    KIND      START                   END                     MOVEMENT  PEAK REGAINED  STATIONS
    pause     1970-01-01              1970-01-31                  0 mm                 REYK 0, SENG 0, THOB 0
    swelling  1970-02-01              1970-03-02                +60 mm                 SENG +120, THOB +60
    sinking   1970-03-03              1970-03-04                -50 mm  1970-03-29     SENG -100, THOB -50
    swelling  1970-03-05              1970-04-10..1970-04-16    +74 mm                 SENG ~+148, THOB ~+74
    sinking   1970-04-11..1970-04-17  1970-04-11..1970-04-17    -88 mm  not yet        SENG ~-176, THOB ~-88
    swelling  1970-04-12..1970-04-18  ongoing                   +48 mm                 SENG ~+96, THOB ~+48

    """
  with_files(two_cycles(), swap_log, () => {
    expect run_command("positions log") == CommandResult { stdout: expected }
  })
}

test "--json prints the catalog, with its ranges and peaks" with scenarios {
  hidden_sinking = """
    \{"kind":"sinking","first_day":"1970-04-17","last_day":"1970-04-17",
    "start":\{"earliest":"1970-04-11","latest":"1970-04-17"},
    "end":\{"earliest":"1970-04-11","latest":"1970-04-17"},
    "movement_mm":-88,"peak":\{"status":"not_yet"},"stations":[
    \{"name":"SENG","movement_mm":-176,"is_approximate":true},
    \{"name":"THOB","movement_mm":-88,"is_approximate":true}]}
    """
  with_files(two_cycles(), swap_log, () => {
    output = run_command("positions log --json").stdout
    document = json.parse(output)
    expect document.at("episodes").items().map(episode => copy episode.at("kind").text())
      == ["pause", "swelling", "sinking", "swelling", "sinking", "swelling"]
    expect output.contains(hidden_sinking.replace("\n", ""))
    expect output.contains(`{"status":"regained","earliest":"1970-03-29","latest":"1970-03-29"}`)
  })
}

// --- Thresholds ---

test "each rate's option sets its own threshold" with scenarios {
  with_files(as_csv(in_year(2023, pair([(19, 0.0), (30, -4.0), (30, 0.0)]))), empty_log, () => {
    expect not run_command("positions log --swelling-rate 2").stdout.contains("sinking")
    expect run_command("positions log --sinking-rate 2").stdout.contains("sinking")
  })
}

test "the thresholds can be changed" with scenarios {
  with_files(two_cycles(), swap_log, () => {
    expect not run_command("positions log --swelling-rate 3").stdout.contains("swelling")
    expect not run_command("positions log --min-movement 500").stdout.contains("sinking")
    expect run_command("positions log --min-movement {each("0", "-1", "NaN", "inf")}").exit_code
      == 2
  })
}

test "low thresholds find a slow swelling and a small sinking" with scenarios {
  expected = """
    KIND      START       END         MOVEMENT  PEAK REGAINED  STATIONS
    swelling  2023-01-01  2023-02-20    +15 mm                 A +15, B +15
    sinking   2023-02-21  2023-02-24    -12 mm  2023-04-05     A -12, B -12
    swelling  2023-02-25  ongoing       +15 mm                 A +15, B +15

    """
  stations = in_year(2023, pair([(50, 0.3), (4, -3.0), (50, 0.3)], share: 1.0))
  expect_output(stations, expected, "--swelling-rate 0.2 --sinking-rate 2 --min-movement 10")
}

// --- Refusals ---

test "too little input for an episode exits with 1" with scenarios {
  positions = match each(0..3) {
    0 => as_csv([])
    1 => as_csv([station("A", ground([(60, 4.0)]))])
    else => copy two_days
  }

  with_files(positions, empty_log, () => {
    expect run_command("positions log {each("", "--outlook")}")
      == refusal(1, "positions: no two stations overlap for long enough to establish an episode")
  })
}

test "bad input exits with 1, and names its file and line" with scenarios {
  with_files(two_days + "\nB,2024-01-02,1", empty_log, () => {
    expect run_command("positions log")
      == refusal(1, "positions: line 6: B already has a position for 2024-01-02")
  })
}

test "a bad log exits with 1" with scenarios {
  with_files(two_days, empty_log + ",2024-01-01,antenna", () => {
    expect run_command("positions log") == refusal(1, "log: line 2: the station has no name")
  })
}

test "a misspelled event exits with 1, and names its line" with scenarios {
  positions = as_csv(in_year(2023, pair([(20, 4.0)], share: 0.5)))
  with_files(positions, empty_log + "A,2023-01-06,visit\nB,2023-01-11,antena\n", () => {
    outcome = run_command("positions log")
    expect outcome.exit_code == 1 and outcome.stdout == ""
    expect outcome.stderr.starts_with("groundswell: log: ") and outcome.stderr.contains("line 3")
  })
}

test "a missing file or a wrong command line exits with 2" with scenarios {
  with_files(two_days, empty_log, () => {
    expect run_command("positions x") == refusal(2, "x: no such file or folder")
    expect run_command("positions").exit_code == 2
  })
}
