// These tests run the real main on a simulated machine.
import json
import server/scenarios { CommandResult, run_command, write_file }
import ./network { date }
import ./tests/helpers/command { as_csv, empty_log, expect_output, refusal, with_files }
import ./tests/helpers/ground { ground, in_year, pair, station, with_gap, with_jump }
import ./tests/helpers/networks { moving, refilled, refilled_log, swap_log, two_cycles, two_days }

test "the catalog is a table" with scenarios {
  expected = """
    KIND      START                   END                     MOVEMENT  PEAK REGAINED  STATIONS
    pause     1970-01-01              1970-01-31                  0 mm                 REYK 0, SENG 0, THOB 0
    swelling  1970-02-01              1970-03-02                +60 mm                 SENG +120, THOB +60
    sinking   1970-03-03              1970-03-04                -50 mm  1970-03-29     SENG -100, THOB -50
    swelling  1970-03-05              1970-04-10..1970-04-16    +74 mm                 SENG ~+148, THOB ~+74
    sinking   1970-04-11..1970-04-17  1970-04-11..1970-04-17    -88 mm  not yet        SENG ~-176, THOB ~-88
    swelling  1970-04-12..1970-04-18  ongoing                   +48 mm                 SENG ~+96, THOB ~+48

    """
  with_files(two_cycles(), swap_log, () => {
    expect run_command("positions log") == CommandResult { stdout: expected }
  })
}

test "--json prints the catalog, with its ranges and peaks" with scenarios {
  hidden_sinking = """
    \{"kind":"sinking","first_day":"1970-04-17","last_day":"1970-04-17",
    "start":\{"earliest":"1970-04-11","latest":"1970-04-17"},
    "end":\{"earliest":"1970-04-11","latest":"1970-04-17"},
    "movement_mm":-88,"peak":\{"status":"not_yet"},"stations":[
    \{"name":"SENG","movement_mm":-176,"is_approximate":true},
    \{"name":"THOB","movement_mm":-88,"is_approximate":true}]}
    """
  with_files(two_cycles(), swap_log, () => {
    output = run_command("positions log --json").stdout
    document = json.parse(output)
    expect document.at("episodes").items().map(episode => copy episode.at("kind").text())
      == ["pause", "swelling", "sinking", "swelling", "sinking", "swelling"]
    expect output.contains(hidden_sinking.replace("\n", ""))
    expect output.contains(`{"status":"regained","earliest":"1970-03-29","latest":"1970-03-29"}`)
  })
}

test "each rate's option sets its own threshold" with scenarios {
  with_files(as_csv(in_year(2023, pair([(19, 0.0), (30, -4.0), (30, 0.0)]))), empty_log, () => {
    expect not run_command("positions log --swelling-rate 2").stdout.contains("sinking")
    expect run_command("positions log --sinking-rate 2").stdout.contains("sinking")
  })
}

test "the thresholds can be changed" with scenarios {
  with_files(two_cycles(), swap_log, () => {
    expect not run_command("positions log --swelling-rate 3").stdout.contains("swelling")
    expect not run_command("positions log --min-movement 500").stdout.contains("sinking")
    expect run_command("positions log --min-movement {each("0", "-1", "NaN", "inf")}").exit_code
      == 2
  })
}

test "too little input for an episode exits with 1" with scenarios {
  positions = match each(0..3) {
    0 => as_csv([])
    1 => as_csv([station("A", ground([(60, 4.0)]))])
    else => copy two_days
  }

  with_files(positions, empty_log, () => {
    expect run_command("positions log {each("", "--outlook")}")
      == refusal(1, "positions: no two stations overlap for long enough to establish an episode")
  })
}

test "bad input exits with 1, and names its file and line" with scenarios {
  with_files(two_days + "\nB,2024-01-02,1", empty_log, () => {
    expect run_command("positions log")
      == refusal(1, "positions: line 6: B already has a position for 2024-01-02")
  })
}

test "a bad log exits with 1" with scenarios {
  with_files(two_days, empty_log + ",2024-01-01,antenna", () => {
    expect run_command("positions log") == refusal(1, "log: line 2: the station has no name")
  })
}

test "a missing file or a wrong command line exits with 2" with scenarios {
  with_files(two_days, empty_log, () => {
    expect run_command("positions x") == refusal(2, "x: no such file or folder")
    expect run_command("positions").exit_code == 2
  })
}

test "--as-of prints the catalog of that day" with scenarios {
  expected = """
    KIND      START       END         MOVEMENT  PEAK REGAINED  STATIONS
    swelling  2023-01-01  2023-01-16    +45 mm                 A +75, B +45
    sinking   2023-01-17  2023-01-17    -60 mm  not yet        A -100, B -60
    swelling  2023-01-18  ongoing       +42 mm                 A +70, B +42

    """
  expect_output(in_year(2023, refilled()), expected, "--as-of 2023-01-31", refilled_log)
}

fn without_rows_after(last: Str, file: Str) -> Text {
  rows = file.lines()
  kept = rows[1..].filter(row => row.split(',').get(1) is some(day) and day <= last)
  "{rows[0]}\n{kept.join("\n")}"
}

test "--as-of is the same as cutting both files, down to the warnings" with scenarios {
  last = "{date(each(-1, 0, 14, 15, 61, 70, 89, 90, 102, 120, 200))}"
  positions = two_cycles() + "LATE,1970-04-01,7\n"
  log = swap_log + "LATE,1970-03-01,antenna\nSENG,1970-03-13,radome\nNONE,1970-04-01,antenna\n"
  options = each("", "--json", "--outlook")
  with_files(positions, log, () => {
    then = run_command("positions log --as-of {last} {options}")
    write_file("positions", without_rows_after(last, positions))
    write_file("log", without_rows_after(last, log))
    expect then == run_command("positions log {options}")
  })
}

test "a bad row after --as-of still stops the run" with scenarios {
  (position, event) = each(
    ("SENG,1970-05-01,1", ""),  // It already has a position that day.
    ("SENG,1971-01-01,1e11", ""),
    (",1971-01-01,1", ""),
    ("", "SENG,1971-01-01,antena"),
    ("", ",1971-01-01,antenna"),
  )
  with_files(two_cycles() + position, swap_log + event, () => {
    outcome = run_command("positions log --as-of 1970-04-01")
    expect outcome.exit_code == 1 and outcome == run_command("positions log")
  })
}

test "a bad date for --as-of exits with 2" with scenarios {
  with_files(two_cycles(), swap_log, () => {
    day = each("", "soon", "1970-02-30", "1970-3-1", "19700301", "1970-03-01T00:00:00Z")
    expect run_command("positions log --as-of {day}").exit_code == 2
  })
}

test "--outlook says how far the ground and its stations have to go" with scenarios {
  expected = """
    SINKING     STATION  FROM PEAK  RATE  PEAK DUE
    2023-01-22  ground      -40 mm  +4.0  2023-02-19
    2023-01-22  A           -65 mm  +5.0  2023-02-19
    2023-01-22  B           -50 mm  +4.0  2023-02-19
    2023-01-22  C           -36 mm  +3.0  2023-02-18
    2023-01-22  D           -40 mm  +2.0  2023-02-26

    """
  stations = [
    moving("A", [(20, 6.0), (1, -140.0), (15, 5.0)]),
    with_jump(moving("B", [(20, 5.0), (1, -110.0), (15, 4.0)]), 29, 85.0),
    moving("C", [(20, 4.0), (1, -81.0), (15, 3.0)]),
    moving("D", [(20, 3.0), (1, -70.0), (15, 2.0)]),
    moving("E", [(36, 0.0)]),
  ]
  expect_output(in_year(2023, stations), expected, "--outlook", "B,2023-01-30,antenna\n")
}

test "a peak that an outage hid gives the outlook ranges" with scenarios {
  expected = """
    SINKING                 STATION    FROM PEAK  RATE  PEAK DUE
    2023-01-22..2023-02-01  ground     -30..0 mm  +3.0  2023-03-03..2023-03-13
    2023-01-22..2023-02-01  A        -30..+10 mm  +4.0  2023-03-01..2023-03-11
    2023-01-22..2023-02-01  B          -30..0 mm  +3.0  2023-03-03..2023-03-13
    2023-01-22..2023-02-01  C        -40..-20 mm  +2.0  2023-03-13..2023-03-23

    """
  stations = [
    moving("A", [(20, 4.0), (10, 0.0), (1, -110.0), (30, 4.0)]),
    moving("B", [(20, 3.0), (10, 0.0), (1, -90.0), (30, 3.0)]),
    moving("C", [(20, 2.0), (10, 0.0), (1, -80.0), (30, 2.0)]),
  ]
  expect_output(in_year(2023, stations.map(each => with_gap(each, 21, 30))), expected, "--outlook")
}

test "the outlook has an older peak that's still ahead" with scenarios {
  expected = """
    SINKING     STATION  FROM PEAK  RATE  PEAK DUE
    2023-01-27  ground     -220 mm  +4.0  2023-04-09
    2023-01-27  A          -220 mm  +5.0  2023-04-06
    2023-01-27  B          -186 mm  +4.0  2023-04-09
    2023-02-09  ground      +16 mm  +4.0  regained
    2023-02-09  A           +20 mm  +5.0  regained
    2023-02-09  B           +16 mm  +4.0  regained

    """
  a = moving("A", [(12, 5.0), (1, -40.0), (12, 5.0), (1, -300.0), (12, 5.0), (1, -40.0), (12, 5.0)])
  b = moving("B", [(12, 4.0), (1, -32.0), (12, 4.0), (1, -250.0), (12, 4.0), (1, -32.0), (12, 4.0)])
  expect_output(in_year(2023, [a, b]), expected, "--outlook")
}

test "the outlook has blanks for a silent station, and after a swap in an outage" with scenarios {
  expected = """
    SINKING     STATION  FROM PEAK  RATE  PEAK DUE
    2023-01-17  ground      -25 mm  +5.0  2023-02-24..2023-02-27
    2023-01-17  A           -30 mm  +5.0  2023-03-04
    2023-01-17  B           -25 mm  +5.0  2023-02-20..2023-02-27
    2023-01-17  C                         unknown
    2023-01-17  D                   +4.0  unknown
    2023-01-17  E            -7 mm  +3.0  2023-02-24..2023-02-27

    """
  d = moving("D", [(15, 4.0), (1, -170.0), (40, 4.0)])
  stations = [
    moving("A", [(15, 5.0), (1, -230.0), (40, 5.0)]),
    moving("B", [(15, 5.0), (1, -190.0), (33, 5.0)]),
    moving("C", [(15, 4.0), (1, -180.0), (32, 4.0)]),
    with_jump(with_gap(d, 30, 39), 35, -60.0),
    moving("E", [(15, 3.0), (1, -118.0), (37, 3.0)]),
  ]
  expect_output(in_year(2023, stations), expected, "--outlook", "D,2023-02-05,antenna\n")
}

test "the ground has no date in a pause, and its stations are in the catalog's order"
    with scenarios {
  expected = """
    SINKING     STATION  FROM PEAK  RATE  PEAK DUE
    2023-01-17  ground      -40 mm   0.0  no date
    2023-01-17  B           -45 mm  +3.0  2023-03-08
    2023-01-17  C           -40 mm   0.0  no date
    2023-01-17  A           +15 mm   0.0  regained

    """
  stations = [
    moving("A", [(15, 5.0), (1, -60.0), (15, 5.0), (20, 0.0)]),
    moving("B", [(15, 4.0), (1, -150.0), (35, 3.0)]),
    moving("C", [(15, 4.0), (1, -100.0), (15, 4.0), (20, 0.0)]),
  ]
  expect_output(in_year(2023, stations), expected, "--outlook")
}

test "the outlook as of two days after a sinking has no rates" with scenarios {
  expected = """
    SINKING     STATION  FROM PEAK  RATE  PEAK DUE
    2023-01-17  ground      -90 mm        no date
    2023-01-17  A           -90 mm        no date
    2023-01-17  B           -54 mm        no date

    """
  expect_output(in_year(2023, refilled()), expected, "--outlook --as-of 2023-01-19", refilled_log)
}

test "with no sinking, the outlook is just its header" with scenarios {
  (options, expected) = each(
    ("--outlook", "SINKING  STATION  FROM PEAK  RATE  PEAK DUE\n"),
    ("--outlook --json", `{"today":"2023-01-21","sinkings":[]}` + "\n"),
  )
  expect_output(in_year(2023, pair([(20, 5.0)])), expected, options)
}

test "--json prints the outlook to a tenth, and leaves its blanks out" with scenarios {
  expected = """
    \{"today":"2023-02-16","sinkings":[\{"start":\{"earliest":"2023-01-17","latest":"2023-01-17"},
    "ground":\{"from_peak_mm":\{"lowest":-22.5,"highest":-22.5},"mm_a_day":2.5,
    "peak":\{"status":"due","earliest":"2023-02-25","latest":"2023-02-25"}},"stations":[
    \{"name":"A","from_peak_mm":\{"lowest":-22.5,"highest":-22.5},"mm_a_day":2.5,
    "peak":\{"status":"due","earliest":"2023-02-25","latest":"2023-02-25"}},
    \{"name":"B","from_peak_mm":\{"lowest":20,"highest":20},"mm_a_day":4,
    "peak":\{"status":"regained"}},
    \{"name":"C","from_peak_mm":\{"lowest":-30,"highest":-30},"mm_a_day":0,
    "peak":\{"status":"no_date"}},
    \{"name":"D","peak":\{"status":"unknown"}}]}]}
    """
  stations = [
    moving("A", [(15, 5.0), (1, -150.0), (15, 6.0), (15, 2.5)]),
    moving("B", [(15, 4.0), (1, -100.0), (30, 4.0)]),
    moving("C", [(15, 4.0), (1, -90.0), (15, 4.0), (15, 0.0)]),
    moving("D", [(15, 3.0), (1, -80.0), (15, 3.0)]),
  ]
  expect_output(in_year(2023, stations), expected.replace("\n", "") + "\n", "--outlook --json")
}
