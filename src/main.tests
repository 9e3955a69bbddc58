// These tests run the real main on a simulated machine.
import json
import server/scenarios { CommandResult, run_command, write_file }
import ./network { Reading, date }
import ./tests/helpers/command {
  as_csv, empty_log, expect_output, refusal, with_files, with_no_files,
}
import ./tests/helpers/ground { ground, in_year, pair, station, with_gap, with_jump }
import ./tests/helpers/networks { moving, refilled, refilled_log, swap_log, two_cycles, two_days }
import ./tests/helpers/ranges { Swap }

test "the catalog is a table" with scenarios {
  expected = """
    KIND      START                   END                     MOVEMENT  PEAK REGAINED  STATIONS
    pause     1970-01-01              1970-01-31                  0 mm                 REYK 0, SENG 0, THOB 0
    swelling  1970-02-01              1970-03-02                +60 mm                 SENG +120, THOB +60
    sinking   1970-03-03              1970-03-04                -50 mm  1970-03-29     SENG -100, THOB -50
    swelling  1970-03-05              1970-04-10..1970-04-16    +74 mm                 SENG ~+148, THOB ~+74
    sinking   1970-04-11..1970-04-17  1970-04-11..1970-04-17    -88 mm  not yet        SENG ~-176, THOB ~-88
    swelling  1970-04-12..1970-04-18  ongoing                   +48 mm                 SENG ~+96, THOB ~+48

    """
  with_files(two_cycles(), swap_log, () => {
    expect run_command("positions log") == CommandResult { stdout: expected }
  })
}

test "--json prints the catalog, with its ranges and peaks" with scenarios {
  hidden_sinking = """
    \{"kind":"sinking","first_day":"1970-04-17","last_day":"1970-04-17",
    "start":\{"earliest":"1970-04-11","latest":"1970-04-17"},
    "end":\{"earliest":"1970-04-11","latest":"1970-04-17"},
    "movement_mm":-88,"peak":\{"status":"not_yet"},"stations":[
    \{"name":"SENG","movement_mm":-176,"is_approximate":true},
    \{"name":"THOB","movement_mm":-88,"is_approximate":true}]}
    """
  with_files(two_cycles(), swap_log, () => {
    output = run_command("positions log --json").stdout
    document = json.parse(output)
    expect document.at("episodes").items().map(episode => copy episode.at("kind").text())
      == ["pause", "swelling", "sinking", "swelling", "sinking", "swelling"]
    expect output.contains(hidden_sinking.replace("\n", ""))
    expect output.contains(`{"status":"regained","earliest":"1970-03-29","latest":"1970-03-29"}`)
  })
}

test "each rate's option sets its own threshold" with scenarios {
  with_files(as_csv(in_year(2023, pair([(19, 0.0), (30, -4.0), (30, 0.0)]))), empty_log, () => {
    expect not run_command("positions log --swelling-rate 2").stdout.contains("sinking")
    expect run_command("positions log --sinking-rate 2").stdout.contains("sinking")
  })
}

test "the thresholds can be changed" with scenarios {
  with_files(two_cycles(), swap_log, () => {
    expect not run_command("positions log --swelling-rate 3").stdout.contains("swelling")
    expect not run_command("positions log --min-movement 500").stdout.contains("sinking")
    expect run_command("positions log --min-movement {each("0", "-1", "NaN", "inf")}").exit_code
      == 2
  })
}

test "too little input for an episode exits with 1" with scenarios {
  positions = match each(0..3) {
    0 => as_csv([])
    1 => as_csv([station("A", ground([(60, 4.0)]))])
    else => copy two_days
  }

  with_files(positions, empty_log, () => {
    expect run_command("positions log {each("", "--outlook")}")
      == refusal(1, "positions: no two stations overlap for long enough to establish an episode")
  })
}

test "bad input exits with 1, and names its file and line" with scenarios {
  with_files(two_days + "\nB,2024-01-02,1", empty_log, () => {
    expect run_command("positions log")
      == refusal(1, "positions: line 6: B already has a position for 2024-01-02")
  })
}

test "a bad log exits with 1" with scenarios {
  with_files(two_days, empty_log + ",2024-01-01,antenna", () => {
    expect run_command("positions log") == refusal(1, "log: line 2: the station has no name")
  })
}

test "a missing file or a wrong command line exits with 2" with scenarios {
  with_files(two_days, empty_log, () => {
    expect run_command("positions x") == refusal(2, "x: no such file or folder")
    expect run_command("positions").exit_code == 2
  })
}

test "--as-of prints the catalog of that day" with scenarios {
  expected = """
    KIND      START       END         MOVEMENT  PEAK REGAINED  STATIONS
    swelling  2023-01-01  2023-01-16    +45 mm                 A +75, B +45
    sinking   2023-01-17  2023-01-17    -60 mm  not yet        A -100, B -60
    swelling  2023-01-18  ongoing       +42 mm                 A +70, B +42

    """
  expect_output(in_year(2023, refilled()), expected, "--as-of 2023-01-31", refilled_log)
}

fn without_rows_after(last: Str, file: Str) -> Text {
  rows = file.lines()
  kept = rows[1..].filter(row => row.split(',').get(1) is some(day) and day <= last)
  "{rows[0]}\n{kept.join("\n")}"
}

test "--as-of is the same as cutting both files, down to the warnings" with scenarios {
  last = "{date(each(-1, 0, 14, 15, 61, 70, 89, 90, 102, 120, 200))}"
  positions = two_cycles() + "LATE,1970-04-01,7\n"
  log = swap_log + "LATE,1970-03-01,antenna\nSENG,1970-03-13,radome\nNONE,1970-04-01,antenna\n"
  options = each("", "--json", "--outlook")
  with_files(positions, log, () => {
    then = run_command("positions log --as-of {last} {options}")
    write_file("positions", without_rows_after(last, positions))
    write_file("log", without_rows_after(last, log))
    expect then == run_command("positions log {options}")
  })
}

test "a bad row after --as-of still stops the run" with scenarios {
  (position, event) = each(
    ("SENG,1970-05-01,1", ""),  // It already has a position that day.
    ("SENG,1971-01-01,1e11", ""),
    (",1971-01-01,1", ""),
    ("", "SENG,1971-01-01,antena"),
    ("", ",1971-01-01,antenna"),
  )
  with_files(two_cycles() + position, swap_log + event, () => {
    outcome = run_command("positions log --as-of 1970-04-01")
    expect outcome.exit_code == 1 and outcome == run_command("positions log")
  })
}

test "a bad date for --as-of exits with 2" with scenarios {
  with_files(two_cycles(), swap_log, () => {
    day = each("", "soon", "1970-02-30", "1970-3-1", "19700301", "1970-03-01T00:00:00Z")
    expect run_command("positions log --as-of {day}").exit_code == 2
  })
}

test "--outlook says how far the ground and its stations have to go" with scenarios {
  expected = """
    SINKING     STATION  FROM PEAK  RATE  PEAK DUE
    2023-01-22  ground      -40 mm  +4.0  2023-02-19
    2023-01-22  A           -65 mm  +5.0  2023-02-19
    2023-01-22  B           -50 mm  +4.0  2023-02-19
    2023-01-22  C           -36 mm  +3.0  2023-02-18
    2023-01-22  D           -40 mm  +2.0  2023-02-26

    """
  stations = [
    moving("A", [(20, 6.0), (1, -140.0), (15, 5.0)]),
    with_jump(moving("B", [(20, 5.0), (1, -110.0), (15, 4.0)]), 29, 85.0),
    moving("C", [(20, 4.0), (1, -81.0), (15, 3.0)]),
    moving("D", [(20, 3.0), (1, -70.0), (15, 2.0)]),
    moving("E", [(36, 0.0)]),
  ]
  expect_output(in_year(2023, stations), expected, "--outlook", "B,2023-01-30,antenna\n")
}

test "a peak that an outage hid gives the outlook ranges" with scenarios {
  expected = """
    SINKING                 STATION    FROM PEAK  RATE  PEAK DUE
    2023-01-22..2023-02-01  ground     -30..0 mm  +3.0  2023-03-03..2023-03-13
    2023-01-22..2023-02-01  A        -30..+10 mm  +4.0  2023-03-01..2023-03-11
    2023-01-22..2023-02-01  B          -30..0 mm  +3.0  2023-03-03..2023-03-13
    2023-01-22..2023-02-01  C        -40..-20 mm  +2.0  2023-03-13..2023-03-23

    """
  stations = [
    moving("A", [(20, 4.0), (10, 0.0), (1, -110.0), (30, 4.0)]),
    moving("B", [(20, 3.0), (10, 0.0), (1, -90.0), (30, 3.0)]),
    moving("C", [(20, 2.0), (10, 0.0), (1, -80.0), (30, 2.0)]),
  ]
  expect_output(in_year(2023, stations.map(each => with_gap(each, 21, 30))), expected, "--outlook")
}

test "the outlook has an older peak that's still ahead" with scenarios {
  expected = """
    SINKING     STATION  FROM PEAK  RATE  PEAK DUE
    2023-01-27  ground     -220 mm  +4.0  2023-04-09
    2023-01-27  A          -220 mm  +5.0  2023-04-06
    2023-01-27  B          -186 mm  +4.0  2023-04-09
    2023-02-09  ground      +16 mm  +4.0  regained
    2023-02-09  A           +20 mm  +5.0  regained
    2023-02-09  B           +16 mm  +4.0  regained

    """
  a = moving("A", [(12, 5.0), (1, -40.0), (12, 5.0), (1, -300.0), (12, 5.0), (1, -40.0), (12, 5.0)])
  b = moving("B", [(12, 4.0), (1, -32.0), (12, 4.0), (1, -250.0), (12, 4.0), (1, -32.0), (12, 4.0)])
  expect_output(in_year(2023, [a, b]), expected, "--outlook")
}

test "the outlook has blanks for a silent station, and after a swap in an outage" with scenarios {
  expected = """
    SINKING     STATION  FROM PEAK  RATE  PEAK DUE
    2023-01-17  ground      -25 mm  +5.0  2023-02-24..2023-02-27
    2023-01-17  A           -30 mm  +5.0  2023-03-04
    2023-01-17  B           -25 mm  +5.0  2023-02-20..2023-02-27
    2023-01-17  C                         unknown
    2023-01-17  D                   +4.0  unknown
    2023-01-17  E            -7 mm  +3.0  2023-02-24..2023-02-27

    """
  d = moving("D", [(15, 4.0), (1, -170.0), (40, 4.0)])
  stations = [
    moving("A", [(15, 5.0), (1, -230.0), (40, 5.0)]),
    moving("B", [(15, 5.0), (1, -190.0), (33, 5.0)]),
    moving("C", [(15, 4.0), (1, -180.0), (32, 4.0)]),
    with_jump(with_gap(d, 30, 39), 35, -60.0),
    moving("E", [(15, 3.0), (1, -118.0), (37, 3.0)]),
  ]
  expect_output(in_year(2023, stations), expected, "--outlook", "D,2023-02-05,antenna\n")
}

test "the ground has no date in a pause, and its stations are in the catalog's order"
    with scenarios {
  expected = """
    SINKING     STATION  FROM PEAK  RATE  PEAK DUE
    2023-01-17  ground      -40 mm   0.0  no date
    2023-01-17  B           -45 mm  +3.0  2023-03-08
    2023-01-17  C           -40 mm   0.0  no date
    2023-01-17  A           +15 mm   0.0  regained

    """
  stations = [
    moving("A", [(15, 5.0), (1, -60.0), (15, 5.0), (20, 0.0)]),
    moving("B", [(15, 4.0), (1, -150.0), (35, 3.0)]),
    moving("C", [(15, 4.0), (1, -100.0), (15, 4.0), (20, 0.0)]),
  ]
  expect_output(in_year(2023, stations), expected, "--outlook")
}

test "the outlook as of two days after a sinking has no rates" with scenarios {
  expected = """
    SINKING     STATION  FROM PEAK  RATE  PEAK DUE
    2023-01-17  ground      -90 mm        no date
    2023-01-17  A           -90 mm        no date
    2023-01-17  B           -54 mm        no date

    """
  expect_output(in_year(2023, refilled()), expected, "--outlook --as-of 2023-01-19", refilled_log)
}

test "with no sinking, the outlook is just its header" with scenarios {
  (options, expected) = each(
    ("--outlook", "SINKING  STATION  FROM PEAK  RATE  PEAK DUE\n"),
    ("--outlook --json", `{"today":"2023-01-21","sinkings":[]}` + "\n"),
  )
  expect_output(in_year(2023, pair([(20, 5.0)])), expected, options)
}

test "--json prints the outlook to a tenth, and leaves its blanks out" with scenarios {
  expected = """
    \{"today":"2023-02-16","sinkings":[\{"start":\{"earliest":"2023-01-17","latest":"2023-01-17"},
    "ground":\{"from_peak_mm":\{"lowest":-22.5,"highest":-22.5},"mm_a_day":2.5,
    "peak":\{"status":"due","earliest":"2023-02-25","latest":"2023-02-25"}},"stations":[
    \{"name":"A","from_peak_mm":\{"lowest":-22.5,"highest":-22.5},"mm_a_day":2.5,
    "peak":\{"status":"due","earliest":"2023-02-25","latest":"2023-02-25"}},
    \{"name":"B","from_peak_mm":\{"lowest":20,"highest":20},"mm_a_day":4,
    "peak":\{"status":"regained"}},
    \{"name":"C","from_peak_mm":\{"lowest":-30,"highest":-30},"mm_a_day":0,
    "peak":\{"status":"no_date"}},
    \{"name":"D","peak":\{"status":"unknown"}}]}]}
    """
  stations = [
    moving("A", [(15, 5.0), (1, -150.0), (15, 6.0), (15, 2.5)]),
    moving("B", [(15, 4.0), (1, -100.0), (30, 4.0)]),
    moving("C", [(15, 4.0), (1, -90.0), (15, 4.0), (15, 0.0)]),
    moving("D", [(15, 3.0), (1, -80.0), (15, 3.0)]),
  ]
  expect_output(in_year(2023, stations), expected.replace("\n", "") + "\n", "--outlook --json")
}

// Adds each day's error, in millimeters, to every station's height.
fn with_shared_errors(stations: [Station], errors: [Int]) -> List<Station> {
  stations.map(plain => Station {
    ..plain,
    readings: plain.readings.map(each => {
      Reading { ..each, height: each.height + 1000 * errors[each.day] }
    }),
  })
}

// FAR stands still at 500 mm for this many days.
fn still_reference(days: Size) -> Station { station("FAR", List.filled(days, 500.0)) }

fn missed_warning(name: Str, days: Int) -> Text {
  "groundswell: warning: {name} missed {days} of the other stations' days\n"
}

test "--reference cancels a dip that every station shares" with scenarios {
  expected = """
    KIND   START       END      MOVEMENT  PEAK REGAINED  STATIONS
    pause  2023-01-01  ongoing      0 mm                 A 0, B 0

    """
  errors = List.filled_by(40, day => if 15 <= day < 20 { -40 } else { 0 })
  stations = with_shared_errors(pair([(39, 0.0)]) + [still_reference(40)], errors)
  with_files(as_csv(in_year(2023, stations)), empty_log, () => {
    expect run_command("positions log").stdout.contains("sinking")
    expect run_command("positions log --reference FAR") == CommandResult { stdout: expected }
  })
}

test "--reference finds the episodes under errors that change daily" with scenarios {
  expected = """
    KIND      START       END         MOVEMENT  PEAK REGAINED  STATIONS
    pause     2023-01-01  2023-01-13      0 mm                 A 0, B 0, C 0
    swelling  2023-01-14  2023-02-02    +60 mm                 A +100, B +60
    sinking   2023-02-03  2023-02-03    -48 mm  2023-02-19     A -80, B -48
    swelling  2023-02-04  2023-02-23    +60 mm                 A +100, B +60
    pause     2023-02-24  ongoing         0 mm                 A 0, B 0, C 0

    """
  errors = [
    -17, 11, 23, -21, -9, -18, 6, 23, 3, 5, 16, -1, 25, -12, -19, 6, -24, -1, 2, 13, 23, 24, -25,
    19, 3, -8, 21, -11, 12, -19, -5, -24, -24, -24, 16, 9, -25, -1, 18, -12, 2, 21, -24, 8, -11, 23,
    3, 6, 10, -11, -3, -11, 18, -11, 23, 4, -7, -24, 1, 10, 16, -19, -14, 15, 21, -7,
  ]
  near = pair([(12, 0.0), (20, 5.0), (1, -80.0), (20, 5.0), (12, 0.0)])
  stations = near + [moving("C", [(65, 0.0)]), still_reference(66)]
  expect_output(in_year(2023, with_shared_errors(stations, errors)), expected, "--reference far")
}

test "days that the reference missed are a gap at every station, with one warning" with scenarios {
  expected = """
    KIND     START                   END                     MOVEMENT  PEAK REGAINED  STATIONS
    pause    2023-01-01              2023-01-19..2023-01-23      0 mm                 A 0, B 0
    sinking  2023-01-20..2023-01-24  2023-01-20..2023-01-24    -60 mm  not yet        A ~-100, B ~-60
    pause    2023-01-21..2023-01-25  ongoing                     0 mm                 A ~0, B ~0

    """
  errors = [
    -22, -20, -20, -2, -15, 22, 17, -6, -9, 13, -12, 13, -23, 12, 18, -15, 2, 15, 0, 21, 7, -2, 9,
    3, 7, -8, -23, -24, -2, 4, -5, -1, 2, 8, -15, 10, -14, -10, -11, -24, -14, -5,
  ]
  stations = pair([(20, 0.0), (1, -100.0), (20, 0.0)]) + [with_gap(still_reference(42), 19, 22)]
  with_files(as_csv(in_year(2023, with_shared_errors(stations, errors))), empty_log, () => {
    expect run_command("positions log --reference FAR")
      == CommandResult { stdout: expected, stderr: missed_warning("FAR", 4) }
  })
}

test "--as-of comes before the reference, whose missed days can't be today" with scenarios {
  expected = """
    \{"today":"2023-02-18","sinkings":[\{"start":\{"earliest":"2023-02-03","latest":"2023-02-03"},
    "ground":\{"from_peak_mm":\{"lowest":-75,"highest":-75},"mm_a_day":3,
    "peak":\{"status":"due","earliest":"2023-03-05","latest":"2023-03-05"}},"stations":[
    \{"name":"A","from_peak_mm":\{"lowest":-75,"highest":-75},"mm_a_day":5,
    "peak":\{"status":"due","earliest":"2023-03-05","latest":"2023-03-05"}},
    \{"name":"B","from_peak_mm":\{"lowest":-45,"highest":-45},"mm_a_day":3,
    "peak":\{"status":"due","earliest":"2023-03-05","latest":"2023-03-05"}}]}]}
    """
  errors = [
    -10, 12, 9, -17, -2, 13, 5, 15, 12, -21, 13, -25, 5, -9, 10, -11, -13, 20, 5, 9, 10, 5, 0, 15,
    -16, -11, 15, -16, 8, -1, 22, -25, 17, 24, -21, -15, 23, 12, -23, -6, 24, -24, -8, 5, 13, 21,
    -1, 20, 25, 2, 0, 21, 11, 3, -17, -2, -19, -23, -17,
  ]
  stations =
    pair([(12, 0.0), (20, 5.0), (1, -150.0), (25, 5.0)]) + [with_gap(still_reference(59), 49, 56)]
  with_files(as_csv(in_year(2023, with_shared_errors(stations, errors))), empty_log, () => {
    expect run_command("positions log --reference FAR --outlook --json --as-of 2023-02-21")
      == CommandResult {
        stdout: expected.replace("\n", "") + "\n",
        stderr: missed_warning("FAR", 3),
      }
  })
}

test "a day on which only the reference was read isn't observed" with scenarios {
  expected = """
    \{"episodes":[\{"kind":"swelling","first_day":"2023-01-06","last_day":"2023-01-25",
    "start":\{"earliest":"2023-01-06","latest":"2023-01-06"},
    "end":\{"earliest":"2023-01-25","latest":"2023-01-25"},"movement_mm":57,"stations":[
    \{"name":"A","movement_mm":95,"is_approximate":false},
    \{"name":"B","movement_mm":57,"is_approximate":false}]}]}
    """
  errors = [
    -10, -6, -19, 21, 0, 5, -16, -20, -21, -24, 0, 10, -7, 23, -22, -11, 8, 9, -2, -8, 24, -14, -19,
    -9, -12, -24, 16, -9, -8, -13,
  ]
  near = pair([(24, 5.0)]).map(each => with_gap(each, 0, 4))
  stations = with_shared_errors(near + [still_reference(30)], errors)
  expect_output(
    in_year(2023, stations),
    expected.replace("\n", "") + "\n",
    "--reference FAR --json",
  )
}

test "the reference isn't one of the two stations that a catalog needs" with scenarios {
  with_files(
    as_csv(in_year(2023, [moving("A", [(29, 0.0)]), still_reference(30)][each(0, 1)..])),
    empty_log,
    () => {
      expect run_command("positions log --reference FAR {each("", "--outlook")}")
        == refusal(1, "positions: no two stations overlap for long enough to establish an episode")
    },
  )
}

test "a reference with no positions exits with 1" with scenarios {
  positions = as_csv(in_year(2023, pair([(29, 0.0)]) + [still_reference(30)]))
    + each("", "HILL,2023-01-01,\n")
  with_files(positions, empty_log, () => {
    expect run_command("positions log --reference hill")
      == refusal(1, "positions: the reference HILL has no positions")
  })
}

test "a reference whose positions are all after --as-of exits with 1" with scenarios {
  stations = pair([(39, 0.0)]) + [with_gap(still_reference(40), 0, 29)]
  with_files(as_csv(in_year(2023, stations)), empty_log, () => {
    expect run_command("positions log --reference FAR --as-of 2023-01-30")
      == refusal(1, "positions: the reference FAR has no positions")
  })
}

test "the reference is matched and named as in the catalog, in Icelandic too" with scenarios {
  stations = pair([(29, 0.0)]) + [Station { ..still_reference(29), name: "Höfn" }]
  with_files(as_csv(in_year(2023, stations)), empty_log, () => {
    outcome = run_command("positions log --reference {each("höfn", "HO\u{308}FN", "' Höfn '")}")
    expect outcome.exit_code == 0 and outcome.stderr == missed_warning("HÖFN", 1)
    expect run_command("positions log --reference þorb")
      == refusal(1, "positions: the reference ÞORB has no positions")
  })
}

test "a station that shares no day with the reference only adds to the warning" with scenarios {
  positions = as_csv(in_year(2023, refilled() + [still_reference(47)]))
  command = "positions log --reference FAR {each("", "--outlook")}"
  with_files(positions, empty_log + refilled_log, () => {
    without = run_command(command)
    write_file("positions", positions + "AGED,2022-06-01,0\nAGED,2022-06-02,9\n")
    write_file("log", empty_log + refilled_log + "AGED,2022-06-02,antenna\n")
    expect run_command(command)
      == CommandResult { stdout: without.stdout, stderr: missed_warning("FAR", 2) }
  })
}

test "the reference's missed days get their warning even if they leave too little" with scenarios {
  with_files(as_csv(in_year(2023, refilled() + [still_reference(1)])), empty_log, () => {
    outcome = run_command("positions log --reference FAR")
    expect outcome.exit_code == 1 and outcome.stderr.starts_with(missed_warning("FAR", 46))
  })
}

const forms: List<Text> = ["", "--json", "--outlook", "--outlook --json"]

// Returns what's printed in each of the four forms, with FAR as the reference.
fn printed_with_reference(positions: Str, log_rows: Str = "") -> List<CommandResult> {
  write_file("positions", positions)
  write_file("log", empty_log + log_rows)
  forms.map(options => run_command("positions log --reference FAR {options}"))
}

test "a swap at the reference is no movement, but a rise there looks like a sinking"
    with scenarios {
  still = """
    KIND   START       END      MOVEMENT  PEAK REGAINED  STATIONS
    pause  2023-01-01  ongoing      0 mm                 A 0, B 0

    """
  sunk = """
    SINKING     STATION  FROM PEAK  RATE  PEAK DUE
    2023-01-21  ground      -85 mm   0.0  no date
    2023-01-21  A           -85 mm   0.0  no date
    2023-01-21  B           -85 mm   0.0  no date

    """
  positions = as_csv(in_year(2023, pair([(39, 0.0)]) + [with_jump(still_reference(40), 20, 85.0)]))
  with_no_files(() => {
    expect printed_with_reference(positions, "far,2023-01-21,antenna\n")[0]
      == CommandResult { stdout: still }
    expect printed_with_reference(positions)[2] == CommandResult { stdout: sunk }
  })
}

// The ground sinks on days 61 and 62, and hasn't refilled by day 130. FAR is the last station.
fn refilling_with_reference() -> List<Station> {
  heights = ground([(30, 0.0), (30, 4.0), (2, -150.0), (68, 4.0)])
  [
    station("A", heights),
    with_gap(station("B", heights, 0.6), 40, 44),
    with_gap(station("FAR", List.filled(131, 500.0)), 80, 83),
  ]
}

test "no logged jump at the reference changes what's printed" (swaps: [Swap; 3]) with scenarios {
  plain = refilling_with_reference()
  var jumped = copy plain, log_rows = ""
  for swap in swaps {
    edit serviced = jumped[if swap.is_at_first { 0 } else { 2 }]
    serviced = with_jump(serviced, swap.day, F64(swap.own_day_error))
    serviced = with_jump(serviced, swap.day + 1, F64(swap.jump))
    log_rows.add("{serviced.name},{date(swap.day)},antenna\n")
  }

  with_no_files(() => {
    level = printed_with_reference(as_csv(plain), log_rows)
    expect level.all(outcome => outcome.exit_code == 0 and not outcome.stdout.contains("FAR"))
    expect printed_with_reference(as_csv(jumped), log_rows) == level
  })
}

test "a swap while the reference is down for over a week breaks every comparison" with scenarios {
  stations = pair([(15, 5.0), (1, -200.0), (30, 5.0)])
    + [with_jump(with_gap(still_reference(47), 25, 34), 30, -85.0)]
  expected = """
    SINKING     STATION  FROM PEAK  RATE  PEAK DUE
    2023-01-17  ground              +3.0  unknown
    2023-01-17  A                   +5.0  unknown
    2023-01-17  B                   +3.0  unknown

    """
  with_files(as_csv(in_year(2023, stations)), empty_log + "FAR,2023-01-31,radome\n", () => {
    expect run_command("positions log --reference FAR --outlook")
      == CommandResult { stdout: expected, stderr: missed_warning("FAR", 10) }
  })
}

test "a shared error of half a micrometer doesn't tip a fall that's just enough" with scenarios {
  heights = ground([(19, 0.0), (1, -20.0), (19, 0.0)])
  stations = [station("A", heights), station("B", heights), station("FAR", List.filled(40, 500.0))]
  with_no_files(() => {
    level = printed_with_reference(as_csv(stations))
    expect level[0].stdout.contains("sinking")
    error = each(50_000, -50_000, 30_050_000, 10_000_050_000, -51_200_050_000)
    fallen_days = List.filled(20, 0) + List.filled(20, error)
    expect printed_with_reference(as_csv(stations, fallen_days)) == level
    expect printed_with_reference(as_csv(stations, fallen_days.reversed())) == level
  })
}

type SharedError = Int where -100_000_000_000_000 <= it <= 100_000_000_000_000  // up to 1 km

test "no error that every station shares changes what's printed" (errors: [SharedError; 11])
    with scenarios {
  stations = refilling_with_reference()
  with_no_files(() => {
    expect printed_with_reference(as_csv(stations, errors))
      == printed_with_reference(as_csv(stations))
  })
}

test "the positions furthest apart can be measured from each other" with scenarios {
  (up, down) = each(("", "-"), ("-", ""))
  var positions = "station,date,up_mm\n"
  for day in 0..10 {
    for (name, sign) in [("A", up), ("B", up), ("FAR", down)] {
      positions.add("{name},{date(day)},{sign}10000000000.00049\n")
    }
  }

  with_files(positions, empty_log, () => {
    expect run_command("positions log --reference FAR").stdout.ends_with(" A 0, B 0\n")
  })
}
