// --reference. What a swap there does to a peak's votes is in peaks.tests.
import server/scenarios { CommandResult, run_command, write_file }
import ../network { Reading, Station, date }
import ./helpers/command { as_csv, empty_log, expect_output, refusal, with_files, with_no_files }
import ./helpers/ground { ground, in_year, pair, station, with_gap, with_jump }
import ./helpers/networks { moving, refilled, refilled_log }
import ./helpers/ranges { Swap }

// Adds each day's error, in millimeters, to every station's height.
fn with_shared_errors(stations: [Station], errors: [Int]) -> List<Station> {
  stations.map(plain => Station {
    ..plain,
    readings: plain.readings.map(each => {
      Reading { ..each, height: each.height + 1000 * errors[each.day] }
    }),
  })
}

// FAR stands still at 500 mm for this many days.
fn still_reference(days: Size) -> Station { station("FAR", List.filled(days, 500.0)) }

const forms: List<Text> = ["", "--json", "--outlook", "--outlook --json"]

// Returns what's printed in each of the four forms, with FAR as the reference.
fn printed_with_reference(positions: Str, log_rows: Str = "") -> List<CommandResult> {
  write_file("positions", positions)
  write_file("log", empty_log + log_rows)
  forms.map(options => run_command("positions log --reference FAR {options}"))
}

// The ground sinks on days 61 and 62, and hasn't refilled by day 130. FAR is the last station.
fn refilling_with_reference() -> List<Station> {
  heights = ground([(30, 0.0), (30, 4.0), (2, -150.0), (68, 4.0)])
  [
    station("A", heights),
    with_gap(station("B", heights, 0.6), 40, 44),
    with_gap(station("FAR", List.filled(131, 500.0)), 80, 83),
  ]
}

fn missed_warning(name: Str, days: Int) -> Text {
  "groundswell: warning: {name} missed {days} of the other stations' days\n"
}

// --- Errors that every station shares ---

test "--reference cancels a dip that every station shares" with scenarios {
  expected = """
    KIND   START       END      MOVEMENT  PEAK REGAINED  STATIONS
    pause  2023-01-01  ongoing      0 mm                 A 0, B 0

    """
  errors = List.filled_by(40, day => if 15 <= day < 20 { -40 } else { 0 })
  stations = with_shared_errors(pair([(39, 0.0)]) + [still_reference(40)], errors)
  with_files(as_csv(in_year(2023, stations)), empty_log, () => {
    expect run_command("positions log").stdout.contains("sinking")
    expect run_command("positions log --reference FAR") == CommandResult { stdout: expected }
  })
}

test "--reference finds the episodes under errors that change daily" with scenarios {
  expected = """
    KIND      START       END         MOVEMENT  PEAK REGAINED  STATIONS
    pause     2023-01-01  2023-01-13      0 mm                 A 0, B 0, C 0
    swelling  2023-01-14  2023-02-02    +60 mm                 A +100, B +60
    sinking   2023-02-03  2023-02-03    -48 mm  2023-02-19     A -80, B -48
    swelling  2023-02-04  2023-02-23    +60 mm                 A +100, B +60
    pause     2023-02-24  ongoing         0 mm                 A 0, B 0, C 0

    """
  errors = [
    -17, 11, 23, -21, -9, -18, 6, 23, 3, 5, 16, -1, 25, -12, -19, 6, -24, -1, 2, 13, 23, 24, -25,
    19, 3, -8, 21, -11, 12, -19, -5, -24, -24, -24, 16, 9, -25, -1, 18, -12, 2, 21, -24, 8, -11, 23,
    3, 6, 10, -11, -3, -11, 18, -11, 23, 4, -7, -24, 1, 10, 16, -19, -14, 15, 21, -7,
  ]
  near = pair([(12, 0.0), (20, 5.0), (1, -80.0), (20, 5.0), (12, 0.0)])
  stations = near + [moving("C", [(65, 0.0)]), still_reference(66)]
  expect_output(in_year(2023, with_shared_errors(stations, errors)), expected, "--reference far")
}

test "a shared error of half a micrometer doesn't tip a fall that's just enough" with scenarios {
  heights = ground([(19, 0.0), (1, -20.0), (19, 0.0)])
  stations = [station("A", heights), station("B", heights), station("FAR", List.filled(40, 500.0))]
  with_no_files(() => {
    level = printed_with_reference(as_csv(stations))
    expect level[0].stdout.contains("sinking")
    error = each(50_000, -50_000, 30_050_000, 10_000_050_000, -51_200_050_000)
    fallen_days = List.filled(20, 0) + List.filled(20, error)
    expect printed_with_reference(as_csv(stations, fallen_days)) == level
    expect printed_with_reference(as_csv(stations, fallen_days.reversed())) == level
  })
}

type SharedError = Int where -100_000_000_000_000 <= it <= 100_000_000_000_000  // up to 1 km

test "no error that every station shares changes what's printed" (errors: [SharedError; 11])
    with scenarios {
  stations = refilling_with_reference()
  with_no_files(() => {
    expect printed_with_reference(as_csv(stations, errors))
      == printed_with_reference(as_csv(stations))
  })
}

test "the positions furthest apart can be measured from each other" with scenarios {
  (up, down) = each(("", "-"), ("-", ""))
  var positions = "station,date,up_mm\n"
  for day in 0..10 {
    for (name, sign) in [("A", up), ("B", up), ("FAR", down)] {
      positions.add("{name},{date(day)},{sign}10000000000.00049\n")
    }
  }

  with_files(positions, empty_log, () => {
    expect run_command("positions log --reference FAR").stdout.ends_with(" A 0, B 0\n")
  })
}

// --- Which station is the reference ---

test "the reference is matched and named as in the catalog, in Icelandic too" with scenarios {
  stations = pair([(29, 0.0)]) + [Station { ..still_reference(29), name: "Höfn" }]
  with_files(as_csv(in_year(2023, stations)), empty_log, () => {
    outcome = run_command("positions log --reference {each("höfn", "HO\u{308}FN", "' Höfn '")}")
    expect outcome.exit_code == 0 and outcome.stderr == missed_warning("HÖFN", 1)
    expect run_command("positions log --reference þorb")
      == refusal(1, "positions: the reference ÞORB has no positions")
  })
}

test "a reference with no positions exits with 1" with scenarios {
  positions = as_csv(in_year(2023, pair([(29, 0.0)]) + [still_reference(30)]))
    + each("", "HILL,2023-01-01,\n")
  with_files(positions, empty_log, () => {
    expect run_command("positions log --reference hill")
      == refusal(1, "positions: the reference HILL has no positions")
  })
}

test "a reference whose positions are all after --as-of exits with 1" with scenarios {
  stations = pair([(39, 0.0)]) + [with_gap(still_reference(40), 0, 29)]
  with_files(as_csv(in_year(2023, stations)), empty_log, () => {
    expect run_command("positions log --reference FAR --as-of 2023-01-30")
      == refusal(1, "positions: the reference FAR has no positions")
  })
}

test "the reference isn't one of the two stations that a catalog needs" with scenarios {
  with_files(
    as_csv(in_year(2023, [moving("A", [(29, 0.0)]), still_reference(30)][each(0, 1)..])),
    empty_log,
    () => {
      expect run_command("positions log --reference FAR {each("", "--outlook")}")
        == refusal(1, "positions: no two stations overlap for long enough to establish an episode")
    },
  )
}

// --- Days that it missed, or had to itself ---

test "days that the reference missed are a gap at every station, with one warning" with scenarios {
  expected = """
    KIND     START                   END                     MOVEMENT  PEAK REGAINED  STATIONS
    pause    2023-01-01              2023-01-19..2023-01-23      0 mm                 A 0, B 0
    sinking  2023-01-20..2023-01-24  2023-01-20..2023-01-24    -60 mm  not yet        A ~-100, B ~-60
    pause    2023-01-21..2023-01-25  ongoing                     0 mm                 A ~0, B ~0

    """
  errors = [
    -22, -20, -20, -2, -15, 22, 17, -6, -9, 13, -12, 13, -23, 12, 18, -15, 2, 15, 0, 21, 7, -2, 9,
    3, 7, -8, -23, -24, -2, 4, -5, -1, 2, 8, -15, 10, -14, -10, -11, -24, -14, -5,
  ]
  stations = pair([(20, 0.0), (1, -100.0), (20, 0.0)]) + [with_gap(still_reference(42), 19, 22)]
  with_files(as_csv(in_year(2023, with_shared_errors(stations, errors))), empty_log, () => {
    expect run_command("positions log --reference FAR")
      == CommandResult { stdout: expected, stderr: missed_warning("FAR", 4) }
  })
}

test "--as-of comes before the reference, whose missed days can't be today" with scenarios {
  expected = """
    \{"today":"2023-02-18","sinkings":[\{"start":\{"earliest":"2023-02-03","latest":"2023-02-03"},
    "ground":\{"from_peak_mm":\{"lowest":-75,"highest":-75},"mm_a_day":3,
    "peak":\{"status":"due","earliest":"2023-03-05","latest":"2023-03-05"}},"stations":[
    \{"name":"A","from_peak_mm":\{"lowest":-75,"highest":-75},"mm_a_day":5,
    "peak":\{"status":"due","earliest":"2023-03-05","latest":"2023-03-05"}},
    \{"name":"B","from_peak_mm":\{"lowest":-45,"highest":-45},"mm_a_day":3,
    "peak":\{"status":"due","earliest":"2023-03-05","latest":"2023-03-05"}}]}]}
    """
  errors = [
    -10, 12, 9, -17, -2, 13, 5, 15, 12, -21, 13, -25, 5, -9, 10, -11, -13, 20, 5, 9, 10, 5, 0, 15,
    -16, -11, 15, -16, 8, -1, 22, -25, 17, 24, -21, -15, 23, 12, -23, -6, 24, -24, -8, 5, 13, 21,
    -1, 20, 25, 2, 0, 21, 11, 3, -17, -2, -19, -23, -17,
  ]
  stations =
    pair([(12, 0.0), (20, 5.0), (1, -150.0), (25, 5.0)]) + [with_gap(still_reference(59), 49, 56)]
  with_files(as_csv(in_year(2023, with_shared_errors(stations, errors))), empty_log, () => {
    expect run_command("positions log --reference FAR --outlook --json --as-of 2023-02-21")
      == CommandResult {
        stdout: expected.replace("\n", "") + "\n",
        stderr: missed_warning("FAR", 3),
      }
  })
}

test "a day on which only the reference was read isn't observed" with scenarios {
  expected = """
    \{"episodes":[\{"kind":"swelling","first_day":"2023-01-06","last_day":"2023-01-25",
    "start":\{"earliest":"2023-01-06","latest":"2023-01-06"},
    "end":\{"earliest":"2023-01-25","latest":"2023-01-25"},"movement_mm":57,"stations":[
    \{"name":"A","movement_mm":95,"is_approximate":false},
    \{"name":"B","movement_mm":57,"is_approximate":false}]}]}
    """
  errors = [
    -10, -6, -19, 21, 0, 5, -16, -20, -21, -24, 0, 10, -7, 23, -22, -11, 8, 9, -2, -8, 24, -14, -19,
    -9, -12, -24, 16, -9, -8, -13,
  ]
  near = pair([(24, 5.0)]).map(each => with_gap(each, 0, 4))
  stations = with_shared_errors(near + [still_reference(30)], errors)
  expect_output(
    in_year(2023, stations),
    expected.replace("\n", "") + "\n",
    "--reference FAR --json",
  )
}

test "a station that shares no day with the reference only adds to the warning" with scenarios {
  positions = as_csv(in_year(2023, refilled() + [still_reference(47)]))
  command = "positions log --reference FAR {each("", "--outlook")}"
  with_files(positions, empty_log + refilled_log, () => {
    without = run_command(command)
    write_file("positions", positions + "AGED,2022-06-01,0\nAGED,2022-06-02,9\n")
    write_file("log", empty_log + refilled_log + "AGED,2022-06-02,antenna\n")
    expect run_command(command)
      == CommandResult { stdout: without.stdout, stderr: missed_warning("FAR", 2) }
  })
}

test "the reference's missed days get their warning even if the outlook is empty" with scenarios {
  later = pair([(40, 4.0)], share: 0.5) + [moving("FAR", [(40, 0.0)])]
  stations = later.map(each => with_gap(each, 0, 4)) + [moving("C", [(4, 4.0)])]
  header = "SINKING  STATION  FROM PEAK  RATE  PEAK DUE\n"
  with_files(as_csv(in_year(2023, stations)), empty_log, () => {
    expect run_command("positions log --reference FAR --outlook")
      == CommandResult { stdout: header, stderr: missed_warning("FAR", 5) }
  })
}

test "the reference's missed days get their warning even if they leave too little" with scenarios {
  with_files(as_csv(in_year(2023, refilled() + [still_reference(1)])), empty_log, () => {
    outcome = run_command("positions log --reference FAR")
    expect outcome.exit_code == 1 and outcome.stderr.starts_with(missed_warning("FAR", 46))
  })
}

// --- Swaps at the reference ---

test "a swap at the reference is no movement, but a rise there looks like a sinking"
    with scenarios {
  still = """
    KIND   START       END      MOVEMENT  PEAK REGAINED  STATIONS
    pause  2023-01-01  ongoing      0 mm                 A 0, B 0

    """
  sunk = """
    SINKING     STATION  FROM PEAK  RATE  PEAK DUE
    2023-01-21  ground      -85 mm   0.0  no date
    2023-01-21  A           -85 mm   0.0  no date
    2023-01-21  B           -85 mm   0.0  no date

    """
  positions = as_csv(in_year(2023, pair([(39, 0.0)]) + [with_jump(still_reference(40), 20, 85.0)]))
  with_no_files(() => {
    expect printed_with_reference(positions, "far,2023-01-21,antenna\n")[0]
      == CommandResult { stdout: still }
    expect printed_with_reference(positions)[2] == CommandResult { stdout: sunk }
  })
}

test "no logged jump at the reference changes what's printed" (swaps: [Swap; 3]) with scenarios {
  plain = refilling_with_reference()
  var jumped = copy plain, log_rows = ""
  for swap in swaps {
    edit serviced = jumped[if swap.is_at_first { 0 } else { 2 }]
    serviced = with_jump(serviced, swap.day, F64(swap.own_day_error))
    serviced = with_jump(serviced, swap.day + 1, F64(swap.jump))
    log_rows.add("{serviced.name},{date(swap.day)},antenna\n")
  }

  with_no_files(() => {
    level = printed_with_reference(as_csv(plain), log_rows)
    expect level.all(outcome => outcome.exit_code == 0 and not outcome.stdout.contains("FAR"))
    expect printed_with_reference(as_csv(jumped), log_rows) == level
  })
}

test "a swelling is carried across a swap in a short outage at the reference" with scenarios {
  expected = """
    KIND      START       END         MOVEMENT  PEAK REGAINED  STATIONS
    swelling  2023-01-01  2023-01-31    +60 mm                 A +120, B +60
    sinking   2023-02-01  2023-02-01    -50 mm  2023-02-26     A -100, B -50
    swelling  2023-02-02  ongoing       +80 mm                 A +160, B +80

    """
  base = with_jump(with_gap(still_reference(72), 14, 16), 15, 80.0)
  stations = pair([(30, 4.0), (1, -100.0), (40, 4.0)], share: 0.5) + [base]
  with_files(as_csv(in_year(2023, stations)), empty_log + "FAR,2023-01-16,antenna\n", () => {
    expect run_command("positions log --reference FAR")
      == CommandResult { stdout: expected, stderr: missed_warning("FAR", 3) }
  })
}

test "a swap while the reference is down for over a week breaks every comparison" with scenarios {
  stations = pair([(15, 5.0), (1, -200.0), (30, 5.0)])
    + [with_jump(with_gap(still_reference(47), 25, 34), 30, -85.0)]
  expected = """
    SINKING     STATION  FROM PEAK  RATE  PEAK DUE
    2023-01-17  ground              +3.0  unknown
    2023-01-17  A                   +5.0  unknown
    2023-01-17  B                   +3.0  unknown

    """
  with_files(as_csv(in_year(2023, stations)), empty_log + "FAR,2023-01-31,radome\n", () => {
    expect run_command("positions log --reference FAR --outlook")
      == CommandResult { stdout: expected, stderr: missed_warning("FAR", 10) }
  })
}
