// A logged swap never counts as ground movement. What one does to a peak is in peaks.tests, and
// swaps at the reference are in reference.tests.
import server/scenarios { CommandResult, run_command, write_file }
import ../network { Station, date }
import ./helpers/answers { catalog_of, falls_in, outline }
import ./helpers/command { as_csv, empty_log, expect_output, with_files, with_no_files }
import ./helpers/ground { ground, in_year, station, with_gap, with_jump, with_noise, with_swap }
import ./helpers/networks { distant, middle, near, swap_log, two_cycles, whole_cycle }
import ./helpers/ranges { CycleDay, FallSize, FewDays, Jump, OutageDays, Seed, SteadyRate, Swap }

// --- A swap's jump ---

test "swaps at two stations on one day are a sinking only if they aren't logged" {
  expect outline([with_swap(near(), 15, -80.0), with_swap(middle(), 15, -60.0)]) == whole_cycle
  expect outline([with_jump(near(), 15, -80.0), with_jump(middle(), 15, -60.0)])
    .starts_with("pause 0 to 14, sinking 15 to 15, pause 16 to 30")
}

test "swaps that are logged a day off still aren't movement" {
  logged = each(13, 14, 16)  // A swap on day 14 or 15 would first show in full on day 15.
  stations =
    [near(), middle()].map(plain => Station { ..with_jump(plain, 15, -80.0), swaps: [logged] })
  expect outline(stations) == whole_cycle
}

test "swaps on still ground leave one pause" (swaps: [(CycleDay, Jump); 4]) {
  var stations = [distant(), distant()]
  for (day, jump) in swaps {
    for edit serviced in stations { serviced = with_swap(serviced, day, F64(jump)) }
  }

  [only] = catalog_of(stations) else panic("expected one episode")
  expect only.motion == :pause and only.supporters.all(each => each.movement == 0.0)
}

test "the size of a logged jump changes nothing" (day: CycleDay, jumps: [Jump; 2], seed: Seed) {
  stations = [with_noise(near(), 3.0, seed), with_noise(middle(), 3.0, seed + 1)]
  jumped = List.filled_by(2, i => with_swap(stations[i], day, F64(jumps[i])))
  level = stations.map(plain => with_swap(plain, day, 0.0))
  expect catalog_of(jumped) == catalog_of(level)
}

// The stations are spelled in lower case in the log, and `scale` multiplies what each swap does.
fn printed_with_swaps(swaps: [Swap], scale: F64, options: Str) -> CommandResult {
  heights = ground([(30, 0.0), (30, 4.0), (2, -50.0), (68, 4.0)])
  var stations = [station("A", heights), station("B", heights, 0.6)], log = copy empty_log
  for swap in swaps {
    edit serviced = stations[if swap.is_at_first { 0 } else { 1 }]
    serviced = with_jump(serviced, swap.day, scale * F64(swap.own_day_error))
    serviced = with_jump(serviced, swap.day + 1, scale * F64(swap.jump))
    log.add("{serviced.name.lower_ascii()},{date(swap.day)},antenna\n")
  }

  write_file("positions", as_csv(stations))
  write_file("log", log)
  run_command("positions log --json {options}")
}

test "no logged jump changes what's printed" (swaps: [Swap; 3]) with scenarios {
  with_no_files(() => {
    for options in ["", "--outlook"] {
      level = printed_with_swaps(swaps, 0.0, options)
      expect level.exit_code == 0
      expect printed_with_swaps(swaps, 1.0, options) == level
    }
  })
}

// --- Swaps in a swelling ---

test "a swap in the middle of a slow swelling doesn't erase it" {
  heights = ground([(100, 0.0), (50, 0.7), (100, 0.0)])
  expect outline([with_swap(station("A", heights), 125, 80.0), station("B", heights)])
    == "pause 0 to 100, swelling 101 to 150, pause 151 to 250"
}

type SwellingDay = Int where 10 <= it <= 50
type TotalRise = Int where 31 <= it <= 200

test "swaps inside a steady swelling change no date or movement" (
  total: TotalRise,
  swaps: [(Bool, SwellingDay, Jump); 3],
) {
  heights = ground([(100, 0.0), (60, F64(total) / 60.0), (100, 0.0)])
  var stations = [station("A", heights), station("B", heights)]
  for (is_at_first, day, jump) in swaps {
    edit serviced = stations[if is_at_first { 0 } else { 1 }]
    serviced = with_swap(serviced, 100 + day, F64(jump))
  }

  expect outline(stations) == "pause 0 to 100, swelling 101 to 160, pause 161 to 260"
  expect catalog_of(stations)[1].supporters.map(each => each.movement.round()) == [F64(total); 2]
}

// --- Swaps beside a sinking ---

test "a swap during a sinking takes that station out of it" {
  stations = [near(), middle(), with_swap(with_gap(near(), 61, 62), 62, -500.0)]
  expect outline(stations) == whole_cycle
  expect catalog_of(stations)[2].supporters.map(each => Int(each.station)) == [0, 1]
}

// Both stations read a fall on January 22, and come back on February 11 with new antennas.
fn silent_after_fall() -> List<Station> {
  heights = ground([(20, 5.0), (1, -100.0), (40, 0.0)])
  [station("A", heights), station("B", heights, 0.6)].map(
    plain => with_jump(with_gap(plain, 22, 40), 41, 30.0)
  )
}

test "a sinking stays listed if the swaps come three days or more after it" with scenarios {
  expected = """
    KIND      START                   END                     MOVEMENT  PEAK REGAINED  STATIONS
    swelling  2023-01-01              2023-01-21                +60 mm                 A +100, B +60
    sinking   2023-01-22              2023-01-22..2023-02-11    -60 mm  unknown        A ~-100, B ~-60
    pause     2023-01-23..2023-02-12  ongoing                     0 mm                 A ~0, B ~0

    """
  log_rows = "A,2023-01-25,antenna\nB,2023-02-05,antenna\n"
  expect_output(in_year(2023, silent_after_fall()), expected, log_rows: log_rows)
}

test "a last reading two days before a swap may be the swap's jump" with scenarios {
  expected = """
    KIND      START                   END                     MOVEMENT  PEAK REGAINED  STATIONS
    swelling  2023-01-01              2023-01-21..2023-02-11    +60 mm                 A ~+100, B ~+60
    pause     2023-01-22..2023-02-12  ongoing                     0 mm                 A ~0, B ~0

    """
  log_rows = "A,2023-01-24,antenna\nB,2023-01-24,antenna\n"
  expect_output(in_year(2023, silent_after_fall()), expected, log_rows: log_rows)
}

test "a fall that two stations read stays a sinking, whatever follows their later swaps" (
  fall: FallSize,
  rates: [SteadyRate; 2],
  days_read: [FewDays; 2],
  waits: [OutageDays; 2],
  jump: Jump,
) {
  swap_day = 34 + days_read[0] + waits[0]
  back = swap_day + waits[1]
  before = ground([(30, F64(rates[0])), (1, F64(-fall)), (days_read[0], 0.0)])
  heights =
    before + ground([(back - before.size, 0.0), (days_read[1] + each(0, 30), F64(rates[1]))])
  stations = [1.0, 0.6].map(share => {
    with_swap(with_gap(station("S", heights, share), before.size, back - 1), swap_day, F64(jump))
  })

  while_silent = falls_in(stations.map(each => with_gap(each, back, heights.size)))
  expect falls_in(stations).map(falls => falls.size) == while_silent.map(falls => falls.size)

  // A few level readings after the fall may be fitted with the slope that follows the swap.
  expect falls_in(stations) == while_silent or (days_read[0] > 0 and rates[1] != 0)
  expect while_silent == [[F64(-fall), (0.6 * F64(-fall)).round()]]
}

// --- The log ---

test "a swap at an unknown station gets a warning" with scenarios {
  with_files(two_cycles(), swap_log + "C,2024-01-01,antenna", () => {
    outcome = run_command("positions log")
    expect outcome.exit_code == 0
    expect outcome.stderr
      == "groundswell: warning: the log has a swap at C, which has no positions\n"
  })
}

test "a receiver's or a radome's step is removed, but a fall at a visit counts" with scenarios {
  expected = """
    KIND     START       END         MOVEMENT  PEAK REGAINED  STATIONS
    pause    2023-01-01  2023-02-09      0 mm                 A 0, B 0
    sinking  2023-02-10  2023-02-10    -40 mm  not yet        A -50, B -40
    pause    2023-02-11  ongoing         0 mm                 A 0, B 0

    """
  log = """
    station,date,event
    a,2023-01-16,receiver
    B,2023-01-16,radome
    A,2023-02-10,visit
    B,2023-02-10,visit
    HILL,2023-01-10,antenna
    """

  // The rows run backward, with mixed spellings, an extra column and one empty height.
  var positions = "date,east_mm,up_mm,station\n"
  for (name, fall) in [("B", 40.0), ("A", 50.0)] {
    heights = ground([(14, 0.0), (1, -60.0), (24, 0.0), (1, -fall), (20, 0.0)])
    for at, reading in reverse in_year(2023, [station(name, heights)])[0].readings {
      mm = if name == "A" and at == 28 { "" } else { "{reading.height / 1000}" }
      spelling = if at % 2 == 0 { copy name } else { name.lower_ascii() }
      positions.add("{date(reading.day)},3,{mm},{spelling}\n")
    }
  }

  warning = "groundswell: warning: the log has a swap at HILL, which has no positions\n"
  with_files(positions, log, () => {
    expect run_command("positions log") == CommandResult { stdout: expected, stderr: warning }
  })
}
