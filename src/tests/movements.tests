// Which stations are listed for an episode, and how far each of them moved in it. catalog.tests
// has the exact rules, on drawn timelines.
import server/scenarios { CommandResult, run_command }
import ../network { Station }
import ./helpers/answers { catalog_of, falls_in, outline }
import ./helpers/command { as_csv, empty_log, expect_output, with_files }
import ./helpers/ground { ground, in_year, pair, station, with_gap, with_jump, with_noise }
import ./helpers/networks { four_stations, joined_in_outage }
import ./helpers/ranges { FewDays, OutageDays, SlowRate, StillDays }

// --- Who supports an episode ---

test "a station that only falls alone within a sinking's end doesn't support it" {
  heights = ground([(20, 5.0), (1, -100.0), (20, 0.0)])
  late = station("C", ground([(30, 0.0), (1, -80.0), (10, 0.0)]))
  stations = [station("A", heights), with_gap(station("B", heights, 0.6), 22, 41), late]
  expect outline(stations) == "swelling 0 to 20, sinking 21 to 21..31, pause 32 to 41"
  sinking = catalog_of(stations)[1]
  expect sinking.supporters.map(each => each.movement.round()) == [-100.0, -60.0]
}

test "stations that each fall alone within a sinking's end don't support it" with scenarios {
  expected = """
    KIND      START       END                     MOVEMENT  PEAK REGAINED  STATIONS
    swelling  2023-01-01  2023-01-21                +60 mm                 A +100, B +60
    sinking   2023-01-22  2023-01-22..2023-02-07    -60 mm  not yet        A -100, B ~-60
    pause     2023-02-08  ongoing                     0 mm                 A 0, B ~0, D 0

    """
  c = station("C", ground([(26, 0.0), (1, -80.0)]))
  d = station("D", ground([(36, 0.0), (1, -80.0), (24, 0.0)]))
  sinking = pair([(20, 5.0), (1, -100.0), (40, 0.0)], down: (22, 45))
  expect_output(in_year(2023, sinking + [c, d]), expected)
}

test "a station that stands still after a swelling still supports it" with scenarios {
  expected = """
    KIND      START       END                  MOVEMENT  PEAK REGAINED  STATIONS
    pause     2023-01-01  2023-01-11               0 mm                 A 0, B 0, C 0
    swelling  2023-01-12  2023-02-10 or later   +104 mm                 A ~+150, C +104, B ~+90

    """
  c = station("C", ground([(18, 0.0), (26, 4.0), (50, 0.0)]))
  expect_output(in_year(2023, pair([(10, 0.0), (30, 5.0)]) + [c]), expected)
}

// Both stations sink on day 32, when A is down. B falls again on day 41, when A rises by `step`.
fn lone_fall_after_gap(fall: F64, step: F64, rate: F64) -> List<Station> {
  a = station("A", ground([(31, 0.0), (1, -fall), (8, 0.0), (1, step), (30, rate)]))
  b = station("B", ground([(31, 0.0), (1, -50.0), (8, 0.0), (1, -50.0), (30, 0.0)]))
  [with_gap(a, 31, 39), b]
}

test "a level day beside a hidden fall doesn't confirm another station's sinking" {
  expect falls_in(lone_fall_after_gap(60.0, 0.0, 8.0)) == [[-60.0, -50.0]]
}

test "whatever a station does after a hidden fall, it's only listed where it fell" {
  stations = lone_fall_after_gap(each(60.0, 80.0), each(-1.0, 0.0, 2.0), each(0.0, 8.0, 20.0))
  seed = each(0..60)
  noisy = with_noise(stations[0], if seed == 0 { 0.0 } else { 2.0 }, seed)
  expect falls_in([noisy, stations[1]]).all(falls => falls.all(fall => fall < 0.0))
}

// --- Movement in a sinking ---

test "a station's later fall alone is no part of a sinking" with scenarios {
  expected = """
    KIND      START                   END                     MOVEMENT  PEAK REGAINED  STATIONS
    swelling  2023-01-01              2023-01-20                +57 mm                 A +95, B +57
    sinking   2023-01-21              2023-01-21..2023-02-08    -60 mm  2023-02-27     A -100, B -60
    swelling  2023-02-07..2023-02-09  ongoing                   +66 mm                 A +110, B +66

    """
  spells = [(19, 5.0), (1, -100.0), (15, 5.0), (1, -80.0), (24, 5.0)]
  expect_output(in_year(2023, pair(spells, down: (21, 37))), expected)
}

// Two falls are the same sinking if they're at most two days apart.
type DaysBetween = Int where 2 <= it <= 25

test "a station's second fall alone never adds to a sinking" (
  between: DaysBetween,
  rate: SlowRate,
) {
  heights = ground([(20, 5.0), (1, -100.0), (between, F64(rate)), (1, -80.0), (20, 5.0)])
  stations = [station("A", heights), with_gap(station("B", heights, 0.6), 22, 100)]
  [_, sinking] = catalog_of(stations) else panic("expected two episodes")
  expect sinking.supporters.map(each => each.movement.round()) == [-100.0, -60.0]
}

test "a day's rise in the middle of a fall isn't taken off a sinking" {
  heights = ground([(30, 0.0), (3, -50.0), (1, 8.0), (3, -50.0), (30, 0.0)])
  expect falls_in([station("A", heights), station("B", heights)]) == [[-300.0, -300.0]]
}

test "a station whose fall is within two days of two sinkings fell in both" {
  stations = [20, 20, 22, 24].map(days => {
    station("S", ground([(days, 4.0), (1, -100.0), (50 - days, 4.0)]))
  })

  expect falls_in(stations) == [[-100.0, -100.0, -100.0], [-100.0, -100.0]]
}

test "however the stations' falls are staggered, each that's listed has its fall" {
  stations = [0, each(0..3), each(0..5), each(0..7)].map(late => {
    station("S", ground([(20 + late, 4.0), (1, -100.0), (30 - late, 4.0)]))
  })

  expect falls_in(stations).all(falls => falls.all(fall => fall == -100.0))
}

test "a station whose outage joins two falls doesn't count the second in the first" {
  heights = ground([(30, 3.0), (1, -100.0), (5, -1.0), (1, -200.0), (30, 0.0)])
  stations = [station("A", heights), with_gap(station("B", heights, 0.6), 32, 35)]
  expect catalog_of(stations)[1].supporters.map(each => each.movement.round()) == [-100.0, -63.0]
}

test "a hidden movement, and any fall, goes to the episode that began in the outage" {
  movements = [10.0, -10.0].map(rate => {
    catalog_of(joined_in_outage(rate))[1].supporters.map(each => each.movement.round())
  })

  expect movements == [[100.0, 50.0], [-100.0, -150.0]]
}

// --- Movement in a swelling ---

test "a station's later subsidence is no part of a swelling" with scenarios {
  expected = """
    KIND      START       END                  MOVEMENT  PEAK REGAINED  STATIONS
    pause     2023-01-01  2023-01-10               0 mm                 A 0, B 0
    swelling  2023-01-11  2023-01-25 or later    +45 mm                 A +100, B ~+45

    """
  expect_output(in_year(2023, pair([(9, 0.0), (20, 5.0), (30, -4.0)], down: (25, 59))), expected)
}

test "a station that subsides while another swells on keeps its rise" with scenarios {
  expected = """
    KIND      START       END         MOVEMENT  PEAK REGAINED  STATIONS
    pause     2023-01-01  2023-01-11      0 mm                 A 0, B 0
    swelling  2023-01-12  2023-03-12   +100 mm                 B +180, A +100
    sinking   2023-03-13  2023-03-13    -60 mm  not yet        A -100, B -60
    pause     2023-03-14  ongoing         0 mm                 A 0, B 0

    """
  a = station("A", ground([(10, 0.0), (20, 5.0), (40, -4.0), (1, -100.0), (10, 0.0)]))
  b = station("B", ground([(10, 0.0), (60, 3.0), (1, -60.0), (10, 0.0)]))
  expect_output(in_year(2023, [a, b]), expected)
}

test "a swelling has the rises on both sides of a subsidence or a small drop" with scenarios {
  expected = """
    \{"episodes":[\{"kind":"pause","first_day":"2023-01-01","last_day":"2023-01-11",
    "start":\{"earliest":"2023-01-01","latest":"2023-01-01"},
    "end":\{"earliest":"2023-01-11","latest":"2023-01-11"},"movement_mm":0,"stations":[
    \{"name":"A","movement_mm":0,"is_approximate":false},
    \{"name":"B","movement_mm":0,"is_approximate":false}]},
    \{"kind":"swelling","first_day":"2023-01-12","last_day":"2023-03-12",
    "start":\{"earliest":"2023-01-12","latest":"2023-01-12"},
    "end":\{"earliest":"2023-03-12","latest":"2023-03-12"},"movement_mm":150,"stations":[
    \{"name":"B","movement_mm":177,"is_approximate":false},
    \{"name":"A","movement_mm":150,"is_approximate":false}]},
    \{"kind":"sinking","first_day":"2023-03-13","last_day":"2023-03-13",
    "start":\{"earliest":"2023-03-13","latest":"2023-03-13"},
    "end":\{"earliest":"2023-03-13","latest":"2023-03-13"},"movement_mm":-60,
    "peak":\{"status":"not_yet"},"stations":[
    \{"name":"A","movement_mm":-100,"is_approximate":false},
    \{"name":"B","movement_mm":-60,"is_approximate":false}]},
    \{"kind":"pause","first_day":"2023-03-14","last_day":"2023-03-23",
    "start":\{"earliest":"2023-03-14","latest":"2023-03-14"},
    "end":\{"earliest":"2023-03-23","latest":"2023-03-23"},"movement_mm":0,"stations":[
    \{"name":"A","movement_mm":0,"is_approximate":false},
    \{"name":"B","movement_mm":0,"is_approximate":false}]}]}
    """
  a = station("A", ground([(10, 0.0), (20, 5.0), (30, -4.0), (10, 5.0), (1, -100.0), (10, 0.0)]))
  b = station("B", ground([(10, 0.0), (30, 3.0), (1, -15.0), (29, 3.0), (1, -60.0), (10, 0.0)]))
  expect_output(in_year(2023, [a, b]), expected.replace("\n", "") + "\n", "--json")
}

table Lull   | days: Int | rate: F64 {
  subsidence | 30        | -4.0
  small_drop | 1         | -15.0
  lone_fall  | 1         | -150.0
  standstill | 30        | 0.0
  creep      | 30        | 0.3
}

test "a station's movement in a confirmed swelling is all that it rose" (lulls: [Lull; 3]) {
  var spells: List<(Int, F64)> = [(20, 5.0)]
  for lull in lulls { spells += [(lull.days, lull.rate), (20, 5.0)] }
  heights = ground(spells)
  steady = station("B", ground([(heights.size - 1, 3.0)]))
  [swelling] = catalog_of([station("A", heights), steady]) else panic("expected one")
  risen = 400.0 + 9.0 * F64(lulls.count(lull => lull == :creep))
  expect swelling.supporters[0].movement.round() == risen
}

test "a station that's back in mid-fall doesn't turn the swelling before into a loss" {
  heights = ground([(40, 0.0), (28, 4.0), (3, -60.0), (30, 0.0)])
  stations = [station("A", heights), with_gap(station("B", heights, 0.6), 60, 69)]
  [_, swelling, sinking, _] = catalog_of(stations) else panic("expected four episodes")
  expect swelling.supporters.map(each => each.movement.round()) == [112.0, 46.0]
  expect sinking.supporters.map(each => each.movement.round()) == [-180.0, -86.0]
}

test "what a lone station loses in an outage is no part of the swelling before" {
  heights = ground([(9, 0.0), (20, 5.0), (50, -4.0)])
  stations = [with_gap(station("A", heights), 30, 69), with_gap(station("B", heights, 0.6), 25, 79)]
  [_, swelling] = catalog_of(stations) else panic("expected two episodes")
  expect swelling.supporters.map(each => each.movement.round()) == [100.0, 45.0]
}

type FallingRate = Int where -20 <= it <= -1

test "a lone station that goes down after a swelling keeps its rise, wherever its outage is" (
  rate: FallingRate,
  days_before: FewDays,
  down: OutageDays,
  days_after: StillDays,
) {
  heights = ground([(40, 5.0), (days_before + down + days_after + 1, F64(rate))])
  stations = [
    with_gap(station("A", heights), 41 + days_before, 40 + days_before + down),
    with_gap(station("B", heights, 0.6), 31, 200),
  ]

  [swelling] = catalog_of(stations) else panic("expected one episode")

  // It takes five readings to show that a swelling has stopped, and the last rise may be in them.
  expect 200.0 - 5.0 + 5.0 * F64(max(rate, -5)) <= swelling.supporters[0].movement <= 200.5
}

test "a swelling leaves out what a station gained in a gap in which it stalled" {
  watching = station("A", ground([(80, 4.0)]))
  stalled = with_gap(station("C", ground([(35, 4.0), (10, 0.0), (35, 4.0)])), 31, 49)
  [swelling] = catalog_of([watching, watching, stalled]) else panic("expected one episode")
  expect swelling.supporters.map(each => (each.movement.round(), each.is_approximate))
    == [(320.0, false), (320.0, false), (240.0, true)]
}

// --- Approximate movements ---

test "a movement from a gap in which others saw a sinking is approximate" with scenarios {
  expected = """
    KIND      START       END         MOVEMENT  PEAK REGAINED  STATIONS
    swelling  2024-01-01  2024-04-09   +709 mm                 A +792, B +792, C ~+709, D ~+709
    sinking   2024-04-10  2024-04-10    -80 mm  2024-05-20     A -80, B -80
    swelling  2024-04-11  ongoing      +120 mm                 C ~+121, D ~+121, A +120, B +120

    """
  stations = four_stations([(99, 8.0), (1, -80.0), (60, 2.0)], plain => with_gap(plain, 85, 101))
  with_files(as_csv(stations), empty_log, () => {
    expect run_command("positions log") == CommandResult { stdout: expected }
    output = run_command("positions log --json").stdout
    expect output.contains(`{"name":"C","movement_mm":708.7,"is_approximate":true}`)
  })
}

test "a movement is true to the ground or approximate, wherever a gap falls" {
  (first, down, days) = (each(45, 58, 60, 61, 62, 64, 65, 70), each(1, 2, 5, 17, 30), each(1, 5))
  watching = station("S", ground([(60, 8.0), (days, -60.0 / F64(days)), (60, 6.0)]))
  patchy = with_gap(watching, first, first + down - 1)
  found = catalog_of([watching, watching, patchy])
  expect found.size == 3
  for i, mm in [480.0, -60.0, 360.0] {
    for supporter in found[i].supporters {
      expect supporter.is_approximate or supporter.movement.round() == mm

      // Those that watched have no ~, and neither has a gap that's well inside a swelling.
      if supporter.station < 2 or first + down < 55 or first > 66 + days {
        expect not supporter.is_approximate
      }
    }
  }
}

test "a gap makes a movement approximate exactly if two others were seen sinking in it" {
  fall_days = [each(30, 31, 40, 51, 52), each(30, 31, 40, 51, 52)]
  rate = each(0.0, 4.0)
  others = fall_days.map(day => with_jump(station("S", ground([(90, rate)])), day, -60.0))
  steady = with_gap(station("S", ground([(90, rate)])), 31, 50)
  is_seen = fall_days.all(day => 31 <= day <= 51)
  for episode in catalog_of(others + [steady]) {
    own = episode.supporters.first_where(each => each.station == 2) else continue
    expect own.is_approximate == (is_seen and episode.first_day <= 51 and episode.last_day >= 31)
  }
}
