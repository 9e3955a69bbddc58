// Without noise, the ground's true sinkings are found, with their exact days and whole size.
import server/scenarios
import ../motion { Thresholds }
import ../network { Station }
import ./helpers/answers { catalog_of, falls_in, outline, sinkings, sinks_at }
import ./helpers/command { expect_output }
import ./helpers/ground { ground, in_year, pair, station, with_gap, with_jump }
import ./helpers/networks { four_stations, swelling_rates, twice }
import ./helpers/ranges { FallDays, SlowRate, SteepFall, StillDays }

// Describes a sinking that two stations measured exactly.
fn exactly(first: Int, last: Int, mm: F64) -> Text {
  "{first}..{first} to {last}..{last}: {mm.to_fixed(1)} {mm.to_fixed(1)}"
}

// --- How fast a fall has to be ---

test "a one-day fall that's slower than the sinking rate is no sinking" {
  heights = ground([(30, 0.0), (1, -30.0), (30, 0.0)])
  expect not sinks_at([station("A", heights), station("B", heights)], 50.0)
}

test "a fall is a sinking exactly if it's as fast as the sinking rate, however long it lasts" (
  days: FallDays,
  daily: SteepFall,
  rate: SteepFall,
  before: SlowRate,
) {
  heights = ground([(30, F64(before)), (days, F64(-daily)), (30, 0.0)])
  expect sinks_at([station("A", heights), station("B", heights)], F64(rate) + 0.5) == (daily > rate)
}

// --- Falls in a fast swelling ---

test "a sinking in a fast swelling is listed" with scenarios {
  expected = """
    KIND      START       END         MOVEMENT  PEAK REGAINED  STATIONS
    swelling  2024-01-01  2024-04-09   +990 mm                 A +990, B +990, C +990, D +990
    sinking   2024-04-10  2024-04-12    -57 mm  2024-04-18     A -57, B -57, C -57, D -57
    swelling  2024-04-13  ongoing      +600 mm                 A +600, B +600, C +600, D +600

    """
  expect_output(four_stations([(99, 10.0), (3, -19.0), (60, 10.0)], plain => plain), expected)
}

test "sinkings in a fast swelling have their whole size" with scenarios {
  expected = """
    KIND      START       END         MOVEMENT  PEAK REGAINED  STATIONS
    swelling  2024-01-01  2024-01-31   +240 mm                 A +300, B +240
    sinking   2024-02-01  2024-02-04    -80 mm  2024-02-14     A -100, B -80
    swelling  2024-02-05  2024-03-05   +240 mm                 A +300, B +240
    sinking   2024-03-06  2024-03-06    -22 mm  2024-03-09     A -28, B -22
    swelling  2024-03-07  ongoing      +240 mm                 A +300, B +240

    """
  a = station("A", ground([(30, 10.0), (4, -25.0), (30, 10.0), (1, -28.0), (30, 10.0)]))
  b = station("B", ground([(30, 8.0), (4, -20.0), (30, 8.0), (1, -22.0), (30, 8.0)]))
  expect_output(in_year(2024, [a, b]), expected)
}

test "no swelling hides or shrinks a fall that meets both thresholds, even just" {
  (rate, days, daily) = (each(swelling_rates), each(1..=6), each(5.0, 7.0, 10.0, 20.0, 60.0))
  total = F64(days) * daily
  expected: List<Text> = if total >= 20.0 { [exactly(41, 40 + days, total)] } else { [] }
  expect sinkings(pair([(40, rate), (days, -daily), (40, rate)], share: 1.0)) == expected
}

test "no swelling hides or shrinks a fall if the thresholds are low" {
  (rate, days, daily) = (each(swelling_rates), each(3..=6), each(2.0, 3.0, 19.0))
  low = Thresholds { sinking_rate: 2.0, movement: 5.0 }
  expect sinkings(pair([(40, rate), (days, -daily), (40, rate)], share: 1.0), low)
    == [exactly(41, 40 + days, F64(days) * daily)]
}

test "missed days don't make a fast swelling look too noisy for a sinking" {
  rate = each(swelling_rates)
  var patchy = station("S", ground([(61, rate), (1, -25.0), (60, rate)]))
  patchy.readings.retain(reading => reading.day % 3 != 0 or 59 <= reading.day <= 64)
  expect sinkings(twice(patchy)) == [exactly(62, 62, 25.0)]
}

// --- A fall's first and last days ---

type Rate = Int where 0 <= it <= 100
type DailyFall = Int where 5 <= it <= 60

test "an uneven fall is whole, whatever the rates before and after it" (
  rates: [Rate; 2],
  daily: [DailyFall; 8],
  days: FallDays,
) {
  fall = daily[..days].map(mm => (1, F64(-mm)))
  total = -fall.sum(((_, rise)) => rise)
  expected: List<Text> = if total >= 20.0 { [exactly(41, 40 + days, total)] } else { [] }
  expect sinkings(pair([(40, F64(rates[0]))] + fall + [(40, F64(rates[1]))], share: 1.0))
    == expected
}

test "a fall that speeds up and slows down is whole" {
  fall = [5.0, 7.0, 11.0, 11.0, 9.0].map(mm => (1, -mm))
  expect sinkings(pair([(40, 0.0)] + fall + [(40, 0.0)], share: 1.0)) == [exactly(41, 45, 43.0)]
}

test "a fall stays whole as the readings after it come in" {
  (rate, days_after) = (each(swelling_rates), each(0..6))
  stations = pair([(40, rate), (2, -10.0), (1, -40.0), (days_after, rate)], share: 1.0)
  [found] = sinkings(stations) else panic("expected one sinking")
  expect found.starts_with("41..41 to 43..") and found.ends_with(": 60.0 60.0")
}

test "three still days before a fall aren't taken for a ramp" {
  heights = ground([(23, 3.0), (3, 0.0), (3, -40.0), (27, 0.0)])
  expect sinkings([station("A", heights), station("B", heights, 0.6)])
    == ["27..27 to 29..29: 120.0 72.0"]
}

// --- One sinking or two ---

test "two sinkings are two episodes, though a station was replaced between them" {
  heights = ground([(50, 3.0), (1, -100.0), (600, 0.0), (1, -50.0), (50, 0.0)])
  lost = with_gap(station("B", heights, 0.6), 52, 702)
  expect outline([station("A", heights), lost, with_gap(station("C", heights), 0, 60)])
    == "swelling 0 to 50, sinking 51 to 51..651, sinking 652 to 652, pause 653 to 702"
}

test "the days between two sinkings that one station saw are in the first one's end"
    with scenarios {
  expected = """
    KIND      START       END                     MOVEMENT  PEAK REGAINED  STATIONS
    swelling  2023-01-01  2023-01-21                +60 mm                 A +100, B +60
    sinking   2023-01-22  2023-01-22..2023-02-21    -60 mm  unknown        A -100, B ~-60
    sinking   2023-02-22  2023-02-22                -40 mm  unknown        A -50, C -40
    pause     2023-02-23  ongoing                     0 mm                 A 0, C 0

    """
  spells = [(20, 5.0), (1, -100.0), (30, 0.0), (1, -50.0), (20, 0.0)]
  c = with_gap(station("C", ground([(51, 0.0), (1, -40.0), (20, 0.0)])), 0, 30)
  expect_output(in_year(2023, pair(spells, down: (22, 72)) + [c]), expected)
}

type DaysApart = Int where 5 <= it <= 60

test "falls that are five days or more apart are two sinkings, whoever saw the days between" (
  apart: DaysApart,
  rate: SlowRate,
  days_read: (StillDays, StillDays),
  is_replaced: Bool,
) {
  heights = ground([(30, 3.0), (1, -100.0), (apart, F64(rate)), (1, -200.0), (30, 0.0)])
  second = 32 + apart
  other = station("B", heights, 0.6)
  (lost, back) = (32 + min(days_read.0, apart - 2), second - 1 - min(days_read.1, apart - 2))
  others: List<Station> = if is_replaced {
    // A first reading that the next one falls from is wild, so the new station needs two.
    [with_gap(other, lost, 200), with_gap(other, 0, back - 2)]
  } else {
    [with_gap(other, lost, back - 1)]
  }

  sinkings =
    catalog_of([station("A", heights)] + others).filter(episode => episode.motion == :sinking)
  falls = sinkings.map(sinking => sinking.supporters[0].movement.round())

  // One or two readings between a long outage and a fall may look wild, and that fall is then lost.
  if not is_replaced and back - lost > 7 and min(days_read.0, days_read.1) < 2 and falls.size == 1 {
    expect falls
      == [if days_read.1 < 2 and sinkings[0].start.latest == 31 { -100.0 } else { -200.0 }]
    return
  }

  expect falls == [-100.0, -200.0]
  expect sinkings[1].start.earliest <= second <= sinkings[1].start.latest
}

test "a lone fall that joins two sinkings counts in the one that they make" {
  steady = station("B", ground([(30, 0.0), (1, -100.0), (5, 0.0), (1, -100.0), (30, 0.0)]))
  expect falls_in([steady, steady]) == [[-100.0, -100.0], [-100.0, -100.0]]
  expect falls_in([with_jump(steady, 34, -50.0), steady]) == [[-250.0, -200.0]]
}
