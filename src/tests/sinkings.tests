// Whether the whole analysis finds the ground's true sinkings, and no others.
import ../motion { Thresholds }
import ../network { Station }
import ../reference
import ./helpers/answers { catalog_of, sinkings }
import ./helpers/ground { ground, pair, station, with_noise }
import ./helpers/networks { swelling_rates, twice }
import ./helpers/ranges { FallDays }

// Describes a sinking that two stations measured exactly.
fn exactly(first: Int, last: Int, mm: F64) -> Text {
  "{first}..{first} to {last}..{last}: {mm.to_fixed(1)} {mm.to_fixed(1)}"
}

test "no swelling hides or shrinks a fall that meets both thresholds, even just" {
  (rate, days, daily) = (each(swelling_rates), each(1..=6), each(5.0, 7.0, 10.0, 20.0, 60.0))
  total = F64(days) * daily
  expected: List<Text> = if total >= 20.0 { [exactly(41, 40 + days, total)] } else { [] }
  expect sinkings(pair([(40, rate), (days, -daily), (40, rate)], share: 1.0)) == expected
}

test "no swelling hides or shrinks a fall if the thresholds are low" {
  (rate, days, daily) = (each(swelling_rates), each(3..=6), each(2.0, 3.0, 19.0))
  low = Thresholds { sinking_rate: 2.0, movement: 5.0 }
  expect sinkings(pair([(40, rate), (days, -daily), (40, rate)], share: 1.0), low)
    == [exactly(41, 40 + days, F64(days) * daily)]
}

type Rate = Int where 0 <= it <= 100
type DailyFall = Int where 5 <= it <= 60

test "an uneven fall is whole, whatever the rates before and after it" (
  rates: [Rate; 2],
  daily: [DailyFall; 8],
  days: FallDays,
) {
  fall = daily[..days].map(mm => (1, F64(-mm)))
  total = -fall.sum(((_, rise)) => rise)
  expected: List<Text> = if total >= 20.0 { [exactly(41, 40 + days, total)] } else { [] }
  expect sinkings(pair([(40, F64(rates[0]))] + fall + [(40, F64(rates[1]))], share: 1.0))
    == expected
}

test "a fall that speeds up and slows down is whole" {
  fall = [5.0, 7.0, 11.0, 11.0, 9.0].map(mm => (1, -mm))
  expect sinkings(pair([(40, 0.0)] + fall + [(40, 0.0)], share: 1.0)) == [exactly(41, 45, 43.0)]
}

test "a fall stays whole as the readings after it come in" {
  (rate, days_after) = (each(swelling_rates), each(0..6))
  stations = pair([(40, rate), (2, -10.0), (1, -40.0), (days_after, rate)], share: 1.0)
  [found] = sinkings(stations) else panic("expected one sinking")
  expect found.starts_with("41..41 to 43..") and found.ends_with(": 60.0 60.0")
}

test "missed days don't make a fast swelling look too noisy for a sinking" {
  rate = each(swelling_rates)
  var patchy = station("S", ground([(61, rate), (1, -25.0), (60, rate)]))
  patchy.readings.retain(reading => reading.day % 3 != 0 or 59 <= reading.day <= 64)
  expect sinkings(twice(patchy)) == [exactly(62, 62, 25.0)]
}

// Returns three stations on this ground, with this much noise.
fn noisy(heights: [F64], mm: F64, seed: Int) -> List<Station> {
  List.filled_by(3, i => with_noise(station("S", heights), mm, 4 * seed + i))
}

// The ground is still, swells for 60 days, falls 42 mm in this many, and swells on.
fn falling_after(still: Int, days: Int) -> List<F64> {
  ground([(still, 0.0), (60, 2.0), (days, -42.0 / F64(days)), (47, 2.0)])
}

test "a three-day fall after five still years is found in noise" {
  expect sinkings(noisy(falling_after(1890, 3), 5.0, each(1..=5))).size == 1
}

// Returns the first day of each sinking in one draw. The stations have 5 mm of noise, or else they
// and a reference have 3 mm.
fn drawn_sinkings(heights: [F64], has_reference: Bool, seed: Int) -> List<Int> {
  var stations = noisy(heights, if has_reference { 3.0 } else { 5.0 }, seed)
  if has_reference {
    base = with_noise(station("FAR", heights, 0.0), 3.0, 4 * seed + 3)
    stations = reference.measure_from(stations + [base], "FAR")?.stations else panic("FAR is there")
  }

  found = catalog_of(stations).filter(episode => episode.motion == :sinking)
  found.map(sinking => Int(sinking.first_day))
}

test "noise seldom hides a fall of 42 mm, however long the record before it" {
  set_time_limit(120s)
  (still, days, has_reference) = (each(60, 1890), each(1..=4), each(false, true))
  heights = falling_after(still, days)
  draws = List.filled_by(100, seed => drawn_sinkings(heights, has_reference, seed))
  expect draws.count(found => found.is_empty()) <= if has_reference { 2 } else { 10 }
  for found in draws {
    expect found.size <= 1 and found.all(day => (day - (still + 61)).abs() <= 2)
  }
}

test "noise makes no sinking on still ground, with or without a reference" {
  set_time_limit(120s)
  (heights, has_reference) = (ground([(2000, 0.0)]), each(false, true))
  for seed in 0..100 {
    expect drawn_sinkings(heights, has_reference, seed).is_empty()
  }
}

test "noise doesn't spread a small one-day fall over more days" {
  stations = noisy(ground([(60, 2.0), (1, -24.0), (47, 2.0)]), 3.0, each(0..200))
  [found] = sinkings(stations) else panic("expected one sinking")
  expect found.starts_with("61..61 to 61..")
}

test "three still days before a fall aren't taken for a ramp" {
  heights = ground([(23, 3.0), (3, 0.0), (3, -40.0), (27, 0.0)])
  expect sinkings([station("A", heights), station("B", heights, 0.6)])
    == ["27..27 to 29..29: 120.0 72.0"]
}
