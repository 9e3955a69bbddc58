// What noise hides, and that it makes no episode.
import ../network { Station }
import ../reference
import ./helpers/answers { catalog_of, sinkings }
import ./helpers/ground { ground, station, with_noise }

// Returns three stations on this ground, with this much noise.
fn noisy(heights: [F64], mm: F64, seed: Int) -> List<Station> {
  List.filled_by(3, i => with_noise(station("S", heights), mm, 4 * seed + i))
}

// Returns the first day of each sinking in one draw. The stations have 5 mm of noise, or else they
// and a reference have 3 mm.
fn drawn_sinkings(heights: [F64], has_reference: Bool, seed: Int) -> List<Int> {
  var stations = noisy(heights, if has_reference { 3.0 } else { 5.0 }, seed)
  if has_reference {
    base = with_noise(station("FAR", heights, 0.0), 3.0, 4 * seed + 3)
    stations = reference.measure_from(stations + [base], "FAR")?.stations else panic("FAR is there")
  }

  found = catalog_of(stations).filter(episode => episode.motion == :sinking)
  found.map(sinking => Int(sinking.first_day))
}

// --- Still ground ---

test "noise alone is one pause" {
  seed = each(0..10)
  still = ground([(700, 0.0)])
  stations = List.filled_by(6, i => with_noise(station("S", still), 5.0, seed * 10 + i))
  expect catalog_of(stations).map(episode => episode.motion) == [:pause]
}

test "noise makes no sinking on still ground, with or without a reference" {
  set_time_limit(120s)
  (heights, has_reference) = (ground([(2000, 0.0)]), each(false, true))
  for seed in 0..100 {
    expect drawn_sinkings(heights, has_reference, seed).is_empty()
  }
}

// --- Falls ---

// The ground is still, swells for 60 days, falls 42 mm in this many, and swells on.
fn falling_after(still: Int, days: Int) -> List<F64> {
  ground([(still, 0.0), (60, 2.0), (days, -42.0 / F64(days)), (47, 2.0)])
}

test "a three-day fall after five still years is found in noise" {
  expect sinkings(noisy(falling_after(1890, 3), 5.0, each(1..=5))).size == 1
}

test "noise seldom hides a fall of 42 mm, however long the record before it" {
  set_time_limit(120s)
  (still, days, has_reference) = (each(60, 1890), each(1..=4), each(false, true))
  heights = falling_after(still, days)
  draws = List.filled_by(100, seed => drawn_sinkings(heights, has_reference, seed))
  expect draws.count(found => found.is_empty()) <= if has_reference { 2 } else { 10 }
  for found in draws {
    expect found.size <= 1 and found.all(day => (day - (still + 61)).abs() <= 2)
  }
}

test "noise doesn't spread a small one-day fall over more days" {
  stations = noisy(ground([(60, 2.0), (1, -24.0), (47, 2.0)]), 3.0, each(0..200))
  [found] = sinkings(stations) else panic("expected one sinking")
  expect found.starts_with("61..61 to 61..")
}
