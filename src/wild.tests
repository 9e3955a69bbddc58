import ./tests/helpers/ground { daily_points }

const noise_mm = 2.0  // So a difference of over 10 mm isn't chance.

fn kept_within_runs(points: [Point]) -> List<Point> {
  without_wild_within_runs(Series { points, noise: noise_mm }).points
}

fn kept_at_ends(points: [Point], before_swaps: [Day]) -> List<Point> {
  without_wild_at_ends(Series { points, noise: noise_mm }, before_swaps).points
}

fn kept_days(heights: [F64]) -> List<Int> {
  kept_within_runs(daily_points(heights)).map(point => Int(point.day))
}

// --- Daily readings ---

test "one or two wild readings are dropped" {
  expect kept_days([0.0, 1.0, 60.0, 2.0, 3.0]) == [0, 1, 3, 4]
  expect kept_days([0.0, -50.0, -70.0, 2.0, 3.0]) == [0, 3, 4]
}

test "a peak, a trough and a drop in the newest reading are kept" {
  expect kept_days([0.0, 20.0, 40.0, -60.0, -40.0, -20.0, 0.0]).size == 7
  expect kept_days([0.0, 1.0, 0.0, -80.0]).size == 4
}

test "a reading between the two sides of a step isn't wild, nor one that's a little beyond" {
  expect kept_days([0.0, 0.0, 150.0, 100.0, 100.0]).size == 5
  expect kept_days([0.0, 0.0, -150.0, -100.0, -100.0]).size == 5
}

test "a small step isn't wild because noise tilts the moves beside it" {
  expect kept_days([0.0, 0.0, 0.0, 3.0, 0.0, 0.0, -21.0, -14.0, -17.0, -18.0, -18.0, -18.0]).size
    == 12
}

// --- Beside a gap ---

test "after a gap, a high reading is wild only if the trend before doesn't explain it" {
  rate = each(0.0, 4.0)
  before = List.filled_by(21, day => Point { day, height: rate * F64(day - 20), run: 0 })
  after = [(40, 80.0), (41, 0.0), (42, 0.0)].map(((day, height)) => Point { day, height, run: 0 })
  expect kept_within_runs(before + after).any(point => point.day == 40) == (rate > 0.0)
}

test "before a gap, a low reading is wild only if neither trend explains the way back" {
  (rate_before, rate_after) = (each(0.0, 4.0), each(0.0, 4.0))
  before = List.filled_by(21, day => Point { day, height: rate_before * F64(day - 20), run: 0 })
  after = List.filled_by(21, day => Point { day: 41 + day, height: rate_after * F64(day), run: 0 })
  kept = kept_within_runs(before + [Point { day: 21, height: -80.0, run: 0 }] + after)
  expect kept.any(point => point.day == 21) == (rate_before > 0.0 or rate_after > 0.0)
}

test "a gap is judged by as many days on each side of it, as far as a swap" {
  swap_day = each(0, 18)
  points = [0, 5, 10, 15, 18, 20, 30, 99].map(day => {
    Point { day, height: F64(day), run: if day < swap_day { 0 } else { 1 } }
  })

  expect rise_before(points, 5, 10) == if swap_day == 0 { 10.0 } else { 2.0 }
  expect rise_after(points, 2, 10) == if swap_day == 0 { 10.0 } else { 5.0 }
  steady = daily_points([0.0, 5.0, 9.0])
  expect rise_in_gaps(steady, steady[1..], 1, 2) == 0.0
}

test "the ground may come back from a trough twice as fast as it rose before, but no faster" {
  depth = each(80.0, 100.0)
  before = List.filled_by(21, day => Point { day, height: 2.0 * F64(day - 20), run: 0 })
  after = [(21, -depth), (41, 0.0), (42, 0.0)].map(((day, height)) => Point { day, height, run: 0 })
  expect kept_within_runs(before + after).any(point => point.day == 21) == (depth < 90.0)
}

test "a trough and a peak with a gap between them aren't a pair of wild readings" {
  before = List.filled_by(31, day => Point { day, height: 2.0 * F64(day - 30), run: 0 })
  after = [(31, -60.0), (61, 60.0), (62, 0.0)].map(((day, height)) => Point { day, height, run: 0 })
  expect kept_within_runs(before + after).any(point => point.day == 31)
}

// --- At the ends of a run ---

test "a wild first reading is dropped, but not a wild newest one or a fast trend" {
  expect kept_at_ends(daily_points([80.0, 0.0, 1.0, 0.0, -80.0]), []).map(point => Int(point.day))
    == [1, 2, 3, 4]
  expect kept_at_ends(daily_points([0.0, 30.0, 60.0, 90.0]), []).size == 4
}

test "a wild reading just before a swap is dropped, however short the record" {
  points = daily_points([0.0, 1.0, 80.0]) + [Point { day: 3, height: 0.0, run: 1 }]
  expect kept_at_ends(points, [2]).map(point => Int(point.day)) == [0, 1, 3]
}
