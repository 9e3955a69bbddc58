import random

fn daily(heights: [F64]) -> List<Point> {
  List.filled_by(heights.size, day => Point { day, height: heights[day], run: 0 })
}

fn kept_days(heights: [F64]) -> List<Int> {
  without_spikes(daily(heights), 10.0).map(point => Int(point.day))
}

test "each run is measured from its own first reading" {
  moves = [
    Move { from: 1, to: 2, rise: 1500 },
    Move { from: 2, to: 5, rise: none },
    Move { from: 5, to: 6, rise: -250 },
  ]
  expect Series(moves).points.map(point => (point.height, point.run))
    == [(0.0, 0), (1.5, 0), (0.0, 1), (-0.25, 1)]
  expect Series([]) == Series { points: [], noise: 1.0 }
}

test "the noise is found under swelling and sinking" {
  var rng = random.new(1)
  heights = List.filled_by(3000, day => 8.0 * F64(day % 100) + 4.0 * rng.normal())
  expect 3.7 < noise_of(daily(heights)) < 4.4
}

test "missed days don't add to the noise" {
  var rng = random.new(1)
  heights = List.filled_by(3000, day => 50.0 * F64(day) + 4.0 * rng.normal())
  expect 3.7 < noise_of(daily(heights).filter(point => point.day % 3 != 0)) < 4.4
}

test "one or two wild readings are dropped" {
  expect kept_days([0.0, 1.0, 60.0, 2.0, 3.0]) == [0, 1, 3, 4]
  expect kept_days([0.0, -50.0, -70.0, 2.0, 3.0]) == [0, 3, 4]
}

test "a peak, a trough and a drop in the newest reading are kept" {
  expect kept_days([0.0, 20.0, 40.0, -60.0, -40.0, -20.0, 0.0]).size == 7
  expect kept_days([0.0, 1.0, 0.0, -80.0]).size == 4
}

test "a wild first reading is dropped, but not a wild newest one or a fast trend" {
  expect without_loose_ends(daily([80.0, 0.0, 1.0, 0.0, -80.0]), [], 10.0)
      .map(point => Int(point.day))
    == [1, 2, 3, 4]
  expect without_loose_ends(daily([0.0, 30.0, 60.0, 90.0]), [], 10.0).size == 4
}

test "after a gap, a high reading is wild only if the trend before doesn't explain it" {
  rate = each(0.0, 4.0)
  before = List.filled_by(21, day => Point { day, height: rate * F64(day - 20), run: 0 })
  after = [(40, 80.0), (41, 0.0), (42, 0.0)].map(((day, height)) => Point { day, height, run: 0 })
  expect without_spikes(before + after, 10.0).any(point => point.day == 40) == (rate > 0.0)
}

test "a reading between the two sides of a step isn't wild, nor one that's a little beyond" {
  expect kept_days([0.0, 0.0, 150.0, 100.0, 100.0]).size == 5
  expect kept_days([0.0, 0.0, -150.0, -100.0, -100.0]).size == 5
}

test "before a gap, a low reading is wild only if neither trend explains the way back" {
  (rate_before, rate_after) = (each(0.0, 4.0), each(0.0, 4.0))
  before = List.filled_by(21, day => Point { day, height: rate_before * F64(day - 20), run: 0 })
  after = List.filled_by(21, day => Point { day: 41 + day, height: rate_after * F64(day), run: 0 })
  kept = without_spikes(before + [Point { day: 21, height: -80.0, run: 0 }] + after, 10.0)
  expect kept.any(point => point.day == 21) == (rate_before > 0.0 or rate_after > 0.0)
}

test "a gap is judged by as many days on each side of it, as far as a swap" {
  swap_day = each(0, 18)
  points = [0, 5, 10, 15, 18, 20, 30, 99].map(day => {
    Point { day, height: F64(day), run: if day < swap_day { 0 } else { 1 } }
  })

  expect rise_before(points, 5, 10) == if swap_day == 0 { 10.0 } else { 2.0 }
  expect rise_after(points, 2, 10) == if swap_day == 0 { 10.0 } else { 5.0 }
  steady = daily([0.0, 5.0, 9.0])
  expect rise_in_gaps(steady, steady[1..], 1, 2) == 0.0
}

test "a wild reading just before a swap is dropped, however short the record" {
  points = daily([0.0, 1.0, 80.0]) + [Point { day: 3, height: 0.0, run: 1 }]
  expect without_loose_ends(points, [2], 10.0).map(point => Int(point.day)) == [0, 1, 3]
}

test "the ground may come back from a trough twice as fast as it rose before, but no faster" {
  depth = each(80.0, 100.0)
  before = List.filled_by(21, day => Point { day, height: 2.0 * F64(day - 20), run: 0 })
  after = [(21, -depth), (41, 0.0), (42, 0.0)].map(((day, height)) => Point { day, height, run: 0 })
  expect without_spikes(before + after, 10.0).any(point => point.day == 21) == (depth < 90.0)
}

test "a trough and a peak with a gap between them aren't a pair of wild readings" {
  before = List.filled_by(31, day => Point { day, height: 2.0 * F64(day - 30), run: 0 })
  after = [(31, -60.0), (61, 60.0), (62, 0.0)].map(((day, height)) => Point { day, height, run: 0 })
  expect without_spikes(before + after, 10.0).any(point => point.day == 31)
}

test "a small step isn't wild because noise tilts the moves beside it" {
  expect kept_days([0.0, 0.0, 0.0, 3.0, 0.0, 0.0, -21.0, -14.0, -17.0, -18.0, -18.0, -18.0]).size
    == 12
}
