import random

fn series_of(days: Size, noise: F64, height: fn(Int) -> F64) -> Series {
  Series { points: List.filled_by(days, day => Point { day, height: height(day), run: 0 }), noise }
}

fn starts_and_rates(series: Series) -> List<(Int, F64)> {
  stretches(series).map(stretch => (Int(stretch.from), stretch.rate.round()))
}

test "a rest, a rise and a drop are three stretches" {
  series = series_of(90, 1.0, day => {
    if day <= 30 { 0.0 } else if day < 60 { 3.0 * F64(day - 30) } else { 5.0 }
  })

  expect starts_and_rates(series) == [(0, 0.0), (31, 3.0), (60, 0.0)]
}

test "a line crosses a swap" {
  points = List.filled_by(40, day => Point { day, height: 2.0 * F64(day % 25), run: day / 25 })
  [only] = stretches(Series { points, noise: 1.0 }) else panic("expected one stretch")
  expect (only.rate - 2.0).abs() < 1e-9
  expect only.first_height.abs() < 1e-9 and (only.last_height - 28.0).abs() < 1e-9
}

test "a bend in noisy heights is found to within two days" {
  var rng = random.new(each(0..20))
  series = series_of(200, 4.0, day => 2.0 * F64(max(day - 100, 0)) + 4.0 * rng.normal())
  expect stretches(series).any(stretch => 99 <= stretch.from <= 103)
}

test "no points make no stretch, and one point makes one with an unknown rate" {
  expect stretches(series_of(0, 1.0, _ => 0.0)).is_empty()
  expect stretches(series_of(1, 1.0, _ => 0.0)).map(each => each.rate_error) == [F64.infinity()]
}

// The textbook formula, in two passes.
fn plain_error(points: [Point]) -> F64 {
  offsets = points.map(point => {
    run = points.filter(other => other.run == point.run)
    (
      F64(point.day) - run.sum(other => F64(other.day)) / F64(run.size),
      point.height - run.sum(other => other.height) / F64(run.size),
    )
  })

  spread = offsets.sum(((x, _)) => x * x)
  slope = if spread == 0.0 { 0.0 } else { offsets.sum(((x, y)) => x * y) / spread }
  offsets.sum(((x, y)) => (y - slope * x).powi(2))
}

// Tries every way to cut the points.
fn least_cost(points: [Point], price: F64) -> F64 {
  var least = plain_error(points) + price
  for cut in 1..points.size {
    least = min(least, plain_error(points[..cut]) + price + least_cost(points[cut..], price))
  }

  least
}

test "no cuts are cheaper than those that the fit chooses" (
  samples: [(i8, Bool, u8); 9],
  price: u8,
) {
  var points = List<Point>(), day = 0, run = 0
  for (height, skips_days, luck) in samples {
    day += if skips_days { 3 } else { 1 }
    if luck % 5 == 4 { run += 1 }
    points.push(Point { day, height: F64(height), run })
  }

  cuts = best_cuts(points, F64(price))
  var cost = 0.0
  for i in 1..cuts.size {
    cost += plain_error(points[cuts[i - 1]..cuts[i]]) + F64(price)
  }

  expect cuts[0] == 0 and cuts.last() == points.size
  expect (cost - least_cost(points, F64(price))).abs() < 1e-6
}
