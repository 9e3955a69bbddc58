import random
import ./tests/helpers/ground { daily_points }

test "each run is measured from its own first reading" {
  moves = [
    Move { from: 1, to: 2, rise: 1500 },
    Move { from: 2, to: 5, rise: none },
    Move { from: 5, to: 6, rise: -250 },
  ]
  expect Series(moves).points.map(point => (point.height, point.run))
    == [(0.0, 0), (1.5, 0), (0.0, 1), (-0.25, 1)]
  expect Series([]) == Series { points: [], noise: 1.0 }
}

test "the noise is found under swelling and sinking" {
  var rng = random.new(1)
  heights = List.filled_by(3000, day => 8.0 * F64(day % 100) + 4.0 * rng.normal())
  expect 3.7 < noise_of(daily_points(heights)) < 4.4
}

test "missed days don't add to the noise" {
  var rng = random.new(1)
  heights = List.filled_by(3000, day => 50.0 * F64(day) + 4.0 * rng.normal())
  expect 3.7 < noise_of(daily_points(heights).filter(point => point.day % 3 != 0)) < 4.4
}
