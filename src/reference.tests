import ./network { max_position }

fn read_at(name: Str, heights: [(Int, Int)], swaps: [Day] = []) -> Station {
  Station { name, readings: heights.map(((day, height)) => Reading { day, height }), swaps }
}

test "each other station is measured from the reference, on the days that both were read" {
  a = read_at("A", [(1, 10), (2, 20), (3, 30), (4, 40)])
  base = read_at("FAR", [(0, 7), (2, 500), (4, -5), (5, 7)])
  z = read_at("Z", [(3, 1), (6, 1)])
  expect measure_from([a, base, z], "FAR")
    == Measured { stations: [read_at("A", [(2, -480), (4, 45)]), read_at("Z", [])], missed_days: 3 }
}

expect measure_from([read_at("A", [(1, 10)])], "FAR") is none

test "a station keeps its own swaps, and gets the reference's" {
  stations = [read_at("A", [(1, 0)], [3]), read_at("B", [(1, 0)]), read_at("FAR", [(1, 0)], [9, 2])]
  expect measure_from(stations, "FAR")?.stations
    == [read_at("A", [(1, 0)], [3, 9, 2]), read_at("B", [(1, 0)], [9, 2])]
}

test "the highest position can be measured from the lowest, and the lowest from the highest" {
  height = each(max_position, -max_position)
  expect measure_from(
    [read_at("A", [(1, height)]), read_at("FAR", [(1, -height)])],
    "FAR",
  )?.stations == [read_at("A", [(1, 2 * height)])]
}

test "a difference is rounded to the nearest micrometer, and a half upward" {
  (own, level, rounded) = each(
    (30_000, -30_000, 1),
    (20_000, -30_000, 1),
    (20_000, -29_999, 0),
    (-20_000, 30_000, 0),
    (-20_000, 30_001, -1),
  )
  expect difference(
    Reading { day: 1, height: 7, remainder: i32(own) },
    Reading { day: 1, height: 7, remainder: i32(level) },
  ) == Reading { day: 1, height: rounded }
}
