// Made-up ground and stations, for the tests of other modules. Day 0 is 1970-01-01.
import random
import time
import ../../network { Day, Range, Reading, Station }
import ../../series { Point }

// Returns the heights, in millimeters, of ground that starts at 0 on day 0 and then moves for each
// number of days at its rate.
pub fn ground(spells: [(Int, F64)]) -> List<F64> {
  var heights: List<F64> = [0.0]
  for (days, rate) in spells {
    for _ in 0..days { heights.push(heights[heights.size - 1] + rate) }
  }

  heights
}

// Returns a point a day from day 0, with no swap among them.
pub fn daily_points(heights: [F64]) -> List<Point> {
  List.filled_by(heights.size, day => Point { day, height: heights[day], run: 0 })
}

fn micrometers(mm: F64) -> Int {
  (mm * 1000.0).round().to_int() else panic("a height is finite")
}

// Returns a station that feels this share of the ground's movement.
pub fn station(name: Str, heights: [F64], share: F64 = 1.0) -> Station {
  Station {
    name,
    readings: List.filled_by(heights.size, day => Reading {
      day,
      height: micrometers(heights[day] * share),
    }),
  }
}

// A feels all of the ground's movement. B feels this share of it, and misses the days `down`.
pub fn pair(spells: [(Int, F64)], share: F64 = 0.6, down: (Int, Int)? = none) -> List<Station> {
  heights = ground(spells)
  var b = station("B", heights, share)
  if down is some((first, last)) { b = with_gap(b, first, last) }
  [station("A", heights), b]
}

// Moves the stations' records in time, so that day 0 becomes January 1 of this year.
pub fn in_year(year: Int, stations: [Station]) -> List<Station> {
  first = time.Date.of(year, 1, 1)?.day_number() else panic("expected a year of the calendar")
  stations.map(plain => Station {
    name: plain.name,
    readings: plain.readings.map(each => Reading { ..each, day: first + each.day }),
    swaps: plain.swaps.map(day => first + day),
  })
}

pub fn on(day: Day) -> Range { Range { earliest: day, latest: day } }

pub fn with_noise(plain: Station, mm: F64, seed: Int) -> Station {
  var rng = random.new(seed), readings = copy plain.readings
  for edit reading in readings { reading.height += micrometers(mm * rng.normal()) }
  Station { ..plain, readings }
}

// The days `first` and `last` are both missing.
pub fn with_gap(take broken: Station, first: Int, last: Int) -> Station {
  broken.readings.retain(reading => not (first <= reading.day <= last))
  broken
}

// The jump shows from `day` on, and isn't logged.
pub fn with_jump(plain: Station, day: Int, mm: F64) -> Station {
  var readings = copy plain.readings
  for edit reading in readings {
    if reading.day >= day { reading.height += micrometers(mm) }
  }

  Station { ..plain, readings }
}

pub fn with_swap(take serviced: Station, day: Int, mm: F64) -> Station {
  serviced.swaps.push(day)
  with_jump(serviced, day, mm)
}

pub fn with_wild_reading(plain: Station, day: Int, mm: F64) -> Station {
  with_jump(with_jump(plain, day, mm), day + 1, -mm)
}
