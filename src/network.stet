// The ground stations and what they measured.
import time

pub type Day = time.DayNumber

// Some day from `earliest` to `latest`, including both.
pub data Range { earliest: Day, latest: Day } where earliest <= latest

// A position is measured from any fixed level within 10,000 km, so even the Earth's center will do.
pub const max_position = 10_000_000_000_000

// A position, or the rounded difference of two, in micrometers. Whole numbers let the jump of an
// antenna swap cancel exactly.
pub type Height = Int where -2 * max_position - 1 <= it <= 2 * max_position + 1

// The remainder is what rounding took off the height, in ticks. Only a reference needs it.
pub data Reading { day: Day, height: Height, remainder: i32 = 0 }

// A tick is a millimeter's eighth decimal place, the finest in which an Int holds any position.
pub type Millimeters = Decimal(8)
pub const ticks_per_micrometer = 100_000

pub data Station {
  name: Text,
  readings: List<Reading>,
  swaps: List<Day> = [],  // the days when equipment was changed, in any order
} where every i in 1..readings.size { readings[i - 1].day < readings[i].day }

pub spec fn Station.has_reading(self, day: Int) -> Bool {
  any reading in @readings { reading.day == day }
}

pub spec fn is_rising(numbers: [Int]) -> Bool {
  every j in 0..numbers.size {
    every i in 0..j { numbers[i] < numbers[j] }
  }
}

pub spec fn is_observed(stations: [Station], day: Int) -> Bool {
  any station in stations { station.has_reading(day) }
}

// Returns each day on which any station has a reading, in order.
pub fn observed_days(stations: [Station]) -> List<Day> {
  claim is_rising(result)
  claim every day: Day { result.has(day) == is_observed(stations, day) }

  var days = Set<Day>()
  for at, station in stations {
    invariant every day: Day { days.has(day) == is_observed(stations[..at], day) }

    days.extend(station.readings.map(reading => reading.day))
  }

  days.keys().sorted()
}

pub fn date(day: Day) -> time.Date { time.Date.from_day_number(day) }

test "a day is observed once, however many stations saw it" {
  a = Station {
    name: "A",
    readings: [Reading { day: 3, height: 0 }, Reading { day: 7, height: 0 }],
  }

  b = Station {
    name: "B",
    readings: [Reading { day: 1, height: 0 }, Reading { day: 3, height: 0 }],
  }

  expect observed_days([a, b]) == [1, 3, 7]
}
