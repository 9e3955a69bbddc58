// Measures the stations from a distant one, which cancels the error that they all share on a day.
import ./network { Day, Reading, Station, ticks_per_micrometer }

// `missed_days` counts the days on which another station was read, but the reference wasn't.
pub data Measured { stations: List<Station>, missed_days: Size }

// Returns the other stations as measured from the one with this name, or none if it isn't there.
pub fn measure_from(stations: [Station], name: Str) -> Measured? {
  base = try stations.first_where(station => station.name == name)
  others = stations.filter(station => station.name != name)
  Measured {
    stations: others.map(station => relative_to(station, base)),
    missed_days: network.observed_days(others).count(day => reading_on(base, day) is none),
  }
}

// The reference's jumps are in every difference, so its swaps become the station's too.
fn relative_to(station: Station, base: Station) -> Station {
  Station {
    name: station.name,
    readings: station.readings.filter_map(own => difference(own, try reading_on(base, own.day))),
    swaps: station.swaps + base.swaps,
  }
}

// It's the difference that's rounded, since an error that two heights share may round differently
// in each. One micrometer can decide whether a fall is enough for a sinking.
fn difference(own: Reading, level: Reading) -> Reading {
  exact = ticks(own) - ticks(level)
  Reading {
    day: own.day,
    height: (exact + ticks_per_micrometer / 2).floor_div(ticks_per_micrometer),
  }
}

fn ticks(reading: Reading) -> Int { reading.height * ticks_per_micrometer + reading.remainder }

fn reading_on(station: Station, day: Day) -> Reading? {
  next = try station.readings.get(station.readings.partition_point(reading => reading.day < day))
  if next.day == day { next } else { none }
}
