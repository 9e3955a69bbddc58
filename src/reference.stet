// Measures the stations from a distant one, which cancels the error that they all share on a day.
import ./network { Day, Reading, Station, ticks_per_micrometer }

// `missed_days` counts the days on which another station was read, but the reference wasn't.
pub data Measured { stations: List<Station>, missed_days: Size }

spec fn exact_ticks(reading: Reading) -> Int { 100_000 * reading.height + reading.remainder }

// It was read on just the days that both were. Its height is then the station's less the
// reference's, to the nearest micrometer, and it has the swaps of both.
spec fn is_measured(measured: Station, station: Station, base: Station) -> Bool {
  measured.name == station.name
    and measured.swaps == station.swaps + base.swaps
    and (every day: Day {
      measured.has_reading(day) == (station.has_reading(day) and base.has_reading(day))
    })
    and every reading in measured.readings {
      any own in station.readings {
        any level in base.readings { is_difference(reading, own, level) }
      }
    }
}

spec fn is_difference(reading: Reading, own: Reading, level: Reading) -> Bool {
  reading.day == own.day == level.day
    and -50_000 < 100_000 * reading.height - (exact_ticks(own) - exact_ticks(level)) <= 50_000
}

// Returns the other stations as measured from the one with this name, or none if it isn't there.
pub fn measure_from(stations: [Station], name: Str) -> Measured? {
  claim (result is not none) == any station in stations { station.name == name }

  // The reference is left out, and no other station is.
  claim if result is some(found) {
    every station in found.stations { station.name != name }
  }

  claim if result is some(found)
      and stations.first_where(station => station.name == name) is some(far) {
    near = stations.filter(station => station.name != name)
    found.stations.size == near.size
      and every i, station in near { is_measured(found.stations[i], station, far) }
  }

  base = try stations.first_where(station => station.name == name)
  others = stations.filter(station => station.name != name)
  Measured {
    stations: others.map(station => relative_to(station, base)),
    missed_days: network.observed_days(others).count(day => reading_on(base, day) is none),
  }
}

// The reference's jumps are in every difference, so its swaps become the station's too.
fn relative_to(station: Station, base: Station) -> Station {
  claim is_measured(result, station, base)

  Station {
    name: station.name,
    readings: station.readings.filter_map(own => difference(own, try reading_on(base, own.day))),
    swaps: station.swaps + base.swaps,
  }
}

// It's the difference that's rounded, since an error that two heights share may round differently
// in each. One micrometer can decide whether a fall is enough for a sinking.
fn difference(own: Reading, level: Reading) -> Reading {
  exact = ticks(own) - ticks(level)
  Reading {
    day: own.day,
    height: (exact + ticks_per_micrometer / 2).floor_div(ticks_per_micrometer),
  }
}

fn ticks(reading: Reading) -> Int { reading.height * ticks_per_micrometer + reading.remainder }

fn reading_on(station: Station, day: Day) -> Reading? {
  claim (result is not none) == station.has_reading(day)
  claim if result is some(found) { found.day == day and station.readings.has(found) }

  next = try station.readings.get(station.readings.partition_point(reading => reading.day < day))
  if next.day == day { next } else { none }
}
