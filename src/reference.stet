// Measures the stations from a distant one, which cancels the error that they all share on a day.
part proofs/reference

import ./network { Day, Reading, Station, ticks_per_micrometer }
import ./swaps

// `missed_days` counts the days on which another station was read, but the reference wasn't.
pub data Measured { stations: List<Station>, missed_days: Size }

spec fn exact_ticks(reading: Reading) -> Int { 100_000 * reading.height + reading.remainder }

// It was read on just the days that both were. Its height is then the station's less the
// reference's, to the nearest micrometer, and it has the swaps of both.
spec fn is_measured(measured: Station, station: Station, base: Station) -> Bool {
  measured.name == station.name
    and measured.swaps == station.swaps + base.swaps
    and (every day: Day {
      measured.has_reading(day) == (station.has_reading(day) and base.has_reading(day))
    })
    and every reading in measured.readings {
      any own in station.readings {
        any level in base.readings { is_difference(reading, own, level) }
      }
    }
}

spec fn is_difference(reading: Reading, own: Reading, level: Reading) -> Bool {
  reading.day == own.day == level.day
    and reading.remainder == 0
    and -50_000 < 100_000 * reading.height - (exact_ticks(own) - exact_ticks(level)) <= 50_000
}

// Returns the other stations as measured from the one with this name, or none if it isn't there.
pub fn measure_from(stations: [Station], name: Str) -> Measured? {
  claim (result is not none) == any station in stations { station.name == name }

  // The reference is left out, and no other station is.
  claim if result is some(found) {
    every station in found.stations { station.name != name }
  }

  claim if result is some(found)
      and stations.first_where(station => station.name == name) is some(far) {
    near = stations.filter(station => station.name != name)
    found.stations.size == near.size
      and every i, station in near { is_measured(found.stations[i], station, far) }
  }

  base = try stations.first_where(station => station.name == name)
  others = stations.filter(station => station.name != name)
  Measured {
    stations: others.map(station => relative_to(station, base)),
    missed_days: network.observed_days(others).count(day => reading_on(base, day) is none),
  }
}

// The two records are the same, except that each day's error is added to its height.
spec fn differ_by(errors: Map<Day, Int>, plain: Station, shifted: Station) -> Bool {
  plain.name == shifted.name
    and plain.swaps == shifted.swaps
    and plain.readings.size == shifted.readings.size
    and every i, reading in plain.readings {
      shifted.readings[i].day == reading.day
        and exact_ticks(shifted.readings[i])
          == exact_ticks(reading) + (errors.get(reading.day) else 0)
    }
}

// Adding one amount to every station's height on a day changes nothing, on any number of days.
pub proof fn shared_errors_change_nothing(
  plain: [Station],
  shifted: [Station],
  errors: Map<Day, Int>,
  name: Str,
) {
  require plain.size == shifted.size
  require every i, station in plain { differ_by(errors, station, shifted[i]) }
  claim if measure_from(plain, name) returns a and measure_from(shifted, name) returns b { a == b }

  others_line_up(plain, shifted, errors, name)
  spec near = plain.filter(station => station.name != name)
  spec shifted_near = shifted.filter(station => station.name != name)
  prove shifted.find_where(station => station.name == name)
    == plain.find_where(station => station.name == name)
  if plain.find_where(station => station.name == name) is some(at) {
    prove every i, station in near {
      every a: Station {
        every b: Station {
          if is_measured(a, station, plain[at]) and is_measured(b, shifted_near[i], shifted[at]) {
            a == b
          }
        }
      }
    } by {
      errors_cancel(station, shifted_near[i], plain[at], shifted[at], errors, a, b)
    }

    prove have_same_days(plain[at], shifted[at])
    prove every i, station in near { have_same_days(station, shifted_near[i]) }
    same_members_sorted(
      network.observed_days(near),
      network.observed_days(shifted_near),
      (a, b) => a < b,
    )
  }
}

// The jumps at a station's swaps and the reference's become jumps at the measured station's swaps,
// which change neither the catalog nor the outlook.
pub proof fn jumps_stay_at_swaps(
  plain: Station,
  jumped: Station,
  base: Station,
  jumped_base: Station,
) {
  require differ_by_whole_jumps(plain, jumped), differ_by_whole_jumps(base, jumped_base)
  claim if relative_to(plain, base) returns a and relative_to(jumped, jumped_base) returns b {
    swaps.differ_only_by_jumps(a, b)
  }

  jumps_carry_over(
    plain,
    jumped,
    base,
    jumped_base,
    relative_to(plain, base),
    relative_to(jumped, jumped_base),
  )
}

// The jumps are of whole micrometers.
spec fn differ_by_whole_jumps(plain: Station, jumped: Station) -> Bool {
  swaps.differ_only_by_jumps(plain, jumped)
    and every i, reading in plain.readings { jumped.readings[i].remainder == reading.remainder }
}

// The reference's jumps are in every difference, so its swaps become the station's too.
fn relative_to(station: Station, base: Station) -> Station {
  claim is_measured(result, station, base)

  Station {
    name: station.name,
    readings: station.readings.filter_map(own => difference(own, try reading_on(base, own.day))),
    swaps: station.swaps + base.swaps,
  }
}

// It's the difference that's rounded, since an error that two heights share may round differently
// in each. One micrometer can decide whether a fall is enough for a sinking.
fn difference(own: Reading, level: Reading) -> Reading {
  exact = ticks(own) - ticks(level)
  Reading {
    day: own.day,
    height: (exact + ticks_per_micrometer / 2).floor_div(ticks_per_micrometer),
  }
}

fn ticks(reading: Reading) -> Int { reading.height * ticks_per_micrometer + reading.remainder }

fn reading_on(station: Station, day: Day) -> Reading? {
  claim (result is not none) == station.has_reading(day)
  claim if result is some(found) { found.day == day and station.readings.has(found) }

  next = try station.readings.get(station.readings.partition_point(reading => reading.day < day))
  if next.day == day { next } else { none }
}
