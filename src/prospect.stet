// Says how far a station or the ground is from a sinking's peak, and when it would get back.
import ./motion { Leg, Thresholds, Track, trusted_days }
import ./network { Day, Range }
import ./peak { FromPeak, History, Recovery }

pub type PeakDue = regained(Range) | due(Range) | no_date | unknown

// The rate is in millimeters a day.
pub data Prospect { from_peak: FromPeak?, rate: F64?, peak: PeakDue }

// A peak has no date if it would be due more than this many days after today.
const horizon_days = 1000

// Fitted rates that are equal may differ by this much rounding, in millimeters a day.
const rounding = 1e-9

// Returns one station's prospect for the sinking that may have had these days.
pub fn of_station(
  track: Track,
  swaps: [Day],
  sinking: Range,
  began_by: Day,
  history: History,
  thresholds: Thresholds,
) -> Prospect {
  is_watching = track.legs.last() is some(last) and history.today - last.to <= trusted_days
  from_peak = if is_watching { history.from_peak(track.legs, sinking, began_by) } else { none }
  rate = if is_watching { track.rate } else { none }

  past = history.station_recovery(track.legs, sinking, began_by)
  due: PeakDue = if past is :regained(range) {
    :regained(range)
  } else if from_peak is none {
    :unknown
  } else if rate is some(rising) and rising >= thresholds.swelling_rate - rounding {
    last_read = track.legs[track.legs.size - 1].to
    ahead = legs_ahead(last_read, rising, swaps, history.today)
    future = history.station_recovery(track.legs + ahead, sinking, began_by)
    if future is :regained(range) { :due(range) } else { :no_date }
  } else {
    :no_date
  }

  Prospect { from_peak, rate, peak: due }
}

// Returns the legs that a station would add if it rose on at this rate, and were read daily from
// tomorrow until the horizon.
fn legs_ahead(last_read: Day, rate: F64, swaps: [Day], today: Day) -> List<Leg> {
  var ahead = List<Leg>(), from = last_read
  for days in 1..=horizon_days {
    to = Day.of(today + days) else break  // The calendar ends with the year 9999.

    // A swap in the station's silence may still break the comparison.
    has_swap = days == 1 and swaps.any(day => from <= day <= to)
    is_lost = has_swap and to - from > trusted_days
    rise = if is_lost { none } else { rate * F64(to - from) }
    ahead.push(Leg { from, to, rise, has_swap })
    from = to
  }

  ahead
}

// Returns the ground's prospect, from those of a sinking's stations and its PEAK REGAINED.
pub fn of_ground(stations: [Prospect], recovery: Recovery?, is_swelling: Bool) -> Prospect {
  heights = stations.filter_map(station => station.from_peak)
  from_peak = if shared_level(heights.map(each => each.lowest)) is some(lowest)
      and shared_level(heights.map(each => each.highest)) is some(highest) {
    FromPeak { lowest, highest }
  } else {
    none
  }

  Prospect {
    from_peak,
    rate: shared_level(stations.filter_map(station => station.rate)),
    peak: if recovery is some(:regained(range)) {
      :regained(range)
    } else {
      shared_due(stations, is_swelling)
    },
  }
}

// Returns the most that half of these numbers, and at least two, reach.
fn shared_level(numbers: [F64]) -> F64? {
  if numbers.size < 2 { return none }
  needed = max(numbers.size.ceil_div(2), 2)
  numbers.sorted_by(number => number)[numbers.size - needed]
}

// A station with no date can tell, but never gets back.
fn PeakDue.vote(self) -> Recovery {
  match self {
    :regained(range) | :due(range) => :regained(range)
    :no_date => :not_yet
    :unknown => :unknown
  }
}

fn shared_due(stations: [Prospect], is_swelling: Bool) -> PeakDue {
  match peak.shared_recovery(stations.map(station => station.peak.vote())) {
    :regained(range) if is_swelling => :due(range)
    :regained(_) | :not_yet => :no_date
    :unknown => :unknown
  }
}
