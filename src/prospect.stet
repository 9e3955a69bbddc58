// Says how far a station or the ground is from a sinking's peak, and when it would get back.
import ./motion { Leg, Thresholds, Track, trusted_days }
import ./network { Day, Range }
import ./peak { FromPeak, History }

pub type PeakDue = regained(Range) | due(Range) | no_date | unknown

// The rate is in millimeters a day.
pub data Prospect { from_peak: FromPeak?, rate: F64?, peak: PeakDue }

// A peak has no date if it would be due more than this many days after today.
const horizon_days = 1000

// Fitted rates that are equal may differ by this much rounding, in millimeters a day.
const rounding = 1e-9

// Returns one station's prospect for the sinking that may have had these days.
pub fn of_station(
  track: Track,
  swaps: [Day],
  sinking: Range,
  began_by: Day,
  history: History,
  thresholds: Thresholds,
) -> Prospect {
  is_watching = track.legs.last() is some(last) and history.today - last.to <= trusted_days
  from_peak = if is_watching { history.from_peak(track.legs, sinking, began_by) } else { none }
  rate = if is_watching { track.rate } else { none }

  past = history.station_recovery(track.legs, sinking, began_by)
  due: PeakDue = if past is :regained(range) {
    :regained(range)
  } else if from_peak is none {
    :unknown
  } else if rate is some(rising) and rising >= thresholds.swelling_rate - rounding {
    last_read = track.legs[track.legs.size - 1].to
    ahead = legs_ahead(last_read, rising, swaps, history.today)
    future = history.station_recovery(track.legs + ahead, sinking, began_by)
    if future is :regained(range) { :due(range) } else { :no_date }
  } else {
    :no_date
  }

  Prospect { from_peak, rate, peak: due }
}

// Returns the legs that a station would add if it rose on at this rate, and were read daily from
// tomorrow until the horizon.
fn legs_ahead(last_read: Day, rate: F64, swaps: [Day], today: Day) -> List<Leg> {
  var ahead = List<Leg>(), from = last_read
  for days in 1..=horizon_days {
    to = Day.of(today + days) else break  // The calendar ends with the year 9999.

    // A swap in the station's silence may still break the comparison.
    has_swap = days == 1 and swaps.any(day => from <= day <= to)
    is_lost = has_swap and to - from > trusted_days
    rise = if is_lost { none } else { rate * F64(to - from) }
    ahead.push(Leg { from, to, rise, has_swap })
    from = to
  }

  ahead
}
