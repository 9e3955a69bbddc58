// Says how far a station or the ground is from a sinking's peak, and when it would get back.
part proofs/prospect

import ./motion { Leg, Thresholds, Track, carried_days }
import ./network { Day, Range, Reading, is_rising }
import ./peak { FromPeak, History, Recovery }
import ./series { Series }
import ./swaps { Move }
import ./wild

pub type PeakDue = regained(Range) | due(Range) | no_date | unknown

// The rate is in millimeters a day.
pub data Prospect { from_peak: FromPeak?, rate: F64?, peak: PeakDue }

// A peak has no date if it would be due more than this many days after today.
const horizon_days = 1000

// Fitted rates that are equal may differ by this much rounding, in millimeters a day.
const rounding = 1e-9

pub spec fn are_ahead(legs: [Leg], today: Int) -> Bool {
  every leg in legs { leg.motion is none and today < leg.to <= today + 1000 }
}

// A due date ends after today, and at most 1000 days after.
pub spec fn Prospect.is_timely(self, today: Int) -> Bool {
  if @peak is :due(range) { today < range.latest <= today + 1000 }
}

// A station is regained exactly if it is for PEAK REGAINED, and can tell if it can there.
pub spec fn Prospect.keeps_vote(self, past: Recovery) -> Bool {
  (@peak is :regained(_)) == (past is :regained(_)) and if past == :not_yet { @peak != :unknown }
}

pub spec fn Prospect.follows(
  self,
  history: History,
  legs: [Leg],
  sinking: Range,
  began_by: Day,
) -> Bool {
  any past: Recovery {
    history.is_recovery(past, legs, sinking, began_by) and @keeps_vote(past)
  }
}

// Returns one station's prospect for a sinking, given the legs that it has ahead of it.
pub fn of_station(
  track: Track,
  ahead: [Leg],
  sinking: Range,
  began_by: Day,
  history: History,
) -> Prospect {
  proved require are_ahead(ahead, history.today)
  claim result.is_timely(history.today)
  claim result.follows(history, track.legs, sinking, began_by)

  is_watching = history.is_watching(track.legs)
  from_peak = if is_watching { history.from_peak(track.legs, sinking, began_by) } else { none }

  past = history.station_recovery(track.legs, sinking, began_by)

  // A station that can tell for PEAK REGAINED is never unknown here.
  prove if past == :not_yet { from_peak is not none } by {
    peak.waiting_has_height(history, track.legs, sinking, began_by)
  }

  due: PeakDue = if past is :regained(range) {
    :regained(range)
  } else if from_peak is none {
    :unknown
  } else {
    future = history.station_recovery(track.legs + ahead, sinking, began_by)
    if future is :regained(range) {
      proof peak.return_is_ahead(history, track.legs, ahead, sinking, began_by, past, range)
      :due(range)
    } else {
      :no_date
    }
  }

  Prospect { from_peak, rate: if is_watching { track.rate } else { none }, peak: due }
}

// Returns the legs that a station would add if it rose on at its rate, and were read daily from
// tomorrow until the horizon. There are none if it can have no date.
pub fn legs_ahead(
  moves: [Move],
  swap_days: [Day],
  trend: F64?,
  today: Day,
  thresholds: Thresholds,
) -> List<Leg> {
  proved require swaps.are_end_to_end(moves)
  claim are_ahead(result, today)

  rate = trend else return []
  if rate < thresholds.swelling_rate - rounding { return [] }

  days = days_ahead(moves[moves.size - 1].to, today)
  var ahead = List.filled_by(days.size - 1, at => Leg {
    from: days[at],
    to: days[at + 1],
    rise: rate * F64(days[at + 1] - days[at]),
  })

  // A recent swap may yet break the comparison with the peak. That's settled once enough readings
  // follow the last one to say whether it's wild.
  judging_days = days.first_items(1 + wild.readings_to_judge)
  for gap in recent_swap_gaps(moves, swap_days, rate, judging_days) {
    if gap.latest - gap.earliest > carried_days { return [] }
    if gap.latest == today + 1 {
      ahead[0] = Leg { ..ahead[0], from: gap.earliest, has_swap: true }
    }
  }

  ahead
}

// Returns the day of the last reading, and each from tomorrow to the horizon or the calendar's end.
fn days_ahead(last_read: Day, today: Day) -> List<Day> {
  require last_read <= today
  claim result.first() == last_read and is_rising(result)
  claim result.size <= 1001 and every at in 1..result.size { result[at] == today + at }

  var days: List<Day> = [last_read]
  for count in 0..horizon_days {
    day = Day.of(today + 1 + count) else break
    days.push(day)
  }

  days
}

// Supposes that the station rises on through these days, of which the first has its last reading.
// For each that would follow a swap, this returns the days of the readings on either side. The
// newest readings may be dropped as wild once others follow them, which widens those gaps.
fn recent_swap_gaps(moves: [Move], swap_days: [Day], rate: F64, days: [Day]) -> List<Range> {
  proved require swaps.are_end_to_end(moves), is_rising(days)
  proved require days.size > 0, moves.last()?.to == days[0]

  var coming = swaps.moves(days.map(day => Reading { day, height: 0 }), swap_days)
  for edit move in coming {
    micrometers =
      (1000.0 * rate * F64(move.to - move.from)).round().to_int() else panic("a rate is finite")
    if move.rise is not none { move.rise = micrometers }
  }

  points = Series(moves + coming).points
  var gaps = List<Range>()
  for at in 1..points.size {
    (before, after) = (points[at - 1], points[at])
    if after.day >= days[0] and before.run != after.run {
      gaps.push(Range { earliest: before.day, latest: after.day })
    }
  }

  gaps
}

// One station alone never gives the ground a number or a date, and two always give it a number.
pub spec fn needs_two(ground: Prospect, stations: [Prospect]) -> Bool {
  (ground.from_peak is not none) == (stations.count(each => each.from_peak is not none) >= 2)
    and (ground.rate is not none) == (stations.count(each => each.rate is not none) >= 2)
    and if ground.peak is :due(_) {
      stations.count(each => each.peak is :due(_) | :regained(_)) >= 2
    }
}

// Returns the ground's prospect, from those of a sinking's stations and its PEAK REGAINED.
pub fn of_ground(stations: [Prospect], recovery: Recovery?, is_swelling: Bool) -> Prospect {
  claim needs_two(result, stations)
  claim (result.peak is :regained(_)) == (recovery is some(:regained(_)))
  claim if result.peak is :due(_) { is_swelling }
  claim is_voted_if_due(result, stations, recovery)
  claim if is_swelling and result.peak is not :regained(_) {
    peak.is_vote_of(result.peak.vote(), votes(stations))
  }

  heights = stations.filter_map(station => station.from_peak)
  from_peak = if shared_level(heights.map(each => each.lowest)) is some(lowest)
      and shared_level(heights.map(each => each.highest)) is some(highest) {
    FromPeak { lowest, highest }
  } else {
    none
  }

  Prospect {
    from_peak,
    rate: shared_level(stations.filter_map(station => station.rate)),
    peak: if recovery is some(:regained(range)) {
      :regained(range)
    } else {
      shared_due(stations, is_swelling)
    },
  }
}

// Returns the most that a quorum of these numbers reach.
fn shared_level(numbers: [F64]) -> F64? {
  needed = try peak.quorum(numbers.size)
  numbers.sorted_by(number => number)[numbers.size - needed]
}

// A station with no date can tell, but never gets back.
fn PeakDue.vote(self) -> Recovery {
  match self {
    :regained(range) | :due(range) => :regained(range)
    :no_date => :not_yet
    :unknown => :unknown
  }
}

fn votes(stations: [Prospect]) -> List<Recovery> { stations.map(station => station.peak.vote()) }

fn shared_due(stations: [Prospect], is_swelling: Bool) -> PeakDue {
  proof dates_are_votes(stations, votes(stations))
  match peak.shared_recovery(votes(stations)) {
    :regained(range) if is_swelling => :due(range)
    :regained(_) | :not_yet => :no_date
    :unknown => :unknown
  }
}
