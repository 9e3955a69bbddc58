// Says when the ground was back at the height from which it sank.
part peak_rules, proofs/peak

import ./motion { Leg }
import ./network { Day, Range }
import ./timeline { sinking_slack_days }

// It's unknown if too few readings can be compared with the peak.
pub type Recovery = regained(Range) | not_yet | unknown

// What every recovery is judged against: the days on which the ground may have sunk, and the first
// and last observed days.
pub data History { sinkings: List<Range>, first_day: Day, today: Day }

// How far above its peak a station stands, in millimeters. The two differ if the peak is in doubt.
pub data FromPeak { lowest: F64, highest: F64 }

// To tell a peak, a station needs a reading in this many days before the sinking's START.
const peak_reading_days = 7

// A station starts afresh if it's put up over this many days after the record's first, or has a
// swap between readings that are further apart than this.
const fresh_start_days = 7

// A station is still watching if its last reading is at most this many days before today.
const longest_silence_days = 7

// Fitted heights that are equal may differ by this much rounding, in millimeters.
const rounding = 0.001

fn touches(leg: Leg, sinking: Range, slack: Int) -> Bool {
  leg.to >= sinking.earliest - slack and leg.from < sinking.latest + slack
}

// Returns the first leg of the station's part in a sinking. Slack is the last resort, as it may
// reach another sinking.
fn start_of_fall(legs: [Leg], sinking: Range) -> Size? {
  claim result == fall_in(legs, sinking)

  spec found = legs.find_where(leg => leg.motion == :sinking and is_near(leg, sinking, 0))
    else legs.find_where(leg => leg.motion == :sinking and is_near(leg, sinking, 2))
  var at = try (first_fall(legs, sinking, 0) else first_fall(legs, sinking, sinking_slack_days))
  while at > 0 and legs[at - 1].motion == :sinking {
    invariant at < legs.size and top_of_fall(legs, at) == top_of_fall(legs, found else 0)

    at -= 1
  }

  at
}

fn first_fall(legs: [Leg], sinking: Range, slack: Int) -> Int? {
  claim result == legs.find_where(leg => leg.motion == :sinking and is_near(leg, sinking, slack))

  legs.find_where(leg => leg.motion == :sinking and touches(leg, sinking, slack))
}

// Heights can't be compared across a swap that may hide a sinking.
fn History.trusted_rise(self, leg: Leg) -> F64? {
  claim identical(result, if @can_compare(leg) { leg.rise } else { none })

  if leg.has_swap and @sinkings.any(sinking => touches(leg, sinking, sinking_slack_days)) {
    none
  } else {
    leg.rise
  }
}

// Returns how far the station has stood above the end of these legs, from the leg `from` on. A rise
// that's unknown counts as none. With `in_gaps`, it's how far it may have stood in a gap too.
fn highest_since(legs: [Leg], from: Size, in_gaps: Bool) -> F64 {
  require from <= legs.size
  claim identical(result, highest_from(legs, from, in_gaps))

  var peak = 0.0, height = 0.0
  for at in reverse from..legs.size {
    invariant identical(height, height_at(legs, at))
      and identical(peak, highest_from(legs, at, in_gaps))

    if in_gaps and subsidence_in_gap(legs, at) is some(lost) { peak = max(peak, height + lost) }
    height -= legs[at].rise else 0.0
    peak = max(peak, height)
  }

  peak
}

// Returns how far the station may have subsided unseen in the leg `at`, if that's a gap in which
// the subsidence after it may have begun.
fn subsidence_in_gap(legs: [Leg], at: Size) -> F64? {
  claim identical(result, unseen_subsidence(legs, at))

  after = try legs.get(at + 1)
  rise = try after.rise
  if not (legs[at].is_hidden and rise < 0.0) { return none }
  -rise / F64(after.to - after.from) * F64(legs[at].to - legs[at].from - 1)
}

// Returns how far the station surely stood above the end of these legs, since it last sank.
fn History.least_peak(self, legs: [Leg]) -> F64 {
  claim identical(result, @least_peak_of(legs))

  last_break = legs.find_last_where(leg => leg.motion == :sinking or @trusted_rise(leg) is none)
  highest_since(legs, (last_break else -1) + 1, in_gaps: false)
}

// Returns how far the station may have stood above the start of its fall. Its peak may have come
// before a swap, unless that hides another sinking, or in a gap.
fn History.greatest_peak(self, legs: [Leg], fall: Size, sinking: Range, began_by: Day) -> F64 {
  require fall < legs.size
  claim identical(result, @greatest_peak_of(legs, fall, sinking, began_by))

  last_break = legs[..fall].find_last_where(
    leg => leg.motion == :sinking
      or (leg.has_swap
        and @sinkings.any(other => other != sinking and touches(leg, other, sinking_slack_days)))
  )
  seen = highest_since(legs[..fall], (last_break else -1) + 1, in_gaps: true)
  peak = max(seen, swelling_in_gap(legs, fall, began_by) else 0.0)

  // One reading between a gap and the fall can't show that the ground hadn't subsided in the gap.
  if fall == 0 { return peak }
  unseen = swelling_in_gap(legs, fall - 1, began_by) else return peak
  max(peak, unseen - (legs[fall - 1].rise else return peak))
}

// Returns how far the station may have swelled on unseen before the day `until`, if the leg `at` is
// a gap after a swelling.
fn swelling_in_gap(legs: [Leg], at: Size, until: Day) -> F64? {
  require at < legs.size
  claim identical(result, unseen_rise(legs, at, until))

  days = min(legs[at].to, until) - legs[at].from - 1
  if at == 0 or days <= 0 or legs[at - 1].motion != :swelling { return none }
  before = legs[at - 1]
  (try before.rise) / F64(before.to - before.from) * F64(days)
}

// Says whether the station made a fresh start before its fall, and neither swelled nor sank in
// between. It makes one if it's put up late, and at a swap in a long gap.
fn History.is_fresh(self, legs: [Leg], fall: Size) -> Bool {
  require fall < legs.size
  claim result == @may_have_missed_peak(legs, fall)

  last = legs[..fall].find_last_where(
    leg => is_long_swap(leg) or leg.motion is some(:swelling | :sinking)
  )
  if last is some(at) {
    is_long_swap(legs[at])
  } else {
    legs[0].from - @first_day > fresh_start_days
  }
}

fn is_long_swap(leg: Leg) -> Bool { leg.has_swap and leg.to - leg.from > fresh_start_days }

// Says whether the station was read in the week before the sinking, between its last swap and the
// start of its fall. A swap after that reading may hide the fall's first days.
fn is_read_before(legs: [Leg], fall: Size, sinking: Range) -> Bool {
  require fall < legs.size
  claim result == has_usable_reading(legs, fall, sinking)

  last_swap = legs[..fall].find_last_where(leg => leg.has_swap)
  legs[(last_swap else -1) + 1..=fall].any(
    leg => 1 <= sinking.earliest - leg.from <= peak_reading_days
  )
}

// A station that wasn't read just before the sinking never saw the peak. After a fresh start, only
// a swelling shows that the ground wasn't already past it.
fn History.has_missed_peak(self, legs: [Leg], fall: Size, sinking: Range) -> Bool {
  require fall < legs.size

  not is_read_before(legs, fall, sinking) or @is_fresh(legs, fall)
}

pub fn History.is_watching(self, legs: [Leg]) -> Bool {
  legs.last() is some(last) and @today - last.to <= longest_silence_days
}

// Returns where one station stood at its last reading, or none if it missed the peak or a swap
// since then breaks the comparison.
pub fn History.from_peak(self, legs: [Leg], sinking: Range, began_by: Day) -> FromPeak? {
  claim @is_from_peak(result, legs, sinking, began_by)
  claim result is none or any leg in legs { 1 <= sinking.earliest - leg.from <= 7 }

  fall = try start_of_fall(legs, sinking)
  if @has_missed_peak(legs, fall, sinking) { return none }

  var height = 0.0
  for at in fall..legs.size {
    invariant identical(height, rise_in(legs, fall, at))

    height += try @trusted_rise(legs[at])
  }

  FromPeak {
    lowest: height - @greatest_peak(legs, fall, sinking, began_by),
    highest: height - @least_peak(legs[..fall]),
  }
}

// Returns when one station got back to its peak, which may be only after further sinkings. The
// range runs from when it may have been back at the least peak to when it was at the greatest.
pub fn History.station_recovery(self, legs: [Leg], sinking: Range, began_by: Day) -> Recovery {
  claim @is_recovery(result, legs, sinking, began_by)
  claim if result is :regained(range) {
    (any leg in legs { range.earliest == leg.from + 1 })
      and any leg in legs { range.latest == leg.to }
  }

  // A station that wasn't read in the week before a sinking never votes on its peak.
  claim result == :unknown or any leg in legs { 1 <= sinking.earliest - leg.from <= 7 }

  fall = start_of_fall(legs, sinking) else return :unknown
  if @has_missed_peak(legs, fall, sinking) { return :unknown }

  least = @least_peak(legs[..fall])
  greatest = @greatest_peak(legs, fall, sinking, began_by)
  var height = 0.0, first_chance: Size? = none
  for at in fall..legs.size {
    invariant identical(height, rise_in(legs, fall, at))
    invariant every earlier in fall..at { not @settles(legs, sinking, fall, earlier, greatest) }
    invariant is_first_chance(first_chance, legs, sinking, fall, at, least)

    leg = legs[at]
    may_have_peaked = at > fall
      and leg.motion == :sinking
      and swelling_in_gap(legs, at, leg.to) is some(unseen)
      and height + unseen >= least - rounding
    height += @trusted_rise(leg) else return :unknown
    is_after_fall = leg.motion != :sinking and leg.to > sinking.earliest
    if first_chance is none
        and (may_have_peaked or (is_after_fall and height >= least - rounding)) {
      first_chance = at
    }

    if is_after_fall and height >= greatest - rounding {
      return :regained(Range { earliest: legs[first_chance else at].from + 1, latest: leg.to })
    }
  }

  if @is_watching(legs) and first_chance is none { :not_yet } else { :unknown }
}

spec fn back_by(stations: [Recovery], day: Int) -> Int {
  stations.count(recovery => recovery is :regained(range) and range.latest <= day)
}

spec fn maybe_back_by(stations: [Recovery], day: Int) -> Int {
  stations.count(recovery => recovery is :regained(range) and range.earliest <= day)
}

// The range runs from the first day when enough stations may have been back to the first when they
// surely were. So it holds the true day, wherever in its own range each station got back.
pub spec fn is_vote_of(shared: Recovery, stations: [Recovery]) -> Bool {
  opaque

  back = stations.count(recovery => recovery is :regained(_))
  waiting = stations.count(recovery => recovery is :not_yet)
  needed = max((back + waiting + 1) / 2, 2)
  match shared {
    :unknown => back + waiting < 2
    :not_yet => back + waiting >= 2 and back < needed
    :regained(range) => maybe_back_by(stations, range.earliest - 1)
        < needed
        <= maybe_back_by(stations, range.earliest)
      and back_by(stations, range.latest - 1) < needed <= back_by(stations, range.latest)
  }
}

// Returns how many of this many stations speak for the ground: half, and at least two. It's none if
// there aren't two.
pub fn quorum(voters: Int) -> Int? {
  if voters < 2 { none } else { max(voters.ceil_div(2), 2) }
}

// The ground has regained its peak once a quorum of the stations that can tell have.
pub fn shared_recovery(stations: [Recovery]) -> Recovery {
  spec back = stations.count(recovery => recovery is :regained(_))
  spec waiting = stations.count(recovery => recovery is :not_yet)
  claim (result is :regained(_)) == (back >= 2 and back >= waiting)
  claim (result is :unknown) == (back + waiting < 2)
  claim is_vote_of(result, stations)
  claim if result is :regained(range) {
    (any recovery in stations {
      recovery is :regained(own) and own.earliest == range.earliest
    }) and any recovery in stations { recovery is :regained(own) and own.latest == range.latest }
  }

  var earliest = List<Day>(), latest = List<Day>(), still_below = 0
  for at, recovery in stations {
    invariant earliest.size == latest.size == stations[..at].count(each => each is :regained(_))
    invariant every day: Int {
      earliest.count(each => each <= day) == maybe_back_by(stations[..at], day)
    }

    invariant every day: Int {
      latest.count(each => each <= day) == back_by(stations[..at], day)
    }

    invariant every day in earliest {
      any each in stations { each is :regained(own) and own.earliest == day }
    }

    invariant every day in latest {
      any each in stations { each is :regained(own) and own.latest == day }
    }

    match recovery {
      :regained(range) => {
        earliest.push(range.earliest)
        latest.push(range.latest)
      }
      :not_yet => still_below += 1
      :unknown => {}
    }
  }

  needed = quorum(latest.size + still_below) else return :unknown
  if latest.size < needed { return :not_yet }
  :regained(Range { earliest: nth_day(earliest, needed), latest: nth_day(latest, needed) })
}

// Returns the first day by which `n` of these days have come.
fn nth_day(days: [Day], n: Int) -> Day {
  require 1 <= n <= days.size
  claim days.has(result)
  claim days.count(day => day <= result - 1) < n <= days.count(day => day <= result)

  days.sorted()[n - 1]
}
