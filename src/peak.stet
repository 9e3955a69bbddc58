// Says when the ground was back at the height from which it sank.
import ./motion { Leg, trusted_days }
import ./network { Day, Range }
import ./timeline { sinking_slack_days }

// It's unknown if too few readings can be compared with the peak.
pub type Recovery = regained(Range) | not_yet | unknown

// What every recovery is judged against: the days on which the ground may have sunk, and the last
// observed day.
pub data History { sinkings: List<Range>, today: Day }

// Fitted heights that are equal may differ by this much rounding, in millimeters.
const rounding = 0.001

fn touches(leg: Leg, sinking: Range, slack: Int) -> Bool {
  leg.to >= sinking.earliest - slack and leg.from < sinking.latest + slack
}

// Returns the first leg of the station's part in a sinking. Slack is the last resort, as it may
// reach another sinking.
fn start_of_fall(legs: [Leg], sinking: Range) -> Size? {
  for slack in [0, sinking_slack_days] {
    var at =
      legs.find_where(leg => leg.motion == :sinking and touches(leg, sinking, slack)) else continue
    while at > 0 and legs[at - 1].motion == :sinking { at -= 1 }
    return at
  }

  none
}

// Heights can't be compared across a swap that may hide a sinking.
fn History.trusted_rise(self, leg: Leg) -> F64? {
  if leg.has_swap and @sinkings.any(sinking => touches(leg, sinking, sinking_slack_days)) {
    none
  } else {
    leg.rise
  }
}

// Returns how far the station has stood above the end of these legs, since it last sank.
fn History.peak(self, legs: [Leg]) -> F64 {
  var peak = 0.0, height = 0.0
  for leg in reverse legs {
    if leg.motion == :sinking { break }
    height -= @trusted_rise(leg) else break
    peak = max(peak, height)
  }

  peak
}

// Returns when one station got back to its peak, which may be only after further sinkings.
pub fn History.station_recovery(self, legs: [Leg], sinking: Range) -> Recovery {
  fall = start_of_fall(legs, sinking) else return :unknown

  // A station that went silent long before the sinking never saw the peak.
  if sinking.earliest - legs[fall].from > trusted_days { return :unknown }

  peak = @peak(legs[..fall])
  var height = 0.0
  for leg in legs[fall..] {
    height += @trusted_rise(leg) else return :unknown
    if leg.motion != :sinking and leg.to > sinking.earliest and height >= peak - rounding {
      return :regained(Range { earliest: leg.from + 1, latest: leg.to })
    }
  }

  if @today - legs[legs.size - 1].to <= trusted_days { :not_yet } else { :unknown }
}

// The ground has regained its peak once half of the stations that can tell have, and at least two.
pub fn shared_recovery(stations: [Recovery]) -> Recovery {
  spec back = stations.count(recovery => recovery is :regained(_))
  spec waiting = stations.count(recovery => recovery is :not_yet)
  claim (result is :regained(_)) == (back >= 2 and back >= waiting)
  claim (result is :unknown) == (back + waiting < 2)

  var returns = List<Range>(), still_below = 0
  for at, recovery in stations {
    invariant returns.size == stations[..at].count(each => each is :regained(_))

    match recovery {
      :regained(range) => returns.push(range)
      :not_yet => still_below += 1
      :unknown => {}
    }
  }

  can_tell = returns.size + still_below
  if can_tell < 2 { return :unknown }
  needed = max(can_tell.ceil_div(2), 2)
  if returns.size < needed { return :not_yet }
  :regained(Range {
    earliest: returns.map(range => range.earliest).sorted()[needed - 1],
    latest: returns.map(range => range.latest).sorted()[needed - 1],
  })
}
