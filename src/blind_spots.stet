// Finds each station's blind spots: the gaps in which two other stations were seen sinking. Its own
// trend may run straight through one.
import ./motion { Leg }
import ./timeline { Span, Timeline }

pub type BlindSpots { by_station: List<List<Span>> }

// Takes a timeline, and the legs that it was made from.
pub fn BlindSpots.new(timeline: Timeline, legs: [List<Leg>]) -> BlindSpots {
  sinkers = List.filled_by(timeline.days.size, slot => {
    timeline.seen_moving(timeline.stations_in(:sinking, slot), :sinking, slot)
  })

  by_station = List.filled_by(legs.size, station => {
    gaps = legs[station].filter(leg => leg.to - leg.from > 1).map(leg => timeline.span_of(leg))
    gaps.filter(gap => {
      others = sinkers[gap.from..gap.to].flat_map(seen => seen.filter(other => other != station))
      Set.of(others).size >= 2
    })
  })

  BlindSpots { by_station }
}

// Says whether any slot of the span is in one of the station's blind spots.
pub fn BlindSpots.touch(self, station: Size, span: Span) -> Bool {
  @by_station[station].any(gap => max(gap.from, span.from) < min(gap.to, span.to))
}
