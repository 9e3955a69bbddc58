// When one station is back at its peak, said slowly and plainly for the claims. It has its own
// numbers, from NOTES.md, and calls none of the code.
part of peak

spec fn is_near(leg: Leg, sinking: Range, slack: Int) -> Bool {
  sinking.earliest - slack <= leg.to and leg.from - slack < sinking.latest
}

// The leg's rise is known, and it has no swap within two days of a sinking.
spec fn History.can_compare(self, leg: Leg) -> Bool {
  leg.rise is not none
    and not (leg.has_swap and any sinking in @sinkings { is_near(leg, sinking, 2) })
}

// The first of the falling legs that run up to `at`.
spec fn top_of_fall(legs: [Leg], at: Int) -> Int {
  claim result <= at and (at < 0 or result >= 0)

  if 0 < at <= legs.size and legs[at - 1].motion == :sinking {
    top_of_fall(legs, at - 1)
  } else {
    at
  }
}

// The first leg of the station's first fall in the sinking's days, or failing that, within two
// days.
spec fn fall_in(legs: [Leg], sinking: Range) -> Int? {
  at = legs.find_where(leg => leg.motion == :sinking and is_near(leg, sinking, 0))
    else legs.find_where(leg => leg.motion == :sinking and is_near(leg, sinking, 2))
  if at is some(found) { top_of_fall(legs, found) } else { none }
}

// How far the station stood above the end of these legs, when the leg `from` began.
spec fn height_at(legs: [Leg], from: Int) -> F64 {
  decreases legs.size - from

  if 0 <= from < legs.size { height_at(legs, from + 1) - (legs[from].rise else 0.0) } else { 0.0 }
}

// The highest that the station stood from the leg `from` to the end of these legs.
spec fn highest_from(legs: [Leg], from: Int) -> F64 {
  decreases legs.size - from

  if not (0 <= from < legs.size) { return 0.0 }
  later = highest_from(legs, from + 1)
  if height_at(legs, from) > later { height_at(legs, from) } else { later }
}

// The highest that it stood since it last sank, or since its heights were last comparable.
spec fn History.peak_of(self, legs: [Leg]) -> F64 {
  last_break = legs.find_last_where(leg => leg.motion == :sinking or not @can_compare(leg))
  highest_from(legs, (last_break else -1) + 1)
}

// How far the station rose in the legs `from..to`.
spec fn rise_in(legs: [Leg], from: Int, to: Int) -> F64 {
  decreases to

  if 0 <= from < to <= legs.size {
    rise_in(legs, from, to - 1) + (legs[to - 1].rise else 0.0)
  } else {
    0.0
  }
}

// The leg `at` settles it: it can't be compared, or the station is back at its peak by its end.
spec fn History.settles(self, legs: [Leg], sinking: Range, fall: Int, at: Int) -> Bool {
  0 <= fall <= at < legs.size
    and (not @can_compare(legs[at])
      or (legs[at].motion != :sinking
        and legs[at].to > sinking.earliest
        and rise_in(legs, fall, at + 1) >= @peak_of(legs[..fall]) - 0.001))
}

pub spec fn History.is_recovery(self, recovery: Recovery, legs: [Leg], sinking: Range) -> Bool {
  opaque

  fall = fall_in(legs, sinking) else return recovery == :unknown
  if fall >= legs.size or sinking.earliest - legs[fall].from > 7 { return recovery == :unknown }
  if every at in fall..legs.size { not @settles(legs, sinking, fall, at) } {
    return recovery
      == if @today - legs[legs.size - 1].to <= 7 { Recovery.not_yet } else { :unknown }
  }

  any at in fall..legs.size {
    @settles(legs, sinking, fall, at)
      and (every earlier in fall..at { not @settles(legs, sinking, fall, earlier) })
      and if @can_compare(legs[at]) {
        recovery is :regained(range)
          and range.earliest == legs[at].from + 1
          and range.latest == legs[at].to
      } else {
        recovery == :unknown
      }
  }
}
