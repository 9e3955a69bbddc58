// When one station is back at its peak, said slowly and plainly for the claims. It has its own
// numbers, from README.md and NOTES.md, and calls none of the code.
part of peak

spec fn is_near(leg: Leg, sinking: Range, slack: Int) -> Bool {
  sinking.earliest - slack <= leg.to and leg.from - slack < sinking.latest
}

// The leg's rise is known, and it has no swap within two days of a sinking.
spec fn History.can_compare(self, leg: Leg) -> Bool {
  leg.rise is not none
    and not (leg.has_swap and any sinking in @sinkings { is_near(leg, sinking, 2) })
}

// The first of the falling legs that run up to `at`.
spec fn top_of_fall(legs: [Leg], at: Int) -> Int {
  claim result <= at and (at < 0 or result >= 0)

  if 0 < at <= legs.size and legs[at - 1].motion == :sinking {
    top_of_fall(legs, at - 1)
  } else {
    at
  }
}

// The first leg of the station's first fall in the sinking's days, or failing that, within two
// days.
spec fn fall_in(legs: [Leg], sinking: Range) -> Int? {
  at = legs.find_where(leg => leg.motion == :sinking and is_near(leg, sinking, 0))
    else legs.find_where(leg => leg.motion == :sinking and is_near(leg, sinking, 2))
  if at is some(found) { top_of_fall(legs, found) } else { none }
}

// How far the station stood above the end of these legs, when the leg `from` began.
spec fn height_at(legs: [Leg], from: Int) -> F64 {
  decreases legs.size - from

  if 0 <= from < legs.size { height_at(legs, from + 1) - (legs[from].rise else 0.0) } else { 0.0 }
}

// The leg `at` is a gap, and this is how far the subsidence after it would have gone since its
// first day.
spec fn unseen_subsidence(legs: [Leg], at: Int) -> F64? {
  if not (0 <= at < legs.size - 1) { return none }
  (gap, after) = (legs[at], legs[at + 1])
  if gap.is_hidden and after.rise is some(rise) and rise < 0.0 {
    -rise / F64(after.to - after.from) * F64(gap.to - gap.from - 1)
  } else {
    none
  }
}

// The highest that the station stood from the leg `from` to the end of these legs, or with
// `in_gaps`, that it may have.
spec fn highest_from(legs: [Leg], from: Int, in_gaps: Bool) -> F64 {
  decreases legs.size - from

  if not (0 <= from < legs.size) { return 0.0 }
  later = highest_from(legs, from + 1, in_gaps)
  since = if in_gaps and unseen_subsidence(legs, from) is some(lost) {
    max(later, height_at(legs, from + 1) + lost)
  } else {
    later
  }

  max(since, height_at(legs, from))
}

// The highest that it stood since it last sank, or since its heights were last comparable.
spec fn History.least_peak_of(self, legs: [Leg]) -> F64 {
  last_break = legs.find_last_where(leg => leg.motion == :sinking or not @can_compare(leg))
  highest_from(legs, (last_break else -1) + 1, false)
}

// The leg `at` is a gap, and this is how far the swelling before it would have gone on in it,
// before the day `until`.
spec fn unseen_rise(legs: [Leg], at: Int, until: Int) -> F64? {
  if not (0 < at < legs.size) { return none }
  (before, gap) = (legs[at - 1], legs[at])
  days = min(gap.to, until) - gap.from - 1
  if days > 0 and before.motion == :swelling and before.rise is some(rise) {
    rise / F64(before.to - before.from) * F64(days)
  } else {
    none
  }
}

// The highest that it may have stood since it last sank, or had a swap within two days of another
// sinking.
spec fn History.greatest_peak_of(
  self,
  legs: [Leg],
  fall: Size,
  sinking: Range,
  began_by: Int,
) -> F64 {
  before = legs.first_items(fall)
  last_break = before.find_last_where(
    leg => leg.motion == :sinking
      or (leg.has_swap and any other in @sinkings { other != sinking and is_near(leg, other, 2) })
  )
  peak = max(
    highest_from(before, (last_break else -1) + 1, true),
    unseen_rise(legs, fall, began_by) else 0.0,
  )
  if 0 < fall <= legs.size
      and unseen_rise(legs, fall - 1, began_by) is some(unseen)
      and legs[fall - 1].rise is some(rise) {
    max(peak, unseen - rise)
  } else {
    peak
  }
}

// How far the station rose in the legs `from..to`.
spec fn rise_in(legs: [Leg], from: Int, to: Int) -> F64 {
  decreases to

  if 0 <= from < to <= legs.size {
    rise_in(legs, from, to - 1) + (legs[to - 1].rise else 0.0)
  } else {
    0.0
  }
}

// The leg `at` comes after the fall, and the station is at this peak by its end.
spec fn is_back(legs: [Leg], sinking: Range, fall: Int, at: Int, peak: F64) -> Bool {
  0 <= fall <= at < legs.size
    and legs[at].motion != :sinking
    and legs[at].to > sinking.earliest
    and rise_in(legs, fall, at + 1) >= peak - 0.001
}

// It's back, or it may have reached the peak in a gap that hides a later fall.
spec fn may_be_back(legs: [Leg], sinking: Range, fall: Int, at: Int, peak: F64) -> Bool {
  is_back(legs, sinking, fall, at, peak)
    or (0 <= fall < at < legs.size
      and legs[at].motion == :sinking
      and unseen_rise(legs, at, legs[at].to) is some(unseen)
      and rise_in(legs, fall, at) + unseen >= peak - 0.001)
}

// `chance` is the first of the legs `fall..to` in which the station may be back, if there's one.
spec fn is_first_chance(
  chance: Size?,
  legs: [Leg],
  sinking: Range,
  fall: Int,
  to: Int,
  peak: F64,
) -> Bool {
  (if chance is some(at) {
    fall <= at < to and may_be_back(legs, sinking, fall, at, peak)
  })
    and every earlier in fall..(chance else to) {
      not may_be_back(legs, sinking, fall, earlier, peak)
    }
}

// The leg `at` settles it: it can't be compared, or the station is back at the peak by its end.
spec fn History.settles(self, legs: [Leg], sinking: Range, fall: Int, at: Int, peak: F64) -> Bool {
  0 <= fall <= at < legs.size
    and (not @can_compare(legs[at]) or is_back(legs, sinking, fall, at, peak))
}

// The leg `at` begins with the station's first reading, over 7 days after the record's, or with the
// first after a swap whose readings are over 7 days apart.
spec fn History.is_fresh_start(self, legs: [Leg], at: Int) -> Bool {
  if not (0 <= at < legs.size) { return false }
  if at == 0 { return legs[0].from > @first_day + 7 }
  legs[at - 1].has_swap and legs[at - 1].to > legs[at - 1].from + 7
}

// It made a fresh start since any earlier fall, and didn't swell between that and this fall.
spec fn History.may_have_missed_peak(self, legs: [Leg], fall: Int) -> Bool {
  opaque

  fall < legs.size and any start in 0..=fall {
    @is_fresh_start(legs, start)
      and every at in start..fall { legs[at].motion != :sinking and legs[at].motion != :swelling }
  }
}

// It had a reading in the 7 days before the sinking's first, and no swap from that day until its
// fall. Legs run between the readings that were kept, so a dropped one doesn't count.
spec fn has_usable_reading(legs: [Leg], fall: Int, sinking: Range) -> Bool {
  opaque

  fall < legs.size and any read in 0..=fall {
    sinking.earliest - 7 <= legs[read].from < sinking.earliest
      and every at in read..fall { not legs[at].has_swap }
  }
}

// The range begins with the first leg that may have reached the least peak, and ends with the first
// that reached the greatest.
pub spec fn History.is_recovery(
  self,
  recovery: Recovery,
  legs: [Leg],
  sinking: Range,
  began_by: Int,
) -> Bool {
  opaque

  fall = fall_in(legs, sinking) else return recovery == :unknown
  if not (0 <= fall < legs.size)
      or not has_usable_reading(legs, fall, sinking)
      or @may_have_missed_peak(legs, fall) {
    return recovery == :unknown
  }

  least = @least_peak_of(legs[..fall])
  greatest = @greatest_peak_of(legs, fall, sinking, began_by)
  if every at in fall..legs.size { not @settles(legs, sinking, fall, at, greatest) } {
    is_below = @today - legs[legs.size - 1].to <= 7
      and is_first_chance(none, legs, sinking, fall, legs.size, least)
    return recovery == if is_below { Recovery.not_yet } else { :unknown }
  }

  any at in fall..legs.size {
    @settles(legs, sinking, fall, at, greatest)
      and (every earlier in fall..at { not @settles(legs, sinking, fall, earlier, greatest) })
      and if @can_compare(legs[at]) {
        recovery is :regained(range) and range.latest == legs[at].to and any first in fall..=at {
          range.earliest == legs[first].from + 1
            and (first == at or may_be_back(legs, sinking, fall, first, least))
            and every earlier in fall..first {
              not may_be_back(legs, sinking, fall, earlier, least)
            }
        }
      } else {
        recovery == :unknown
      }
  }
}

// The heights are all that the station has moved since its fall began, less each peak. There are
// none if it missed the peak, or if a leg since then can't be compared.
pub spec fn History.is_from_peak(
  self,
  heights: FromPeak?,
  legs: [Leg],
  sinking: Range,
  began_by: Int,
) -> Bool {
  opaque

  fall = fall_in(legs, sinking) else return heights is none
  if not (0 <= fall < legs.size)
      or not has_usable_reading(legs, fall, sinking)
      or @may_have_missed_peak(legs, fall)
      or any at in fall..legs.size { not @can_compare(legs[at]) } {
    return heights is none
  }

  moved = rise_in(legs, fall, legs.size)
  heights is some(found)
    and identical(found.lowest, moved - @greatest_peak_of(legs, fall, sinking, began_by))
    and identical(found.highest, moved - @least_peak_of(legs[..fall]))
}
