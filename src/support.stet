// Finds the stations that support an episode, and how far each of them moved in it.
import ./blind_spots { BlindSpots }
import ./changes { Change }
import ./motion { Motion }
import ./network { Day, is_rising }
import ./timeline { Mark, Span, Timeline }

pub data Supporter {
  station: Size,
  movement: F64,         // in millimeters, and negative if it's downward
  is_approximate: Bool,  // part of the episode is missing or hidden in a gap
}

pub spec fn are_distinct(all: [Supporter]) -> Bool {
  every j in 0..all.size {
    every i in 0..j { all[i].station < all[j].station }
  }
}

// An episode that has no supporters yet. It runs from this change until `end_slot`, and its END
// begins on the day `earliest_end`.
pub data Draft { change: read Change, end_slot: Size, earliest_end: Day }

pub spec fn Draft.fits(self, timeline: Timeline) -> Bool {
  timeline.is_whole() and @change.slot < @end_slot <= timeline.days.size
}

// Returns the stations that support the episode. Each is judged on its own part.
pub fn stations(timeline: Timeline, draft: Draft) -> List<Size> {
  proved require draft.fits(timeline)
  claim is_rising(result)
  claim every station in result { station < timeline.marks.size }
  claim every witness in draft.change.witnesses {
    if witness < timeline.marks.size { result.has(witness) }
  }

  claim every station in 0..timeline.marks.size {
    every slot in draft.change.slot..draft.end_slot {
      if draft.change.motion == :sinking and timeline.is_marked(station, slot, :sinking) {
        result.has(station) or any stop in draft.change.slot..slot {
          timeline.days[stop] > draft.earliest_end and timeline.is_stopped(station, stop, :sinking)
        }
      }
    }
  }

  claim every station in result {
    draft.change.witnesses.has(station) or any slot in draft.change.slot..draft.end_slot {
      timeline.is_marked(station, slot, draft.change.motion)
    }
  }

  var found = List<Size>()
  for station, marks in timeline.marks {
    to = end_of_part(timeline, station, draft)
    if draft.change.witnesses.has(station) or agrees(marks[draft.change.slot..to], draft.change) {
      found.push(station)
    }
  }

  found
}

fn agrees(marks: [Mark], change: Change) -> Bool {
  claim if result or change.motion == :sinking {
    result == any mark in marks { mark.motion == change.motion }
  }

  alike = marks.count(mark => mark.motion == change.motion)
  if change.motion == :sinking { return alike > 0 }
  2 * alike > marks.count(mark => mark.motion is not none)
}

// The days of an episode, which may have ended as early as `earliest_end`.
pub spec data Extent { motion: Motion, first: Int, earliest_end: Int, last: Int }

pub spec fn Draft.extent(self, timeline: Timeline) -> Extent {
  require @fits(timeline)

  Extent {
    motion: @change.motion,
    first: timeline.days[@change.slot],
    earliest_end: @earliest_end,
    last: timeline.days[@end_slot - 1],
  }
}

// The slot is in a gap, across which the station went down and didn't swell.
spec fn is_lower_after_gap(timeline: Timeline, station: Size, slot: Size) -> Bool {
  timeline.has_mark(station, slot)
    and not timeline.is_marked(station, slot, :swelling)
    and (timeline.marks[station][slot].is_inferred or timeline.marks[station][slot].is_filled_in)
    and timeline.marks[station][slot].rise is some(rise)
    and rise < 0.0
}

// The swelling or the sinking may be over by this slot, and the station is seen to have stopped.
// One that comes back lower from a gap has stopped swelling.
spec fn has_left(timeline: Timeline, station: Size, slot: Size, extent: Extent) -> Bool {
  slot < timeline.days.size
    and extent.motion != :pause
    and timeline.days[slot] > extent.earliest_end
    and (timeline.is_stopped(station, slot, extent.motion)
      or (extent.motion == :swelling and is_lower_after_gap(timeline, station, slot)))
}

// The slots `from..to` are all of the episode's until the station leaves it. Only a station's own
// fall may reach beyond them.
spec fn is_part(timeline: Timeline, station: Size, from: Size, to: Size, extent: Extent) -> Bool {
  (every slot, day in timeline.days {
    if from <= slot < to {
      not has_left(timeline, station, slot, extent)
        and (extent.first <= day <= extent.last
          or (extent.motion == :sinking and timeline.is_marked(station, slot, :sinking)))
    } else if slot < from {
      slot == 0 or day < extent.first
    } else {
      day > extent.last or has_left(timeline, station, to, extent)
    }
  })
}

// The movement is the sum of what counts in the station's part of the episode.
pub spec fn has_its_movement(supporter: Supporter, timeline: Timeline, extent: Extent) -> Bool {
  opaque

  station = supporter.station
  station < timeline.marks.size and any to in 0..=timeline.marks[station].size {
    any from in 0..=to {
      is_part(timeline, station, from, to, extent)
        and identical(
          supporter.movement,
          total_rise(timeline.marks[station][from..to], extent.motion),
        )
    }
  }
}

spec fn total_rise(marks: [Mark], motion: Motion) -> F64 {
  marks.filter_map(mark => if counts_toward(mark, motion) { mark.rise } else { none }).sum()
}

spec fn counts_toward(mark: Mark, motion: Motion) -> Bool {
  rise = mark.rise else return false
  if motion == :swelling { return rise > 0.0 }
  if mark.motion == :sinking { motion == :sinking and rise < 0.0 } else { motion == :pause }
}

// Returns what one station did in the episode.
pub fn supporter_of(
  timeline: Timeline,
  blind_spots: BlindSpots,
  station: Size,
  draft: Draft,
) -> Supporter {
  proved require draft.fits(timeline)
  claim result.station == station
  claim if draft.change.motion == :swelling { result.movement >= 0.0 }
  claim has_its_movement(result, timeline, draft.extent(timeline))

  own = own_part(timeline, station, draft)
  Supporter {
    station,
    movement: movement_in(timeline.marks[station][own.from..own.to], draft.change.motion),
    is_approximate: has_unseen_rise(timeline, station, draft) or blind_spots.touch(station, own),
  }
}

// Says whether any of the station's rises in the episode is missing or hidden in a gap.
fn has_unseen_rise(timeline: Timeline, station: Size, draft: Draft) -> Bool {
  marks = timeline.marks[station][draft.change.earliest..draft.end_slot]
  marks.any(mark => mark.rise is none or mark.is_inferred)
}

// Returns the slots that the station's movement is summed over.
fn own_part(timeline: Timeline, station: Size, draft: Draft) -> Span {
  proved require draft.fits(timeline)
  claim is_part(timeline, station, result.from, result.to, draft.extent(timeline))

  var own = Span { from: draft.change.slot, to: draft.end_slot }
  if draft.change.motion == :sinking { own = whole_fall(timeline, station, draft) }
  stop = end_of_part(timeline, station, draft)
  if stop < draft.end_slot { own.to = stop }
  own
}

// Returns a sinking's slots, widened to the station's own fall. That may begin a little before the
// others', or end a little after.
fn whole_fall(timeline: Timeline, station: Size, draft: Draft) -> Span {
  marks = timeline.marks[station][..]
  var from = draft.change.slot, to = draft.end_slot
  (near_from, near_to) = timeline.slots_near(from, to)
  while from > 0 and marks[from - 1].motion == :sinking {
    invariant from <= draft.change.slot
      and every slot in from..draft.change.slot { marks[slot].motion == :sinking }

    // A fall that's filled in across an outage counts from the first day of START.
    is_in_start = marks[from - 1].is_filled_in and from > draft.change.earliest
    if from > near_from or is_in_start { from -= 1 } else { break }
  }

  // A fall that it shares with another station belongs to the next sinking.
  while to < near_to and timeline.stations_in(:sinking, to) == [station] { to += 1 }
  reaching_a_fall(marks, from, to)
}

// A station may be in a sinking only because it fell just after it, or just before. Then this
// widens the slots `from..to` to the nearest day of that fall, even if another sinking has it too.
fn reaching_a_fall(marks: [Mark], from: Size, to: Size) -> Span {
  claim result.from <= from and to <= result.to
  claim every slot, mark in marks {
    if result.from <= slot < from or to <= slot < result.to { mark.motion == :sinking }
  }

  var first = from, end = to
  while marks.get(end)?.motion == :sinking and not has_fall(marks[first..end]) { end += 1 }
  while marks.get(first - 1)?.motion == :sinking and not has_fall(marks[first..end]) { first -= 1 }
  Span { from: first, to: end }
}

fn has_fall(marks: [Mark]) -> Bool { marks.any(mark => counted_rise(mark, :sinking) is not none) }

// Returns the slot in which the station is cut off, or else `end_slot`. Once a swelling or a
// sinking may be over, a station that stops has no more part in it.
fn end_of_part(timeline: Timeline, station: Size, draft: Draft) -> Size {
  Draft { change, end_slot, earliest_end } = draft
  if change.motion == :pause { return end_slot }
  first_unsure_slot = max(timeline.slot_after(earliest_end), change.slot)
  unsure = timeline.marks[station][first_unsure_slot..end_slot]
  stop = unsure.find_where(mark => ends_part(mark, change.motion)) else return end_slot
  first_unsure_slot + stop
}

// A station that comes back lower from a gap has stopped swelling, though nobody saw when.
fn ends_part(mark: Mark, motion: Motion) -> Bool {
  is_lower = (mark.is_inferred or mark.is_filled_in) and mark.rise is some(rise) and rise < 0.0
  mark.rules_out(motion) or (motion == :swelling and mark.motion != :swelling and is_lower)
}

// Only rises count toward a swelling, and only falls toward a sinking. A fall in a pause is one
// station's alone, and is left out.
fn counted_rise(mark: Mark, motion: Motion) -> F64? {
  claim identical(result, if counts_toward(mark, motion) { mark.rise } else { none })

  rise = try mark.rise
  counts = match motion {
    :swelling => rise > 0.0
    :sinking => mark.motion == :sinking and rise < 0.0
    :pause => mark.motion != :sinking
  }

  if counts { rise } else { none }
}

fn movement_in(marks: [Mark], motion: Motion) -> F64 {
  claim identical(result, total_rise(marks, motion))
  claim if motion == :swelling { result >= 0.0 }

  marks.filter_map(mark => counted_rise(mark, motion)).sum()
}

// An extent may take in days that have no slot, and the first day, which has no movement.
pub proof fn extent_is_widened(
  supporter: Supporter,
  timeline: Timeline,
  narrow: Extent,
  wide: Extent,
) {
  require timeline.is_whole(), has_its_movement(supporter, timeline, narrow)
  require wide.motion == narrow.motion, wide.earliest_end == narrow.earliest_end
  require wide.first <= narrow.first, narrow.last <= wide.last
  require every slot, day in timeline.days {
    (slot == 0 or not wide.first <= day < narrow.first) and not narrow.last < day <= wide.last
  }

  claim has_its_movement(supporter, timeline, wide)
}

// Returns the median movement. Of two middle ones it takes the smaller, so that one station alone
// can't make it large.
pub fn typical_movement(all: [Supporter]) -> F64 {
  require all.size > 0
  claim any supporter in all { identical(supporter.movement, result) }
  claim if every supporter in all { supporter.movement.is_finite() } {
    2 * all.count(supporter => supporter.movement >= result) >= all.size
      and 2 * all.count(supporter => supporter.movement <= result) >= all.size
      and 2 * all.count(supporter => supporter.movement.abs() >= result.abs()) > all.size
  }

  ranked = all.sorted_by(supporter => supporter.movement)
  (low, high) = ((all.size - 1) / 2, all.size / 2)
  middle = if ranked[high].movement.abs() < ranked[low].movement.abs() { high } else { low }
  typical = ranked[middle].movement
  prove if every supporter in all { supporter.movement.is_finite() } {
    ranked.count(each => each.movement >= typical) >= all.size - middle
      and ranked.count(each => each.movement <= typical) > middle
      and 2 * ranked.count(each => each.movement.abs() >= typical.abs()) > all.size
  } by {
    run_is_counted(ranked, middle, all.size, each => each.movement >= typical)
    run_is_counted(ranked, 0, middle + 1, each => each.movement <= typical)

    // Those as large in size lie above the middle, below it, or if it straddles 0, on both sides.
    if ranked[low].movement >= 0.0 {
      run_is_counted(ranked, low, all.size, each => each.movement.abs() >= typical.abs())
    } else if ranked[high].movement <= 0.0 {
      run_is_counted(ranked, 0, high + 1, each => each.movement.abs() >= typical.abs())
    } else {
      run_is_counted(ranked, 0, all.size, each => each.movement.abs() >= typical.abs())
    }
  }

  typical
}

// At least as many items pass a test as there are in a run that passes it.
proof fn run_is_counted<T: Exact>(items: [T], from: Int, to: Int, passes: fn(T) -> Bool) {
  require 0 <= from <= to <= items.size, every i in from..to { passes(items[i]) }
  claim items.count(passes) >= to - from
}
