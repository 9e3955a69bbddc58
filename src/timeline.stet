// Lays all stations' legs side by side, so that they can be compared day by day.
import ./motion { Leg, Motion }
import ./network { Day, is_rising }

// What one station did in one slot.
pub data Mark {
  motion: Motion? = none,
  rise: F64? = none,           // in millimeters
  is_inferred: Bool = false,   // the station's own readings don't tie the motion to this slot
  is_filled_in: Bool = false,  // the station was down, and this is its average over the outage
}

// Returns the motion, if the station's own readings show it in this slot.
pub fn Mark.seen(self) -> Motion? {
  if @is_inferred { none } else { @motion }
}

// Says whether the station was seen doing something other than this motion. It takes a trend to
// rule out a swelling, but one day's readings rule out a sinking.
pub fn Mark.rules_out(self, motion: Motion) -> Bool {
  if @seen() is some(seen) { return seen != motion }
  motion == :sinking and @rise is not none and not @is_inferred and not @is_filled_in
}

// There's a slot for each observed day. It covers the time since the observed day before, so a gap
// in the whole network is one slot, and nothing is known of slot 0.
pub data Timeline {
  days: List<Day>,
  marks: List<List<Mark>>,    // by station, and then by slot
  is_read: List<List<Bool>>,  // likewise, and true if one of the station's legs ends on that day
}

// Stations may date the same sinking this many days apart.
pub const sinking_slack_days = 2

// The slots `from..to`.
data Span { from: Size, to: Size }

// A station's movement that happened at some time in a span.
data Hidden { station: Size, span: Span, motion: Motion, rise: F64 }

// Takes the observed days, and each station's legs.
pub fn Timeline.new(take days: List<Day>, legs: [List<Leg>]) -> Timeline {
  claim result.days == old days and result.marks.size == legs.size

  marks = List.filled(legs.size, List.filled(days.size, Mark {}))
  is_read = legs.map(own_legs => leg_ends(days, own_legs))
  var timeline = Timeline { days, marks, is_read }, hidden = List<Hidden>()
  for station, own_legs in legs {
    for leg in own_legs {
      if leg.is_hidden and leg.motion is some(motion) and leg.rise is some(rise) {
        hidden.push(Hidden { station, span: timeline.span_of(leg), motion, rise })
      } else {
        timeline.spread(station, leg)
      }
    }
  }

  timeline.place(hidden)
  timeline.align_sinkings()
  timeline
}

// Says for each of these days whether a leg ends on it.
fn leg_ends(days: [Day], legs: [Leg]) -> List<Bool> {
  ends = Set.of(legs.map(leg => leg.to))
  days.map(day => ends.has(day))
}

// Says whether any of these stations has a reading on the day that ends this slot.
pub fn Timeline.is_any_read(self, stations: [Size], slot: Size) -> Bool {
  stations.any(station => @is_read[station][slot])
}

pub spec fn Timeline.has_mark(self, station: Size, slot: Size) -> Bool {
  station < @marks.size and slot < @marks[station].size
}

// Returns the stations that have this motion in this slot, in order.
pub fn Timeline.stations_in(self, motion: Motion, slot: Size) -> List<Size> {
  claim is_rising(result)
  claim every station in result {
    @has_mark(station, slot) and @marks[station][slot].motion == motion
  }

  @stations_where(slot, mark => mark.motion == motion)
}

// Returns the stations that swell or pause in this slot, in order.
pub fn Timeline.stations_not_sinking(self, slot: Size) -> List<Size> {
  claim is_rising(result)
  claim every station in result {
    @has_mark(station, slot) and @marks[station][slot].motion is some(:swelling | :pause)
  }

  @stations_where(slot, mark => mark.motion is some(:swelling | :pause))
}

// Returns those of these stations that were seen moving this way in this slot. A trend across an
// outage is only a guess, which those who were watching overrule. A sinking across one isn't even
// that, since it's sudden and may have been over at any time.
pub fn Timeline.seen_moving(self, stations: [Size], motion: Motion, slot: Size) -> List<Size> {
  trusts_outages =
    motion != :sinking and not stations.any(station => @marks[station][slot].rules_out(motion))

  stations.filter(station => {
    mark = @marks[station][slot]
    mark.seen() == motion and (trusts_outages or not mark.is_filled_in)
  })
}

fn Timeline.stations_where(self, slot: Size, passes: fn(Mark) -> Bool) -> List<Size> {
  var found = List<Size>()
  for station, marks in @marks {
    if passes(marks[slot]) { found.push(station) }
  }

  found
}

// Returns the first slot that ends after this day, or the number of slots if none does.
pub fn Timeline.slot_after(self, day: Day) -> Size { @days.partition_point(each => each <= day) }

fn Timeline.span_of(self, leg: Leg) -> Span {
  Span { from: @slot_after(leg.from), to: @slot_after(leg.to) }
}

fn Timeline.spread(edit self, station: Size, leg: Leg) {
  span = @span_of(leg)
  for slot in span.from..span.to {
    share = F64(@days[slot] - @days[slot - 1]) / F64(leg.to - leg.from)
    @marks[station][slot] = Mark {
      motion: leg.motion,
      rise: leg.rise.map(rise => rise * share),
      is_filled_in: leg.is_outage(),
    }
  }
}

// Returns how far the stations were seen to go in this motion, all told, in each slot.
fn Timeline.amounts(self, motion: Motion) -> List<F64> {
  var amounts = List.filled(@days.size, 0.0)
  for marks in @marks {
    for slot, mark in marks {
      if mark.motion == motion and mark.rise is some(rise) { amounts[slot] += rise.abs() }
    }
  }

  amounts
}

// Returns the longest spans inside `within` whose slots all pass the test.
fn spans_where(within: Span, passes: fn(Size) -> Bool) -> List<Span> {
  var spans = List<Span>()
  for slot in within.from..within.to {
    if not passes(slot) { continue }
    if edit spans.last() is some(span) and span.to == slot {
      span.to += 1
    } else {
      spans.push(Span { from: slot, to: slot + 1 })
    }
  }

  spans
}

fn greatest_spell(amounts: [F64], within: Span) -> Span? {
  spells = spans_where(within, slot => amounts[slot] > 0.0)
  spells.max_by(spell => amounts[spell.from..spell.to].sum())
}

// Puts each hidden movement in one place, so that a long gap can't vouch for all that happened in
// it. That's where other stations saw most of the same. If nobody did, it's the last slot that's
// shared with the most other gaps that hide the same.
fn Timeline.place(edit self, hidden: [Hidden]) {
  swelling = @amounts(:swelling)
  sinking = @amounts(:sinking)
  var unseen = List<Hidden>()
  for movement in hidden {
    swelled = greatest_spell(swelling, movement.span)
    sank = greatest_spell(sinking, movement.span)
    match (movement.motion, swelled, sank) {
      (:swelling, some(spell), _) | (:sinking, _, some(spell)) => {
        @infer(movement, @from_first_reading(spell, movement.motion))
      }

      // A stall in a gap is only a guess, which those who were watching overrule.
      (:pause, some(_), _) | (:pause, _, some(_)) => {}
      else => unseen.push(movement)
    }
  }

  for _, group in unseen.group_by(movement => movement.motion) {
    var gaps = List.filled(@days.size, 0)
    for movement in group {
      for slot in movement.span.from..movement.span.to { gaps[slot] += 1 }
    }

    for movement in group {
      var best = movement.span.from
      for slot in movement.span.from..movement.span.to {
        if gaps[slot] >= gaps[best] { best = slot }
      }

      @infer(movement, Span { from: best, to: best + 1 })
    }
  }
}

// A spell may begin while the stations that have it are down, and then nobody saw its first slots.
fn Timeline.from_first_reading(self, spell: Span, motion: Motion) -> Span {
  var from = spell.from
  while from + 1 < spell.to and not @is_any_read(@stations_in(motion, from), from) { from += 1 }
  Span { from, to: spell.to }
}

fn Timeline.infer(edit self, hidden: Hidden, span: Span) {
  rise = hidden.rise / F64(span.to - span.from)
  mark = Mark { motion: hidden.motion, rise, is_inferred: true }
  @marks[hidden.station][span.from..span.to].fill(mark)
}

// Returns the slots that are within the slack of a span.
pub fn Timeline.slots_near(self, from: Size, to: Size) -> (Size, Size) {
  (
    @days.partition_point(day => day < @days[from] - sinking_slack_days),
    @days.partition_point(day => day <= @days[to - 1] + sinking_slack_days),
  )
}

// Stretches a sinking that only just misses another station's, so that the two overlap.
fn Timeline.align_sinkings(edit self) {
  sinkers = List.filled_by(@days.size, slot => @stations_in(:sinking, slot))
  for station in 0..@marks.size {
    all = Span { from: 0, to: @days.size }
    for spell in spans_where(all, slot => sinkers[slot].has(Size(station))) {
      if sinkers[spell.from..spell.to].any(stations => stations.size >= 2) { continue }
      (near_from, near_to) = @slots_near(spell.from, spell.to)
      var from = spell.from, to = spell.to
      for slot in near_from..near_to {
        if sinkers[slot].all(other => other == station) { continue }
        from = min(from, slot)
        to = max(to, slot + 1)
      }

      for edit mark in @marks[station][from..to] {
        if mark.motion != :sinking { mark = Mark { motion: :sinking, is_inferred: true } }
      }
    }
  }
}
