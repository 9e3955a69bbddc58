// Lays all stations' legs side by side, so that they can be compared day by day.
import ./motion { Leg, Motion }
import ./network { Day, is_rising }

// What one station did in one slot.
pub data Mark {
  motion: Motion? = none,
  rise: F64? = none,           // in millimeters
  is_inferred: Bool = false,   // the station's own readings don't tie the motion to this slot
  is_filled_in: Bool = false,  // the station was down, and this is its average over the outage
}

// Returns the motion, if the station's own readings show it in this slot.
pub fn Mark.seen(self) -> Motion? {
  if @is_inferred { none } else { @motion }
}

// Says whether the station was seen doing something other than this motion. It takes a trend to
// rule out a swelling, but one day's readings rule out a sinking.
pub fn Mark.rules_out(self, motion: Motion) -> Bool {
  if @seen() is some(seen) { return seen != motion }
  motion == :sinking and @rise is not none and not @is_inferred and not @is_filled_in
}

// There's a slot for each observed day. It covers the time since the observed day before, so a gap
// in the whole network is one slot, and nothing is known of slot 0.
pub data Timeline {
  days: List<Day>,
  marks: List<List<Mark>>,    // by station, and then by slot
  is_read: List<List<Bool>>,  // likewise, and true if one of the station's legs ends on that day
}

// Stations may date the same sinking this many days apart.
pub const sinking_slack_days = 2

// The slots `from..to`.
pub data Span { from: Size, to: Size }

// A station's movement that happened at some time in a span.
data Hidden { station: Size, span: Span, motion: Motion, rise: F64 }

// The leg has this motion, on this day or within the slack of it.
pub spec fn shows(leg: Leg, motion: Motion, day: Int, slack: Int) -> Bool {
  leg.motion == motion and leg.from - slack < day <= leg.to + slack
}

// The mark's motion is that of one of the station's own legs, on this day. It counts as seen only
// if no gap hides that leg, and only a sinking that's inferred may be off, by at most `slack` days.
spec fn is_backed(mark: Mark, day: Int, legs: [Leg], slack: Int) -> Bool {
  if mark.motion is some(motion) {
    any leg in legs {
      if mark.is_inferred {
        shows(leg, motion, day, if motion == :sinking { slack } else { 0 })
      } else {
        shows(leg, motion, day, 0) and not leg.is_hidden
      }
    }
  }
}

pub spec fn Timeline.is_whole(self) -> Bool {
  is_rising(@days) and every marks in @marks { marks.size == @days.size }
}

spec fn Timeline.is_backed_by(self, legs: [List<Leg>], slack: Int) -> Bool {
  @is_whole() and @marks.size == legs.size and every station, marks in @marks {
    every slot, mark in marks { is_backed(mark, @days[slot], legs[station], slack) }
  }
}

// The mark says what these legs saw on this day, unless it was stretched to be part of a sinking.
spec fn is_kept(mark: Mark, day: Int, legs: [Leg]) -> Bool {
  every leg in legs {
    if not leg.is_hidden and leg.from < day <= leg.to {
      mark.motion == if mark.is_inferred { Motion.sinking } else { leg.motion }
    }
  }
}

spec fn Timeline.keeps(self, legs: [List<Leg>]) -> Bool {
  every station, marks in @marks {
    every slot, mark in marks {
      if station < legs.size and slot < @days.size { is_kept(mark, @days[slot], legs[station]) }
    }
  }
}

pub spec fn Timeline.follows(self, legs: [List<Leg>], slack: Int) -> Bool {
  @is_backed_by(legs, slack) and @keeps(legs)
}

// The station has a reading on the day that ends this slot.
pub spec fn Timeline.has_reading(self, station: Size, slot: Size) -> Bool {
  station < @is_read.size and slot < @is_read[station].size and @is_read[station][slot]
}

spec fn Timeline.is_in_a_leg(self, movement: Hidden, legs: [List<Leg>]) -> Bool {
  movement.station < legs.size
    and movement.span.from < movement.span.to <= @days.size
    and any leg in legs[movement.station] {
      leg.is_hidden and every slot in movement.span.from..movement.span.to {
        shows(leg, movement.motion, @days[slot], 0)
      }
    }
}

spec fn Timeline.has_same_days(self, before: Timeline) -> Bool {
  @days == before.days and @is_read == before.is_read
}

// Takes the observed days, and each station's legs.
pub fn Timeline.new(take days: List<Day>, legs: [List<Leg>]) -> Timeline {
  proved require is_rising(days),
    every own_legs in legs {
      motion.are_motions_justified(own_legs) and motion.are_end_to_end(own_legs)
    }

  proved require every own_legs in legs {
    every leg in own_legs { days.has(leg.to) }
  }

  claim result.days == old days and result.marks.size == legs.size

  // No station is marked with a motion that its own readings don't show, and none that they
  // show is lost.
  claim result.follows(legs, 2)
  claim result.is_read.size == legs.size
  claim every station, own_legs in legs {
    every slot, day in result.days {
      result.has_reading(station, slot) == any leg in own_legs { leg.to == day }
    }
  }

  marks = List.filled(legs.size, List.filled(days.size, Mark {}))
  is_read = legs.map(own_legs => leg_ends(days, own_legs))
  var timeline = Timeline { days, marks, is_read }, hidden = List<Hidden>()
  spec blank = timeline
  for station, own_legs in legs {
    invariant timeline.has_same_days(blank) and timeline.is_backed_by(legs, 0)

    for at, leg in own_legs {
      invariant timeline.has_same_days(blank) and timeline.is_backed_by(legs, 0)
      invariant every movement in hidden { blank.is_in_a_leg(movement, legs) }
      invariant every other, row in timeline.marks {
        every slot, mark in row {
          if other < station {
            is_kept(mark, blank.days[slot], legs[other])
          } else if other == station {
            is_kept(mark, blank.days[slot], own_legs[..at])
          }
        }
      }

      if leg.is_hidden and leg.motion is some(motion) and leg.rise is some(rise) {
        hidden.push(Hidden { station, span: timeline.span_of(leg), motion, rise })
      } else {
        timeline.spread(station, leg)
      }
    }
  }

  timeline.place(hidden, proof_only(legs))
  timeline.align_sinkings(proof_only(legs))
  timeline
}

// Says for each of these days whether a leg ends on it.
fn leg_ends(days: [Day], legs: [Leg]) -> List<Bool> {
  claim result.size == days.size and every slot, day in days {
    result[slot] == any leg in legs { leg.to == day }
  }

  ends = Set.of(legs.map(leg => leg.to))
  days.map(day => ends.has(day))
}

// Says whether any of these stations has a reading on the day that ends this slot.
pub fn Timeline.is_any_read(self, stations: [Size], slot: Size) -> Bool {
  claim result == any station in stations { @has_reading(station, slot) }

  stations.any(station => @is_read[station][slot])
}

pub spec fn Timeline.has_mark(self, station: Size, slot: Size) -> Bool {
  station < @marks.size and slot < @marks[station].size
}

pub spec fn Timeline.is_marked(self, station: Size, slot: Size, motion: Motion) -> Bool {
  @has_mark(station, slot) and @marks[station][slot].motion == motion
}

// The station's own readings tie this motion to this slot.
pub spec fn Timeline.is_seen(self, station: Size, slot: Size, motion: Motion) -> Bool {
  @is_marked(station, slot, motion) and not @marks[station][slot].is_inferred
}

pub spec fn Timeline.is_seen_otherwise(self, station: Size, slot: Size, motion: Motion) -> Bool {
  @has_mark(station, slot)
    and @marks[station][slot].motion is some(other)
    and other != motion
    and not @marks[station][slot].is_inferred
}

// The station was seen doing something else. To rule out a sinking, it's enough that it measured
// the slot's rise, even if that's too little to make a trend.
pub spec fn Timeline.is_stopped(self, station: Size, slot: Size, motion: Motion) -> Bool {
  @is_seen_otherwise(station, slot, motion)
    or (motion == :sinking
      and @has_mark(station, slot)
      and @marks[station][slot]
        is Mark { motion: none, rise: some(_), is_inferred: false, is_filled_in: false })
}

// The station, which is one of `stations`, was seen moving this way. Across its own outage that can
// only be a swelling, and only if none of the others had stopped.
pub spec fn Timeline.is_seen_moving(
  self,
  stations: [Size],
  station: Size,
  slot: Size,
  motion: Motion,
) -> Bool {
  @is_seen(station, slot, motion)
    and (not @marks[station][slot].is_filled_in
      or (motion != :sinking and every other in stations { not @is_stopped(other, slot, motion) }))
}

pub spec fn Timeline.is_not_sinking(self, station: Size, slot: Size) -> Bool {
  @is_marked(station, slot, :swelling) or @is_marked(station, slot, :pause)
}

// Returns the stations that have this motion in this slot, in order.
pub fn Timeline.stations_in(self, motion: Motion, slot: Size) -> List<Size> {
  claim is_rising(result)
  claim every station: Size { result.has(station) == @is_marked(station, slot, motion) }

  @stations_where(slot, mark => mark.motion == motion)
}

// Returns the stations whose own readings show this motion in this slot, in order.
pub fn Timeline.stations_seen(self, motion: Motion, slot: Size) -> List<Size> {
  claim is_rising(result)
  claim every station: Size { result.has(station) == @is_seen(station, slot, motion) }

  @stations_where(slot, mark => mark.seen() == motion)
}

// Returns the stations that swell or pause in this slot, in order.
pub fn Timeline.stations_not_sinking(self, slot: Size) -> List<Size> {
  claim is_rising(result)
  claim every station: Size { result.has(station) == @is_not_sinking(station, slot) }

  @stations_where(slot, mark => mark.motion is some(:swelling | :pause))
}

// Returns those of these stations that were seen moving this way in this slot. A trend across an
// outage is only a guess, which those who were watching overrule. A sinking across one isn't even
// that, since it's sudden and may have been over at any time.
pub fn Timeline.seen_moving(self, stations: [Size], motion: Motion, slot: Size) -> List<Size> {
  claim if is_rising(stations) { is_rising(result) }
  claim every station: Size {
    result.has(station)
      == (stations.has(station) and @is_seen_moving(stations, station, slot, motion))
  }

  trusts_outages =
    motion != :sinking and not stations.any(station => @marks[station][slot].rules_out(motion))

  stations.filter(station => {
    mark = @marks[station][slot]
    mark.seen() == motion and (trusts_outages or not mark.is_filled_in)
  })
}

fn Timeline.stations_where(self, slot: Size, passes: fn(Mark) -> Bool) -> List<Size> {
  var found = List<Size>()
  for station, marks in @marks {
    if passes(marks[slot]) { found.push(station) }
  }

  found
}

// Returns the first slot that ends after this day, or the number of slots if none does.
pub fn Timeline.slot_after(self, day: Day) -> Size {
  claim result <= @days.size
  claim if is_rising(@days) {
    every slot, each in @days { (slot < result) == (each <= day) }
  }

  @days.partition_point(each => each <= day)
}

// Returns the slots that the leg covers.
pub fn Timeline.span_of(self, leg: Leg) -> Span {
  Span { from: @slot_after(leg.from), to: @slot_after(leg.to) }
}

fn Timeline.spread(edit self, station: Size, leg: Leg) {
  proved require @is_whole()
  claim @has_same_days(old self) and @is_whole() and @marks.size == old @marks.size
  claim every other, marks in @marks {
    every slot, mark in marks {
      if other == station and leg.from < @days[slot] <= leg.to {
        mark.motion == leg.motion and not mark.is_inferred
      } else {
        identical(mark, (old @marks)[other][slot])
      }
    }
  }

  span = @span_of(leg)
  for slot in span.from..span.to {
    invariant every other, marks in @marks {
      every each, mark in marks {
        if other == station and span.from <= each < slot {
          mark.motion == leg.motion and not mark.is_inferred
        } else {
          identical(mark, (old @marks)[other][each])
        }
      }
    }

    share = F64(@days[slot] - @days[slot - 1]) / F64(leg.to - leg.from)
    @marks[station][slot] = Mark {
      motion: leg.motion,
      rise: leg.rise.map(rise => rise * share),
      is_filled_in: leg.is_outage(),
    }
  }
}

// Returns how far the stations were seen to go in this motion, all told, in each slot.
fn Timeline.amounts(self, motion: Motion) -> List<F64> {
  var amounts = List.filled(@days.size, 0.0)
  for marks in @marks {
    for slot, mark in marks {
      if mark.motion == motion and mark.rise is some(rise) { amounts[slot] += rise.abs() }
    }
  }

  amounts
}

// Returns the longest spans inside `within` whose slots all pass the test.
fn spans_where(within: Span, passes: fn(Size) -> Bool) -> List<Span> {
  claim every span in result {
    within.from <= span.from < span.to <= within.to
      and every slot in span.from..span.to { passes(slot) }
  }

  var spans = List<Span>()
  for slot in within.from..within.to {
    invariant every span in spans {
      within.from <= span.from < span.to <= slot
        and every each in span.from..span.to { passes(each) }
    }

    if not passes(slot) { continue }
    if edit spans.last() is some(span) and span.to == slot {
      span.to += 1
    } else {
      spans.push(Span { from: slot, to: slot + 1 })
    }
  }

  spans
}

fn greatest_spell(amounts: [F64], within: Span) -> Span? {
  claim if result is some(spell) { within.from <= spell.from < spell.to <= within.to }

  spells = spans_where(within, slot => amounts[slot] > 0.0)
  spells.max_by(spell => amounts[spell.from..spell.to].sum())
}

// Puts each hidden movement in one place, so that a long gap can't vouch for all that happened in
// it. That's where other stations saw most of the same. If nobody did, it's the last slot that's
// shared with the most other gaps that hide the same.
fn Timeline.place(edit self, hidden: [Hidden], legs: ProofOnly<List<List<Leg>>>) {
  proved require @follows(legs, 0), every movement in hidden { @is_in_a_leg(movement, legs) }
  proved require every own_legs in legs { motion.are_end_to_end(own_legs) }
  claim @has_same_days(old self) and @follows(legs, 0)

  swelling = @amounts(:swelling)
  sinking = @amounts(:sinking)
  var unseen = List<Hidden>()
  for movement in hidden {
    invariant @has_same_days(old self) and @follows(legs, 0)
    invariant every each in unseen { (old self).is_in_a_leg(each, legs) }

    swelled = greatest_spell(swelling, movement.span)
    sank = greatest_spell(sinking, movement.span)
    match (movement.motion, swelled, sank) {
      (:swelling, some(spell), _) | (:sinking, _, some(spell)) => {
        @infer(movement, @from_first_reading(spell, movement.motion))
      }

      // A stall in a gap is only a guess, which those who were watching overrule.
      (:pause, some(_), _) | (:pause, _, some(_)) => {}
      else => unseen.push(movement)
    }
  }

  for _, group in unseen.group_by(movement => movement.motion) {
    invariant @has_same_days(old self) and @follows(legs, 0)

    var gaps = List.filled(@days.size, 0)
    for movement in group {
      for slot in movement.span.from..movement.span.to { gaps[slot] += 1 }
    }

    for movement in group {
      prove (old self).is_in_a_leg(movement, legs)
      var best = movement.span.from
      for slot in movement.span.from..movement.span.to {
        invariant movement.span.from <= best < movement.span.to

        if gaps[slot] >= gaps[best] { best = slot }
      }

      @infer(movement, Span { from: best, to: best + 1 })
    }
  }
}

// A spell may begin while the stations that have it are down, and then nobody saw its first slots.
fn Timeline.from_first_reading(self, spell: Span, motion: Motion) -> Span {
  claim result.to == spell.to and (result.from == spell.from or spell.from < result.from < spell.to)

  var from = spell.from
  while from + 1 < spell.to and not @is_any_read(@stations_seen(motion, from), from) { from += 1 }
  Span { from, to: spell.to }
}

fn Timeline.infer(edit self, hidden: Hidden, span: Span) {
  proved require @is_whole()
  claim @has_same_days(old self) and @is_whole() and @marks.size == old @marks.size
  claim every station, marks in @marks {
    every slot, mark in marks {
      if station == hidden.station and span.from <= slot < span.to {
        mark.motion == hidden.motion and mark.is_inferred
      } else {
        identical(mark, (old @marks)[station][slot])
      }
    }
  }

  rise = hidden.rise / F64(span.to - span.from)
  mark = Mark { motion: hidden.motion, rise, is_inferred: true }
  @marks[hidden.station][span.from..span.to].fill(mark)
}

// Returns the slots that are within the slack of a span.
pub fn Timeline.slots_near(self, from: Size, to: Size) -> (Size, Size) {
  claim if is_rising(@days) and from < to <= @days.size {
    every slot, day in @days {
      (slot >= result.0) == (day >= @days[from] - sinking_slack_days)
        and (slot < result.1) == (day <= @days[to - 1] + sinking_slack_days)
    }
  }

  (
    @days.partition_point(day => day < @days[from] - sinking_slack_days),
    @days.partition_point(day => day <= @days[to - 1] + sinking_slack_days),
  )
}

// Stretches a sinking that only just misses another station's, so that the two overlap.
fn Timeline.align_sinkings(edit self, legs: ProofOnly<List<List<Leg>>>) {
  proved require @follows(legs, 0)
  claim @has_same_days(old self) and @follows(legs, sinking_slack_days)

  sinkers = List.filled_by(@days.size, slot => @stations_in(:sinking, slot))
  for station in 0..@marks.size {
    invariant @has_same_days(old self) and @follows(legs, sinking_slack_days)

    all = Span { from: 0, to: @days.size }
    for spell in spans_where(all, slot => sinkers[slot].has(Size(station))) {
      if sinkers[spell.from..spell.to].any(stations => stations.size >= 2) { continue }
      (near_from, near_to) = @slots_near(spell.from, spell.to)
      var from = spell.from, to = spell.to
      for slot in near_from..near_to {
        invariant min(near_from, spell.from) <= from <= spell.from
        invariant spell.to <= to <= max(near_to, spell.to)

        if sinkers[slot].all(other => other == station) { continue }
        from = min(from, slot)
        to = max(to, slot + 1)
      }

      prove every slot in spell.from..spell.to {
        any leg in legs[station] { shows(leg, :sinking, @days[slot], 0) }
      }

      for edit mark in @marks[station][from..to] {
        if mark.motion != :sinking { mark = Mark { motion: :sinking, is_inferred: true } }
      }
    }
  }
}
