// Joins what several stations did at once into the changes that begin episodes.
import ./motion { Motion, Thresholds }
import ./network { is_rising }
import ./timeline { Timeline }

// The ground took up a motion somewhere in the slots `earliest..=slot`, as the witnesses show.
pub data Change { motion: Motion, earliest: Size, slot: Size, witnesses: List<Size> }

// Stations resume a few days apart after a sinking, and that isn't a pause.
const shortest_pause_days = 5

data Agreement { motion: Motion, witnesses: List<Size> }

// Two different stations moved in this way in this slot. For a pause, they were both watching and
// neither was sinking.
pub spec fn is_established(
  timeline: Timeline,
  slot: Size,
  motion: Motion,
  witnesses: [Size],
) -> Bool {
  witnesses.size >= 2 and is_rising(witnesses) and every station in witnesses {
    timeline.has_mark(station, slot)
      and (timeline.marks[station][slot].motion == motion
        or (motion == :pause and timeline.marks[station][slot].motion == :swelling))
  }
}

// One of these stations has a reading in this slot that shows it doing something else.
pub spec fn is_read_otherwise(
  timeline: Timeline,
  slot: Size,
  motion: Motion,
  stations: [Size],
) -> Bool {
  any station in stations {
    timeline.has_reading(station, slot) and timeline.is_seen_otherwise(station, slot, motion)
  }
}

// Readings show that the change came by its last slot, and after the slot before its first, unless
// it shares that with the change before. No witness has a reading that would narrow the range.
pub spec fn is_bracketed(change: Change, before: Change, timeline: Timeline) -> Bool {
  (any station in change.witnesses { timeline.has_reading(station, change.slot) })
    and change.earliest >= 1
    and (change.earliest == before.earliest
      or is_read_otherwise(timeline, change.earliest - 1, change.motion, change.witnesses)
      or is_shared_sinking(timeline, change.earliest - 1))
    and every slot in change.earliest..change.slot {
      not is_read_otherwise(timeline, slot, change.motion, change.witnesses)
    }
}

// Somewhere between these two slots, one of the witnesses was seen without the motion.
spec fn is_parted(
  timeline: Timeline,
  motion: Motion,
  witnesses: [Size],
  before: Size,
  after: Size,
) -> Bool {
  any slot in before + 1..after {
    any station in witnesses { timeline.is_stopped(station, slot, motion) }
  }
}

// The changes are in order, and several stations establish each of them.
pub spec fn are_sound(changes: [Change], timeline: Timeline) -> Bool {
  every j, change in changes {
    1 <= change.earliest <= change.slot < timeline.days.size
      and is_established(timeline, change.slot, change.motion, change.witnesses)
      and (j == 0
        or changes[j - 1].motion != change.motion
        or is_parted(timeline, change.motion, change.witnesses, changes[j - 1].slot, change.slot))
      and (j == 0 or is_bracketed(change, changes[j - 1], timeline))
      and every i in 0..j { changes[i].slot < change.slot }
  }
}

pub spec fn do_two_sink(timeline: Timeline, slot: Size) -> Bool {
  any b in 0..timeline.marks.size {
    any a in 0..b {
      timeline.is_marked(a, slot, :sinking) and timeline.is_marked(b, slot, :sinking)
    }
  }
}

// Two stations can tell what the ground did in this slot, and they agree on whether it sank.
pub spec fn do_two_overlap(timeline: Timeline, slot: Size) -> Bool {
  do_two_sink(timeline, slot) or any b in 0..timeline.marks.size {
    any a in 0..b {
      timeline.is_not_sinking(a, slot) and timeline.is_not_sinking(b, slot)
    }
  }
}

// Two stations sink in this slot, and one that does has a reading.
pub spec fn is_shared_sinking(timeline: Timeline, slot: Size) -> Bool {
  do_two_sink(timeline, slot) and any station in 0..timeline.marks.size {
    timeline.is_marked(station, slot, :sinking) and timeline.has_reading(station, slot)
  }
}

// The last change up to this slot is a sinking.
pub spec fn is_in_sinking(changes: [Change], slot: Size) -> Bool {
  changes.size > 0 and changes[0].slot <= slot and every j, change in changes {
    if change.slot <= slot and (j + 1 == changes.size or slot < changes[j + 1].slot) {
      change.motion == :sinking
    }
  }
}

// This is the only way to a change.
fn agreement(motion: Motion, take witnesses: List<Size>) -> Agreement? {
  if witnesses.size >= 2 { Agreement { motion, witnesses } } else { none }
}

// What's known of the episode that's under way.
data Watch {
  motion: Motion? = none,
  movers: Map<Size, F64> = Map(),  // how far each station has gone in that motion
  // the slot from which a station's swelling counts again
  overruled_until: Map<Size, Size> = Map(),
}

fn Watch.note(edit self, timeline: Timeline, slot: Size, motion: Motion) {
  if @motion != motion { @movers.clear() }
  @motion = motion
  for station in timeline.stations_in(motion, slot) {
    @movers.get_or_insert(station, 0.0) += (timeline.marks[station][slot].rise else 0.0).abs()
  }
}

fn Watch.weight(self, stations: [Size]) -> F64 {
  stations.sum(station => @movers.get(station) else 0.0)
}

// Returns the motion that this slot establishes, if it establishes one. Only stations that moved in
// an episode can end it, since distant ones look still whatever happens.
fn Watch.decide(edit self, timeline: Timeline, slot: Size, thresholds: Thresholds) -> Agreement? {
  claim if result is some(agreed) {
    is_established(timeline, slot, agreed.motion, agreed.witnesses)
  }

  claim @motion == old @motion
  claim if @motion is none and do_two_overlap(timeline, slot) { result is not none }
  claim if do_two_sink(timeline, slot) {
    result is some(agreed)
      and agreed.motion == :sinking
      and agreed.witnesses == timeline.stations_in(:sinking, slot)
  }

  if agreement(:sinking, timeline.stations_in(:sinking, slot)) is some(sinking) { return sinking }
  rising = timeline.stations_in(:swelling, slot)
    .filter(station => slot >= (@overruled_until.get(station) else 0))
  still = timeline.stations_in(:pause, slot)
  match @motion {
    none => agreement(:swelling, rising)
      else agreement(:pause, still)
      else agreement(:pause, timeline.stations_not_sinking(slot))
    some(:pause) => agreement(:swelling, rising)
    some(:sinking) => {
      recovered = timeline.stations_not_sinking(slot).filter(station => @movers.has(station))
      agreement(:swelling, rising) else agreement(:pause, recovered)
    }
    some(:swelling) => {
      if agreement(:pause, still.filter(station => @movers.has(station))) is some(pause)
          and (rising.size < 2 or @overrule(timeline, slot, pause.witnesses, rising, thresholds)) {
        return pause
      }

      agreement(:swelling, rising)
    }
  }
}

// A station that barely feels the swelling can miss a short pause, or be late to see one. So those
// that stopped overrule those that rise on, if they moved more, and unless two of the others go on
// to rise too far to be mistaken.
fn Watch.overrule(
  edit self,
  timeline: Timeline,
  slot: Size,
  stopped: [Size],
  rising: [Size],
  thresholds: Thresholds,
) -> Bool {
  if @weight(stopped) <= @weight(rising) { return false }
  resumed = next_movement(timeline, slot, stopped)
  var mistaken = Map<Size, Size>()
  for station in rising {
    marks = timeline.marks[station][slot..resumed]
    spell =
      marks[..marks.find_where(mark => mark.motion is some(:pause | :sinking)) else marks.size]
    rise = spell.filter_map(mark => mark.rise).sum()
    if rise < 2.0 * thresholds.movement { mistaken[station] = slot + spell.size }
  }

  if rising.size - mistaken.size >= 2 {
    // The swelling goes on without those that stopped, so they have no say in its end.
    @movers.retain((station, _) => not stopped.has(station))
    return false
  }

  @overruled_until = mistaken
  true
}

// Returns the first slot from `slot` on in which two of these stations move, or else the end.
fn next_movement(timeline: Timeline, slot: Size, stations: [Size]) -> Size {
  for later in slot..timeline.days.size {
    moving = stations.count(station => {
      timeline.marks[station][later].motion is some(:swelling | :sinking)
    })

    if moving >= 2 { return later }
  }

  timeline.days.size
}

// Says whether a reading in this slot shows that the motion hadn't yet begun.
fn is_too_early(timeline: Timeline, slot: Size, agreed: Agreement) -> Bool {
  spec is_contradicted = is_read_otherwise(timeline, slot, agreed.motion, agreed.witnesses)
  claim if is_contradicted { result }
  claim if result { is_contradicted or is_shared_sinking(timeline, slot) }

  sinking = timeline.stations_seen(:sinking, slot)
  otherwise = agreed.witnesses.filter(station => {
    timeline.marks[station][slot].seen() is some(motion) and motion != agreed.motion
  })

  (sinking.size >= 2 and timeline.is_any_read(sinking, slot))
    or timeline.is_any_read(otherwise, slot)
}

// Says whether the witnesses take the last change's motion up anew, after they were seen to rest
// from it for as long as a pause. It takes two to part swellings. One can part sinkings, which are
// sudden and which two stations each saw.
fn is_anew(timeline: Timeline, last: Change, slot: Size, witnesses: [Size]) -> Bool {
  claim if result { is_parted(timeline, last.motion, witnesses, last.slot, slot) }

  is_sinking = last.motion == :sinking
  var days_at_rest = 0
  for earlier in reverse last.slot + 1..slot {
    marked = timeline.stations_in(last.motion, earlier)
    if marked.size >= 2 {
      if timeline.is_any_read(marked, earlier) { break } else { continue }
    }

    moving = if is_sinking { timeline.seen_moving(marked, :sinking, earlier) } else { marked }
    resting = witnesses.filter(station => timeline.marks[station][earlier].rules_out(last.motion))
    if moving.is_empty() and resting.size >= if is_sinking { 1 } else { 2 } {
      days_at_rest += timeline.days[earlier] - timeline.days[earlier - 1]
      if days_at_rest >= shortest_pause_days { return true }
    }
  }

  false
}

// Adds a change, unless it only goes on with the motion of the last one.
fn add_change(edit changes: List<Change>, timeline: Timeline, slot: Size, take agreed: Agreement) {
  proved require are_sound(changes, timeline), every change in changes { change.slot < slot }
  proved require 1 <= slot < timeline.days.size
  proved require changes.size == 0
    or any station in agreed.witnesses { timeline.has_reading(station, slot) }
  proved require is_established(timeline, slot, agreed.motion, agreed.witnesses)
  claim are_sound(changes, timeline) and every change in changes { change.slot <= slot }
  claim changes.size > 0 and changes[changes.size - 1].motion == agreed.motion
  claim every earlier in 0..slot {
    if is_in_sinking(old changes, earlier) { is_in_sinking(changes, earlier) }
  }

  if changes.last() is some(last) and last.motion == :pause {
    longest = timeline.days[slot] - timeline.days[last.earliest - 1] - 1
    if longest < shortest_pause_days { changes.truncate(changes.size - 1) }
  }

  var floor: Size = 1
  if changes.last() is some(last) {
    if last.motion == agreed.motion and not is_anew(timeline, last, slot, agreed.witnesses) {
      return
    }

    floor = last.earliest
  }

  var earliest = slot
  while earliest > floor and not is_too_early(timeline, earliest - 1, agreed) {
    invariant every later in earliest..slot {
      not is_read_otherwise(timeline, later, agreed.motion, agreed.witnesses)
    }

    earliest -= 1
  }

  changes.push(Change { motion: agreed.motion, earliest, slot, witnesses: agreed.witnesses })
}

// Returns the changes in order. There are none if no two stations ever agree.
pub fn shared_changes(timeline: Timeline, thresholds: Thresholds) -> List<Change> {
  claim are_sound(result, timeline)
  claim (result.size > 0) == any slot in 1..timeline.days.size { do_two_overlap(timeline, slot) }
  claim every slot in 1..timeline.days.size {
    if is_shared_sinking(timeline, slot) { is_in_sinking(result, slot) }
  }

  var changes = List<Change>(), watch = Watch {}
  for slot in 1..timeline.days.size {
    invariant are_sound(changes, timeline) and every change in changes { change.slot < slot }
    invariant watch.motion == changes.last()?.motion
    invariant (changes.size > 0) == any earlier in 1..slot { do_two_overlap(timeline, earlier) }
    invariant every earlier in 1..slot {
      if is_shared_sinking(timeline, earlier) { is_in_sinking(changes, earlier) }
    }

    var motion = watch.motion

    // A trend that's filled in across a gap can't date a change, so that waits for a reading. The
    // first episode needs none, as it was already under way.
    if watch.decide(timeline, slot, thresholds) is some(agreed)
        and (motion is none or timeline.is_any_read(agreed.witnesses, slot)) {
      motion = agreed.motion
      add_change(edit changes, timeline, slot, agreed)
      if changes.last()?.slot == slot { watch.movers.clear() }
    }

    if motion is some(current) { watch.note(timeline, slot, current) }
  }

  changes
}
