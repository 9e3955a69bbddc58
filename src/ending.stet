// Says how long an episode surely lasted.
import ./changes { Change }
import ./motion { Motion }
import ./network { Day, Range, is_rising }
import ./timeline { Timeline }

// One of these stations shows the motion in this slot, and so does another.
pub spec fn do_two_show(timeline: Timeline, stations: [Size], motion: Motion, slot: Size) -> Bool {
  any b in stations {
    any a in stations {
      a < b
        and timeline.is_seen_moving(stations, a, slot, motion)
        and timeline.is_seen_moving(stations, b, slot, motion)
    }
  }
}

// The station wasn't doing something else on the day `from`, and was seen moving this way on every
// observed day after it, up to and including `to`.
spec fn goes_on(
  timeline: Timeline,
  stations: [Size],
  station: Size,
  motion: Motion,
  from: Int,
  to: Int,
) -> Bool {
  every slot, day in timeline.days {
    if from < day <= to {
      timeline.is_seen_moving(stations, station, slot, motion)
        and (slot == 0 or not timeline.is_stopped(station, slot - 1, motion))
    }
  }
}

// The motion was surely going on on the day `to`, given that it was on the day `from`.
pub spec fn is_carried(
  timeline: Timeline,
  stations: [Size],
  motion: Motion,
  from: Int,
  to: Int,
) -> Bool {
  from == to
    or (from < to
      and (any day in timeline.days { day == to })
      and any station in stations { goes_on(timeline, stations, station, motion, from, to) })
}

// `shared` is the last day, from the end of `start` to `last`, on which two of the stations show
// the motion. If they never do, it's the first day of `start`.
pub spec fn is_last_shared(
  timeline: Timeline,
  stations: [Size],
  motion: Motion,
  start: Range,
  last: Int,
  shared: Int,
) -> Bool {
  opaque

  (shared == start.earliest or any slot, day in timeline.days {
    start.latest <= day <= last and day == shared and do_two_show(timeline, stations, motion, slot)
  })
    and every slot, day in timeline.days {
      if start.latest <= day <= last and do_two_show(timeline, stations, motion, slot) {
        day <= shared
      }
    }
}

// `sure` is the last day, up to `last`, to which one station carries the motion from the day
// `shared`.
pub spec fn is_last_carried(
  timeline: Timeline,
  stations: [Size],
  motion: Motion,
  shared: Int,
  last: Int,
  sure: Int,
) -> Bool {
  opaque

  sure <= last
    and is_carried(timeline, stations, motion, shared, sure)
    and every day in timeline.days {
      if day <= last and is_carried(timeline, stations, motion, shared, day) { day <= sure }
    }
}

// `confirmed` is the last day, from the end of `start` on, on which any two stations are seen with
// the motion. If there's none, it's the first day of `start`.
pub spec fn is_last_confirmed(
  timeline: Timeline,
  motion: Motion,
  start: Range,
  confirmed: Int,
) -> Bool {
  opaque

  (confirmed == start.earliest or any slot, day in timeline.days {
    start.latest <= day and day == confirmed and are_two_seen(timeline, motion, slot)
  })
    and every slot, day in timeline.days {
      if start.latest <= day and are_two_seen(timeline, motion, slot) { day <= confirmed }
    }
}

spec fn are_two_seen(timeline: Timeline, motion: Motion, slot: Size) -> Bool {
  any b in 0..timeline.marks.size {
    any a in 0..b {
      timeline.is_seen(a, slot, motion) and timeline.is_seen(b, slot, motion)
    }
  }
}

// The start ends on the change's day, unless the episode was under way from the first day.
pub spec fn is_start_of(start: Range, change: Change, timeline: Timeline) -> Bool {
  is_rising(timeline.days)
    and change.slot < timeline.days.size
    and timeline.days[0] <= start.earliest
    and (start.latest == timeline.days[change.slot]
      or (change.slot == 1 and start.latest == timeline.days[0]))
}

// The last episode is known to have lasted for as long as two stations showed it.
pub fn open_end(timeline: Timeline, change: Change, start: Range) -> Range {
  proved require is_start_of(start, change, timeline)
  claim result.latest == timeline.days[timeline.days.size - 1] and start.earliest <= result.earliest
  claim is_last_confirmed(timeline, change.motion, start, result.earliest)

  latest = timeline.days[timeline.days.size - 1]
  for slot in reverse change.slot..timeline.days.size {
    invariant every later in slot..timeline.days.size {
      not are_two_seen(timeline, change.motion, later)
    }

    if timeline.stations_seen(change.motion, slot).size >= 2 {
      return Range { earliest: timeline.days[slot], latest }
    }
  }

  Range { earliest: start.earliest, latest }
}

// Returns the last day, up to `last_day`, on which two of these stations show the change's motion,
// or else the first day of its start.
pub fn last_shared_day(
  timeline: Timeline,
  stations: [Size],
  change: Change,
  start: Range,
  last_day: Day,
) -> Day {
  proved require is_start_of(start, change, timeline),
    is_rising(stations),
    timeline.days[change.slot] <= last_day
  claim start.earliest <= result <= last_day
  claim is_last_shared(timeline, stations, change.motion, start, last_day, result)

  end = timeline.slot_after(last_day)
  for slot in reverse change.slot..end {
    invariant every later in slot..end { not do_two_show(timeline, stations, change.motion, later) }

    if timeline.seen_moving(stations, change.motion, slot).size >= 2 { return timeline.days[slot] }
  }

  start.earliest
}

// Returns the last day, up to `last_day`, to which any one of these stations goes on without a
// break from the day `shared`.
pub fn last_sure_day(
  timeline: Timeline,
  stations: [Size],
  motion: Motion,
  shared: Day,
  last_day: Day,
) -> Day {
  proved require is_rising(timeline.days),
    timeline.days.size > 0,
    timeline.days[0] <= shared <= last_day
  claim shared <= result and is_last_carried(timeline, stations, motion, shared, last_day, result)

  // A station that was doing something else on that day starts anew, and doesn't go on.
  next = timeline.slot_after(shared)
  var going_on = stations.filter(station => not timeline.marks[station][next - 1].rules_out(motion))
  var sure = shared
  for slot in next..timeline.slot_after(last_day) {
    invariant sure == if slot == next { shared } else { timeline.days[slot - 1] }
    invariant every station: Size {
      going_on.has(station)
        == (stations.has(station)
          and not timeline.is_stopped(station, next - 1, motion)
          and every earlier in next..slot {
            timeline.is_seen_moving(stations, station, earlier, motion)
          })
    }

    moving = timeline.seen_moving(stations, motion, slot)
    going_on.retain(station => moving.has(station))
    if going_on.is_empty() {
      prove every station in stations {
        every day in timeline.days {
          if day >= timeline.days[slot] {
            not goes_on(timeline, stations, station, motion, shared, day)
          }
        }
      }

      break
    }

    sure = timeline.days[slot]
    prove goes_on(timeline, stations, going_on[0], motion, shared, sure)
  }

  sure
}

// Returns each day on which END could begin with some choice of stations, latest first. That's
// `in_doubt`, an earlier day after which a station may have broken off, or the first of `start`.
pub fn possible_earliest_ends(
  timeline: Timeline,
  motion: Motion,
  start: Range,
  in_doubt: Day,
) -> List<Day> {
  var days: List<Day> = [in_doubt]
  for slot in reverse timeline.slot_after(start.earliest)..timeline.slot_after(in_doubt) {
    is_break = timeline.days[slot] < in_doubt and timeline.marks.any(marks => {
      marks[slot].seen() == motion
        and (marks[slot + 1].seen() != motion or marks[slot + 1].is_filled_in)
    })

    if is_break { days.push(timeline.days[slot]) }
  }

  days + [start.earliest]
}
