// Why a catalog's claims follow from how each of its episodes is built.
part of catalog

// The change's witnesses support the episode, and so does every station that sinks in a sinking by
// END's first day. Any other supporter has the change's motion in one of its slots.
spec fn has_its_stations(
  episode: Episode,
  change: Change,
  end_slot: Int,
  timeline: Timeline,
) -> Bool {
  (every witness in change.witnesses { episode.stations().has(witness) })
    and (every station in episode.stations() {
      change.witnesses.has(station)
        or any slot in change.slot..end_slot { timeline.is_marked(station, slot, change.motion) }
    })
    and every station in 0..timeline.marks.size {
      every slot in change.slot..end_slot {
        if change.motion == :sinking
            and timeline.is_marked(station, slot, :sinking)
            and slot < timeline.days.size
            and timeline.days[slot] <= episode.end.earliest {
          episode.stations().has(station)
        }
      }
    }
}

// All that's known of the episode in this frame.
spec fn is_episode_of(episode: Episode, frame: Frame, timeline: Timeline) -> Bool {
  Frame { change, end_slot, start, next_start: next, is_first } = frame
  0 < end_slot <= timeline.days.size
    and episode.motion == change.motion
    and episode.start == start
    and episode.first_day == (if is_first { timeline.days[0] } else { start.latest })
    and episode.last_day
      == (if next is some(range) { range.latest - 1 } else { timeline.days[end_slot - 1] })
    and episode.end.latest == episode.last_day
    and start.earliest <= episode.end.earliest
    and (if next is some(range) { episode.end.earliest < range.earliest })
    and has_several_stations(episode, timeline.marks.size)
    and has_its_stations(episode, change, end_slot, timeline)
    and ends_as_seen(episode, timeline)
    and has_exact_end(episode, next, timeline)
    and has_its_movements(episode, timeline)
    and is_upward_if_swelling(episode)
}

// Each episode has the motion, the dates and the stations of its change.
spec fn are_made_from(found: [Episode], all: [Change], timeline: Timeline) -> Bool {
  days = timeline.days
  found.size == all.size
    and (every change in all { 1 <= change.earliest <= change.slot < days.size })
    and every i, episode in found {
      episode.motion == all[i].motion
        and has_its_stations(
          episode,
          all[i],
          if i + 1 == all.size { days.size } else { all[i + 1].slot },
          timeline,
        )
        and episode.last_day
          == (if i + 1 == all.size { days[days.size - 1] } else { days[all[i + 1].slot] - 1 })
        and if i == 0 {
          episode.first_day == episode.start.earliest == days[0]
            and episode.start.latest
              == if days[all[0].slot] == days[0] + 1 { days[0] } else { days[all[0].slot] }
        } else {
          episode.first_day == episode.start.latest == days[all[i].slot]
            and episode.start.earliest
              == max(days[all[i].earliest - 1], found[i - 1].start.earliest) + 1
        }
    }
}

// A regained peak's range begins with a leg of one of these stations, and ends with one.
spec fn is_between_legs(recovery: Recovery?, stations: [Size], legs: [List<Leg>]) -> Bool {
  if recovery is some(:regained(range)) {
    (any station in stations {
      station < legs.size and any leg in legs[station] { leg.from + 1 == range.earliest }
    })
      and any station in stations {
        station < legs.size and any leg in legs[station] { leg.to == range.latest }
      }
  }
}

proof fn end_is_kept(before: Episode, after: Episode, next: Range?, timeline: Timeline) {
  require has_exact_end(before, next, timeline),
    identical(after, Episode { ..before, recovery: after.recovery })
  claim has_exact_end(after, next, timeline)

  prove after.stations() == before.stations()
  prove every day: Day {
    ends_when_sure(after, day, timeline) == ends_when_sure(before, day, timeline)
  }
}

proof fn peak_is_read(episode: Episode, stations: [Station], legs: [List<Leg>]) {
  require are_legs_of(legs, stations), is_between_legs(episode.recovery, episode.stations(), legs)
  claim is_peak_read(episode, stations)
}

// Every slot that two stations sink in comes under a change to sinking.
spec fn are_complete(all: [Change], timeline: Timeline) -> Bool {
  is_rising(timeline.days)
    and changes.are_sound(all, timeline)
    and every slot in 1..timeline.days.size {
      if changes.is_shared_sinking(timeline, slot) { changes.is_in_sinking(all, slot) }
    }
}

proof fn stations_moved(found: [Episode], all: [Change], timeline: Timeline, legs: [List<Leg>]) {
  require are_made_from(found, all, timeline),
    are_complete(all, timeline),
    timeline.follows(legs, 2)
  claim every episode in found { is_shared(episode, timeline) }
  claim every episode in found { did_stations_move(episode, legs) }

  prove every i, episode in found { is_shared(episode, timeline) } by {
    spec pair = [all[i].witnesses[0], all[i].witnesses[1]]
    prove holds(episode, timeline.days[all[i].slot])
    prove changes.is_established(timeline, all[i].slot, episode.motion, pair)
  }

  prove every i, episode in found { did_stations_move(episode, legs) } by {
    spec end_slot = if i + 1 == all.size { timeline.days.size } else { all[i + 1].slot }
    prove every slot in all[i].slot..end_slot { holds(episode, timeline.days[slot]) }
  }
}

proof fn sinkings_are_found(found: [Episode], all: [Change], timeline: Timeline) {
  require are_made_from(found, all, timeline), are_complete(all, timeline)
  claim are_sinkings_found(found, timeline)

  prove every slot in 1..timeline.days.size {
    if changes.is_shared_sinking(timeline, slot) {
      any episode in found {
        episode.motion == :sinking and holds(episode, timeline.days[slot])
      }
    }
  } by {
    if all.find_last_where(change => change.slot <= slot) is some(i) {
      prove found[i].motion == :sinking and holds(found[i], timeline.days[slot])
    }
  }
}

proof fn starts_are_bracketed(found: [Episode], all: [Change], timeline: Timeline) {
  require are_made_from(found, all, timeline), are_complete(all, timeline)
  claim are_starts_bracketed(found, timeline)

  prove every i in 1..all.size { had_begun(found[i], timeline) } by {
    begins_by_latest(found[i], all[i], all[i - 1], timeline)
  }

  // A START begins after a reading that shows it hadn't, unless the one before holds it back.
  prove every i in 1..all.size { had_not_begun(found[i], timeline) or shares_doubt(found, i) } by {
    spec slot = all[i].earliest - 1
    if all[i].earliest == all[i - 1].earliest
        or timeline.days[slot] <= found[i - 1].start.earliest {
      prove shares_doubt(found, i)
    } else {
      prove timeline.days[slot] == found[i].start.earliest - 1
      prove changes.is_read_otherwise(timeline, slot, found[i].motion, found[i].stations())
        or changes.is_shared_sinking(timeline, slot)
    }
  }
}

proof fn begins_by_latest(episode: Episode, change: Change, before: Change, timeline: Timeline) {
  require is_rising(timeline.days), 1 <= change.earliest <= change.slot < timeline.days.size
  require changes.is_established(timeline, change.slot, change.motion, change.witnesses)
  require changes.is_bracketed(change, before, timeline), episode.motion == change.motion
  require every witness in change.witnesses { episode.stations().has(witness) }
  require episode.start.latest == timeline.days[change.slot],
    episode.start.earliest > timeline.days[change.earliest - 1]
  claim had_begun(episode, timeline)
}

spec fn reads_only_readings(timeline: Timeline, stations: [Station]) -> Bool {
  timeline.marks.size == stations.size and every i, station in stations {
    every slot, day in timeline.days {
      if timeline.has_reading(i, slot) { station.has_reading(day) }
    }
  }
}

proof fn exact_dates_are_read(
  found: [Episode],
  all: [Change],
  timeline: Timeline,
  stations: [Station],
) {
  require are_made_from(found, all, timeline), are_complete(all, timeline)
  require reads_only_readings(timeline, stations), do_ends_meet_starts(found)
  claim are_exact_dates_read(found, stations, timeline)

  prove every i in 1..all.size { is_read(found[i], stations, found[i].start.latest) }

  // A START is one day either because the START before is the day before, or because a reading
  // that day showed the sinking before, or one of this episode's witnesses doing something else.
  prove every i in 1..all.size {
    if found[i].start.earliest == found[i].start.latest {
      is_read(found[i], stations, found[i].start.latest - 1)
        or is_read(found[i - 1], stations, found[i].start.latest - 1)
        or is_read_in_end(found[i - 1], timeline, found[i].start.latest - 1)
    }
  } by {
    spec slot = all[i].slot - 1
    if all[i].earliest < all[i].slot {
      prove i > 1 and found[i - 1].start.latest == found[i].start.latest - 1
    } else {
      prove timeline.days[slot] == found[i].start.latest - 1
      if changes.is_shared_sinking(timeline, slot) {
        prove all[i - 1].motion == :sinking
        prove is_read(found[i - 1], stations, timeline.days[slot])
          or is_read_in_end(found[i - 1], timeline, timeline.days[slot])
      } else {
        prove changes.is_read_otherwise(timeline, slot, all[i].motion, all[i].witnesses)
        prove is_read(found[i], stations, timeline.days[slot])
      }
    }
  }
}

// A range ends on an observed day, and is that day alone only if the day before was observed too.
spec fn is_dated_by(days: [Day], start: Range) -> Bool {
  days.has(start.latest)
    and (start.earliest < start.latest or any day in days { day == start.latest - 1 })
}

spec fn are_end_to_end(all: [Episode], first: Int, last: Int) -> Bool {
  all.size > 0
    and all[0].first_day == first
    and all[all.size - 1].last_day == last
    and every i, episode in all {
      episode.first_day <= episode.last_day
        and (i == 0 or all[i - 1].last_day + 1 == episode.first_day)
    }
}

proof fn end_to_end_divides(all: [Episode], first: Int, last: Int) {
  require are_end_to_end(all, first, last)
  claim are_in_order(all)
  claim every day in first..=last {
    any episode in all { holds(episode, day) }
  }

  if all.size > 1 {
    end_to_end_divides(all[..all.size - 1], first, all[all.size - 2].last_day)
  }
}
