// The terms in which the claims on a catalog are stated. None of this is built.
part of catalog

spec fn holds(episode: Episode, day: Int) -> Bool { episode.first_day <= day <= episode.last_day }

spec fn has_several_stations(episode: Episode, station_count: Int) -> Bool {
  episode.supporters.size >= 2
    and support.are_distinct(episode.supporters)
    and every supporter in episode.supporters { supporter.station < station_count }
}

// On one of the episode's days, two of its stations had its motion.
spec fn is_shared(episode: Episode, timeline: Timeline) -> Bool {
  any slot, day in timeline.days {
    holds(episode, day) and any a in episode.stations() {
      any b in episode.stations() {
        changes.is_established(timeline, slot, episode.motion, [a, b])
      }
    }
  }
}

// The leg has the episode's motion on one of its days, or within two days for a sinking. A station
// that swells alone may stand for a pause.
spec fn is_part_of(leg: Leg, episode: Episode) -> Bool {
  slack = if episode.motion == :sinking { 2 } else { 0 }
  (leg.motion == episode.motion or (episode.motion == :pause and leg.motion == :swelling))
    and leg.from - slack < episode.last_day
    and episode.first_day <= leg.to + slack
}

spec fn did_stations_move(episode: Episode, legs: [List<Leg>]) -> Bool {
  every station in episode.stations() {
    station < legs.size and any leg in legs[station] { is_part_of(leg, episode) }
  }
}

spec fn are_in_order(all: [Episode]) -> Bool {
  every j, episode in all {
    episode.first_day <= episode.last_day
      and every i in 0..j { all[i].last_day < episode.first_day }
  }
}

// The station was seen moving this way on some day from `first` to `last`.
spec fn is_seen(timeline: Timeline, station: Size, motion: Motion, first: Int, last: Int) -> Bool {
  any slot, day in timeline.days {
    first <= day <= last
      and timeline.has_mark(station, slot)
      and timeline.marks[station][slot].seen() == motion
  }
}

spec fn ends_as_seen(episode: Episode, timeline: Timeline) -> Bool {
  episode.motion == :pause
    or episode.end.earliest <= episode.start.earliest
    or any supporter in episode.supporters {
      is_seen(timeline, supporter.station, episode.motion, episode.end.earliest, episode.last_day)
    }
}

// END begins on the last sure day, or else on `in_doubt` if that's earlier or this is a pause.
spec fn ends_when_sure(episode: Episode, in_doubt: Int, timeline: Timeline) -> Bool {
  if episode.motion == :pause { return episode.end.earliest == in_doubt }
  any shared: Day {
    any sure: Day {
      ending.is_last_shared(
        timeline,
        episode.stations(),
        episode.motion,
        episode.start,
        episode.last_day,
        shared,
      )
        and ending.is_last_carried(
          timeline,
          episode.stations(),
          episode.motion,
          shared,
          episode.last_day,
          sure,
        )
        and episode.end.earliest == min(sure, in_doubt)
    }
  }
}

// An episode is in doubt from the day before the next one's START, and the last one from when two
// stations last confirmed it.
spec fn has_exact_end(episode: Episode, next: Range?, timeline: Timeline) -> Bool {
  if next is some(start) { return ends_when_sure(episode, start.earliest - 1, timeline) }
  any confirmed: Day {
    ending.is_last_confirmed(timeline, episode.motion, episode.start, confirmed)
      and ends_when_sure(episode, confirmed, timeline)
  }
}

spec fn Episode.extent(self) -> support.Extent {
  support.Extent {
    motion: @motion,
    first: @start.latest,
    earliest_end: @end.earliest,
    last: @last_day,
  }
}

spec fn has_its_movements(episode: Episode, timeline: Timeline) -> Bool {
  every supporter in episode.supporters {
    support.has_its_movement(supporter, timeline, episode.extent())
  }
}

spec fn is_upward_if_swelling(episode: Episode) -> Bool {
  episode.motion != :swelling or every supporter in episode.supporters { supporter.movement >= 0.0 }
}

spec fn Episode.stations(self) -> [Size] { @supporters.map(supporter => supporter.station) }

// One of the episode's own stations has a reading on this day.
spec fn is_read(episode: Episode, stations: [Station], day: Int) -> Bool {
  any supporter in episode.supporters {
    supporter.station < stations.size and stations[supporter.station].has_reading(day)
  }
}

// By START's last day, two of the episode's stations had taken up its motion, and one was read.
// Neither of the two was read doing something else earlier in START.
spec fn had_begun(episode: Episode, timeline: Timeline) -> Bool {
  any slot, day in timeline.days {
    day == episode.start.latest
      and (any station in episode.stations() { timeline.has_reading(station, slot) })
      and any a in episode.stations() {
        any b in episode.stations() {
          changes.is_established(timeline, slot, episode.motion, [a, b])
            and every earlier in 0..slot {
              timeline.days[earlier] < episode.start.earliest
                or not changes.is_read_otherwise(timeline, earlier, episode.motion, [a, b])
            }
        }
      }
  }
}

// On the day before START, one of the episode's stations was read doing something else, or an
// earlier sinking was going on.
spec fn had_not_begun(episode: Episode, timeline: Timeline) -> Bool {
  any slot, day in timeline.days {
    day == episode.start.earliest - 1
      and (changes.is_read_otherwise(timeline, slot, episode.motion, episode.stations())
        or changes.is_shared_sinking(timeline, slot))
  }
}

// START leaves just one day for the episode before, whose own start is as much in doubt.
spec fn shares_doubt(all: [Episode], i: Int) -> Bool {
  0 < i < all.size
    and (all[i].start.earliest == all[i - 1].start.earliest + 1
      or (i == 1 and all[1].start.earliest <= all[0].start.latest))
}

spec fn are_starts_bracketed(all: [Episode], timeline: Timeline) -> Bool {
  every i in 1..all.size {
    had_begun(all[i], timeline) and (had_not_begun(all[i], timeline) or shares_doubt(all, i))
  }
}

// Each END has all the doubt of the START that follows it.
spec fn do_ends_meet_starts(all: [Episode]) -> Bool {
  every i, episode in all {
    episode.end.latest == episode.last_day
      and episode.start.earliest <= episode.end.earliest
      and (i + 1 == all.size
        or (episode.end.earliest < all[i + 1].start.earliest
          and episode.end.latest + 1 == all[i + 1].start.latest))
  }
}

// The day is after the first of this sinking's END, so stations that were cut off may have read it.
// Two stations were sinking then, and one of them was read.
spec fn is_read_in_end(episode: Episode, timeline: Timeline, day: Int) -> Bool {
  episode.motion == :sinking and episode.end.earliest < day and any slot, each in timeline.days {
    each == day and changes.is_shared_sinking(timeline, slot)
  }
}

spec fn are_exact_dates_read(all: [Episode], stations: [Station], timeline: Timeline) -> Bool {
  every i in 1..all.size {
    is_read(all[i], stations, all[i].start.latest)
      and if all[i].start.earliest == all[i].start.latest
          or all[i - 1].end.earliest == all[i - 1].end.latest {
            is_read(all[i], stations, all[i].start.latest - 1)
              or is_read(all[i - 1], stations, all[i].start.latest - 1)
              or is_read_in_end(all[i - 1], timeline, all[i].start.latest - 1)
          }
  }
}

spec fn are_sinkings_found(all: [Episode], timeline: Timeline) -> Bool {
  every slot in 1..timeline.days.size {
    if changes.is_shared_sinking(timeline, slot) {
      any episode in all {
        episode.motion == :sinking and holds(episode, timeline.days[slot])
      }
    }
  }
}

// The days of the catalog's sinkings, and its first and last days.
pub spec fn is_history_of(history: History, all: [Episode]) -> Bool {
  all.size > 0
    and history.first_day == all[0].first_day
    and history.today == all[all.size - 1].last_day
    and every range: Range {
      history.sinkings.has(range)
        == any episode in all { episode.motion == :sinking and is_span_of(range, episode) }
    }
}

spec fn is_span_of(range: Range, episode: Episode) -> Bool {
  range.earliest == episode.start.earliest and range.latest == episode.last_day
}

// The recovery is the vote of these stations, each of which is judged by its own legs.
spec fn is_recovery_of(
  recovery: Recovery,
  stations: [Size],
  sinking: Range,
  began_by: Day,
  history: History,
  legs: [List<Leg>],
) -> Bool {
  opaque

  any own: List<Recovery> {
    own.size == stations.size and peak.is_vote_of(recovery, own) and every i, station in stations {
      station < legs.size and history.is_recovery(own[i], legs[station], sinking, began_by)
    }
  }
}

pub spec fn is_judged(episode: Episode, history: History, legs: [List<Leg>]) -> Bool {
  recovery = episode.recovery else return episode.motion != :sinking
  episode.motion == :sinking and any span: Range {
    is_span_of(span, episode)
      and is_recovery_of(recovery, episode.stations(), span, episode.start.latest, history, legs)
  }
}

pub spec fn are_peaks_judged(all: [Episode], legs: [List<Leg>]) -> Bool {
  all.size == 0 or any history: History {
    is_history_of(history, all) and every episode in all { is_judged(episode, history, legs) }
  }
}

spec fn is_peak_read(episode: Episode, stations: [Station]) -> Bool {
  if episode.recovery is some(:regained(range)) {
    is_read(episode, stations, range.earliest - 1) and is_read(episode, stations, range.latest)
  }
}

// Each station's legs run from one of its readings to another.
pub spec fn are_legs_of(legs: [List<Leg>], stations: [Station]) -> Bool {
  legs.size == stations.size and every i, own_legs in legs {
    motion.are_motions_justified(own_legs)
      and motion.are_end_to_end(own_legs)
      and every leg in own_legs {
        stations[i].has_reading(leg.from) and stations[i].has_reading(leg.to)
      }
  }
}
