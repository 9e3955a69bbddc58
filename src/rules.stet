// The terms in which the claims on a catalog are stated. None of this is built.
part of catalog

spec fn holds(episode: Episode, day: Int) -> Bool { episode.first_day <= day <= episode.last_day }

spec fn has_several_stations(episode: Episode, station_count: Int) -> Bool {
  episode.supporters.size >= 2
    and support.are_distinct(episode.supporters)
    and every supporter in episode.supporters { supporter.station < station_count }
}

spec fn are_in_order(all: [Episode]) -> Bool {
  every j, episode in all {
    episode.first_day <= episode.last_day
      and every i in 0..j { all[i].last_day < episode.first_day }
  }
}

// The station was seen moving this way on some day from `first` to `last`.
spec fn is_seen(timeline: Timeline, station: Size, motion: Motion, first: Int, last: Int) -> Bool {
  any slot, day in timeline.days {
    first <= day <= last
      and timeline.has_mark(station, slot)
      and timeline.marks[station][slot].seen() == motion
  }
}

spec fn ends_as_seen(episode: Episode, timeline: Timeline) -> Bool {
  episode.motion == :pause
    or episode.end.earliest <= episode.start.earliest
    or any supporter in episode.supporters {
      is_seen(timeline, supporter.station, episode.motion, episode.end.earliest, episode.last_day)
    }
}
