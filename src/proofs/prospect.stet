// Why the claims on a prospect follow from those on PEAK REGAINED.
part of prospect

proof fn dates_are_votes(stations: [Prospect], cast: [Recovery]) {
  require cast.size == stations.size,
    every i, station in stations { cast[i] == station.peak.vote() }
  claim cast.count(each => each is :regained(_))
    == stations.count(each => each.peak is :due(_) | :regained(_))

  if stations.size > 0 {
    dates_are_votes(stations[..stations.size - 1], cast[..cast.size - 1])
  }
}

pub proof fn any_vote_is_kept(
  station: Prospect,
  past: Recovery,
  one: History,
  other: History,
  legs: [Leg],
  sinking: Range,
  began_by: Day,
) {
  require station.follows(one, legs, sinking, began_by), one.is_like(other)
  require other.is_recovery(past, legs, sinking, began_by)
  claim station.keeps_vote(past)

  prove every own: Recovery {
    if one.is_recovery(own, legs, sinking, began_by) and station.keeps_vote(own) {
      station.keeps_vote(past)
    }
  } by {
    peak.recoveries_agree(one, other, own, past, legs, sinking, began_by)
  }
}

pub spec fn is_voted_if_due(ground: Prospect, stations: [Prospect], recovery: Recovery?) -> Bool {
  if ground.peak is :due(range) {
    recovery is not some(:regained(_))
      and peak.is_vote_of(:regained(range), stations.map(station => station.peak.vote()))
  }
}

// Too few stations are back for PEAK REGAINED, and no fewer can tell in the outlook. So the
// ground's date has to wait for a station that's only due.
pub proof fn ground_is_timely(
  ground: Prospect,
  stations: [Prospect],
  past: [Recovery],
  recovery: Recovery,
  today: Day,
) {
  require past.size == stations.size, peak.is_vote_of(recovery, past)
  require every i, station in stations { station.is_timely(today) and station.keeps_vote(past[i]) }
  require is_voted_if_due(ground, stations, recovery)
  claim if ground.peak is :due(range) { range.latest > today }

  if ground.peak is :due(range) and range.latest <= today {
    peak.vote_is_kept(stations.map(station => station.peak.vote()), past, range, recovery)
  }
}
