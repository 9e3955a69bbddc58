// Why a swap's jump changes no part of an outlook, and why the ground is never due in the past.
part of outlook

proof fn ahead_ignores_swaps(
  plain: [Station],
  jumped: [Station],
  tracks: [Track],
  today: Day,
  thresholds: Thresholds,
) {
  require plain.size == jumped.size
  require every i, station in plain { swaps.differ_only_by_jumps(station, jumped[i]) }
  claim if all_ahead(plain, tracks, today, thresholds) returns a
      and all_ahead(jumped, tracks, today, thresholds) returns b {
    identical(a, b)
  }

  // The legs ahead see a station's heights only through its moves.
  prove every i, station in plain {
    swaps.moves(station.readings, station.swaps) == swaps.moves(jumped[i].readings, jumped[i].swaps)
  } by {
    swaps.jumps_are_ignored(station, jumped[i])
  }
}

// The sinking's PEAK REGAINED was judged by a history like this one.
spec fn is_judged_by(sinking: Episode, history: History, legs: [List<Leg>]) -> Bool {
  sinking.motion == :sinking and any other: History {
    history.is_like(other) and catalog.is_judged(sinking, other, legs)
  }
}

proof fn ground_ends_after(refill: Refill, days: Range, history: History, legs: [List<Leg>]) {
  spec sinking = refill.sinking
  spec began_by = sinking.start.latest

  require is_judged_by(sinking, history, legs), refill.stations.size == sinking.supporters.size
  require days.earliest == sinking.start.earliest, days.latest == sinking.last_day
  require every i, supporter in sinking.supporters {
    supporter.station < legs.size
      and refill.stations[i].is_timely(history.today)
      and refill.stations[i].follows(history, legs[supporter.station], days, began_by)
  }

  require prospect.is_voted_if_due(refill.ground, refill.stations, sinking.recovery)

  claim ends_after(refill, history.today)

  spec recovery = sinking.recovery else :unknown
  prove every other: History {
    every past: List<Recovery> {
      if history.is_like(other)
          and past.size == refill.stations.size
          and peak.is_vote_of(recovery, past)
          and (every i, supporter in sinking.supporters {
            other.is_recovery(past[i], legs[supporter.station], days, began_by)
          }) {
        ends_after(refill, history.today)
      }
    }
  } by {
    prove every i, station in refill.stations { station.keeps_vote(past[i]) } by {
      prospect.any_vote_is_kept(
        station,
        past[i],
        history,
        other,
        legs[sinking.supporters[i].station],
        days,
        began_by,
      )
    }

    prospect.ground_is_timely(refill.ground, refill.stations, past, recovery, history.today)
  }
}
