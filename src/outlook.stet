// Says how far the ground has to go to the peaks that it's still below, and when it would be there.
part proofs/outlook

import ./catalog { Episode }
import ./motion { Leg, Thresholds, Track, legs_of }
import ./network { Day, Range, Station }
import ./peak { History, Recovery }
import ./prospect { Prospect }
import ./swaps

// The ground has a date only until this many days after its swelling was last sure.
const unconfirmed_days = 7

// `stations` has a prospect for each of the sinking's supporters, in their order.
pub data Refill { sinking: Episode, ground: Prospect, stations: List<Prospect> }

// Today is the last observed day.
pub data Outlook { today: Day, refills: List<Refill> }

// The ground's row rests on several stations, and is regained exactly if the catalog says so.
spec fn is_shared(refill: Refill) -> Bool {
  refill.stations.size == refill.sinking.supporters.size
    and prospect.needs_two(refill.ground, refill.stations)
    and (refill.ground.peak is :regained(_)) == (refill.sinking.recovery is some(:regained(_)))
}

// Every due date ends after today.
spec fn ends_after(refill: Refill, today: Day) -> Bool {
  (every station in refill.stations { station.is_timely(today) })
    and if refill.ground.peak is :due(range) { range.latest > today }
}

// Returns none if there's no catalog.
pub fn outlook(stations: [Station], thresholds: Thresholds) -> Outlook? {
  claim if result is some(found) {
    every refill in found.refills { is_shared(refill) and ends_after(refill, found.today) }
  }

  tracks = motion.tracks(stations, thresholds)
  episodes = catalog.catalog_from(stations, legs_of(tracks), thresholds)
  today = (try episodes.last()).last_day
  outlook_of(episodes, tracks, all_ahead(stations, tracks, today, thresholds))
}

// The whole outlook is the same, whatever the jumps at any number of swaps and stations.
pub proof fn swaps_change_nothing(plain: [Station], jumped: [Station], thresholds: Thresholds) {
  require plain.size == jumped.size
  require every i, station in plain { swaps.differ_only_by_jumps(station, jumped[i]) }
  claim if outlook(plain, thresholds) returns a and outlook(jumped, thresholds) returns b {
    identical(a, b)
  }

  motion.tracks_ignore_swaps(plain, jumped, thresholds)
  prove every tracks: List<Track> {
    every today: Day {
      if all_ahead(plain, tracks, today, thresholds) returns a
          and all_ahead(jumped, tracks, today, thresholds) returns b {
        identical(a, b)
      }
    }
  } by {
    ahead_ignores_swaps(plain, jumped, tracks, today, thresholds)
  }

  same_members_sorted(network.observed_days(jumped), network.observed_days(plain), (a, b) => a < b)
}

fn all_ahead(
  stations: [Station],
  tracks: [Track],
  today: Day,
  thresholds: Thresholds,
) -> List<List<Leg>> {
  List.filled_by(stations.size, at => {
    moves = swaps.moves(stations[at].readings, stations[at].swaps)
    prospect.legs_ahead(moves, stations[at].swaps, tracks[at].rate, today, thresholds)
  })
}

// Lists the newest sinking, and each older one whose peak is known to be still ahead.
fn outlook_of(episodes: [Episode], tracks: [Track], ahead: [List<Leg>]) -> Outlook {
  require episodes.size > 0
  proved require catalog.are_peaks_judged(episodes, legs_of(tracks))
  proved require every legs in ahead {
    prospect.are_ahead(legs, episodes[episodes.size - 1].last_day)
  }

  claim every refill in result.refills { is_shared(refill) and ends_after(refill, result.today) }

  history = catalog.history_of(episodes)
  last = episodes[episodes.size - 1]
  is_swelling = last.motion == :swelling and history.today - last.end.earliest <= unconfirmed_days
  newest = episodes.find_last_where(episode => episode.motion == :sinking)
  var refills = List<Refill>()
  for at, episode in episodes {
    // The prover can find this by itself, but only in a long search.
    invariant every each in refills { is_shared(each) and ends_after(each, history.today) }

    if at != newest and episode.recovery is none | some(:regained(_)) { continue }
    refill = refill_of(episode, tracks, ahead, history, is_swelling)
    if at == newest or refill.ground.peak != :unknown { refills.push(refill) }
  }

  Outlook { today: history.today, refills }
}

fn refill_of(
  sinking: Episode,
  tracks: [Track],
  ahead: [List<Leg>],
  history: History,
  is_swelling: Bool,
) -> Refill {
  proved require every legs in ahead { prospect.are_ahead(legs, history.today) }
  proved require is_judged_by(sinking, history, legs_of(tracks))
  claim identical(result.sinking, sinking)
    and is_shared(result)
    and ends_after(result, history.today)

  (days, began_by) = (sinking.possible_days(), sinking.start.latest)
  stations = sinking.supporters.map(supporter => {
    at = supporter.station
    prospect.of_station(tracks[at], ahead[at], days, began_by, history)
  })

  ground = prospect.of_ground(stations, sinking.recovery, is_swelling)
  refill = Refill { sinking, ground, stations }
  proof ground_ends_after(refill, days, history, legs_of(tracks))
  refill
}
