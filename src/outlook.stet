// Says how far the ground has to go to the peaks that it's still below, and when it would be there.
import parallel
import ./catalog { Episode }
import ./motion { Leg, Thresholds, Track, trusted_days }
import ./network { Day, Station }
import ./peak { History }
import ./prospect { Prospect }

// `stations` has a prospect for each of the sinking's supporters, in their order.
pub data Refill { sinking: Episode, ground: Prospect, stations: List<Prospect> }

// Today is the last observed day.
pub data Outlook { today: Day, refills: List<Refill> }

// Returns none if there's no catalog.
pub fn outlook(stations: [Station], thresholds: Thresholds) -> Outlook? {
  tracks = all_tracks(stations, thresholds)
  episodes = catalog.catalog_from(stations, tracks.map(track => track.legs), thresholds)
  today = (try episodes.last()).last_day
  ahead = List.filled_by(
    stations.size,
    at => prospect.legs_ahead(stations[at], tracks[at].rate, today, thresholds),
  )
  outlook_of(episodes, tracks, ahead)
}

fn all_tracks(stations: [Station], thresholds: Thresholds) -> List<Track> {
  parallel.map(stations, station => motion.track(station, thresholds))
}

// Lists the newest sinking, and each older one whose peak is known to be still ahead.
fn outlook_of(episodes: [Episode], tracks: [Track], ahead: [List<Leg>]) -> Outlook {
  require episodes.size > 0

  history = catalog.history_of(episodes)
  last = episodes[episodes.size - 1]
  is_swelling = last.motion == :swelling and history.today - last.end.earliest <= trusted_days
  newest = episodes.find_last_where(episode => episode.motion == :sinking)
  var refills = List<Refill>()
  for at, episode in episodes {
    if at != newest and episode.recovery is none | some(:regained(_)) { continue }
    refill = refill_of(episode, tracks, ahead, history, is_swelling)
    if at == newest or refill.ground.peak != :unknown { refills.push(refill) }
  }

  Outlook { today: history.today, refills }
}

fn refill_of(
  sinking: Episode,
  tracks: [Track],
  ahead: [List<Leg>],
  history: History,
  is_swelling: Bool,
) -> Refill {
  (days, began_by) = (sinking.possible_days(), sinking.start.latest)
  stations = sinking.supporters.map(supporter => {
    at = supporter.station
    prospect.of_station(tracks[at], ahead[at], days, began_by, history)
  })

  Refill { sinking, ground: prospect.of_ground(stations, sinking.recovery, is_swelling), stations }
}
