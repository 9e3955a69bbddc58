// Why a swap's jump changes no part of an outlook.
part of outlook

proof fn tracks_ignore_swaps(plain: [Station], jumped: [Station], thresholds: Thresholds) {
  require plain.size == jumped.size
  require every i, station in plain { swaps.differ_only_by_jumps(station, jumped[i]) }
  claim if all_tracks(plain, thresholds) returns a and all_tracks(jumped, thresholds) returns b {
    identical(a, b)
  }

  prove every i, station in plain {
    if motion.track(station, thresholds) returns a
        and motion.track(jumped[i], thresholds) returns b {
      identical(a, b)
    }
  } by {
    swaps.jumps_are_ignored(station, jumped[i])
  }
}

proof fn ahead_ignores_swaps(
  plain: [Station],
  jumped: [Station],
  tracks: [Track],
  today: Day,
  thresholds: Thresholds,
) {
  require plain.size == jumped.size
  require every i, station in plain { swaps.differ_only_by_jumps(station, jumped[i]) }
  claim if all_ahead(plain, tracks, today, thresholds) returns a
      and all_ahead(jumped, tracks, today, thresholds) returns b {
    identical(a, b)
  }

  prove every i in 0..min(plain.size, tracks.size) {
    if prospect.legs_ahead(plain[i], tracks[i].rate, today, thresholds) returns a
        and prospect.legs_ahead(jumped[i], tracks[i].rate, today, thresholds) returns b {
      identical(a, b)
    }
  } by {
    prospect.legs_ahead_ignore_swaps(plain[i], jumped[i], tracks[i].rate, today, thresholds)
  }
}
