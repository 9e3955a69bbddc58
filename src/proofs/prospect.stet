// Why the claims on a prospect follow from those on PEAK REGAINED.
part of prospect

proof fn dates_are_votes(stations: [Prospect], cast: [Recovery]) {
  require cast.size == stations.size,
    every i, station in stations { cast[i] == station.peak.vote() }
  claim cast.count(each => each is :regained(_))
    == stations.count(each => each.peak is :due(_) | :regained(_))

  if stations.size > 0 {
    dates_are_votes(stations[..stations.size - 1], cast[..cast.size - 1])
  }
}

pub proof fn legs_ahead_ignore_swaps(
  plain: Station,
  jumped: Station,
  trend: F64?,
  today: Day,
  thresholds: Thresholds,
) {
  require swaps.differ_only_by_jumps(plain, jumped)
  claim if legs_ahead(plain, trend, today, thresholds) returns a
      and legs_ahead(jumped, trend, today, thresholds) returns b {
    identical(a, b)
  }

  swaps.jumps_are_ignored(plain, jumped)
}
