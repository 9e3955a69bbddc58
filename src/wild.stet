// Drops one station's wild readings. Snow on an antenna or a bad solution throws a reading or two
// far off, and then the station is back on its trend. After a real step it stays away.
import ./network { Day }
import ./series { Point, Series, are_in_order, rate_between }

// The trend beside a suspect reading is taken from this many moves, and carried across at most this
// many days.
const trend_moves = 5
const trend_days = 7

// A reading can be judged once this many follow it: one to compare it with, and one to show how the
// station moves from there.
pub const readings_to_judge = 2

// The points are in order, and each is on the day of one of `all`.
spec fn are_kept_from(kept: [Point], all: [Point]) -> Bool {
  are_in_order(kept) and every point in kept {
    any original in all { original.day == point.day }
  }
}

// `before_swaps` has the days of the readings that may show a swap that was logged late.
pub fn without_wild_readings(series: Series, before_swaps: [Day]) -> Series {
  proved require are_in_order(series.points)
  claim are_kept_from(result.points, series.points)

  without_wild_at_ends(without_wild_within_runs(series), before_swaps)
}

// Within a run, readings that `are_suspect` are wild if either of two tests confirms it. The strict
// test goes first and by itself, since a good reading beside a wild one can look wild too.
fn without_wild_within_runs(series: Series) -> Series {
  proved require are_in_order(series.points)
  claim are_kept_from(result.points, series.points)

  rest = without_suspects(series, (_, before, after) => are_wild_by_line(series, before, after))
  without_suspects(rest, (kept, before, after) => are_wild_by_trend(rest, kept, before, after))
}

// Drops each one or two suspect points that `are_wild` confirms. That's given the points kept so
// far, and the positions of those on either side of the suspects.
fn without_suspects(series: Series, are_wild: fn([Point], Size, Size) -> Bool) -> Series {
  proved require are_in_order(series.points)
  claim are_kept_from(result.points, series.points)

  all = series.points[..]
  var kept = List<Point>(), at = 0
  while at < all.size {
    kept.push(all[at])
    at += 1
    width = [2, 1].first_where(n => {
      at + n < all.size and are_suspect(series, at - 1, at + n) and are_wild(kept, at - 1, at + n)
    })

    at += width else 0
  }

  Series { points: kept, noise: series.noise }
}

// Says whether the points between `before` and `after` are all far from the line that joins those
// two, as a real peak or step may be too. Readings that go down every day are just an uneven fall.
fn are_suspect(series: Series, before: Size, after: Size) -> Bool {
  all = series.points[..]
  (from, to) = (all[before], all[after])
  rate = rate_between(from, to)
  resolution = series.resolution()
  from.run == to.run
    and all[before + 1..after].all(point => point.height_over(from, rate).abs() > resolution)
    and not goes_down_daily(all[before..=after])
}

fn goes_down_daily(all: [Point]) -> Bool {
  for at in 1..all.size {
    if all[at].day > all[at - 1].day + 1 or all[at].height >= all[at - 1].height { return false }
  }

  true
}

// The strict test: the station is on one straight line up to the point `before`, and from `after`
// on. It has to be within one reading's noise, or a small step could pass for that by chance.
fn are_wild_by_line(series: Series, before: Size, after: Size) -> Bool {
  all = series.points[..]
  earlier = all.get(before - 1) else return false
  later = all.get(after + 1) else return false
  (from, to) = (all[before], all[after])
  days = to.day - from.day
  var rises = [rate_between(earlier, from), rate_between(to, later)].map(rate => rate * F64(days))

  // One move is too noisy to be carried across a gap by itself.
  if days > after - before {
    rises += [rise_before(all, before, days), rise_after(all, after, days)]
  }

  earlier.run == later.run
    and rises.all(rise => (to.height - from.height - rise).abs() <= series.noise)
}

// The wider test, for a station that's noisy or changes its rate: the suspects are too high or too
// low for the trend on one side of them. The points that were `kept` so far end with `before`.
fn are_wild_by_trend(series: Series, kept: [Point], before: Size, after: Size) -> Bool {
  all = series.points[..]
  (from, to) = (all[before], all[after])
  around = Surroundings {
    earlier: Side.of(kept, kept.size - 1, -1, series),
    later: Side.of(all, after, 1, series),
    peak: from.height + rise_in_gaps(all, all[before..after], before, after),
    trough: to.height - rise_in_gaps(all, all[before + 1..=after], before, after),
  }

  var trends = [around.earlier, around.later].filter_map(side => side.trend)
  if trends.is_empty() or to.day - from.day > trend_days { trends = [0.0] }
  trends.any(trend => {
    // The station has come back only if it's nearer to the trend afterwards than they are.
    margin = max(series.resolution(), to.height_over(from, trend).abs())
    all[before + 1..after].all(point => {
      around.is_too_high(point, trend, margin) or around.is_too_low(point, trend, margin)
    })
  })
}

// What the ground did around some suspect readings.
data Surroundings {
  earlier: Side,
  later: Side,
  peak: F64,    // the height before them, plus all that it may have risen in a gap since
  trough: F64,  // the height after them, less all that it may have risen in a gap until then
}

// Says whether the point is over `margin` above each height that would make it real.
fn Surroundings.is_too_high(self, point: Point, trend: F64, margin: F64) -> Bool {
  excesses = [
    point.height_over(@earlier.point, trend),  // protects the last readings before a step down
    point.height_over(@later.point, trend),  // protects the first readings after a step up
    point.height_over(@earlier.point, @earlier.swelling),  // protects the peak of a swelling
    point.height - @peak,  // protects a peak that the ground rose to in a gap
  ]

  excesses.all(mm => mm > margin)
}

// Says whether the point is over `margin` below each height that would make it real.
fn Surroundings.is_too_low(self, point: Point, trend: F64, margin: F64) -> Bool {
  excesses = [
    point.height_over(@earlier.point, trend),  // protects the last readings before a step up
    point.height_over(@later.point, trend),  // protects the first readings after a step down
    point.height_over(@later.point, @later.swelling),  // protects a trough that a swelling leaves
    point.height - @trough,  // protects a trough that the ground rose from in a gap
  ]

  excesses.all(mm => mm < -margin)
}

// How a station moved on one side of some suspect readings. Rates are in millimeters a day.
data Side {
  point: Point,   // the one that's next to them
  trend: F64?,    // the median of the nearest moves that aren't sudden drops
  swelling: F64,  // the rise that both of the two nearest moves reach, or else 0
}

// Returns the side that goes back from the point `at` if `step` is -1, or on from it if that's 1.
// The points are some of those of `series`.
fn Side.of(all: [Point], at: Size, step: Int, series: Series) -> Side {
  var rates = List<F64>(), calm = List<F64>(), near: Int = at
  while calm.size < trend_moves and all.get(near + step) is some(far) and far.run == all[at].run {
    rate = rate_between(all[near], far)
    rates.push(rate)
    if rate > -series.resolution() { calm.push(rate) }
    near += step
  }

  median = calm.sorted_by(rate => rate).get(calm.size / 2)
  lesser = rates.first_items(2).min_by(rate => rate) else 0.0
  Side {
    point: all[at],
    trend: median.map(rate => beyond_noise(rate, series.noise)),
    swelling: max(beyond_noise(lesser, series.noise), 0.0),
  }
}

// A few moves can't tell a rate from 0 if it's within one reading's noise.
fn beyond_noise(rate: F64, noise: F64) -> F64 {
  if rate.abs() > noise { rate } else { 0.0 }
}

// Returns how far the ground may have risen in the gaps among these points, had it moved twice as
// far as it did before the point `before` or after the point `after`. Swelling may well be faster
// after a sinking than it was before.
fn rise_in_gaps(all: [Point], among: [Point], before: Size, after: Size) -> F64 {
  days = among[among.size - 1].day - among[0].day
  if days < among.size { return 0.0 }
  2.0 * max(max(rise_before(all, before, days), rise_after(all, after, days)), 0.0)
}

// Returns how far the station rose in this many days up to the point `at`, since its last swap.
fn rise_before(all: [Point], at: Size, days: Int) -> F64 {
  last = all[at]
  beyond = all[..at].find_last_where(point => point.run != last.run or last.day - point.day > days)
  last.height - all[(beyond else -1) + 1].height
}

// Returns how far the station rose in this many days from the point `at`, until its next swap.
fn rise_after(all: [Point], at: Size, days: Int) -> F64 {
  first = all[at]
  beyond = all[at..].find_where(point => point.run != first.run or point.day - first.day > days)
  all[at + (beyond else all.size - at) - 1].height - first.height
}

// A wild reading at the end of a run has only one side to be judged from. It may be a swap that was
// logged a day off, so it's dropped. But a run's last reading may be the start of a sinking, so
// it's kept unless it's on one of the days just `before_swaps`.
fn without_wild_at_ends(series: Series, before_swaps: [Day]) -> Series {
  proved require are_in_order(series.points)
  claim are_kept_from(result.points, series.points)

  all = series.points[..]
  var kept = List<Point>()
  for at, point in all {
    is_first = at == 0 or all[at - 1].run != point.run
    is_last = at + 1 < all.size and all[at + 1].run != point.run
    if is_first and is_wild_at_end(series, at, 1) { continue }
    if is_last and before_swaps.has(point.day) and is_wild_at_end(series, at, -1) { continue }
    kept.push(point)
  }

  Series { points: kept, noise: series.noise }
}

// Says whether the move from the point `at` is far larger than the next, or is a drop against the
// next one's rise. The rest of its run comes after it if `step` is 1, or before it if that's -1.
fn is_wild_at_end(series: Series, at: Size, step: Int) -> Bool {
  beyond = series.points.get(at + readings_to_judge * step) else return false
  (end, next) = (series.points[at], series.points[at + step])
  resolution = series.resolution()
  is_large = (end.height - next.height).abs() > resolution + (next.height - beyond.height).abs()
  is_contrary = rate_between(end, next) < -resolution and rate_between(next, beyond) > resolution
  end.run == beyond.run and (is_large or is_contrary)
}
