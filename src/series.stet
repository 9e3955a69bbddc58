// Prepares one station's heights for fitting: how noisy they are, and which of them are blunders.
import sorted
import ./network { Day }
import ./swaps { Move }

// A run is the readings between two swaps. Heights are in millimeters above the run's first, so
// only those in the same run can be compared.
pub data Point { day: Day, height: F64, run: Int }

// `noise` is the standard deviation of one reading, in millimeters.
pub data Series { points: List<Point>, noise: F64 }

// No daily height is better than this. Without a floor, rounding in smooth data would be fitted.
const least_noise = 1.0

// A difference of this many times the noise isn't chance.
pub const significant = 5.0

// The trend beside a suspect reading is taken from this many moves, and carried across at most this
// many days.
const trend_moves = 5
const trend_days = 7

pub spec fn are_in_order(all: [Point]) -> Bool {
  every j in 0..all.size {
    every i in 0..j { all[i].day < all[j].day }
  }
}

// The points are in order, and each is on the day of one of `all`.
spec fn are_kept_from(kept: [Point], all: [Point]) -> Bool {
  are_in_order(kept) and every point in kept {
    any original in all { original.day == point.day }
  }
}

pub fn Series.new(moves: [Move]) -> Series {
  proved require swaps.are_end_to_end(moves)
  claim are_in_order(result.points)
  claim every point in result.points { swaps.is_an_end(moves, point.day) }

  all = points(moves)
  noise = noise_of(all)
  threshold = significant * noise
  before_swaps = moves.filter(move => move.is_swapped_soon).map(move => move.from)
  Series {
    points: without_loose_ends(without_spikes(all, threshold), before_swaps, threshold),
    noise,
  }
}

// Returns the smallest difference in height that can't be noise.
pub fn Series.resolution(self) -> F64 { significant * @noise }

// Says whether the readings are as good as any can be.
pub fn Series.is_clean(self) -> Bool { @noise <= least_noise }

fn points(moves: [Move]) -> List<Point> {
  proved require swaps.are_end_to_end(moves)
  claim are_in_order(result) and every point in result { swaps.is_an_end(moves, point.day) }

  first = moves.first() else return []
  var all: List<Point> = [Point { day: first.from, height: 0.0, run: 0 }]
  var micrometers = 0, run = 0
  for at, move in moves {
    invariant all.size == at + 1
      and all[at].day == if at == 0 { first.from } else { moves[at - 1].to }

    if move.rise is some(rise) {
      micrometers += rise
    } else {
      micrometers = 0
      run += 1
    }

    all.push(Point { day: move.to, height: F64(micrometers) / 1000.0, run })
  }

  all
}

fn rate_between(a: Point, b: Point) -> F64 { (b.height - a.height) / F64(b.day - a.day) }

// Returns how far the point is above the line that goes through `base` at this rate.
pub fn Point.height_over(self, base: Point, rate: F64) -> F64 {
  @height - base.height - rate * F64(@day - base.day)
}

// Steady movement cancels in a bend, and the median ignores the few sudden changes.
fn noise_of(all: [Point]) -> F64 {
  var bends = List<F64>()
  for i in 2..all.size {
    if all[i - 2].run != all[i].run { continue }
    bends.push(bend(all[i - 2], all[i - 1], all[i]).abs())
  }

  medians = sorted.quantiles(bends, [0.5]) else return least_noise

  // A normal variable's median size is 0.6745 deviations.
  max(medians[0] / 0.6745, least_noise)
}

// Returns how far the middle point is above the line between the others, however many days apart
// they are. It's scaled to have the noise of one reading.
fn bend(first: Point, middle: Point, last: Point) -> F64 {
  share = F64(middle.day - first.day) / F64(last.day - first.day)
  variance = 1.0 + share.powi(2) + (1.0 - share).powi(2)
  middle.height_over(first, rate_between(first, last)) / variance.sqrt()
}

// Returns how far the station rose in this many days up to the point `at`, since its last swap.
fn rise_before(all: [Point], at: Size, days: Int) -> F64 {
  last = all[at]
  beyond = all[..at].find_last_where(point => point.run != last.run or last.day - point.day > days)
  last.height - all[(beyond else -1) + 1].height
}

// Returns how far the station rose in this many days from the point `at`, until its next swap.
fn rise_after(all: [Point], at: Size, days: Int) -> F64 {
  first = all[at]
  beyond = all[at..].find_where(point => point.run != first.run or point.day - first.day > days)
  all[at + (beyond else all.size - at) - 1].height - first.height
}

// Returns how far the ground may have risen in the gaps among these points, had it moved twice as
// far as it did before the point `before` or after the point `after`. Swelling may well be faster
// after a sinking than it was before.
fn rise_in_gaps(all: [Point], among: [Point], before: Size, after: Size) -> F64 {
  days = among[among.size - 1].day - among[0].day
  if days < among.size { return 0.0 }
  2.0 * max(max(rise_before(all, before, days), rise_after(all, after, days)), 0.0)
}

// Says whether the points between `before` and `after` are all far from the line that joins those
// two. Readings that go down every day are just an uneven fall.
fn stand_out(all: [Point], before: Size, after: Size, threshold: F64) -> Bool {
  (from, to) = (all[before], all[after])
  rate = rate_between(from, to)
  from.run == to.run
    and all[before + 1..after].all(point => point.height_over(from, rate).abs() > threshold)
    and not goes_down_daily(all[before..=after])
}

fn goes_down_daily(all: [Point]) -> Bool {
  for at in 1..all.size {
    if all[at].day > all[at - 1].day + 1 or all[at].height >= all[at - 1].height { return false }
  }

  true
}

// Says whether the station is on one straight line up to the point `before`, and from `after` on.
// It has to be within one reading's noise, or a small step could pass for that by chance.
fn is_back_on_line(all: [Point], before: Size, after: Size, noise: F64) -> Bool {
  earlier = all.get(before - 1) else return false
  later = all.get(after + 1) else return false
  (from, to) = (all[before], all[after])
  days = to.day - from.day
  var rises = [rate_between(earlier, from), rate_between(to, later)].map(rate => rate * F64(days))

  // One move is too noisy to be carried across a gap by itself.
  if days > after - before {
    rises += [rise_before(all, before, days), rise_after(all, after, days)]
  }

  earlier.run == later.run and rises.all(rise => (to.height - from.height - rise).abs() <= noise)
}

// How a station moved on one side of some suspect readings, in millimeters a day.
data Side {
  trend: F64?,    // the median of the nearest moves that aren't sudden drops
  swelling: F64,  // the rise that both of the two nearest moves reach, or else 0
}

// Returns the side that goes back from the point `at` if `step` is -1, or on from it if that's 1.
fn Side.of(all: [Point], at: Size, step: Int, threshold: F64) -> Side {
  var rates = List<F64>(), calm = List<F64>(), near: Int = at
  while calm.size < trend_moves and all.get(near + step) is some(far) and far.run == all[at].run {
    rate = rate_between(all[near], far)
    rates.push(rate)
    if rate > -threshold { calm.push(rate) }
    near += step
  }

  median = calm.sorted_by(rate => rate).get(calm.size / 2)
  lesser = rates.first_items(2).min_by(rate => rate) else 0.0
  Side {
    trend: median.map(rate => beyond_noise(rate, threshold)),
    swelling: max(beyond_noise(lesser, threshold), 0.0),
  }
}

// A few moves can't tell a rate from 0 if it's within one reading's noise.
fn beyond_noise(rate: F64, threshold: F64) -> F64 {
  if rate.abs() > threshold / significant { rate } else { 0.0 }
}

// Says whether the points between `before` and `after` are further from a trend than the station is
// afterwards. After a real step it stays away, and a real peak or trough has a swelling that leads
// up to it or back from it, perhaps in a gap. The points that were `kept` so far end with `before`.
fn is_spike(all: [Point], kept: [Point], before: Size, after: Size, threshold: F64) -> Bool {
  (from, to) = (all[before], all[after])
  earlier = Side.of(kept, kept.size - 1, -1, threshold)
  later = Side.of(all, after, 1, threshold)
  var trends = [earlier, later].filter_map(side => side.trend)
  if trends.is_empty() or to.day - from.day > trend_days { trends = [0.0] }

  peak = from.height + rise_in_gaps(all, all[before..after], before, after)
  trough = to.height - rise_in_gaps(all, all[before + 1..=after], before, after)
  trends.any(trend => {
    margin = max(threshold, to.height_over(from, trend).abs())
    all[before + 1..after].all(point => {
      (over_from, over_to) = (point.height_over(from, trend), point.height_over(to, trend))
      above = [over_from, over_to, point.height_over(from, earlier.swelling), point.height - peak]
      below = [over_from, over_to, point.height_over(to, later.swelling), point.height - trough]
      above.all(mm => mm > margin) or below.all(mm => mm < -margin)
    })
  })
}

// Drops each one or two points that stand out, if `are_wild` says so. That's given the points kept
// so far, and the positions of those on either side.
fn without_wild(
  all: [Point],
  threshold: F64,
  are_wild: fn([Point], Size, Size) -> Bool,
) -> List<Point> {
  proved require are_in_order(all)
  claim are_kept_from(result, all)

  var kept = List<Point>(), at = 0
  while at < all.size {
    kept.push(all[at])
    at += 1
    width = [2, 1].first_where(n => {
      at + n < all.size
        and stand_out(all, at - 1, at + n, threshold)
        and are_wild(kept, at - 1, at + n)
    })

    at += width else 0
  }

  kept
}

// Snow on an antenna or a bad solution throws a reading or two far off, and then the station is
// back on its trend. The plainest go first, since a good reading beside them can look wild too.
fn without_spikes(all: [Point], threshold: F64) -> List<Point> {
  proved require are_in_order(all)
  claim are_kept_from(result, all)

  noise = threshold / significant
  rest = without_wild(all, threshold, (_, from, to) => is_back_on_line(all, from, to, noise))
  without_wild(rest, threshold, (kept, from, to) => is_spike(rest, kept, from, to, threshold))
}

// The move at the end is far larger than the next, or is a drop against the next one's rise.
fn is_loose(end: Point, next: Point, beyond: Point, threshold: F64) -> Bool {
  is_large = (end.height - next.height).abs() > threshold + (next.height - beyond.height).abs()
  is_contrary = rate_between(end, next) < -threshold and rate_between(next, beyond) > threshold
  end.run == beyond.run and (is_large or is_contrary)
}

// A wild reading at the end of a run has only one side to be judged from. It may be a swap that was
// logged a day off, so it's dropped. But a run's last reading may be the start of a sinking, so
// it's kept unless it's on one of the days just `before_swaps`.
fn without_loose_ends(all: [Point], before_swaps: [Day], threshold: F64) -> List<Point> {
  proved require are_in_order(all)
  claim are_kept_from(result, all)

  var kept = List<Point>()
  for at, point in all {
    is_first = at == 0 or all[at - 1].run != point.run
    is_last = at + 1 < all.size and all[at + 1].run != point.run
    if is_first and at + 2 < all.size and is_loose(point, all[at + 1], all[at + 2], threshold) {
      continue
    }

    may_be_swap = is_last and before_swaps.has(point.day)
    if may_be_swap and at >= 2 and is_loose(point, all[at - 1], all[at - 2], threshold) { continue }
    kept.push(point)
  }

  kept
}
