// Prepares one station's heights for fitting: how noisy they are, and which of them are blunders.
import sorted
import ./network { Day }
import ./swaps { Move }

// A run is the readings between two swaps. Heights are in millimeters above the run's first, so
// only those in the same run can be compared.
pub data Point { day: Day, height: F64, run: Int }

// `noise` is the standard deviation of one reading, in millimeters.
pub data Series { points: List<Point>, noise: F64 }

// No daily height is better than this. Without a floor, rounding in smooth data would be fitted.
const least_noise = 1.0

// A difference of this many times the noise isn't chance.
pub const significant = 5.0

pub spec fn are_in_order(all: [Point]) -> Bool {
  every j in 0..all.size {
    every i in 0..j { all[i].day < all[j].day }
  }
}

// The points are in order, and each is on the day of one of `all`.
spec fn are_kept_from(kept: [Point], all: [Point]) -> Bool {
  are_in_order(kept) and every point in kept {
    any original in all { original.day == point.day }
  }
}

pub fn Series.new(moves: [Move]) -> Series {
  proved require swaps.are_end_to_end(moves)
  claim are_in_order(result.points)
  claim every point in result.points { swaps.is_an_end(moves, point.day) }

  all = points(moves)
  noise = noise_of(all)
  threshold = significant * noise
  before_swaps = moves.filter(move => move.is_swapped_soon).map(move => move.from)
  Series {
    points: without_loose_ends(without_spikes(all, threshold), before_swaps, threshold),
    noise,
  }
}

// Returns the smallest difference in height that can't be noise.
pub fn Series.resolution(self) -> F64 { significant * @noise }

fn points(moves: [Move]) -> List<Point> {
  proved require swaps.are_end_to_end(moves)
  claim are_in_order(result) and every point in result { swaps.is_an_end(moves, point.day) }

  first = moves.first() else return []
  var all: List<Point> = [Point { day: first.from, height: 0.0, run: 0 }]
  var micrometers = 0, run = 0
  for at, move in moves {
    invariant all.size == at + 1
      and all[at].day == if at == 0 { first.from } else { moves[at - 1].to }

    if move.rise is some(rise) {
      micrometers += rise
    } else {
      micrometers = 0
      run += 1
    }

    all.push(Point { day: move.to, height: F64(micrometers) / 1000.0, run })
  }

  all
}

// Steady movement cancels in a second difference, and the median ignores the few sudden changes.
fn noise_of(all: [Point]) -> F64 {
  var bends = List<F64>()
  for i in 2..all.size {
    if all[i - 2].run != all[i].run { continue }
    bends.push((all[i].height - 2.0 * all[i - 1].height + all[i - 2].height).abs())
  }

  medians = sorted.quantiles(bends, [0.5]) else return least_noise

  // A normal variable's median size is 0.6745 deviations, and a bend has 6 times the variance.
  max(medians[0] / 0.6745 / 6.0.sqrt(), least_noise)
}

// Returns how far the station rose in this many days up to the point `at`, since its last swap.
fn rise_before(all: [Point], at: Size, days: Int) -> F64 {
  last = all[at]
  beyond = all[..at].find_last_where(point => point.run != last.run or last.day - point.day > days)
  last.height - all[(beyond else -1) + 1].height
}

// Returns how far the station rose in this many days from the point `at`, until its next swap.
fn rise_after(all: [Point], at: Size, days: Int) -> F64 {
  first = all[at]
  beyond = all[at..].find_where(point => point.run != first.run or point.day - first.day > days)
  all[at + (beyond else all.size - at) - 1].height - first.height
}

// Returns how far the ground may have risen in the gaps among these points, had it moved twice as
// far as it did before the point `before` or after the point `after`. Swelling may well be faster
// after a sinking than it was before.
fn rise_in_gaps(all: [Point], among: [Point], before: Size, after: Size) -> F64 {
  days = among[among.size - 1].day - among[0].day
  if days < among.size { return 0.0 }
  2.0 * max(max(rise_before(all, before, days), rise_after(all, after, days)), 0.0)
}

// Snow on an antenna or a bad solution throws a reading or two far off, and then the station is
// back where it was. After a real step it stays away, unless a gap hides the swelling that led up
// to the peak or back from the trough. This judges the points between `before` and `after`.
fn is_spike(all: [Point], before: Size, after: Size, threshold: F64) -> Bool {
  (from, to) = (all[before].height, all[after].height)
  margin = max(threshold, (to - from).abs())
  above = max(to, from + rise_in_gaps(all, all[before..after], before, after)) + margin
  below = min(from, to - rise_in_gaps(all, all[before + 1..=after], before, after)) - margin
  all[before].run == all[after].run
    and all[before + 1..after].all(point => point.height > above or point.height < below)
}

fn without_spikes(all: [Point], threshold: F64) -> List<Point> {
  proved require are_in_order(all)
  claim are_kept_from(result, all)

  var kept = List<Point>(), at = 0
  while at < all.size {
    kept.push(all[at])
    at += 1
    width = [2, 1].first_where(n => at + n < all.size and is_spike(all, at - 1, at + n, threshold))
    at += width else 0
  }

  kept
}

fn is_loose(end: Point, next: Point, beyond: Point, threshold: F64) -> Bool {
  end.run == beyond.run
    and (end.height - next.height).abs() > threshold + (next.height - beyond.height).abs()
}

// A wild reading at the end of a run has only one side to be judged from. It may be a swap that was
// logged a day off, so it's dropped. But a run's last reading may be the start of a sinking, so
// it's kept unless it's on one of the days just `before_swaps`.
fn without_loose_ends(all: [Point], before_swaps: [Day], threshold: F64) -> List<Point> {
  proved require are_in_order(all)
  claim are_kept_from(result, all)

  var kept = List<Point>()
  for at, point in all {
    is_first = at == 0 or all[at - 1].run != point.run
    is_last = at + 1 < all.size and all[at + 1].run != point.run
    if is_first and at + 2 < all.size and is_loose(point, all[at + 1], all[at + 2], threshold) {
      continue
    }

    may_be_swap = is_last and before_swaps.has(point.day)
    if may_be_swap and at >= 2 and is_loose(point, all[at - 1], all[at - 2], threshold) { continue }
    kept.push(point)
  }

  kept
}
