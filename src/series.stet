// Prepares one station's heights for fitting: how noisy they are, and which of them to keep.
import sorted
import ./network { Day }
import ./swaps { Move }
import ./wild

// A run is the readings between two swaps. Heights are in millimeters above the run's first, so
// only those in the same run can be compared.
pub data Point { day: Day, height: F64, run: Int }

// `noise` is the standard deviation of one reading, in millimeters.
pub data Series { points: List<Point>, noise: F64 }

// No daily height is better than this. Without a floor, rounding in smooth data would be fitted.
const least_noise = 1.0

// A difference of this many times the noise isn't chance.
pub const significant = 5.0

pub spec fn are_in_order(all: [Point]) -> Bool {
  every j in 0..all.size {
    every i in 0..j { all[i].day < all[j].day }
  }
}

pub fn Series.new(moves: [Move]) -> Series {
  proved require swaps.are_end_to_end(moves)
  claim are_in_order(result.points)
  claim every point in result.points { swaps.is_an_end(moves, point.day) }

  all = points(moves)
  before_swaps = moves.filter(move => move.is_swapped_soon).map(move => move.from)
  wild.without_wild_readings(Series { points: all, noise: noise_of(all) }, before_swaps)
}

// Returns the smallest difference in height that can't be noise.
pub fn Series.resolution(self) -> F64 { significant * @noise }

// Returns the smallest step in the fit that counts. It's less than the resolution, since a line
// rests on several readings.
pub fn Series.least_step(self) -> F64 { @resolution() / 2.0 }

// Says whether the readings are as good as any can be.
pub fn Series.is_clean(self) -> Bool { @noise <= least_noise }

fn points(moves: [Move]) -> List<Point> {
  proved require swaps.are_end_to_end(moves)
  claim are_in_order(result) and every point in result { swaps.is_an_end(moves, point.day) }

  first = moves.first() else return []
  var all: List<Point> = [Point { day: first.from, height: 0.0, run: 0 }]
  var micrometers = 0, run = 0
  for at, move in moves {
    invariant all.size == at + 1
      and all[at].day == if at == 0 { first.from } else { moves[at - 1].to }

    if move.rise is some(rise) {
      micrometers += rise
    } else {
      micrometers = 0
      run += 1
    }

    all.push(Point { day: move.to, height: F64(micrometers) / 1000.0, run })
  }

  all
}

pub fn rate_between(a: Point, b: Point) -> F64 { (b.height - a.height) / F64(b.day - a.day) }

// Returns how far the point is above the line that goes through `base` at this rate.
pub fn Point.height_over(self, base: Point, rate: F64) -> F64 {
  @height - base.height - rate * F64(@day - base.day)
}

// Steady movement cancels in a bend, and the median ignores the few sudden changes.
fn noise_of(all: [Point]) -> F64 {
  var bends = List<F64>()
  for i in 2..all.size {
    if all[i - 2].run != all[i].run { continue }
    bends.push(bend(all[i - 2], all[i - 1], all[i]).abs())
  }

  medians = sorted.quantiles(bends, [0.5]) else return least_noise

  // A normal variable's median size is 0.6745 deviations.
  max(medians[0] / 0.6745, least_noise)
}

// Returns how far the middle point is above the line between the others, however many days apart
// they are. It's scaled to have the noise of one reading.
fn bend(first: Point, middle: Point, last: Point) -> F64 {
  share = F64(middle.day - first.day) / F64(last.day - first.day)
  variance = 1.0 + share.powi(2) + (1.0 - share).powi(2)
  middle.height_over(first, rate_between(first, last)) / variance.sqrt()
}
