// Fits straight stretches to one station's heights.
import ./series { Point, Series }

// A squared error under this, in square millimeters, is only rounding.
const negligible_error = 1e-4

// A ramp takes at most this many readings from either side of a step, and has at most this many
// missed days.
const ramp_reach = 5
const ramp_missed_days = 2

// Running sums for a least-squares line. Each run of points gets its own level, and all share one
// slope, so a line can cross a swap without knowing the size of its jump.
data Sums {
  run: Int = -1,
  run_count: F64 = 0.0,
  mean_day: F64 = 0.0,  // of the latest run, as is mean_height
  mean_height: F64 = 0.0,
  day_day: F64 = 0.0,  // products of the distances from each run's means
  day_height: F64 = 0.0,
  height_height: F64 = 0.0,
}

// This is Welford's update, which stays accurate over decades of readings.
fn Sums.add(edit self, point: Point) {
  day = F64(point.day)
  if point.run != @run {
    self = Sums { ..self, run: point.run, run_count: 1.0, mean_day: day, mean_height: point.height }
    return
  }

  day_offset = day - @mean_day
  height_offset = point.height - @mean_height
  @run_count += 1.0
  share = 1.0 / @run_count
  @mean_day += day_offset * share
  @mean_height += height_offset * share
  @day_day += day_offset * day_offset * (1.0 - share)
  @day_height += day_offset * height_offset * (1.0 - share)
  @height_height += height_offset * height_offset * (1.0 - share)
}

fn Sums.of(points: [Point]) -> Sums {
  var sums = Sums {}
  for point in points { sums.add(point) }
  sums
}

// With no two points in one run, every slope fits, and this chooses a level line.
fn Sums.slope(self) -> F64 {
  if @day_day > 0.0 { @day_height / @day_day } else { 0.0 }
}

fn Sums.squared_error(self) -> F64 { @height_height - @slope() * @day_height }

// A line through the points `from..to` of a series.
pub data Stretch {
  from: Size,
  to: Size,
  rate: F64,          // in millimeters a day
  rate_error: F64,    // the rate's standard error, which is infinite if it's unknown
  first_height: F64,  // of the line, on the day and in the run of its first point
  last_height: F64,
  squared_error: F64,
}

fn Stretch.fitted(series: Series, from: Size, to: Size) -> Stretch {
  points = series.points[from..to]
  sums = Sums.of(points)
  rate = sums.slope()
  Stretch {
    from,
    to,
    rate,
    rate_error: series.noise / sums.day_day.sqrt(),
    first_height: height_on(points[0], points, rate),
    last_height: height_on(points[points.size - 1], points, rate),
    squared_error: sums.squared_error(),
  }
}

// Returns the height, on the day of `point`, of the line with this rate through its run.
fn height_on(point: Point, points: [Point], rate: F64) -> F64 {
  run = Sums.of(points.filter(each => each.run == point.run))
  run.mean_height + rate * (F64(point.day) - run.mean_day)
}

// Returns how much squared error one more stretch has to save. It's Schwarz's criterion for a
// stretch's three numbers: its start, its level and its rate.
fn penalty(series: Series) -> F64 {
  3.0 * F64(max(series.points.size, 2)).ln() * series.noise * series.noise
}

// A place where the last stretch may begin, with the least cost of all that comes before it, and
// the cost with that stretch included.
data Candidate { from: Size, cost_before: F64, cost: F64 = 0.0, sums: Sums = Sums {} }

spec fn are_cuts(cuts: [Size], size: Int) -> Bool {
  cuts.size > 0
    and cuts[0] == 0
    and cuts[cuts.size - 1] == size
    and every i in 1..cuts.size { cuts[i - 1] < cuts[i] }
}

// Returns the cuts, from 0 to `points.size`, with the least squared error plus `penalty` for each
// stretch. This is PELT (Killick, Fearnhead and Eckley, 2012). Its time grows with the square of
// the longest stretch, and nearly all of the program's time is spent here.
fn best_cuts(points: [Point], penalty: F64) -> List<Size> {
  claim are_cuts(result, points.size)

  var candidates = List<Candidate>(), last_cut = List<Size>(), cost_before = 0.0
  for at, point in points {
    invariant every candidate in candidates { candidate.from < at }
    invariant last_cut.size == at and every i, cut in last_cut { cut <= i }

    candidates.push(Candidate { from: at, cost_before })
    var least = F64.infinity(), best: Size = 0, most = 0.0
    for edit candidate in candidates {
      candidate.sums.add(point)
      candidate.cost = candidate.cost_before + candidate.sums.squared_error()
      if candidate.cost > most { most = candidate.cost }
      if candidate.cost < least {
        least = candidate.cost
        best = candidate.from
      }
    }

    last_cut.push(best)
    cost_before = least + penalty

    // A candidate that's already worse than cutting here can never catch up.
    if most > cost_before {
      candidates.retain(candidate => candidate.cost <= cost_before)
    }
  }

  var cuts: List<Size> = [points.size], end: Size = points.size
  while end > 0 {
    invariant cuts.size > 0 and cuts[0] == points.size and cuts[cuts.size - 1] == end

    end = last_cut[end - 1]
    cuts.push(end)
  }

  cuts.reversed()
}

// Returns the day on which the two lines meet, or none if a swap hides their difference in level.
fn meeting_day(points: [Point], left: Stretch, right: Stretch) -> F64? {
  last = points[left.to - 1]
  first = points[right.from]
  if last.run != first.run or left.rate == right.rate { return none }
  right_height = right.first_height - right.rate * F64(first.day - last.day)
  F64(last.day) + (right_height - left.last_height) / (left.rate - right.rate)
}

// Where the ground only changes its rate, many cuts fit about equally well, and noise chooses among
// them. The day when the lines meet is a far better estimate, so use it unless it spoils the fit.
fn sharpened_cut(series: Series, from: Size, cut: Size, to: Size) -> Size {
  claim result == cut or from < result < to

  points = series.points[..]
  left = Stretch.fitted(series, from, cut)
  right = Stretch.fitted(series, cut, to)
  day = meeting_day(points, left, right) else return cut
  moved = points.partition_point(point => F64(point.day) <= day + 0.5)
  if not (from + 2 <= moved <= to - 2) { return cut }
  loss = split_error(points, from, moved, to) - split_error(points, from, cut, to)

  // Noise didn't choose a cut where clean readings drop, and an uneven fall's lines may meet
  // anywhere.
  drop = points[cut - 1].height - points[cut].height
  is_plain = series.is_clean() and drop > series.least_step()
  allowed = if is_plain { negligible_error } else { penalty(series) }
  if loss < allowed { moved } else { cut }
}

fn split_error(points: [Point], from: Size, cut: Size, to: Size) -> F64 {
  Sums.of(points[from..cut]).squared_error() + Sums.of(points[cut..to]).squared_error()
}

// Two lines may be a step apart where the ground only bent, so the readings have to show it too.
pub fn is_step(series: Series, left: Stretch, right: Stretch) -> Bool {
  rise = right.first_height - left.last_height
  (series.points[right.from].height - series.points[left.to - 1].height) * rise >= rise * rise / 2.0
}

// A fall that runs straight from the end of one line to the start of the next.
data Ramp { before: Stretch, fall: Stretch, after: Stretch }

fn Ramp.between(series: Series, before: Stretch, after: Stretch) -> Ramp {
  points = series.points[before.to..after.from]
  top = Point { ..series.points[before.to - 1], height: before.last_height }
  rate = (after.first_height - top.height) / F64(series.points[after.from].day - top.day)
  fall = Stretch {
    ..Stretch.fitted(series, before.to, after.from),
    rate,
    first_height: top.height + rate * F64(points[0].day - top.day),
    last_height: top.height + rate * F64(points[points.size - 1].day - top.day),
    squared_error: points.sum(point => point.height_over(top, rate).powi(2)),
  }

  Ramp { before, fall, after }
}

fn Ramp.squared_error(self) -> F64 {
  @before.squared_error + @fall.squared_error + @after.squared_error
}

fn is_lower(series: Series, left: Stretch, right: Stretch) -> Bool {
  left.last_height - right.first_height >= series.least_step()
}

// Returns how much squared error a ramp has to save, or none if there's no step down between these
// stretches. It adds only one number, its length, so it's cheap however long the record is. But a
// step that noisy readings show is left alone unless it's three deviations worse.
fn ramp_price(series: Series, left: Stretch, right: Stretch) -> F64? {
  if not is_lower(series, left, right) { return none }

  // A fall that has a stretch of its own needs no ramp.
  if min(left.rate, right.rate) <= -series.least_step() { return none }

  variances = if is_step(series, left, right) and not series.is_clean() { 9.0 } else { 2.0 }
  variances * series.noise * series.noise
}

// In noise, a fall of a few days may not save the penalty for a stretch of its own, least of all in
// a long record. It's then fitted as a step that no day's readings show. This returns the ramp that
// fits best in place of such a step, if any is worth its price.
fn best_ramp(series: Series, left: Stretch, right: Stretch) -> Ramp? {
  claim if result is some(ramp) { ramp.divides(left.from, right.to) }

  price = try ramp_price(series, left, right)

  // Each line keeps at least two readings.
  cut = right.from
  var afters = List<Stretch>()
  for start in cut..=min(cut + ramp_reach, right.to - 2) {
    invariant every after in afters { after.from < after.to and after.to == right.to }

    afters.push(Stretch.fitted(series, start, right.to))
  }

  var best: Ramp? = none
  var least = left.squared_error + right.squared_error - price
  for end in max(cut - ramp_reach, left.from + 2)..=cut {
    before = Stretch.fitted(series, left.from, end)
    for after in afters {
      if after.from <= end or not is_unbroken(series.points[end - 1..=after.from]) { continue }
      if not is_lower(series, before, after) { continue }
      ramp = Ramp.between(series, before, after)
      if ramp.squared_error() < least {
        least = ramp.squared_error()
        best = ramp
      }
    }
  }

  best
}

// Says whether these points have no swap or outage among them.
fn is_unbroken(points: [Point]) -> Bool {
  (first, last) = (points[0], points[points.size - 1])
  first.run == last.run and last.day - first.day < points.size + ramp_missed_days
}

spec fn Ramp.divides(self, from: Int, to: Int) -> Bool {
  @before.from == from
    and @before.to == @fall.from
    and @fall.to == @after.from
    and @after.to == to
    and from < @fall.from < @fall.to < to
}

// The stretches hold each of this many points once, in order.
pub spec fn divides(all: [Stretch], size: Int) -> Bool {
  size == (if all.size == 0 { 0 } else { all[all.size - 1].to }) and every i, stretch in all {
    stretch.from < stretch.to and stretch.from == if i == 0 { 0 } else { all[i - 1].to }
  }
}

pub fn stretches(series: Series) -> List<Stretch> {
  claim divides(result, series.points.size)

  var cuts = best_cuts(series.points, penalty(series))
  for i in 1..cuts.size - 1 {
    cuts[i] = sharpened_cut(series, cuts[i - 1], cuts[i], cuts[i + 1])
  }

  var all = List<Stretch>()
  for i in 1..cuts.size {
    invariant divides(all, cuts[i - 1])

    right = Stretch.fitted(series, cuts[i - 1], cuts[i])
    if all.last() is some(left) and best_ramp(series, left, right) is some(ramp) {
      all[all.size - 1] = ramp.before
      all.push(ramp.fall)
      all.push(ramp.after)
    } else {
      all.push(right)
    }
  }

  all
}
