// Says what one station's ground did from each reading to the next.
import parallel
import ./fit { Stretch }
import ./network { Day, Station }
import ./series { Point, Series }
import ./swaps { Move }

pub type Motion = swelling | pause | sinking

// Rates are in millimeters a day.
pub data Thresholds {
  swelling_rate: F64 = 0.5,  // faster than the seasons and the melting glaciers lift Iceland
  sinking_rate: F64 = 5.0,
  movement: F64 = 20.0,  // the least total, in millimeters, for a swelling or a sinking
}

// The fitted movement on the days after `from`, up to and including `to`.
pub data Leg {
  from: Day,
  to: Day,
  rise: F64?,              // in millimeters, or none if a swap made it unknowable
  motion: Motion? = none,  // none if the readings don't say
  has_swap: Bool = false,
  is_hidden: Bool = false,  // it happened somewhere in a gap, and not throughout
}

// All that the fit says of one station.
pub data Track {
  legs: List<Leg>,
  rate: F64?,  // the slope of its newest stretch, or none if that has too few readings for a trend
}

// A trend is carried across a swap or a gap if the readings on either side are at most this many
// days apart.
pub const carried_days = 7

// A gap of at least this many days is an outage, and not just a missed reading or two.
const outage_days = 3

// Fewer readings than this don't make a trend, unless they rise too fast for noise to explain.
const trend_readings = 5

// A fitted movement that just meets a threshold may fall short by this much, in millimeters.
const rounding = 1e-6

fn is_sudden(daily_rise: F64, thresholds: Thresholds) -> Bool {
  -daily_rise >= thresholds.sinking_rate - rounding
}

fn motion_of(stretch: Stretch, thresholds: Thresholds) -> Motion? {
  if is_sudden(stretch.rate, thresholds) { return :sinking }
  if stretch.to - stretch.from < trend_readings {
    is_plain = stretch.rate - series.significant * stretch.rate_error >= thresholds.swelling_rate
    return if is_plain { :swelling } else { none }
  }

  if stretch.rate >= thresholds.swelling_rate { return :swelling }

  // A short or noisy stretch may look level while the ground swells.
  if stretch.rate_error <= thresholds.swelling_rate { :pause } else { none }
}

// Returns the leg that leads to the point `at`, whose stretch also holds the point before.
fn leg_within(series: Series, at: Size, stretch: Stretch, thresholds: Thresholds) -> Leg {
  from = series.points[at - 1]
  to = series.points[at]
  motion = motion_of(stretch, thresholds)
  rise = stretch.rate * F64(to.day - from.day)
  if from.run == to.run { return Leg { from: from.day, to: to.day, rise, motion } }

  // Nothing is known across a swap, but a steady trend is likely to have gone on.
  is_bridged = motion is some(:swelling | :pause) and to.day - from.day <= carried_days
  Leg { from: from.day, to: to.day, rise: if is_bridged { rise } else { none }, has_swap: true }
}

// Says whether a step is lower than slow subsidence and noise explain, and would be sudden if it
// all came in one day.
fn is_fall(rise: F64, slow_fall: F64, series: Series, thresholds: Thresholds) -> Bool {
  rise - slow_fall <= -series.least_step() and is_sudden(rise, thresholds)
}

// Returns the leg from the last point of one stretch to the first of the next.
fn leg_between(series: Series, left: Stretch, right: Stretch, thresholds: Thresholds) -> Leg {
  from = series.points[left.to - 1]
  to = series.points[right.from]
  if from.run != to.run {
    return Leg { from: from.day, to: to.day, rise: none, has_swap: true }
  }

  joint = Joint {
    before: Slope.of(left, thresholds),
    after: Slope.of(right, thresholds),
    days: F64(to.day - from.day),
    rise: right.first_height - left.last_height,
    read_rise: to.height - from.height,
    is_step: fit.is_step(series, left, right),
  }

  motion = joint.own_motion(series, thresholds) else joint.motion_beside()
  Leg { from: from.day, to: to.day, rise: joint.rise, motion }
}

// The way from one stretch to the next, with no swap in it.
data Joint {
  before: Slope,
  after: Slope,
  days: F64,
  rise: F64,       // from the end of one line to the start of the next
  read_rise: F64,  // from the one reading to the other
  is_step: Bool,   // the readings bear the lines' rise out
}

// What the stretch on one side of a joint does.
data Slope { rate: F64, motion: Motion? }

fn Slope.of(stretch: Stretch, thresholds: Thresholds) -> Slope {
  Slope { rate: stretch.rate, motion: motion_of(stretch, thresholds) }
}

fn Slope.rate_if(self, wanted: Motion) -> F64 {
  if @motion == wanted { @rate } else { 0.0 }
}

// Returns what the ground did in the joint, if the stretches beside it don't explain its rise.
fn Joint.own_motion(self, series: Series, thresholds: Thresholds) -> Motion? {
  least = least_movement(series, thresholds)
  if @falls(series, thresholds) { return :sinking }
  if @stalls(least) { return :pause }
  if @steps_up(least, thresholds) { :swelling } else { none }
}

// The lines may show a fall, and so may clean readings a day apart. Those are asked too, since a
// line through an uneven fall may understate one of its days.
fn Joint.falls(self, series: Series, thresholds: Thresholds) -> Bool {
  slow_fall = min(@lesser_rate(:pause), 0.0) * @days
  do_lines_fall = @is_step and is_fall(@rise, slow_fall, series, thresholds)
  do_readings_fall = series.is_clean() and @days == 1.0 and is_sudden(@read_rise, thresholds)
  do_lines_fall or (do_readings_fall and @rise < 0.0)
}

// Says whether a swelling fell short by `least` in a gap that it can't be carried across. It may
// have sunk there too, but nothing shows that.
fn Joint.stalls(self, least: F64) -> Bool {
  steady_rise = @lesser_rate(:swelling) * @days
  @days > F64(carried_days) and steady_rise > 0.0 and steady_rise - @rise >= least
}

fn Joint.steps_up(self, least: F64, thresholds: Thresholds) -> Bool {
  @is_step and @rise >= max(least, thresholds.swelling_rate * @days)
}

// Returns the lesser of the two sides' rates. A side that lacks this motion counts as level.
fn Joint.lesser_rate(self, motion: Motion) -> F64 {
  min(@before.rate_if(motion), @after.rate_if(motion))
}

// Returns the motion that goes on through the joint. A trend does if both sides have it. Otherwise
// a gap says nothing, and a single day goes with the side whose rate is nearer to its rise.
fn Joint.motion_beside(self) -> Motion? {
  if @before.motion == @after.motion and @before.motion != :sinking { return @before.motion }
  if @days > 1.0 { return none }
  is_like_before = (@rise - @before.rate).abs() <= (@rise - @after.rate).abs()
  if is_like_before { @before.motion } else { @after.motion }
}

fn legs_along(series: Series, stretches: [Stretch], thresholds: Thresholds) -> List<Leg> {
  proved require fit.divides(stretches, series.points.size)
  claim joins(result, series.points) and are_motions_justified(result)

  var all = List<Leg>()
  for i, stretch in stretches {
    invariant all.size == if i == 0 { 0 } else { stretches[i - 1].to - 1 }

    if i > 0 {
      all.push(leg_between(series, stretches[i - 1], stretch, thresholds))
    }

    for at in stretch.from + 1..stretch.to {
      invariant all.size == at - 1

      all.push(leg_within(series, at, stretch, thresholds))
    }
  }

  all
}

fn least_movement(series: Series, thresholds: Thresholds) -> F64 {
  max(thresholds.movement - rounding, series.resolution() - rounding)
}

// The legs have the same days and rises.
spec fn are_alike(all: [Leg], before: [Leg]) -> Bool {
  all.size == before.size and every i, leg in all {
    leg.from == before[i].from
      and leg.to == before[i].to
      and identical(leg.rise, before[i].rise)
      and leg.has_swap == before[i].has_swap
  }
}

spec fn only_forgets(all: [Leg], before: [Leg]) -> Bool {
  are_alike(all, before)
    and every i, leg in all { leg.motion is none or leg.motion == before[i].motion }
}

fn is_trend(stretch: Stretch, thresholds: Thresholds) -> Bool {
  motion_of(stretch, thresholds) is some(:swelling | :pause)
}

// Returns how fast the station subsided in the nearest trend before or after the stretch `at`. It's
// 0 if it did in neither, and none if the station has no trend at all.
fn subsidence_beside(stretches: [Stretch], at: Size, thresholds: Thresholds) -> F64? {
  before = stretches[..at].last_where(stretch => is_trend(stretch, thresholds))?.rate
  after = stretches[at + 1..].first_where(stretch => is_trend(stretch, thresholds))?.rate
  if before is none and after is none { return none }
  min(min(before else 0.0, after else 0.0), 0.0)
}

// A line fits a few readings around a gap, so the fit may make one slow stretch of a gap that hides
// a fall. This looks again at each outage in a stretch that's too short for a trend.
fn find_falls_in_gaps(
  edit all: [Leg],
  stretches: [Stretch],
  series: Series,
  thresholds: Thresholds,
) {
  claim are_alike(all, old all) and if are_motions_justified(old all) { are_motions_justified(all) }

  for i, stretch in stretches {
    if stretch.to - stretch.from >= trend_readings { continue }
    for at in stretch.from..stretch.to - 1 {
      if not all[at].is_outage() { continue }
      subsidence = subsidence_beside(stretches, i, thresholds)
      find_fall_in_gap(edit all, at, series, subsidence, thresholds)
    }
  }
}

// The station sank if it's lower than `subsidence` explains, or lower at all beside a fall.
fn find_fall_in_gap(
  edit all: [Leg],
  at: Size,
  series: Series,
  subsidence: F64?,
  thresholds: Thresholds,
) {
  claim are_alike(all, old all) and if are_motions_justified(old all) { are_motions_justified(all) }

  leg = all[at]
  beside = all[max(at - 1, 0)..min(at + 2, all.size)]
  rise = leg.rise else return
  is_lower = if beside.any(each => each.motion == :sinking) {
    rise <= -series.least_step()
  } else {
    subsidence is some(rate) and is_fall(rise, rate * F64(leg.to - leg.from), series, thresholds)
  }

  if is_lower and not leg.has_swap { all[at].motion = :sinking }
}

// The legs add up to at least `least` in the direction of this motion, and none has another.
spec fn is_spell(all: [Leg], motion: Motion, least: F64) -> Bool {
  total = all.filter_map(leg => leg.rise).sum()
  (every leg in all { leg.motion is none or leg.motion == motion })
    and if motion == :swelling { total >= least } else { -total >= least }
}

spec fn is_in_spell(all: [Leg], at: Int, motion: Motion, least: F64) -> Bool {
  any from in 0..=at {
    any to in at + 1..=all.size { is_spell(all[from..to], motion, least) }
  }
}

// Each of these legs that swells or sinks is part of such a spell in `all`.
spec fn are_in_spells(marked: [Leg], all: [Leg], least: F64) -> Bool {
  every at, leg in marked {
    if leg.motion is some(motion) and motion != :pause { is_in_spell(all, at, motion, least) }
  }
}

// Wherever the station is said to swell or sink, its fitted height went that way by `least` in all.
pub spec fn do_spells_add_up(all: [Leg], least: F64) -> Bool { are_in_spells(all, all, least) }

// A swelling goes on across a swap that its trend is carried over.
fn Leg.continues(self, motion: Motion?) -> Bool {
  @motion == motion or (motion == :swelling and @motion is none and @has_swap and @rise is not none)
}

// A spell of swelling or sinking counts only if it adds up to `least`.
fn forget_small_spells(edit all: [Leg], least: F64) {
  claim only_forgets(all, old all) and are_in_spells(all, old all, least)

  var start = 0
  while start < all.size {
    invariant only_forgets(all, old all) and are_in_spells(all[..start], old all, least)
    invariant identical(all[start..], (old all)[start..])

    motion = all[start].motion
    end = start + (all[start..].find_where(leg => not leg.continues(motion)) else all.size - start)
    total = all[start..end].filter_map(leg => leg.rise).sum()
    is_enough = if motion == :swelling { total >= least } else { -total >= least }
    prove identical(all[start..end], (old all)[start..end])
    prove if is_enough and motion is some(kept) { is_spell((old all)[start..end], kept, least) }
    if motion is some(:swelling | :sinking) and not is_enough {
      for edit leg in all[start..end] { leg.motion = none }
    }

    start = end
  }
}

pub fn Leg.is_outage(self) -> Bool { @to - @from > outage_days }

// The day of a gentle bend, between a swelling and a pause, is only an estimate.
fn doubt_bends(edit all: [Leg], stretches: [Stretch], series: Series, thresholds: Thresholds) {
  claim only_forgets(all, old all)

  for i in 1..stretches.size {
    motions = (motion_of(stretches[i - 1], thresholds), motion_of(stretches[i], thresholds))
    if motions is (some(:swelling), some(:pause)) | (some(:pause), some(:swelling)) {
      doubt_bend(edit all, stretches[i - 1], stretches[i], series)
    }
  }
}

// If an outage is so near that the ground may have bent in it, the legs from the bend to the outage
// say nothing, and the date becomes a range.
fn doubt_bend(edit all: [Leg], left: Stretch, right: Stretch, series: Series) {
  claim only_forgets(all, old all)

  bend = right.from - 1
  if all[bend].is_outage() or all[bend].motion == :sinking { return }

  // For this many days, the two lines are too close to be told apart.
  doubt = series.least_step() / (left.rate - right.rate).abs()
  day = all[bend].to
  for at in left.from..right.to - 1 {
    distance = if at < bend { day - all[at].to } else { all[at].from - day }
    if not all[at].is_outage() or F64(distance) > doubt + 1.0 { continue }
    for edit leg in all[min(at + 1, bend)..max(at, bend + 1)] { leg.motion = none }
  }
}

// A gap is filled in only if the ground did the same thing before it, across it and after it.
fn is_hidden_at(all: [Leg], at: Size) -> Bool {
  is_steady = 0 < at < all.size - 1 and all[at - 1].motion == all[at].motion == all[at + 1].motion
  all[at].to - all[at].from > 1 and not is_steady
}

fn is_seen_falling(all: [Leg], at: Int) -> Bool {
  leg = all.get(at) else return false
  leg.motion == :sinking and leg.rise is some(rise) and rise < 0.0 and not is_hidden_at(all, at)
}

// A day that doesn't go down may be part of a fall that's seen beside it. It's no part of a fall in
// a gap, which may have been long before or after.
fn forget_stray_days(edit all: [Leg]) {
  claim only_forgets(all, old all)

  for at in 0..all.size {
    if all[at].motion == :sinking
        and all[at].rise is some(rise)
        and rise >= 0.0
        and not is_seen_falling(all, at - 1)
        and not is_seen_falling(all, at + 1) {
      all[at].motion = none
    }
  }
}

fn mark_hidden(edit all: [Leg]) {
  claim only_forgets(all, old all) and are_gaps_hidden(all)

  for at in 0..all.size { all[at].is_hidden = is_hidden_at(all, at) }
}

// Each leg begins on the day that the one before it ends.
pub spec fn are_end_to_end(all: [Leg]) -> Bool {
  every j, leg in all {
    leg.from < leg.to
      and (j == 0 or all[j - 1].to == leg.from)
      and every i in 0..j { all[i].to <= leg.from }
  }
}

// A leg says nothing of the ground's motion if a swap is in it, or if its rise is unknown.
pub spec fn are_motions_justified(all: [Leg]) -> Bool {
  every leg in all {
    leg.motion is none or (leg.rise is not none and not leg.has_swap)
  }
}

// There's a leg from each of these points to the next.
spec fn joins(all: [Leg], points: [Point]) -> Bool {
  all.size == max(points.size - 1, 0)
    and every i, leg in all { leg.from == points[i].day and leg.to == points[i + 1].day }
}

// What a gap holds is hidden, unless the station did the same before it and after it.
pub spec fn are_gaps_hidden(all: [Leg]) -> Bool {
  every i, leg in all {
    leg.is_hidden
      == (leg.to - leg.from > 1
        and (i == 0
          or i == all.size - 1
          or all[i - 1].motion != leg.motion
          or all[i + 1].motion != leg.motion))
  }
}

// Fits each station by itself, on all cores.
pub fn tracks(stations: [Station], thresholds: Thresholds) -> List<Track> {
  claim result.size == stations.size
  claim every i, station in stations {
    if track(station, thresholds) returns own { identical(result[i], own) }
  }

  claim every own in result { do_spells_add_up(own.legs, thresholds.movement - 1e-6) }

  parallel.map(stations, station => track(station, thresholds))
}

// No swap's jump changes any station's fit.
pub proof fn tracks_ignore_swaps(plain: [Station], jumped: [Station], thresholds: Thresholds) {
  require plain.size == jumped.size
  require every i, station in plain { swaps.differ_only_by_jumps(station, jumped[i]) }
  claim if tracks(plain, thresholds) returns a and tracks(jumped, thresholds) returns b {
    identical(a, b)
  }

  prove every i, station in plain {
    if track(station, thresholds) returns a and track(jumped[i], thresholds) returns b {
      identical(a, b)
    }
  } by {
    // The fit sees a station only through its moves.
    swaps.jumps_are_ignored(station, jumped[i])
  }
}

pub fn legs_of(take all: List<Track>) -> List<List<Leg>> {
  claim identical(result, (old all).map(each => each.legs))

  // A long record has many legs, so they're moved and not copied.
  var legs = List<List<Leg>>()
  for each in take all { legs.push(each.legs) }
  legs
}

pub fn track(station: Station, thresholds: Thresholds) -> Track {
  claim are_motions_justified(result.legs)
  claim do_spells_add_up(result.legs, thresholds.movement - 1e-6)

  // A movement is only ever dated by the station's own readings.
  claim are_end_to_end(result.legs) and are_gaps_hidden(result.legs)
  claim every leg in result.legs {
    station.has_reading(leg.from) and station.has_reading(leg.to)
  }

  fitted_track(swaps.moves(station.readings, station.swaps), thresholds)
}

fn fitted_track(moves: [Move], thresholds: Thresholds) -> Track {
  proved require swaps.are_end_to_end(moves)
  claim are_motions_justified(result.legs)
    and do_spells_add_up(result.legs, thresholds.movement - 1e-6)
  claim are_end_to_end(result.legs) and are_gaps_hidden(result.legs)
  claim every leg in result.legs {
    swaps.is_an_end(moves, leg.from) and swaps.is_an_end(moves, leg.to)
  }

  series = Series(moves)
  stretches = fit.stretches(series)
  var all = legs_along(series, stretches, thresholds)

  // This is the only pass that gives a leg a motion, so it goes before all that judge them.
  find_falls_in_gaps(edit all, stretches, series, thresholds)
  spec fitted = all

  // A spell has to be added up whole, before the next two passes take legs out of it.
  forget_small_spells(edit all, least_movement(series, thresholds))
  doubt_bends(edit all, stretches, series, thresholds)

  // A stray day is judged by the falls that are left beside it.
  forget_stray_days(edit all)

  // Whether a gap is hidden depends on the motions around it, so they have to be final.
  mark_hidden(edit all)
  proof spells_are_kept(all, fitted, least_movement(series, thresholds), thresholds.movement - 1e-6)
  Track { legs: all, rate: newest_rate(stretches) }
}

fn newest_rate(stretches: [Stretch]) -> F64? {
  newest = try stretches.last()
  if newest.to - newest.from >= trend_readings { newest.rate } else { none }
}

// Forgetting a leg's motion leaves its rise, so each spell still adds up.
proof fn spells_are_kept(all: [Leg], before: [Leg], least: F64, less: F64) {
  require only_forgets(all, before), are_in_spells(all, before, least)
  require every total: F64 {
    if total >= least { total >= less }
  }

  claim do_spells_add_up(all, less)

  prove every from in 0..=all.size {
    every to in from..=all.size {
      identical(
        all[from..to].filter_map(leg => leg.rise),
        before[from..to].filter_map(leg => leg.rise),
      )
    }
  }
}
