// What the catalog makes of gaps in the readings. What they do to a peak is in peaks.tests, and
// the `~` is in movements.tests.
import ../network { Station }
import ./helpers/answers { catalog_of, falls_in, outline, sinks_at }
import ./helpers/ground { ground, station, with_gap, with_noise }
import ./helpers/networks { distant, joined_in_outage, middle, near, with_outages }
import ./helpers/ranges {
  CycleDay, FallSize, FewDays, GapDays, Outage, OutageDays, Seed, SteepFall, StillDays,
}

type SwellingRate = Int where 2 <= it <= 8

// --- A change in a gap gets a range ---

test "a sinking in a gap gets a range, whether or not distant stations watch" {
  var stations: List<Station> = [with_gap(near(), 58, 65), with_gap(middle(), 58, 65)]
  if each(false, true) { stations += [distant(), distant()] }
  expect outline(stations)
    == "pause 0 to 30, swelling 31 to 57..65, sinking 58..66 to 58..66, swelling 59..67 to 100"
}

test "a swelling that begins in a gap gets a range" {
  // MIDDLE is back on day 37, but has risen too little by then to be a witness.
  expect outline([with_gap(near(), 25, 36), with_gap(middle(), 25, 36)])
    .starts_with("pause 0 to 24..37, swelling 25..38 to 60")
}

test "days that one station saw alone make the ends ranges" {
  late = with_gap(with_gap(middle(), 0, 9), 91, 100)
  expect outline([near(), late])
    == "pause 0..11 to 30, swelling 31 to 60, sinking 61 to 62, swelling 63 to 90..100"
}

test "a change isn't dated by a trend that's filled in across an outage" {
  expect outline(joined_in_outage(10.0))
    == "pause 0 to 30..40, swelling 31..41 to 45, pause 46 to 75"
  expect outline(joined_in_outage(-10.0))
    == "pause 0 to 30..40, sinking 31..41 to 45, pause 46 to 75"
}

test "wherever a gap falls, each change is within its range" (
  first: CycleDay,
  days: GapDays,
  has_distant_stations: Bool,
) {
  heights = ground([(30, 0.0), (30, 4.0), (2, -100.0), (30, 4.0), (40, 0.0)])
  var stations =
    [1.0, 0.6].map(share => with_gap(station("S", heights, share), first, first + days - 1))
  if has_distant_stations { stations += List.filled(2, station("DISTANT", heights, 0.0)) }
  found = catalog_of(stations)
  expect found.map(episode => episode.motion) == [:pause, :swelling, :sinking, :swelling, :pause]
  for i, day in [31, 61, 63, 93] {
    expect found[i + 1].start.earliest <= day <= found[i + 1].start.latest
  }
}

test "wherever two outages fall, the catalog is true to the ground" (outages: [Outage; 2]) {
  found = catalog_of(with_outages(outages))
  expect found.map(episode => episode.motion) == [:pause, :swelling, :sinking, :swelling, :pause]
  for i, day in [31, 61, 63, 123] {
    expect found[i].end.earliest <= day - 1 <= found[i].end.latest
    expect found[i + 1].start.earliest <= day <= found[i + 1].start.latest
  }

  for i, sign in [1.0, -1.0, 1.0] {
    expect found[i + 1].supporters.map(each => Int(each.station)) == [0, 1]
    expect found[i + 1].supporters.all(each => sign * each.movement > 0.0)
  }

  // The stations may be unable to tell, but only if an outage touches the sinking.
  is_seen = outages.all(outage => outage.first > 63 or outage.first + outage.days < 60)
  expect (found[2].recovery == :unknown and not is_seen)
    or (found[2].recovery is some(:regained(range)) and range.earliest <= 112 <= range.latest)
}

test "a gentle change in an outage keeps its range in noise" {
  seed = each(0..20)
  heights = ground([(100, 0.0), (100, 1.5), (100, 0.0)])
  stations = List.filled_by(3, i => {
    with_noise(with_gap(with_gap(station("S", heights), 100, 105), 196, 201), 4.0, seed * 10 + i)
  })

  [_, swelling, pause] = catalog_of(stations) else panic("expected three episodes")
  expect swelling.start.earliest <= 101 <= swelling.start.latest
  expect pause.start.earliest <= 201 <= pause.start.latest
}

// --- Whether a gap hides a sinking ---

test "a sinking in an outage is found on the day that the stations come back" {
  heights = ground([(60, 4.0), (1, -300.0), (20, 4.0)])
  expect outline([1.0, 0.6].map(share => with_gap(station("S", heights, share), 41, 80)))
    == "swelling 0 to 40..80, sinking 41..81 to 41..81"
}

type LongOutage = Int where 3 <= it <= 60

// Both stations are down from day 61, and are then read for the last few days of the record.
fn back_at_the_end(heights: [F64], down: Int, seed: Int?) -> List<Station> {
  List.filled_by(2, i => {
    plain = with_gap(station("S", heights, [1.0, 0.6][i]), 61, 60 + down)
    if seed is some(first) { with_noise(plain, 2.0, first + i) } else { plain }
  })
}

test "ground that's lower after an outage sank in it, however few readings follow" (
  rate: SwellingRate,
  down: LongOutage,
  lower: FallSize,
  days_after: FewDays,
  seed: Seed?,
) {
  fall = F64(lower + rate * down)
  heights = ground([(60 + down, F64(rate)), (1, -fall), (days_after, 0.0)])
  found = catalog_of(back_at_the_end(heights, down, seed))
  at = found.find_where(episode => episode.motion == :swelling) else panic("it swelled")
  expect found[at].supporters.all(each => each.movement > 0.0) and (seed is not none or at == 0)

  // In noise, five readings around the gap may lie on a line that's only slow subsidence.
  if seed is none or 0.6 * F64(lower) > 5.0 * F64(down + 5) {
    sinking = found[at..].first_where(episode => episode.motion == :sinking) else panic("it sank")
    expect sinking.supporters.all(each => each.movement < 0.0)
  }
}

type PauseRate = Int where -4 <= it <= 0

test "slow subsidence through an outage is no sinking, however few readings follow" (
  rate: PauseRate,
  down: LongOutage,
  days_after: FewDays,
) {
  heights = ground([(61 + down + days_after, F64(rate))])
  expect catalog_of(back_at_the_end(heights, down, none)).map(episode => episode.motion) == [:pause]
}

test "a gap hides a sinking only if its whole fall in one day would be fast enough" (
  fall: SteepFall,
  rate: SteepFall,
  days_after: StillDays,
) {
  heights = ground([(70, 0.0), (1, F64(-fall)), (days_after, 0.0)])
  stations = List.filled(2, with_gap(station("S", heights), 41, 70))
  expect sinks_at(stations, F64(rate) + 0.5) == (fall > rate)
}

test "stations that watched a slow subsidence don't overrule a sinking in others' gaps" {
  watching = station("S", ground([(30, 0.0), (30, -2.0), (30, 0.0)]))
  down = with_gap(watching, 26, 65)
  expect falls_in([watching, watching, down, down]) == [[-60.0, -60.0]]
}

// --- What stations see around their gaps ---

test "stations that are never read on the same day still agree" {
  var even = near(), odd = middle()
  even.readings.retain(reading => reading.day % 2 == 0)
  odd.readings.retain(reading => reading.day % 2 == 1)
  expect catalog_of([even, odd]).map(episode => episode.motion)
    == [:pause, :swelling, :sinking, :swelling]
}

test "a fall that two stations read is a sinking, whatever outages are beside it" (
  fall: FallSize,
  rate: SwellingRate,
  swells_before: Bool,
  days_read: [FewDays; 2],
  down: [OutageDays; 2],
) {
  heights =
    ground([(80, if swells_before { F64(rate) } else { 0.0 }), (1, F64(-fall)), (99, F64(rate))])
  stations = [1.0, 0.6].map(share => {
    before = with_gap(station("S", heights, share), 80 - days_read[0] - down[0], 79 - days_read[0])
    with_gap(before, 82 + days_read[1], 81 + days_read[1] + down[1])
  })

  sinkings = catalog_of(stations).filter(episode => episode.motion == :sinking)
  expect sinkings.size == 1 and sinkings[0].start.earliest <= 81 <= sinkings[0].last_day
}

test "one station's pause isn't confirmed by another's outage" {
  heights = ground([(30, 4.0), (100, 0.0), (30, 4.0)])
  expect outline([station("A", heights), with_gap(station("B", heights), 26, 135)])
    == "swelling 0 to 160"
}
