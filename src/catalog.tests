import ./network { Reading }
import ./tests/helpers/answers { catalog_of, days_of, outline }
import ./tests/helpers/drawing { drawn }
import ./tests/helpers/ground { ground, station, with_gap }
import ./tests/helpers/networks { distant, middle, near, two_days, whole_cycle }
import ./tests/helpers/ranges { CycleDay, FewDays, OutageDays, SteadyRate }

test "a cycle has its dates, movements and stations" {
  stations = [distant(), middle(), near()]
  expect outline(stations) == whole_cycle
  supporters = catalog_of(stations).map(episode => {
    episode.supporters.map(each => (Int(each.station), each.movement.round()))
  })

  expect supporters == [
    [(0, 0.0), (1, 0.0), (2, 0.0)],
    [(1, 60.0), (2, 120.0)],
    [(1, -50.0), (2, -100.0)],
    [(1, 76.0), (2, 152.0)],
  ]
}

test "one station's cycle is no episode" {
  expect outline([near()]) == ""
  expect outline([near(), distant(), distant()]) == "pause 0 to 100"
}

// Returns the first episode that has this motion, in a drawn timeline.
fn drawn_episode(motion: Motion, drawings: [Str]) -> Episode {
  timeline = drawn(drawings)
  all = episodes(timeline, changes.shared_changes(timeline, Thresholds {}))
  all.first_where(episode => episode.motion == motion) else panic("expected such an episode")
}

fn end_of(motion: Motion, drawings: [Str]) -> Text { days_of(drawn_episode(motion, drawings).end) }

test "one station carries the last sure day forward until its first break" {
  expect end_of(:swelling, ["uuuuuuuud", "uu??????d"]) == "8"
  expect end_of(:swelling, ["uuuu{each("p", "?", "d")}uuud", "uu??????d"]) == "4..8"
  expect end_of(:swelling, ["uuuu..uud", "uu??????d"]) == "4..8"
  expect end_of(:sinking, ["udddppppu", "ud??????u"]) == "4..8"
}

test "two stations make a day sure again after a break" {
  expect end_of(:swelling, ["uu??uuu?d", "uu??u???d"]) == "7..8"
}

test "stations don't take turns to carry the last sure day" {
  expect end_of(:swelling, ["uuuu????d", "uu??uuuud"]) == "4..8"
  expect end_of(:swelling, ["uuuu????d", "uuuu????d", "uuupuuuud"]) == "4..8"
}

test "only an episode's own stations make a day sure" {
  expect end_of(:swelling, ["uu??????d", "uu??????d", "ppppppuup", "ppppppuup"]) == "2..8"
  expect end_of(:swelling, ["uu??????", "uu??????", "ppppppuu", "ppppppuu"]) == "2..8"
}

test "if no two stations were seen moving, the last sure day is carried from the start" {
  expect end_of(:sinking, ["uu..dpppu", "uu..d???u"]) == "3..8"
  expect end_of(:sinking, ["uuddppppu", "uu...d??u"]) == "4..8"
  expect end_of(:sinking, ["uudpu", "uuudu"]) == "4"
}

test "one station doesn't make an end begin later" {
  expect end_of(:swelling, ["uuuuuuuu", "uu??????"]) == "2..8"
  expect end_of(:sinking, ["uuddd?u", "uud???u"]) == "5..6"
}

test "a pause lasts until the next episode starts, however few stations saw it" {
  expect end_of(:pause, ["ppppppppu", "pp??????u"]) == "8"
}

test "two stations that overlap for a month get a catalog of all their days" (
  rates: [SteadyRate; 2],
  alone: [CycleDay; 2],
) {
  last_day = alone[0] + 30 + alone[1]
  [a, b] = rates.map(rate => station("S", ground([(last_day, F64(rate))]))) else panic("two rates")
  early = with_gap(a, last_day - alone[1] + 1, last_day)
  late = with_gap(b, 0, alone[0] - 1)
  found = catalog_of([early, late])
  expect found.map(episode => (episode.first_day, episode.last_day)) == [(0, last_day)]
  expect found[0].motion == if rates.all(rate => rate > 0) { :swelling } else { :pause }
}

type SpellDays = Int where 1 <= it <= 25

test "whatever one station does, still ground is one pause" (spells: [(SpellDays, i8); 6]) {
  wild = station("WILD", ground(spells.map(((days, rate)) => (Int(days), F64(rate)))))
  expect catalog_of([distant(), wild, distant()]).map(episode => episode.motion) == [:pause]
}

table Deed | drawing: Str {
  rise     | "u"
  stand    | "p"
  fall     | "d"
  unclear  | "?"
  gap      | "."
}

test "a station that goes on alone adds to the movement until it stops, whatever it does next" (
  is_sinking: Bool,
  days_alone: FewDays,
  afterwards: [Deed; 12],
  is_last: Bool,
) {
  motion: Motion = if is_sinking { :sinking } else { :swelling }
  (own, other, rise) = if is_sinking { ("d", "u", -30.0) } else { ("u", "d", 12.0) }
  stop = each("p", other).repeat(2)
  alone = own.repeat(days_alone) + stop + drawing_of(afterwards) + "???"
  drawings = [alone, "?".repeat(alone.size)].map(middle => {
    "ppppp{own}{middle}{if is_last { "" } else { other }}"
  })

  expect drawn_episode(motion, drawings.map(drawing => drawing[..])).supporters
      .map(each => each.movement)
    == [rise * F64(1 + days_alone), rise]
}

table Wait | days: Int {
  day      | 1
  two_days | 2
  week     | 8
  ages     | 40_000
}

// Each step waits, moves the ground, and says which stations are read and which are swapped.
data Step { wait: Wait, rise: i16, repeats: SpellDays, read_at: [Bool; 3], swapped_at: u8 }

test "any history has a consistent catalog" (steps: [Step; 6], starts_in_year_zero: Bool) {
  var stations = List.filled(3, Station { name: "S", readings: [] })
  var day = if starts_in_year_zero { -719_529 } else { 0 }, height = 0
  for step in steps {
    for turn in 0..step.repeats {
      day += if turn == 0 { step.wait.days } else { 1 }
      height += 10 * Int(step.rise)
      for i, is_read in step.read_at {
        if is_read { stations[i].readings.push(Reading { day, height }) }
      }
    }

    if edit stations.get(step.swapped_at) is some(serviced) { serviced.swaps.push(day) }
  }

  found = catalog_of(stations)
  for i, episode in found {
    expect i == 0
      or found[i - 1].motion != episode.motion
      or (episode.motion != :pause and episode.first_day - found[i - 1].first_day > 5)
    expect episode.start.earliest <= episode.end.earliest
      and episode.start.latest <= episode.end.latest
    expect episode.supporters.all(supporter => supporter.movement.is_finite())
    if episode.motion == :sinking { expect episode.supporters.all(each => each.movement < 0.0) }

    if episode.recovery is some(:regained(range)) { expect range.latest > episode.start.earliest }
  }
}

test "a swelling that new stations see begin isn't the one that the old stations saw" (
  still: OutageDays,
  lost: FewDays,
) {
  heights = ground([(50, 3.0), (still + 10, 0.0), (50, 3.0)])
  old_ones = [1.0, 0.6].map(share => with_gap(station("OLD", heights, share), 50 - lost, 200))
  new_ones = [1.0, 0.6].map(share => with_gap(station("NEW", heights, share), 0, 50))
  expect outline(old_ones + new_ones)
    == "swelling 0 to {49 - lost}..{still + 60}, swelling {still + 61} to {still + 110}"
}

test "a rise of 90 mm in three days is a swelling" {
  heights = ground([(100, 0.0), (3, 30.0), (100, 0.0)])
  expect outline([station("A", heights), station("B", heights, 0.6)])
    == "pause 0 to 100, swelling 101 to 103, pause 104 to 203"
}

type RiseDays = Int where 1 <= it <= 12
type FastRise = Int where 60 <= it <= 300

test "a rise far beyond the noise is a swelling, however few days it takes" (
  days: RiseDays,
  total: FastRise,
  then_sinks: Bool,
) {
  // One or two high readings right before a fall would be wild ones.
  fall = if then_sinks and days > 2 { -500.0 } else { 0.0 }
  heights = ground([(60, 0.0), (days, F64(total) / F64(days)), (1, fall), (60, 0.0)])
  found = catalog_of([station("A", heights), station("B", heights, 0.6)])
  expect found.size >= 3 and found[1].motion == :swelling
  expect (found[1].first_day, found[1].last_day) == (61, 60 + days)
  expect found[1].supporters[0].movement.round() == F64(total)
}

fn drawing_of(deeds: [Deed]) -> Text { deeds.map(deed => deed.drawing).join("") }

fn listed_for(motion: Motion, drawings: [Text]) -> List<(Int, F64)> {
  drawn_episode(motion, drawings.map(drawing => drawing[..])).supporters
    .map(each => (Int(each.station), each.movement))
}

test "a station supports an episode for what it did before it stopped, whatever it does next" (
  is_sinking: Bool,
  days_joined: FewDays,
  afterwards: [Deed; 16],
  is_last: Bool,
) {
  motion: Motion = if is_sinking { :sinking } else { :swelling }
  (own, other, rise) = if is_sinking { ("d", "u", -30.0) } else { ("u", "d", 12.0) }
  joined = "p".repeat(5 - days_joined) + own.repeat(days_joined)
  third = "{joined}pp{drawing_of(afterwards)}????"
  lost = own.repeat(5) + "?".repeat(21) + if is_last { "?" } else { other }

  var expected: List<(Int, F64)> = [(0, 5.0 * rise), (1, 5.0 * rise)]
  if days_joined >= if is_sinking { 1 } else { 3 } { expected.push((2, F64(days_joined) * rise)) }
  expect listed_for(motion, [lost, lost, third]) == expected
}

// Describes the first episode that has this motion by its stations and its end.
fn stations_and_end(motion: Motion, drawings: [Str]) -> Text {
  episode = drawn_episode(motion, drawings)
  "{episode.supporters.map(each => each.station)} to {days_of(episode.end)}"
}

test "a station that stands still later carries the end, and may bring in another" {
  (a, b, late) = ("uuuu??????????????pd", "uuuu???????????????d", "?????puuu???????????")
  expect stations_and_end(:swelling, [a, b, late]) == "[0, 1] to 4..19"
  expect stations_and_end(:swelling, [a, b, late, "puuuuuuuuppppppppp??"])
    == "[0, 1, 2, 3] to 9..19"
}

test "two stations that join late confirm each other, whatever one of them does next" {
  expect stations_and_end(:sinking, ["d???pu", "d????u", "ppd???", "ppd???"])
    == "[0, 1, 2, 3] to 3..5"
  third = "pppuuuupp{each("p", "u", "d").repeat(4)}??"
  expect stations_and_end(:swelling, [
    "uu???????????pd",
    "uu????????????d",
    third,
    "pppuuuu????????",
  ]) == "[0, 1, 2, 3] to 7..14"
}

test "a station that would support a swelling only if it were left out is listed" {
  expect stations_and_end(:swelling, ["uuuu??????ud", "uuuu???????d", "puuuppppppup"])
    == "[0, 1, 2] to 11"
}

test "stations that are cut off from a sinking may still date the next start" {
  var timeline = drawn(["d????u", "d????u", "??ddd?", "????d?"])
  for edit mark in timeline.marks[2][4..6] { mark.is_filled_in = true }
  for silent in 0..3 { timeline.is_read[silent][4..6].fill(false) }
  [sinking, swelling] = episodes(timeline, changes.shared_changes(timeline, Thresholds {}))
    else panic("expected two episodes")
  expect sinking.supporters.map(each => Int(each.station)) == [0, 1]
  expect days_of(sinking.end) == "1..5" and days_of(swelling.start) == "6"
}

fn any_timeline(deeds: [[Deed; 14]]) -> Timeline {
  drawings = deeds.map(own => drawing_of(own))
  drawn(drawings.map(drawing => drawing[..]))
}

test "an end begins on the latest of all days that fit its supporters" (deeds: [[Deed; 14]; 4]) {
  timeline = any_timeline(deeds)
  all = changes.shared_changes(timeline, Thresholds {})
  found = episodes(timeline, all)
  for i, episode in found {
    (end_slot, next) = (all.get(i + 1)?.slot else timeline.days.size, found.get(i + 1)?.start)
    for day in reverse episode.start.earliest..=episode.last_day {
      tried = episode_cut_at(day, timeline, all[i], end_slot, episode.start, next, i == 0)
      if tried.end.earliest != day { continue }
      expect episode == tried
      break
    }
  }
}

test "whatever each station does, those listed for a sinking fell" (deeds: [[Deed; 14]; 4]) {
  timeline = any_timeline(deeds)
  for episode in episodes(timeline, changes.shared_changes(timeline, Thresholds {})) {
    expect episode.motion != :sinking or episode.supporters.all(each => each.movement < 0.0)
  }
}
