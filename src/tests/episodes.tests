// The days are divided into episodes, and one station alone never establishes one.
import ../catalog { Episode }
import ../network { Reading, Station }
import ./helpers/answers { catalog_of, outline }
import ./helpers/ground { ground, station, with_gap }
import ./helpers/networks { distant, middle, near, two_days, whole_cycle }
import ./helpers/ranges { CycleDay, FewDays, OutageDays, SteadyRate }

type SpellDays = Int where 1 <= it <= 25

// --- The catalog as a whole ---

test "a cycle has its dates, movements and stations" {
  stations = [distant(), middle(), near()]
  expect outline(stations) == whole_cycle
  supporters = catalog_of(stations).map(episode => {
    episode.supporters.map(each => (Int(each.station), each.movement.round()))
  })

  expect supporters == [
    [(0, 0.0), (1, 0.0), (2, 0.0)],
    [(1, 60.0), (2, 120.0)],
    [(1, -50.0), (2, -100.0)],
    [(1, 76.0), (2, 152.0)],
  ]
}

test "two stations that overlap for a month get a catalog of all their days" (
  rates: [SteadyRate; 2],
  alone: [CycleDay; 2],
) {
  last_day = alone[0] + 30 + alone[1]
  [a, b] = rates.map(rate => station("S", ground([(last_day, F64(rate))]))) else panic("two rates")
  early = with_gap(a, last_day - alone[1] + 1, last_day)
  late = with_gap(b, 0, alone[0] - 1)
  found = catalog_of([early, late])
  expect found.map(episode => (episode.first_day, episode.last_day)) == [(0, last_day)]
  expect found[0].motion == if rates.all(rate => rate > 0) { :swelling } else { :pause }
}

table Wait | days: Int {
  day      | 1
  two_days | 2
  week     | 8
  ages     | 40_000
}

// Each step waits, moves the ground, and says which stations are read and which are swapped.
data Step { wait: Wait, rise: i16, repeats: SpellDays, read_at: [Bool; 3], swapped_at: u8 }

fn stations_after(steps: [Step], first_day: Int) -> List<Station> {
  var stations = List.filled(3, Station { name: "S", readings: [] })
  var day = first_day, height = 0
  for step in steps {
    for turn in 0..step.repeats {
      day += if turn == 0 { step.wait.days } else { 1 }
      height += 10 * Int(step.rise)
      for i, is_read in step.read_at {
        if is_read { stations[i].readings.push(Reading { day, height }) }
      }
    }

    if edit stations.get(step.swapped_at) is some(serviced) { serviced.swaps.push(day) }
  }

  stations
}

fn expect_consistent(found: [Episode]) {
  for i, episode in found {
    expect i == 0
      or found[i - 1].motion != episode.motion
      or (episode.motion != :pause and episode.first_day - found[i - 1].first_day > 5)
    expect episode.start.earliest <= episode.end.earliest
      and episode.start.latest <= episode.end.latest
    expect episode.supporters.all(supporter => supporter.movement.is_finite())
    if episode.motion == :sinking { expect episode.supporters.all(each => each.movement < 0.0) }

    if episode.recovery is some(:regained(range)) { expect range.latest > episode.start.earliest }
  }
}

test "any history has a consistent catalog" (steps: [Step; 6], starts_in_year_zero: Bool) {
  first_day = if starts_in_year_zero { -719_529 } else { 0 }
  expect_consistent(catalog_of(stations_after(steps, first_day)))
}

// Few of the generated histories get back to a peak.
test "a history that regains its peak has a consistent catalog" {
  found = catalog_of([near(), middle()])
  expect found.any(episode => episode.recovery is some(:regained(_)))
  expect_consistent(found)
}

// --- A lone station ---

test "one station's cycle is no episode" {
  expect outline([near()]) == ""
  expect outline([near(), distant(), distant()]) == "pause 0 to 100"
}

test "whatever one station does, still ground is one pause" (spells: [(SpellDays, i8); 6]) {
  wild = station("WILD", ground(spells.map(((days, rate)) => (Int(days), F64(rate)))))
  expect catalog_of([distant(), wild, distant()]).map(episode => episode.motion) == [:pause]
}

// --- Swellings ---

test "a rise of 90 mm in three days is a swelling" {
  heights = ground([(100, 0.0), (3, 30.0), (100, 0.0)])
  expect outline([station("A", heights), station("B", heights, 0.6)])
    == "pause 0 to 100, swelling 101 to 103, pause 104 to 203"
}

type RiseDays = Int where 1 <= it <= 12
type FastRise = Int where 60 <= it <= 300

test "a rise far beyond the noise is a swelling, however few days it takes" (
  days: RiseDays,
  total: FastRise,
  then_sinks: Bool,
) {
  // One or two high readings right before a fall would be wild ones.
  fall = if then_sinks and days > 2 { -500.0 } else { 0.0 }
  heights = ground([(60, 0.0), (days, F64(total) / F64(days)), (1, fall), (60, 0.0)])
  found = catalog_of([station("A", heights), station("B", heights, 0.6)])
  expect found.size >= 3 and found[1].motion == :swelling
  expect (found[1].first_day, found[1].last_day) == (61, 60 + days)
  expect found[1].supporters[0].movement.round() == F64(total)
}

test "a swelling that new stations see begin isn't the one that the old stations saw" (
  still: OutageDays,
  lost: FewDays,
) {
  heights = ground([(50, 3.0), (still + 10, 0.0), (50, 3.0)])
  old_ones = [1.0, 0.6].map(share => with_gap(station("OLD", heights, share), 50 - lost, 200))
  new_ones = [1.0, 0.6].map(share => with_gap(station("NEW", heights, share), 0, 50))
  expect outline(old_ones + new_ones)
    == "swelling 0 to {49 - lost}..{still + 60}, swelling {still + 61} to {still + 110}"
}
