// PEAK REGAINED: when the ground was back at its peak, and which stations have a vote on that.
import server/scenarios { run_command }
import ../network { Day, Range, Station }
import ../peak { Recovery }
import ./helpers/answers { catalog_of, listed, refills_of }
import ./helpers/command { as_csv, empty_log, expect_output, with_files }
import ./helpers/ground {
  ground, in_year, on, pair, station, with_gap, with_jump, with_swap, with_wild_reading,
}
import ./helpers/networks { four_stations }
import ./helpers/ranges { FallDays, OutageDays, StillDays }

fn first_recovery(stations: [Station]) -> Recovery? {
  catalog_of(stations).filter_map(episode => episode.recovery).first()
}

fn regained(earliest: Day, latest: Day) -> Recovery { :regained(Range { earliest, latest }) }

// The ground swells, subsides for this many days, and sinks on days 81 and 172. Returns it, and the
// day when it's first back at its first peak.
fn with_early_peak(subsiding: Int) -> (List<F64>, Int) {
  before = [(80 - subsiding, 4.0), (subsiding, -2.0)]
  heights = ground(before + [(1, -300.0), (90, 4.0), (1, -300.0), (150, 4.0)])
  (heights, 81 + (300 + 2 * subsiding).ceil_div(4))
}

fn holds_day(recovery: Recovery?, day: Int, blur: Int) -> Bool {
  recovery is some(:regained(range)) and range.earliest - blur <= day <= range.latest + blur
}

// --- Peaks that an outage or a swap leaves in doubt ---

test "a peak that an outage hid is regained in a range that holds the true day" {
  heights = ground([(60, 4.0), (1, -200.0), (90, 4.0)])  // It's back on day 111.
  expect first_recovery([1.0, 0.6].map(share => with_gap(station("S", heights, share), 41, 60)))
    == regained(91, 111)
}

test "a peak may have been regained in a gap that hides the next sinking" {
  heights = ground([(60, 4.0), (1, -100.0), (30, 4.0), (1, -152.0), (60, 4.0)])  // On day 86.
  expect first_recovery([1.0, 0.6].map(share => with_gap(station("S", heights, share), 80, 95)))
    == regained(80, 125)
}

type PeakDay = Int where 20 <= it <= 190

test "wherever an outage falls, a peak's dates hold the true day" (
  subsiding: StillDays,
  first: PeakDay,
  down: OutageDays,
  is_shared: Bool,
) {
  (heights, true_day) = with_early_peak(subsiding)
  (a, b) = (station("A", heights), with_gap(station("B", heights, 0.6), first, first + down - 1))
  stations = [if is_shared { with_gap(a, first, first + down - 1) } else { a }, b]
  sinking =
    catalog_of(stations).first_where(episode => episode.motion == :sinking) else panic("it sank")
  recovery = sinking.recovery

  // A short subsidence makes START a range, which may begin before B is back.
  if not b.readings.any(reading => 1 <= sinking.start.earliest - reading.day <= 7) {
    expect recovery == :unknown
    return
  }

  // Under five readings of subsidence make no trend, and may pull the fitted peak either way.
  readings = b.readings.count(reading => 81 - subsiding <= reading.day < 81)
  blur = if readings < 5 { readings.ceil_div(2) } else { 0 }
  expect holds_day(recovery, true_day, blur)
    or (recovery == :unknown and first <= 81 <= first + down + 1)
}

test "a swap just before a sinking doesn't hide the peak before it" {
  heights = ground([(40, 4.0), (40, -2.0), (1, -48.0), (80, 4.0)])  // It's back on day 113.
  expect first_recovery([1.0, 0.6].map(share => with_swap(station("S", heights, share), 78, 0.0)))
    == regained(94, 113)
}

type DayBeforeFall = Int where 0 <= it <= 78

test "wherever a swap falls, a peak's dates hold the true day" (
  subsiding: StillDays,
  swap_day: DayBeforeFall,
) {
  (heights, true_day) = with_early_peak(subsiding)
  stations = [1.0, 0.6].map(share => with_swap(station("S", heights, share), swap_day, 50.0))

  // The few readings after a swap may show no trend, and then the sinking's START takes them in.
  sinking = catalog_of(stations).first_where(episode => episode.motion == :sinking)
  if sinking is some(found) and swap_day >= 77 and found.start.earliest <= swap_day {
    expect found.recovery == :unknown
    return
  }

  // A swap near a bend hides two days' movement, which is at most two days' rise.
  is_near_bend = subsiding > 0 and (subsiding < 5 or swap_day >= 78 - subsiding)
  expect holds_day(first_recovery(stations), true_day, if is_near_bend { 2 } else { 0 })
}

// --- A vote needs a reading in the week before the sinking, after any swap ---

fn back_in_mid_fall() -> List<Station> {
  four_stations([(59, 0.0), (40, 5.0), (3, -50.0), (90, 2.0)], plain => with_gap(plain, 50, 100))
}

test "stations that come back in mid-fall have no vote on the peak" with scenarios {
  expected = """
    KIND      START       END         MOVEMENT  PEAK REGAINED  STATIONS
    pause     2024-01-01  2024-02-29      0 mm                 A 0, B 0, C ~0, D ~0
    swelling  2024-03-01  2024-04-09   +100 mm                 A +200, B +200, C ~+100, D ~+100
    sinking   2024-04-10  2024-04-12    -50 mm  2024-06-26     A -150, B -150, C ~-50, D ~-50
    swelling  2024-04-13  ongoing      +180 mm                 A +180, B +180, C +180, D +180

    """
  expect_output(back_in_mid_fall(), expected)
}

test "stations that come back in mid-fall are unknown in the outlook" with scenarios {
  expected = """
    SINKING     STATION  FROM PEAK  RATE  PEAK DUE
    2024-04-10  ground      -84 mm  +2.0  2024-06-26
    2024-04-10  A           -84 mm  +2.0  2024-06-26
    2024-04-10  B           -84 mm  +2.0  2024-06-26
    2024-04-10  C                   +2.0  unknown
    2024-04-10  D                   +2.0  unknown

    """
  expect_output(back_in_mid_fall(), expected, "--outlook --as-of 2024-05-15")
}

const three_day_fall: List<(Int, F64)> = [(99, 4.0), (3, -50.0), (90, 2.0)]

test "stations that are swapped on the eve of a fall have no vote on the peak" with scenarios {
  expected = """
    KIND      START       END         MOVEMENT  PEAK REGAINED  STATIONS
    swelling  2024-01-01  2024-04-09   +392 mm                 A +396, B +396, C ~+392, D ~+392
    sinking   2024-04-10  2024-04-12   -100 mm  2024-06-26     A -150, B -150, C ~-100, D ~-100
    swelling  2024-04-13  ongoing      +180 mm                 A +180, B +180, C +180, D +180

    """
  stations = four_stations(three_day_fall, plain => {
    with_jump(plain, 99, if plain.name == "C" { 70.0 } else { -45.0 })
  })

  expect_output(stations, expected, log_rows: "C,2024-04-09,antenna\nD,2024-04-09,antenna\n")
}

test "a swap at the reference on the eve of a fall leaves the peak unknown" with scenarios {
  expected = """
    SINKING                 STATION  FROM PEAK  RATE  PEAK DUE
    2024-04-09..2024-04-11  ground              +2.0  unknown
    2024-04-09..2024-04-11  A                   +2.0  unknown
    2024-04-09..2024-04-11  B                   +2.0  unknown

    """
  heights = ground(three_day_fall)
  base = with_jump(station("FAR", heights, 0.0), 99, 70.0)
  stations = in_year(2024, [station("A", heights), station("B", heights), base])
  options = "--reference FAR --outlook --as-of 2024-06-09"
  expect_output(stations, expected, options, "FAR,2024-04-09,antenna\n")
}

// The ground sinks on days 61 to 64, and is due back at its peak on day 164.
fn long_fall() -> List<Station> {
  pair([(20, 0.0), (40, 8.0), (4, -50.0), (30, 2.0)], share: 0.8)
}

// Says whether this station can tell the peak, beside two that saw all of the long fall.
fn can_tell(third: Station) -> Bool {
  [refill] = refills_of(long_fall() + [third]) else panic("expected one sinking")
  expect refill.sinking.start == on(61)
  own = refill.stations.get(2) else return false
  expect (own.from_peak is none) == (own.peak == :unknown)
  own.from_peak is not none
}

test "a station can tell the peak only if it was read in the week before, whenever it's back" {
  (last_read, back) = (each(10, 40, 53, 54, 58), each(60..=64))
  expect can_tell(with_gap(long_fall()[0], last_read + 1, back - 1))
    == (last_read >= 54 or back == 60)
}

test "a station can tell the peak only if it was read after its swaps, and before the sinking" {
  (swap_day, days_down) = (each(50..=63), each(0..4))
  serviced = with_swap(with_swap(long_fall()[0], swap_day, 70.0), 30, -45.0)
  expect can_tell(with_gap(serviced, swap_day + 1, swap_day + days_down))
    == (swap_day + days_down < 60)
}

test "a wild reading in the week before doesn't let a station tell the peak" {
  lone = with_gap(with_gap(long_fall()[0], 50, 55), 57, 61)
  expect can_tell(lone)
  expect not can_tell(with_wild_reading(lone, 56, -900.0))
}

test "nobody can tell the peak of a sinking that begins the record" {
  expect listed(pair([(4, -50.0), (each(30, 60), 4.0)], share: 0.8)) == [(0, :unknown)]
}

test "a sinking that begins the record is listed with an unknown peak" with scenarios {
  expected = """
    KIND      START       END         MOVEMENT  PEAK REGAINED  STATIONS
    sinking   2023-01-01  2023-01-05    -60 mm  unknown        A -100, B -60
    swelling  2023-01-06  ongoing      +120 mm                 A +200, B +120

    """
  expect_output(in_year(2023, pair([(4, -25.0), (40, 5.0)])), expected)
}

test "a station with only a few readings between a swap and an outage still votes" {
  readings = each(1..=4)
  serviced = with_swap(long_fall()[0], 55 - readings, 70.0)

  // A lone one is the first after the swap, and so far above the next that it's dropped as wild.
  expect can_tell(with_gap(serviced, 56, 61)) == (readings > 1)
}

type DayNearFall = Int where 50 <= it <= 70

test "swaps and outages around a fall never outvote two stations that saw its peak" (
  days: FallDays,
  swap_day: DayNearFall?,
  back: DayNearFall,
  down: OutageDays,
) {
  watching = station("S", ground([(60, 8.0), (days, -48.0), (60, 8.0)]))
  var troubled = with_gap(watching, back - down, back - 1)
  if swap_day is some(day) { troubled = with_swap(troubled, day, 70.0) }
  recovery = first_recovery([watching, watching, troubled, troubled])

  // Under five readings between a swap and an outage may show no swelling to carry on to the peak.
  if swap_day is some(day) and 1 <= back - down - 1 - day < 5 and back - down <= 60 and down > 0 {
    expect recovery is some(:regained(range)) and range.earliest <= 60 + 7 * days
  } else {
    expect holds_day(recovery, 60 + 7 * days, 0)
  }
}

// --- Fresh starts ---

test "stations that were put up in a subsidence have no vote on the peak" with scenarios {
  expected = """
    KIND      START       END         MOVEMENT  PEAK REGAINED  STATIONS
    swelling  2023-01-01  2023-01-21    +50 mm                 A +100, B +50
    pause     2023-01-22  2023-02-20    -15 mm                 A -60, B -30, C ~-15, D ~-12
    sinking   2023-02-21  2023-02-21    -60 mm  2023-04-02     A -100, C -75, D -60, B -50
    swelling  2023-02-22  ongoing      +120 mm                 A +200, C +150, D +120, B +100

    """
  heights = ground([(20, 5.0), (30, -2.0), (1, -100.0), (50, 4.0)])
  stations = [
    station("A", heights),
    station("B", heights, 0.5),
    with_gap(station("C", heights, 0.75), 0, 39),
    with_gap(station("D", heights, 0.6), 0, 39),
  ]

  expect_output(in_year(2023, stations), expected)
}

test "swaps in an outage hide a peak, unless the ground swells after them" with scenarios {
  expected = """
    KIND      START       END         MOVEMENT  PEAK REGAINED  STATIONS
    swelling  2023-01-01  2023-02-10    +75 mm                 A ~+125, B ~+75
    sinking   2023-02-11  2023-02-11    -60 mm  2023-03-03     A -100, B -60
    swelling  2023-02-12  2023-03-08    +75 mm                 A +125, B +75
    pause     2023-03-09  2023-04-17    -20 mm                 A ~-34, B ~-20
    sinking   2023-04-18  2023-04-18    -60 mm  unknown        A -100, B -60
    swelling  2023-04-19  ongoing      +120 mm                 A +200, B +120

    """
  spells = [(40, 5.0), (1, -100.0), (25, 5.0), (40, -2.0), (1, -100.0), (50, 4.0)]
  stations = [station("A", ground(spells)), station("B", ground(spells), 0.6)].map(plain => {
    serviced_once = with_jump(with_gap(plain, 11, 24), 25, -45.0)
    with_jump(with_gap(serviced_once, 73, 94), 95, 30.0)
  })

  log_rows = """
    A,2023-01-26,antenna
    B,2023-01-26,antenna
    A,2023-04-06,antenna
    B,2023-04-06,antenna
    """
  expect_output(in_year(2023, stations), expected, log_rows: log_rows)
}

type SubsidingDay = Int where 56 <= it <= 75

test "stations that start afresh in a subsidence never make a peak's dates wrong" (
  back: SubsidingDay,
  down: OutageDays?,
  has_old_stations: Bool,
) {
  (heights, true_day) = with_early_peak(25)
  var stations = [1.0, 0.8, 0.6].map(share => {
    plain = station("NEW", heights, share)
    days = down else return with_gap(plain, 0, back - 1)
    with_swap(with_gap(plain, back - 7 - days, back - 1), back - 1, 50.0)
  })

  stations.push(station("DISTANT", heights, 0.0))  // The record begins with this one.
  if has_old_stations {
    stations += [station("A", heights), station("B", heights, 0.5)]
  }

  expect first_recovery(stations)
    == if has_old_stations { regained(true_day, true_day) } else { Recovery.unknown }
}

// --- It takes two stations ---

test "a peak that only one station can judge is unknown" with scenarios {
  stations = pair([(19, 5.0), (1, -100.0), (30, 0.0)], down: (30, 50))
  with_files(as_csv(in_year(2023, stations)), empty_log, () => {
    expect run_command("positions log").stdout.contains("-60 mm  unknown ")
    expect run_command("positions log --json").stdout.contains(`"peak":{"status":"unknown"}`)
  })
}
