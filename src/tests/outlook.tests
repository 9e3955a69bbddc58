// --outlook. Which stations can tell a peak is in peaks.tests.
import server/scenarios
import ../catalog
import ../motion { Thresholds }
import ../network { Range, Station }
import ../outlook { Outlook }
import ../prospect { PeakDue }
import ./helpers/answers { listed, refills_of }
import ./helpers/command { expect_output }
import ./helpers/ground { ground, in_year, on, pair, station, with_gap, with_jump, with_swap }
import ./helpers/networks { moving, refilled, refilled_log }

// --- What's printed ---

test "--outlook says how far the ground and its stations have to go" with scenarios {
  expected = """
    SINKING     STATION  FROM PEAK  RATE  PEAK DUE
    2023-01-22  ground      -40 mm  +4.0  2023-02-19
    2023-01-22  A           -65 mm  +5.0  2023-02-19
    2023-01-22  B           -50 mm  +4.0  2023-02-19
    2023-01-22  C           -36 mm  +3.0  2023-02-18
    2023-01-22  D           -40 mm  +2.0  2023-02-26

    """
  stations = [
    moving("A", [(20, 6.0), (1, -140.0), (15, 5.0)]),
    with_jump(moving("B", [(20, 5.0), (1, -110.0), (15, 4.0)]), 29, 85.0),
    moving("C", [(20, 4.0), (1, -81.0), (15, 3.0)]),
    moving("D", [(20, 3.0), (1, -70.0), (15, 2.0)]),
    moving("E", [(36, 0.0)]),
  ]
  expect_output(in_year(2023, stations), expected, "--outlook", "B,2023-01-30,antenna\n")
}

test "a peak that an outage hid gives the outlook ranges" with scenarios {
  expected = """
    SINKING                 STATION    FROM PEAK  RATE  PEAK DUE
    2023-01-22..2023-02-01  ground     -30..0 mm  +3.0  2023-03-03..2023-03-13
    2023-01-22..2023-02-01  A        -30..+10 mm  +4.0  2023-03-01..2023-03-11
    2023-01-22..2023-02-01  B          -30..0 mm  +3.0  2023-03-03..2023-03-13
    2023-01-22..2023-02-01  C        -40..-20 mm  +2.0  2023-03-13..2023-03-23

    """
  stations = [
    moving("A", [(20, 4.0), (10, 0.0), (1, -110.0), (30, 4.0)]),
    moving("B", [(20, 3.0), (10, 0.0), (1, -90.0), (30, 3.0)]),
    moving("C", [(20, 2.0), (10, 0.0), (1, -80.0), (30, 2.0)]),
  ]
  expect_output(in_year(2023, stations.map(each => with_gap(each, 21, 30))), expected, "--outlook")
}

test "the outlook has blanks for a silent station, and after a swap in an outage" with scenarios {
  expected = """
    SINKING     STATION  FROM PEAK  RATE  PEAK DUE
    2023-01-17  ground      -25 mm  +5.0  2023-02-24..2023-02-27
    2023-01-17  A           -30 mm  +5.0  2023-03-04
    2023-01-17  B           -25 mm  +5.0  2023-02-20..2023-02-27
    2023-01-17  C                         unknown
    2023-01-17  D                   +4.0  unknown
    2023-01-17  E            -7 mm  +3.0  2023-02-24..2023-02-27

    """
  d = moving("D", [(15, 4.0), (1, -170.0), (40, 4.0)])
  stations = [
    moving("A", [(15, 5.0), (1, -230.0), (40, 5.0)]),
    moving("B", [(15, 5.0), (1, -190.0), (33, 5.0)]),
    moving("C", [(15, 4.0), (1, -180.0), (32, 4.0)]),
    with_jump(with_gap(d, 30, 39), 35, -60.0),
    moving("E", [(15, 3.0), (1, -118.0), (37, 3.0)]),
  ]
  expect_output(in_year(2023, stations), expected, "--outlook", "D,2023-02-05,antenna\n")
}

test "the outlook as of two days after a sinking has no rates" with scenarios {
  expected = """
    SINKING     STATION  FROM PEAK  RATE  PEAK DUE
    2023-01-17  ground      -90 mm        no date
    2023-01-17  A           -90 mm        no date
    2023-01-17  B           -54 mm        no date

    """
  expect_output(in_year(2023, refilled()), expected, "--outlook --as-of 2023-01-19", refilled_log)
}

test "with no sinking, the outlook is just its header" with scenarios {
  (options, expected) = each(
    ("--outlook", "SINKING  STATION  FROM PEAK  RATE  PEAK DUE\n"),
    ("--outlook --json", `{"today":"2023-01-21","sinkings":[]}` + "\n"),
  )
  expect_output(in_year(2023, pair([(20, 5.0)])), expected, options)
}

test "--json prints the outlook to a tenth, and leaves its blanks out" with scenarios {
  expected = """
    \{"today":"2023-02-16","sinkings":[\{"start":\{"earliest":"2023-01-17","latest":"2023-01-17"},
    "ground":\{"from_peak_mm":\{"lowest":-22.5,"highest":-22.5},"mm_a_day":2.5,
    "peak":\{"status":"due","earliest":"2023-02-25","latest":"2023-02-25"}},"stations":[
    \{"name":"A","from_peak_mm":\{"lowest":-22.5,"highest":-22.5},"mm_a_day":2.5,
    "peak":\{"status":"due","earliest":"2023-02-25","latest":"2023-02-25"}},
    \{"name":"B","from_peak_mm":\{"lowest":20,"highest":20},"mm_a_day":4,
    "peak":\{"status":"regained"}},
    \{"name":"C","from_peak_mm":\{"lowest":-30,"highest":-30},"mm_a_day":0,
    "peak":\{"status":"no_date"}},
    \{"name":"D","peak":\{"status":"unknown"}}]}]}
    """
  stations = [
    moving("A", [(15, 5.0), (1, -150.0), (15, 6.0), (15, 2.5)]),
    moving("B", [(15, 4.0), (1, -100.0), (30, 4.0)]),
    moving("C", [(15, 4.0), (1, -90.0), (15, 4.0), (15, 0.0)]),
    moving("D", [(15, 3.0), (1, -80.0), (15, 3.0)]),
  ]
  expect_output(in_year(2023, stations), expected.replace("\n", "") + "\n", "--outlook --json")
}

// --- Which sinkings are listed ---

test "there's no outlook without a catalog, and an empty one without a sinking" {
  expect outlook.outlook(pair([(30, 4.0)], share: 0.8)[..each(0, 1)], Thresholds {}) is none
  expect outlook.outlook(pair([(30, 4.0)], share: 0.8), Thresholds {})
    == Outlook { today: 30, refills: [] }
}

test "the outlook has an older peak that's still ahead" with scenarios {
  expected = """
    SINKING     STATION  FROM PEAK  RATE  PEAK DUE
    2023-01-27  ground     -220 mm  +4.0  2023-04-09
    2023-01-27  A          -220 mm  +5.0  2023-04-06
    2023-01-27  B          -186 mm  +4.0  2023-04-09
    2023-02-09  ground      +16 mm  +4.0  regained
    2023-02-09  A           +20 mm  +5.0  regained
    2023-02-09  B           +16 mm  +4.0  regained

    """
  a = moving("A", [(12, 5.0), (1, -40.0), (12, 5.0), (1, -300.0), (12, 5.0), (1, -40.0), (12, 5.0)])
  b = moving("B", [(12, 4.0), (1, -32.0), (12, 4.0), (1, -250.0), (12, 4.0), (1, -32.0), (12, 4.0)])
  expect_output(in_year(2023, [a, b]), expected, "--outlook")
}

test "an older sinking is listed until it's regained or unknown, and the newest always is" {
  stations = pair(
    [(12, 5.0), (1, -40.0), (12, 5.0), (1, -300.0), (12, 5.0), (1, -40.0), (12, 5.0)],
    share: 0.8,
  )
  expect listed(stations) == [(26, :due(on(95))), (39, :regained(on(47)))]
  expect listed([stations[0], with_gap(stations[1], 44, 51)]) == [(39, :unknown)]
}

test "an older sinking with no date is listed" {
  expect listed(pair([(12, 5.0), (1, -300.0), (12, 5.0), (1, -40.0), (12, 0.0)], share: 0.8))
    == [(13, :no_date), (26, :no_date)]
}

test "an older sinking whose range has begun is listed, though the catalog can't tell" {
  plain = pair([(25, 5.0), (1, -100.0), (17, 5.0), (1, -40.0), (10, 5.0)], share: 0.8)
  stations = plain.map(each => with_gap(each, 21, 30))
  expect refills_of(stations)[0].sinking.recovery == :unknown
  expect listed(stations)
    == [(21, :due(Range { earliest: 41, latest: 60 })), (44, :regained(on(52)))]
}

// --- When there's no date ---

test "the ground has no date in a pause, and its stations are in the catalog's order"
    with scenarios {
  expected = """
    SINKING     STATION  FROM PEAK  RATE  PEAK DUE
    2023-01-17  ground      -40 mm   0.0  no date
    2023-01-17  B           -45 mm  +3.0  2023-03-08
    2023-01-17  C           -40 mm   0.0  no date
    2023-01-17  A           +15 mm   0.0  regained

    """
  stations = [
    moving("A", [(15, 5.0), (1, -60.0), (15, 5.0), (20, 0.0)]),
    moving("B", [(15, 4.0), (1, -150.0), (35, 3.0)]),
    moving("C", [(15, 4.0), (1, -100.0), (15, 4.0), (20, 0.0)]),
  ]
  expect_output(in_year(2023, stations), expected, "--outlook")
}

test "the ground has a date seven days after a swelling was last confirmed, but not eight" {
  days = each(7, 8)

  // After a small drop, the stations have a rate but haven't yet risen enough to be swelling.
  [refill] = refills_of(
    pair([(20, 5.0), (1, -200.0), (20, 5.0), (1, -15.0), (days - 1, 1.0)], share: 0.8)
  ) else panic("expected one sinking")
  expect refill.stations.all(each => each.peak == :due(on(157)))
  expect refill.ground.peak == if days == 7 { PeakDue.due(on(157)) } else { :no_date }
}

test "a silent station has no date if it was swapped during a later sinking" {
  stations = pair([(20, 4.0), (1, -200.0), (20, 4.0), (1, -130.0), (2, 4.0)], share: 0.8)
  silent = with_gap(stations[0], 41, 44)
  expect refills_of(stations + [silent])[0].stations[2].peak == :due(on(71))
  expect refills_of(stations + [with_swap(silent, 42, 0.0)])[0].stations[2].peak == :no_date
}

// --- The ground's date comes true ---

// The stations go on steadily after `today`. Returns how many dates there were to check.
fn expect_dates_come_true(stations: [Station], today: Int) -> Int {
  so_far = stations.map(each => with_gap(each, today + 1, 9999))
  ahead = outlook.outlook(so_far, Thresholds {}) else return 0
  later = catalog.catalog(stations, Thresholds {})
  var checked = 0
  for refill in ahead.refills {
    :due(range) = refill.ground.peak else continue
    if not refill.stations.all(each => each.peak is :due(_)) { continue }
    expect later.first_where(each => each.start == refill.sinking.start)?.recovery
      == :regained(range)
    checked += 1
  }

  checked
}

// The ground sinks on days 21 and 42, and is still below both peaks on day 65.
fn sinking_twice() -> List<Station> {
  pair([(20, 4.0), (1, -200.0), (20, 4.0), (1, -130.0), (90, 4.0)], share: 0.8)
}

test "the ground's date comes true, wherever an outage falls" {
  (first, days) = (each(1..55), each(1, 3, 7))
  stations = sinking_twice()
  both = stations.map(each => with_gap(each, first, first + days - 1))
  expect expect_dates_come_true(both, 65) > 0
  expect expect_dates_come_true([stations[0], both[1]], 65) > 0
}

test "the ground's date comes true, however a swap and gaps fall around a station's last reading" {
  (last_read, days_missed, swap_day) = (each(58..=65), each(0, 3, 6), each(54..=66))
  stations = sinking_twice()
  patchy =
    with_gap(with_gap(stations[1], last_read + 1, 65), last_read - days_missed, last_read - 1)
  newcomer = with_gap(stations[0], 0, 44)  // It has no vote, but keeps the swelling confirmed.
  serviced = [stations[0], with_swap(patchy, swap_day, 70.0), newcomer]

  // There's no date only if the swap does keep PEAK REGAINED from having one.
  later = catalog.catalog(serviced, Thresholds {})
  expect expect_dates_come_true(serviced, 65)
    == later.count(each => each.recovery is some(:regained(_)))
}

type RefillRate = Int where 2 <= it <= 6
type Fall = Int where 130 <= it <= 300
type SilentDays = Int where 0 <= it <= 7
data Refiller { before: RefillRate, fall: Fall, after: RefillRate, silent: SilentDays }

test "the ground's date comes true, whatever each station's rate" (refillers: [Refiller; 6]) {
  stations = refillers.map(each => {
    heights = ground([(20, F64(each.before)), (1, F64(-each.fall)), (160, F64(each.after))])
    with_gap(station("S", heights), 42 - each.silent, 41)
  })

  distant = station("DISTANT", ground([(41, 0.0)]))
  for count in 2..=6 {
    expect expect_dates_come_true(stations[..count] + [distant], 41) == 1
  }
}
