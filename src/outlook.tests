import ./prospect { PeakDue }
import ./tests/helpers/answers { listed, refills_of }
import ./tests/helpers/ground { ground, on, pair, station, with_gap, with_swap }

test "there's no outlook without a catalog, and an empty one without a sinking" {
  expect outlook(pair([(30, 4.0)], share: 0.8)[..each(0, 1)], Thresholds {}) is none
  expect outlook(pair([(30, 4.0)], share: 0.8), Thresholds {}) == Outlook { today: 30, refills: [] }
}

test "an older sinking is listed until it's regained or unknown, and the newest always is" {
  stations = pair(
    [(12, 5.0), (1, -40.0), (12, 5.0), (1, -300.0), (12, 5.0), (1, -40.0), (12, 5.0)],
    share: 0.8,
  )
  expect listed(stations) == [(26, :due(on(95))), (39, :regained(on(47)))]
  expect listed([stations[0], with_gap(stations[1], 44, 51)]) == [(39, :unknown)]
}

test "an older sinking with no date is listed" {
  expect listed(pair([(12, 5.0), (1, -300.0), (12, 5.0), (1, -40.0), (12, 0.0)], share: 0.8))
    == [(13, :no_date), (26, :no_date)]
}

test "an older sinking whose range has begun is listed, though the catalog can't tell" {
  plain = pair([(25, 5.0), (1, -100.0), (17, 5.0), (1, -40.0), (10, 5.0)], share: 0.8)
  stations = plain.map(each => with_gap(each, 21, 30))
  expect refills_of(stations)[0].sinking.recovery == :unknown
  expect listed(stations)
    == [(21, :due(Range { earliest: 41, latest: 60 })), (44, :regained(on(52)))]
}

test "the ground has a date seven days after a swelling was last confirmed, but not eight" {
  days = each(7, 8)

  // After a small drop, the stations have a rate but haven't yet risen enough to be swelling.
  [refill] = refills_of(
    pair([(20, 5.0), (1, -200.0), (20, 5.0), (1, -15.0), (days - 1, 1.0)], share: 0.8)
  ) else panic("expected one sinking")
  expect refill.stations.all(each => each.peak == :due(on(157)))
  expect refill.ground.peak == if days == 7 { PeakDue.due(on(157)) } else { :no_date }
}

// The stations go on steadily after `today`. Returns how many dates there were to check.
fn expect_dates_come_true(stations: [Station], today: Int) -> Int {
  so_far = stations.map(each => with_gap(each, today + 1, 9999))
  ahead = outlook(so_far, Thresholds {}) else return 0
  later = catalog.catalog(stations, Thresholds {})
  var checked = 0
  for refill in ahead.refills {
    :due(range) = refill.ground.peak else continue
    if not refill.stations.all(each => each.peak is :due(_)) { continue }
    expect later.first_where(each => each.start == refill.sinking.start)?.recovery
      == :regained(range)
    checked += 1
  }

  checked
}

// The ground sinks on days 21 and 42, and is still below both peaks on day 65.
fn sinking_twice() -> List<Station> {
  pair([(20, 4.0), (1, -200.0), (20, 4.0), (1, -130.0), (90, 4.0)], share: 0.8)
}

test "the ground's date comes true, wherever an outage falls" {
  (first, days) = (each(1..55), each(1, 3, 7))
  stations = sinking_twice()
  both = stations.map(each => with_gap(each, first, first + days - 1))
  expect expect_dates_come_true(both, 65) > 0
  expect expect_dates_come_true([stations[0], both[1]], 65) > 0
}

test "the ground's date comes true, however a swap and gaps fall around a station's last reading" {
  (last_read, days_missed, swap_day) = (each(58..=65), each(0, 3, 6), each(54..=66))
  stations = sinking_twice()
  patchy =
    with_gap(with_gap(stations[1], last_read + 1, 65), last_read - days_missed, last_read - 1)
  newcomer = with_gap(stations[0], 0, 44)  // It has no vote, but keeps the swelling confirmed.
  serviced = [stations[0], with_swap(patchy, swap_day, 70.0), newcomer]

  // There's no date only if the swap does keep PEAK REGAINED from having one.
  later = catalog.catalog(serviced, Thresholds {})
  expect expect_dates_come_true(serviced, 65)
    == later.count(each => each.recovery is some(:regained(_)))
}

type RefillRate = Int where 2 <= it <= 6
type Fall = Int where 130 <= it <= 300
type SilentDays = Int where 0 <= it <= 7
data Refiller { before: RefillRate, fall: Fall, after: RefillRate, silent: SilentDays }

test "the ground's date comes true, whatever each station's rate" (refillers: [Refiller; 6]) {
  stations = refillers.map(each => {
    heights = ground([(20, F64(each.before)), (1, F64(-each.fall)), (160, F64(each.after))])
    with_gap(station("S", heights), 42 - each.silent, 41)
  })

  distant = station("DISTANT", ground([(41, 0.0)]))
  for count in 2..=6 {
    expect expect_dates_come_true(stations[..count] + [distant], 41) == 1
  }
}

test "a silent station has no date if it was swapped during a later sinking" {
  stations = pair([(20, 4.0), (1, -200.0), (20, 4.0), (1, -130.0), (2, 4.0)], share: 0.8)
  silent = with_gap(stations[0], 41, 44)
  expect refills_of(stations + [silent])[0].stations[2].peak == :due(on(71))
  expect refills_of(stations + [with_swap(silent, 42, 0.0)])[0].stations[2].peak == :no_date
}
