import ./tests/helpers/ground { ground, on, station, with_gap, with_swap }
import ./motion { Thresholds }
import ./network { Station }

// The ground sinks on days 31 and 52, and the recovery is from the first of them.
fn recovery_of(watched: Station) -> Recovery {
  history = History { sinkings: [on(31), on(52)], first_day: 0, today: 100 }
  history.station_recovery(motion.track(watched, Thresholds {}).legs, on(31), 31)
}

fn sinking_by(mm: F64) -> Station {
  station("A", ground([(30, 4.0), (1, -mm), (20, 4.0), (1, -40.0), (48, 4.0)]))
}

test "a station regains its peak before the next sinking, after it or not at all" {
  expect recovery_of(sinking_by(40.0)) == :regained(on(41))
  expect recovery_of(sinking_by(100.0)) == :regained(on(67))
  expect recovery_of(sinking_by(300.0)) == :not_yet
}

test "the peak may come well before the sinking" {
  heights = ground([(10, 8.0), (20, -1.0), (1, -40.0), (69, 4.0)])
  expect recovery_of(station("A", heights)) == :regained(on(46))
}

test "a return in a gap gets a range" {
  expect recovery_of(with_gap(sinking_by(40.0), 39, 44))
    == :regained(Range { earliest: 39, latest: 45 })
}

test "a swap doesn't bring the peak nearer" {
  expect recovery_of(with_swap(sinking_by(100.0), 40, 500.0)) == :regained(on(67))
}

test "a station can't tell after a swap in a later sinking, or if it was silent" {
  expect recovery_of(with_swap(sinking_by(100.0), 52, 0.0)) == :unknown
  expect recovery_of(with_gap(sinking_by(300.0), 15, 33)) == :unknown
  expect recovery_of(with_gap(sinking_by(300.0), 80, 100)) == :unknown
}

test "half of the stations decide, and at least two" {
  (first, second, third) =
    (Recovery.regained(on(1)), Recovery.regained(on(2)), Recovery.regained(on(3)))
  expect shared_recovery([first, :unknown]) == :unknown
  expect shared_recovery([first, :not_yet]) == :not_yet
  expect shared_recovery([third, first, second, :unknown, :unknown]) == second
  expect shared_recovery([third, first, second, :not_yet, :not_yet]) == third
  expect shared_recovery([first, second, :not_yet, :not_yet, :not_yet]) == :not_yet
}

test "a sinking isn't mistaken for one just before it" {
  heights = ground([(28, 0.0), (1, -40.0), (1, 100.0), (1, -200.0), (69, 0.0)])
  expect recovery_of(station("A", heights)) == :not_yet
}

test "a station's fall may be two days from the sinking, but not three" {
  fallen = [33, 34].map(day => station("A", ground([(day - 1, 4.0), (1, -40.0), (100 - day, 4.0)])))
  expect recovery_of(fallen[0]) == :regained(on(43))
  expect recovery_of(fallen[1]) == :unknown
}

// It subsides until it sinks on day 31, and then swells.
fn subsiding() -> Station { station("A", ground([(30, -1.0), (1, -40.0), (69, 4.0)])) }

test "a station starts afresh eight days after the record's first, but not seven" {
  expect recovery_of(with_gap(subsiding(), 0, 6)) == :regained(on(47))
  expect recovery_of(with_gap(subsiding(), 0, 7)) == :unknown
}

test "a swap is a fresh start between readings eight days apart, but not seven" {
  swapped = with_swap(subsiding(), 13, 70.0)
  expect recovery_of(with_gap(swapped, 11, 16)) == :regained(on(49))
  expect recovery_of(with_gap(swapped, 11, 17)) == :unknown
  expect recovery_of(with_gap(subsiding(), 11, 17)) == :regained(on(49))
}

test "a swelling or a fall clears a fresh start, but not a later one" {
  moved = each((10, 4.0), (10, -10.0))
  heights = ground([(8, 0.0), moved, (12, 0.0), (1, -40.0), (69, 4.0)])
  late = with_gap(station("A", heights), 0, 7)
  expect recovery_of(late) == :regained(on(41))
  expect recovery_of(with_swap(with_gap(late, 19, 25), 22, 0.0)) == :unknown
}

fn from_peak_of(watched: Station) -> (F64, F64)? {
  history = History { sinkings: [on(31), on(52)], first_day: 0, today: 100 }
  found = try history.from_peak(motion.track(watched, Thresholds {}).legs, on(31), 31)
  (found.lowest.round(), found.highest.round())
}

test "a station's height is measured from its peak, through later sinkings and swaps" {
  expect from_peak_of(sinking_by(300.0)) == (-68.0, -68.0)
  expect from_peak_of(with_swap(sinking_by(300.0), 70, 500.0)) == (-68.0, -68.0)
  expect from_peak_of(subsiding()) == (206.0, 206.0)
}

test "a peak before a swap that may hide a fall gives a range of heights" {
  expect from_peak_of(with_swap(subsiding(), 28, 70.0)) == (206.0, 235.0)
}

test "a station has no height from a peak that it missed, or can no longer compare with" {
  expect from_peak_of(with_gap(sinking_by(300.0), 15, 33)) is none
  expect from_peak_of(with_gap(subsiding(), 0, 7)) is none
  swapped_when_back = with_swap(sinking_by(40.0), 52, 0.0)
  expect recovery_of(swapped_when_back) == :regained(on(41))
  expect from_peak_of(swapped_when_back) is none
}
