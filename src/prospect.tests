import ./tests/helpers/ground { ground, on, station, with_gap, with_swap }
import ./network { Reading, Station }

// The record begins on `first_day`, the ground sinks 31 days later, and today is 29 after that.
fn prospect_of(
  watched: Station,
  thresholds: Thresholds = Thresholds {},
  first_day: Day = 0,
) -> Prospect {
  sinking = on(first_day + 31)
  history = History { sinkings: [sinking], first_day, today: first_day + 60 }
  track = motion.track(watched, thresholds)
  moves = swaps.moves(watched.readings, watched.swaps)
  ahead = legs_ahead(moves, watched.swaps, track.rate, history.today, thresholds)
  of_station(track, ahead, sinking, sinking.latest, history)
}

fn refilling(fall: F64, rate: F64) -> Station {
  station("A", ground([(30, 4.0), (1, -fall), (29, rate)]))
}

test "a station is due on the first day that its rate reaches the peak" {
  expect prospect_of(refilling(58.0, 2.0)).peak == :regained(on(60))
  expect prospect_of(refilling(59.0, 2.0)).peak == :due(on(61))
  expect prospect_of(refilling(100.0, 2.0)).peak == :due(on(81))
  expect prospect_of(refilling(100.1, 2.0)).peak == :due(on(82))
}

test "a station has a date if it rises as fast as the swelling rate, and not otherwise" {
  rate = F64(each(1..30)) / 10.0
  expect prospect_of(refilling(100.0, rate), Thresholds { swelling_rate: rate }).peak is :due(_)
  expect prospect_of(refilling(100.0, rate), Thresholds { swelling_rate: rate + 0.001 }).peak
    == :no_date
}

test "a date may be 1000 days away, but not 1001" {
  expect prospect_of(refilling(1029.0, 1.0)).peak == :due(on(1060))
  expect prospect_of(refilling(1030.0, 1.0)).peak == :no_date
}

test "a date may be the calendar's last, but no later" {
  last = 2_932_896
  plain = refilling(100.0, 2.0)
  first_day = last - each(80, 81)
  moved = plain.readings.map(reading => Reading { ..reading, day: reading.day + first_day })
  expect prospect_of(Station { ..plain, readings: moved }, first_day: first_day).peak
    == if first_day == last - 81 { PeakDue.due(on(last)) } else { :no_date }
}

test "a station that has been silent for seven days may be back already" {
  expect prospect_of(with_gap(refilling(50.0, 2.0), 54, 60)).peak
    == :due(Range { earliest: 54, latest: 61 })
  expect prospect_of(with_gap(refilling(100.0, 2.0), 54, 60)).peak == :due(on(81))
}

test "a station that has been silent for eight days has no numbers, but stays regained" {
  expect prospect_of(with_gap(refilling(100.0, 2.0), 53, 60))
    == Prospect { from_peak: none, rate: none, peak: :unknown }
  expect prospect_of(with_gap(refilling(40.0, 2.0), 53, 60))
    == Prospect { from_peak: none, rate: none, peak: :regained(on(51)) }
}

test "a station has no date if its trend can't be carried across a swap in its silence" {
  swapped = with_swap(refilling(100.0, 2.0), 58, 70.0)
  expect prospect_of(with_gap(swapped, 55, 60)).peak == :due(on(81))
  expect prospect_of(with_gap(swapped, 54, 60)).peak == :no_date
}

test "the ground's number is the most that half of the stations, and at least two, reach" {
  numbers = [3.0, -1.0, 9.0, 5.0, 0.0, 7.0]
  expect List.filled_by(7, count => shared_level(numbers[..count]))
    == [none, none, -1.0, 3.0, 5.0, 3.0, 5.0]
}

test "the ends of the ground's range are taken separately, and a blank has no vote" {
  ranges = [(-30.0, 10.0), (-20.0, -20.0), (-40.0, 0.0)].map(((lowest, highest)) => Prospect {
    from_peak: FromPeak { lowest, highest },
    rate: none,
    peak: :no_date,
  })

  blank = Prospect { from_peak: none, rate: 4.0, peak: :unknown }
  expect of_ground(ranges + [blank, blank], :unknown, true)
    == Prospect { from_peak: FromPeak { lowest: -30.0, highest: 0.0 }, rate: 4.0, peak: :no_date }
}

fn vote_of(peaks: [PeakDue], recovery: Recovery = :not_yet, is_swelling: Bool = true) -> PeakDue {
  stations = peaks.map(due => Prospect { from_peak: none, rate: none, peak: due })
  of_ground(stations, recovery, is_swelling).peak
}

test "the ground's date is a vote on past and due days, while it swells" {
  (past, soon, late) = (PeakDue.regained(on(50)), PeakDue.due(on(70)), PeakDue.due(on(80)))
  expect vote_of([late, past, soon, :unknown, :unknown]) == soon
  expect vote_of([late, past, soon, :no_date, :no_date]) == late
  expect vote_of([past, soon, :no_date, :no_date, :no_date]) == :no_date
  expect vote_of([soon, :no_date]) == :no_date
  expect vote_of([soon, late], is_swelling: false) == :no_date
  expect vote_of([soon, :unknown], is_swelling: each(false, true)) == :unknown
}

test "the ground is regained if the catalog says so, though most stations are only due" {
  (past, begun) = (PeakDue.regained(on(50)), PeakDue.due(Range { earliest: 55, latest: 70 }))
  expect vote_of([past, past, begun, begun, begun], :regained(on(50))) == past
}
