import ./ground { ground, station, with_gap, with_swap }
import ./network { Range }
import ./prospect { PeakDue }

fn on(day: Day) -> Range { Range { earliest: day, latest: day } }

fn refills_of(stations: [Station]) -> List<Refill> {
  outlook(stations, Thresholds {})?.refills else panic("expected a catalog")
}

// Describes each sinking that's listed by its first day, and when the ground is due.
fn listed(stations: [Station]) -> List<(Int, PeakDue)> {
  refills_of(stations).map(refill => (Int(refill.sinking.start.earliest), refill.ground.peak))
}

fn pair(spells: [(Int, F64)]) -> List<Station> {
  [station("A", ground(spells)), station("B", ground(spells), 0.8)]
}

test "there's no outlook without a catalog, and an empty one without a sinking" {
  expect outlook(pair([(30, 4.0)])[..each(0, 1)], Thresholds {}) is none
  expect outlook(pair([(30, 4.0)]), Thresholds {}) == Outlook { today: 30, refills: [] }
}

test "an older sinking is listed until it's regained or unknown, and the newest always is" {
  stations = pair([(12, 5.0), (1, -40.0), (12, 5.0), (1, -300.0), (12, 5.0), (1, -40.0), (12, 5.0)])
  expect listed(stations) == [(26, :due(on(95))), (39, :regained(on(47)))]
  expect listed([stations[0], with_gap(stations[1], 44, 51)]) == [(39, :unknown)]
}

test "an older sinking with no date is listed" {
  expect listed(pair([(12, 5.0), (1, -300.0), (12, 5.0), (1, -40.0), (12, 0.0)]))
    == [(13, :no_date), (26, :no_date)]
}

test "an older sinking whose range has begun is listed, though the catalog can't tell" {
  plain = pair([(25, 5.0), (1, -100.0), (17, 5.0), (1, -40.0), (10, 5.0)])
  stations = plain.map(each => with_gap(each, 21, 30))
  expect refills_of(stations)[0].sinking.recovery == :unknown
  expect listed(stations)
    == [(21, :due(Range { earliest: 41, latest: 60 })), (44, :regained(on(52)))]
}

test "the ground has a date seven days after a swelling was last confirmed, but not eight" {
  days = each(7, 8)

  // After a small drop, the stations have a rate but haven't yet risen enough to be swelling.
  [refill] = refills_of(pair([(20, 5.0), (1, -200.0), (20, 5.0), (1, -15.0), (days - 1, 1.0)]))
    else panic("expected one sinking")
  expect refill.stations.all(each => each.peak == :due(on(157)))
  expect refill.ground.peak == if days == 7 { PeakDue.due(on(157)) } else { :no_date }
}
