// Wild readings are dropped, and the ground's real peaks and falls aren't.
import server/scenarios
import ../motion { Thresholds }
import ../network { Range, Station }
import ./helpers/answers { catalog_of, outline, sinkings }
import ./helpers/command { expect_output }
import ./helpers/ground { ground, in_year, station, with_gap, with_swap, with_wild_reading }
import ./helpers/networks { swelling_rates, twice, with_outages }
import ./helpers/ranges { Outage }

// --- Readings that are dropped ---

// Returns the days of the readings that the fit went by.
fn fitted_days(watched: Station) -> List<Int> {
  legs = motion.track(watched, Thresholds {}).legs
  [Int(legs[0].from)] + legs.map(leg => Int(leg.to))
}

test "just the wild readings are dropped, however steep the trend that the station is back on" {
  rate = each(swelling_rates + [0.0, -4.0, -10.0])
  (first, second) = (each(-300.0, -40.0, 25.0, 60.0), each(0.0, -40.0, 25.0))
  days_down = each(0, 1, 20)
  last = if second == 0.0 { 30 } else { 31 }
  plain = with_gap(station("S", ground([(80, rate)])), last + 1, last + days_down)
  wild = with_wild_reading(with_wild_reading(plain, 30, first), 31, second)
  expect fitted_days(wild) == fitted_days(with_gap(plain, 30, last))
}

test "a wild reading near a fall is dropped, and the fall's own are kept" {
  (rate, day) = (each(swelling_rates), each(36, 37, 38, 45, 46, 47))
  plain = station("S", ground([(40, rate), (3, -50.0), (40, rate)]))
  expect fitted_days(with_wild_reading(plain, day, each(-50.0, 50.0)))
    == List.filled_by(84, at => Int(at)).filter(at => at != day)
}

test "a wild reading at the start or beside a swap is no sinking, however fast the swelling" {
  rate = each(swelling_rates)
  (day, sign) = each((0, 1.0), (39, -1.0), (41, 1.0))
  serviced = with_swap(station("S", ground([(80, rate)])), 40, 70.0)
  expect sinkings(twice(with_wild_reading(serviced, day, sign * (rate + 25.0)))).is_empty()
}

test "wild readings in a fast swelling are no sinking" with scenarios {
  expected = """
    KIND      START       END      MOVEMENT  PEAK REGAINED  STATIONS
    swelling  2024-01-01  ongoing   +800 mm                 A +800, B +800

    """
  var a = station("A", ground([(80, 10.0)]))
  for (day, mm) in [(20, -60.0), (40, -40.0), (41, -40.0), (60, 60.0), (61, 60.0)] {
    a = with_wild_reading(a, day, mm)
  }

  expect_output(in_year(2024, [a, Station { ..a, name: "B" }]), expected)
}

test "a wild reading isn't kept because another station has it too" {
  heights = ground([(30, 0.0), (1, -80.0), (1, 80.0), (30, 0.0)])
  expect outline([station("A", heights), station("B", heights)]) == "pause 0 to 62"
}

// --- Readings that are kept ---

test "a peak that's read just after an outage isn't taken for wild readings" {
  outages = [Outage { first: 46, days: 13 }; 2]
  expect catalog_of(with_outages(outages))[2].recovery
    == :regained(Range { earliest: 112, latest: 112 })
}

test "a sinking that's read just before an outage isn't taken for wild readings" {
  heights = ground([(60, 4.0), (1, -100.0), (60, 4.0)])
  expect outline([1.0, 0.6].map(share => with_gap(station("S", heights, share), 62, 85)))
    == "swelling 0 to 60, sinking 61 to 61..85, swelling 62..86 to 121"
}
