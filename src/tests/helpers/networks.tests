// Made-up networks that the tests of several subjects share.
import ../../network { Station }
import ./command { as_csv }
import ./ground { ground, in_year, pair, station, with_gap, with_jump }
import ./ranges { Outage }

pub const two_days = """
  station,date,up_mm
  A,2024-01-01,0
  A,2024-01-02,0
  B,2024-01-01,0
  B,2024-01-02,0
  """

// Two sinkings, of which the second is in a gap. THOB's antenna is swapped on January 16.
pub fn two_cycles() -> Text {
  heights = ground([(30, 0.0), (30, 4.0), (2, -50.0), (40, 4.0), (1, -200.0), (27, 4.0)])
  as_csv([
    with_gap(station("SENG", heights), 100, 105),
    with_gap(with_jump(station("THOB", heights, 0.5), 15, 300.0), 100, 105),
    station("REYK", heights, 0.0),
  ])
}

pub const swap_log = "station,date,event\nTHOB,1970-01-16,antenna\n"

// The ground sinks on January 17 and is back on February 6. A's antenna is swapped after that, and
// `refilled_log` has that in 2023.
pub fn refilled() -> List<Station> {
  [a, b] = pair([(15, 5.0), (1, -100.0), (30, 5.0)]) else panic("expected two stations")
  [with_jump(a, 40, 50.0), b]
}

pub const refilled_log = "A,2023-02-10,antenna\n"

pub fn moving(name: Str, spells: [(Int, F64)]) -> Station { station(name, ground(spells)) }

// Four stations stand on the same ground, and C and D have this trouble. Day 100 is 2024-04-10.
pub fn four_stations(spells: [(Int, F64)], trouble: fn(Station) -> Station) -> List<Station> {
  [a, b, c, d] = ["A", "B", "C", "D"].map(name => station(name, ground(spells))) else panic("four")
  in_year(2024, [a, b, trouble(c), trouble(d)])
}

// The ground rests, swells, sinks on days 61 and 62, and swells again.
pub fn cycle() -> List<F64> { ground([(30, 0.0), (30, 4.0), (2, -50.0), (38, 4.0)]) }

pub fn near() -> Station { station("NEAR", cycle()) }

pub fn middle() -> Station { station("MIDDLE", cycle(), 0.5) }

pub fn distant() -> Station { station("DISTANT", cycle(), 0.0) }

pub const whole_cycle = "pause 0 to 30, swelling 31 to 60, sinking 61 to 62, swelling 63 to 100"

// The ground swells from day 31, sinks on days 61 and 62, is back at its peak on day 112, and stops
// after day 122. Each of the two near stations has its own outage, and two distant ones watch.
pub fn with_outages(outages: [Outage; 2]) -> List<Station> {
  heights = ground([(30, 0.0), (30, 4.0), (2, -100.0), (60, 4.0), (40, 0.0)])
  near_ones = List.filled_by(2, i => {
    plain = station("NEAR", heights, [1.0, 0.6][i])
    with_gap(plain, outages[i].first, outages[i].first + outages[i].days - 1)
  })

  near_ones + List.filled(2, station("DISTANT", heights, 0.0))
}

// B moves alone from day 27, and A joins it on day 36, while both are down and DISTANT watches.
pub fn joined_in_outage(rate: F64) -> List<Station> {
  moving = [(35, 10), (26, 19)].map(((still, days)) => {
    with_gap(station("S", ground([(still, 0.0), (days, rate), (30, 0.0)])), 31, 40)
  })

  moving + [station("DISTANT", ground([(75, 0.0)]))]
}

pub fn twice(watched: Station) -> List<Station> { List.filled(2, watched) }

pub const swelling_rates: List<F64> = [0.7, 3.3, 6.0, 10.0, 20.0, 50.0, 1000.0]
