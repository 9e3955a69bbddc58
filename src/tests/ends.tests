// END never begins after the last sure day. catalog.tests has the exact rule, on drawn timelines.
import server/scenarios
import ../network { Station }
import ./helpers/answers { catalog_of, outline }
import ./helpers/command { expect_output }
import ./helpers/ground { ground, in_year, pair, station, with_gap, with_swap }
import ./helpers/ranges { CycleDay, OutageDays, StillDays }

// --- The end of a sinking ---

fn outage_after_sinking() -> List<Station> {
  pair([(19, 5.0), (1, -100.0), (20, 0.0), (20, 5.0)], down: (22, 49))
    + [station("C", ground([(60, 0.0)]))]
}

test "a sinking before an outage may have ended when it was last seen" with scenarios {
  expected = """
    KIND      START       END                     MOVEMENT  PEAK REGAINED  STATIONS
    swelling  2023-01-01  2023-01-20                +57 mm                 A +95, B +57
    sinking   2023-01-21  2023-01-21..2023-02-10    -60 mm  2023-03-02     A -100, B ~-60
    swelling  2023-02-11  ongoing                   +60 mm                 A +100, B ~+60

    """
  expect_output(in_year(2023, outage_after_sinking()), expected)
}

test "the JSON has the range of a sinking's end, and gives those days to the sinking"
    with scenarios {
  expected = """
    \{"episodes":[\{"kind":"swelling","first_day":"2023-01-01","last_day":"2023-01-20",
    "start":\{"earliest":"2023-01-01","latest":"2023-01-01"},
    "end":\{"earliest":"2023-01-20","latest":"2023-01-20"},"movement_mm":57,"stations":[
    \{"name":"A","movement_mm":95,"is_approximate":false},
    \{"name":"B","movement_mm":57,"is_approximate":false}]},
    \{"kind":"sinking","first_day":"2023-01-21","last_day":"2023-02-10",
    "start":\{"earliest":"2023-01-21","latest":"2023-01-21"},
    "end":\{"earliest":"2023-01-21","latest":"2023-02-10"},"movement_mm":-60,
    "peak":\{"status":"regained","earliest":"2023-03-02","latest":"2023-03-02"},"stations":[
    \{"name":"A","movement_mm":-100,"is_approximate":false},
    \{"name":"B","movement_mm":-60,"is_approximate":true}]},
    \{"kind":"swelling","first_day":"2023-02-11","last_day":"2023-03-02",
    "start":\{"earliest":"2023-02-11","latest":"2023-02-11"},
    "end":\{"earliest":"2023-03-02","latest":"2023-03-02"},"movement_mm":60,"stations":[
    \{"name":"A","movement_mm":100,"is_approximate":false},
    \{"name":"B","movement_mm":60,"is_approximate":true}]}]}
    """
  expect_output(in_year(2023, outage_after_sinking()), expected.replace("\n", "") + "\n", "--json")
}

test "a pause that's too short to list isn't surely sinking" with scenarios {
  expected = """
    KIND      START       END                     MOVEMENT  PEAK REGAINED  STATIONS
    swelling  2023-01-01  2023-01-20                +57 mm                 A +95, B +57
    sinking   2023-01-21  2023-01-21..2023-01-25    -60 mm  2023-02-14     A -100, B -60
    swelling  2023-01-26  ongoing                   +75 mm                 A +125, B +75

    """
  expect_output(in_year(2023, pair([(19, 5.0), (1, -100.0), (4, 0.0), (25, 5.0)])), expected)
}

test "a station that's down for the end of a sinking doesn't stretch it over the outage" {
  heights = ground([(30, 5.0), (2, -100.0), (9, 0.0), (60, 5.0)])
  expect outline([station("A", heights), with_gap(station("B", heights, 0.6), 32, 38)])
    == "swelling 0 to 30, sinking 31 to 32..41, swelling 42 to 101"
}

// --- The end of a swelling ---

test "a swelling is sure for as long as one station goes on with it" with scenarios {
  expected = """
    KIND      START       END                     MOVEMENT  PEAK REGAINED  STATIONS
    swelling  2023-01-01  2023-01-20..2023-02-09    +57 mm                 A +95, B +57
    sinking   2023-02-10  2023-02-10                -60 mm  not yet        A -100, B -60
    swelling  2023-02-11  ongoing                   +45 mm                 A +75, B +45

    """
  expect_output(
    in_year(2023, pair([(19, 5.0), (20, 0.0), (1, -100.0), (15, 5.0)], down: (16, 38))),
    expected,
  )
}

test "a swelling that goes on through an outage keeps its exact end" with scenarios {
  expected = """
    KIND      START       END         MOVEMENT  PEAK REGAINED  STATIONS
    swelling  2023-01-01  2023-02-09   +117 mm                 A +195, B +117
    sinking   2023-02-10  2023-02-10    -60 mm  not yet        A -100, B -60
    swelling  2023-02-11  ongoing       +45 mm                 A +75, B +45

    """
  expect_output(in_year(2023, pair([(39, 5.0), (1, -100.0), (15, 5.0)], down: (16, 36))), expected)
}

test "a trend across an outage doesn't overrule a station that saw the swelling stop" {
  heights = ground([(30, 5.0), (12, 0.0), (2, -100.0), (60, 5.0)])
  expect outline([station("A", heights), with_gap(station("B", heights, 0.6), 2, 38)])
    == "swelling 0 to 30..42, sinking 43 to 44, swelling 45 to 104"
}

test "a station carries a swelling across its own outage if nobody saw otherwise" {
  heights = ground([(50, 5.0), (2, -100.0), (30, 5.0)])
  serviced = with_swap(with_gap(station("B", heights, 0.6), 16, 46), 30, 0.0)
  expect outline([with_gap(station("A", heights), 25, 34), serviced])
    == "swelling 0 to 50, sinking 51 to 52, swelling 53 to 82"
}

// --- Either one, against the true ground ---

test "wherever one station is down, no end begins after the ground last moved" (
  still: [StillDays; 2],
  first: CycleDay,
  days: OutageDays,
) {
  heights = ground([(30, 5.0), (still[0], 0.0), (2, -100.0), (still[1], 0.0), (60, 5.0)])
  stations = [station("A", heights), with_gap(station("B", heights, 0.6), first, first + days - 1)]
  for episode in catalog_of(stations) {
    if episode.motion == :pause { continue }
    sign = if episode.motion == :swelling { 1.0 } else { -1.0 }
    var last_moved = episode.last_day
    while sign * (heights[last_moved] - heights[last_moved - 1]) <= 0.0 { last_moved -= 1 }

    // Under five still days make no trend, and the fit may take two of a longer spell for swelling.
    blur = if episode.motion == :sinking { 0 } else if still[0] < 5 { still[0] } else { 2 }
    expect episode.end.earliest <= last_moved + blur
  }
}
