import ./ground { ground, station, with_gap, with_swap }

// Describes each spell by its first day, motion and rise. A ~ marks one that's hidden in a gap.
fn spells(watched: Station) -> Text {
  all = legs(watched, Thresholds {})
  described = all.chunks_by(leg => (leg.motion, leg.is_hidden)).map(spell => {
    mark = if spell[0].is_hidden { "~" } else { "" }
    name = if spell[0].motion is some(motion) { motion.name } else { "unknown" }
    rise = spell.filter_map(leg => leg.rise).sum().round() + 0.0
    "{spell[0].from + 1} {mark}{name} {rise}"
  })

  described.join(", ")
}

fn cycle() -> Station {
  station("A", ground([(30, 0.0), (30, 4.0), (1, -100.0), (30, 4.0)]))
}

test "a station rests, swells, sinks and swells again" {
  expect spells(cycle()) == "1 pause 0, 31 swelling 120, 61 sinking -100, 62 swelling 120"
}

test "a sinking may last several days" {
  expect spells(station("A", ground([(30, 0.0), (4, -30.0), (30, 0.0)])))
    == "1 pause 0, 31 sinking -120, 35 pause 0"
}

test "slow subsidence is a pause, and a small drop isn't a sinking" {
  expect spells(station("A", ground([(60, -1.0)]))) == "1 pause -60"
  expect spells(station("A", ground([(30, 0.0), (1, -15.0), (30, 0.0)])))
    == "1 pause 0, 31 unknown -15, 32 pause 0"
}

test "the trend is carried over a swap" {
  expect spells(with_swap(station("A", ground([(60, 2.0)])), 30, -400.0))
    == "1 swelling 58, 30 unknown 4, 32 swelling 58"
}

test "no trend is carried over a long gap with a swap in it" {
  swapped = with_swap(station("A", ground([(90, 2.0)])), 40, -400.0)
  expect spells(with_gap(swapped, 31, 59)) == "1 swelling 60, 31 ~unknown 0, 61 swelling 60"
}

test "a gap in steady movement is filled in" {
  expect spells(with_gap(station("A", ground([(90, 2.0)])), 31, 59)) == "1 swelling 180"
}

test "a drop, a rise or a stall in a gap is hidden" {
  expect spells(with_gap(cycle(), 58, 63))
    == "1 pause 0, 31 swelling 108, 58 ~sinking -76, 65 swelling 108"
  expect spells(with_gap(station("A", ground([(35, 0.0), (10, 5.0), (35, 0.0)])), 31, 49))
    == "1 pause 0, 31 ~swelling 50, 51 pause 0"
  expect spells(with_gap(station("A", ground([(35, 4.0), (10, 0.0), (35, 4.0)])), 31, 49))
    == "1 swelling 120, 31 ~pause 40, 51 swelling 120"
}

test "a gap that ends lower is part of a fall beside it" {
  heights = ground([(30, 4.0), (2, -60.0), (30, 4.0)])
  expect spells(with_gap(station("A", heights), 21, 30))
    == "1 swelling 80, 21 ~sinking -20, 32 sinking -60, 33 swelling 120"
  expect spells(with_gap(station("A", heights), 32, 40))
    == "1 swelling 120, 31 sinking -60, 32 ~sinking -24, 42 swelling 84"
}
