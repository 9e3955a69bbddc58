import ./tests/helpers/ground { ground, station, with_gap, with_swap }

// Describes each spell by its first day, motion and rise. A ~ marks one that's hidden in a gap.
fn spells(watched: Station) -> Text {
  all = track(watched, Thresholds {}).legs
  described = all.chunks_by(leg => (leg.motion, leg.is_hidden)).map(spell => {
    mark = if spell[0].is_hidden { "~" } else { "" }
    name = if spell[0].motion is some(motion) { motion.name } else { "unknown" }
    rise = spell.filter_map(leg => leg.rise).sum().round() + 0.0
    "{spell[0].from + 1} {mark}{name} {rise}"
  })

  described.join(", ")
}

fn sinking_once() -> Station {
  station("A", ground([(30, 0.0), (30, 4.0), (1, -100.0), (30, 4.0)]))
}

test "a station rests, swells, sinks and swells again" {
  expect spells(sinking_once()) == "1 pause 0, 31 swelling 120, 61 sinking -100, 62 swelling 120"
}

test "a sinking may last several days" {
  expect spells(station("A", ground([(30, 0.0), (4, -30.0), (30, 0.0)])))
    == "1 pause 0, 31 sinking -120, 35 pause 0"
}

test "slow subsidence is a pause, and a small drop isn't a sinking" {
  expect spells(station("A", ground([(60, -1.0)]))) == "1 pause -60"
  expect spells(station("A", ground([(30, 0.0), (1, -15.0), (30, 0.0)])))
    == "1 pause 0, 31 unknown -15, 32 pause 0"
}

test "the trend is carried over a swap" {
  expect spells(with_swap(station("A", ground([(60, 2.0)])), 30, -400.0))
    == "1 swelling 58, 30 unknown 4, 32 swelling 58"
}

test "no trend is carried over a long gap with a swap in it" {
  swapped = with_swap(station("A", ground([(90, 2.0)])), 40, -400.0)
  expect spells(with_gap(swapped, 31, 59)) == "1 swelling 60, 31 ~unknown 0, 61 swelling 60"
}

test "a gap in steady movement is filled in" {
  expect spells(with_gap(station("A", ground([(90, 2.0)])), 31, 59)) == "1 swelling 180"
}

test "a drop, a rise or a stall in a gap is hidden" {
  expect spells(with_gap(sinking_once(), 58, 63))
    == "1 pause 0, 31 swelling 108, 58 ~sinking -76, 65 swelling 108"
  expect spells(with_gap(station("A", ground([(35, 0.0), (10, 5.0), (35, 0.0)])), 31, 49))
    == "1 pause 0, 31 ~swelling 50, 51 pause 0"
  expect spells(with_gap(station("A", ground([(35, 4.0), (10, 0.0), (35, 4.0)])), 31, 49))
    == "1 swelling 120, 31 ~pause 40, 51 swelling 120"
}

test "a gap that ends lower is part of a fall beside it" {
  heights = ground([(30, 4.0), (2, -60.0), (30, 4.0)])
  expect spells(with_gap(station("A", heights), 21, 30))
    == "1 swelling 80, 21 ~sinking -20, 32 sinking -60, 33 swelling 120"
  expect spells(with_gap(station("A", heights), 32, 40))
    == "1 swelling 120, 31 sinking -60, 32 ~sinking -24, 42 swelling 84"
}

// The ground changes its rate by 1 mm a day after day 60, so it takes 2.5 days to tell.
fn gentle_bend(before: F64, after: F64) -> Station {
  station("A", ground([(60, before), (60, after)]))
}

fn unclear_days(watched: Station) -> List<Int> {
  track(watched, Thresholds {}).legs.filter(leg => leg.motion is none).map(leg => Int(leg.to))
}

test "the days between a gentle bend and an outage near it say nothing" {
  bent = if each(true, false) { gentle_bend(0.0, 1.0) } else { gentle_bend(1.0, 0.0) }
  expect unclear_days(with_gap(bent, 65, 70)) == [61, 62, 63, 64]
  expect unclear_days(with_gap(bent, 52, 57)) == [59, 60, 61]
  expect unclear_days(with_gap(bent, 66, 71)).is_empty()
  expect unclear_days(with_gap(bent, 51, 56)).is_empty()
}

test "it takes three missed days to make an outage" {
  expect unclear_days(with_gap(gentle_bend(0.0, 1.0), 64, 66)) == [61, 62, 63]
  expect unclear_days(with_gap(gentle_bend(0.0, 1.0), 64, 65)).is_empty()
}

test "a trend is carried over a swap between readings seven days apart, but not eight" {
  swapped = with_swap(station("A", ground([(60, 2.0)])), 33, -400.0)
  expect spells(with_gap(swapped, 31, 36)) == "1 swelling 60, 31 ~unknown 14, 38 swelling 46"
  expect spells(with_gap(swapped, 31, 37)) == "1 swelling 60, 31 ~unknown 0, 39 swelling 44"
}

test "a swelling stalls only in a gap of a week or more" {
  stalled = station("A", ground([(30, 10.0), (4, 0.0), (30, 10.0)]))
  expect spells(with_gap(stalled, 30, 36)) == "1 swelling 290, 30 ~pause 40, 38 swelling 270"
  expect spells(with_gap(stalled, 30, 35)) == "1 swelling 600"
}

test "a swelling that changes its rate in a gap goes on" {
  expect spells(with_gap(station("A", ground([(30, 1.0), (30, 3.0)])), 29, 32)) == "1 swelling 120"
}

test "a sinking has to exceed five times the noise, however low the threshold" {
  drop = each(4.5, 5.5)
  dropped = station("A", ground([(30, 0.0), (1, -drop), (30, 0.0)]))
  expect track(dropped, Thresholds { movement: 1.0 }).legs.any(leg => leg.motion == :sinking)
    == (drop > 5.0)
}

test "a gap joins a fall on either side, if it's lower by over half of what noise could explain" {
  fall = Leg { from: 0, to: 1, rise: -60.0, motion: :sinking }
  still = Leg { ..fall, rise: 0.0, motion: :pause }
  (before, after) = each((fall, still), (still, fall), (still, still))
  drop = each(2.0, 3.0)
  var all = [before, Leg { from: 1, to: 9, rise: -drop }, after]
  find_fall_in_gap(edit all, 1, Series { points: [], noise: 1.0 }, none, Thresholds {})
  expect (all[1].motion == :sinking) == (drop > 2.5 and before != after)
}

test "a station with no trend can't tell a sinking in a gap from slow subsidence" {
  expect spells(with_gap(station("A", ground([(400, -1.0)])), 1, 399)) == "1 ~unknown -400"
}

fn rate_of(watched: Station) -> F64? {
  track(watched, Thresholds {}).rate.map(rate => (rate * 1000.0).round() / 1000.0)
}

test "a station's rate is its newest stretch's, once that has five readings" {
  (days, rate) = (each(0..8), each(2.5, 0.0, -1.0))
  refilling = station("A", ground([(30, 4.0), (1, -100.0), (days, rate)]))
  expect rate_of(refilling) == if days + 1 >= 5 { rate } else { none }
}

test "a rate is fitted across swaps and gaps" {
  expect rate_of(with_gap(with_swap(sinking_once(), each(70..=91), 300.0), 80, 85)) == 4.0
}

expect rate_of(station("A", [])) is none
