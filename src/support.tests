import ./tests/helpers/drawing { drawn, drawn_blind_spots }

// The first two stations are the witnesses. The episode's end is exact, unless `earliest_end` is
// given.
fn movements(
  drawings: [Text],
  motion: Motion,
  slot: Size,
  end_slot: Size,
  earliest_end: Day? = none,
) -> List<Text> {
  change = Change { motion, earliest: slot, slot, witnesses: [0, 1] }
  timeline = drawn(drawings)
  draft = Draft { change, end_slot, earliest_end: earliest_end else end_slot - 1 }
  stations(timeline, draft).map(station => {
    supporter = supporter_of(timeline, drawn_blind_spots(drawings), station, draft)
    "{supporter.station}: {if supporter.is_approximate { "~" } else { "" }}{supporter.movement}"
  })
}

test "a station supports a swelling if it mostly swelled" {
  expect movements(["uuuu", "wwww", "pwww", "ppww", "????"], :swelling, 1, 5)
    == ["0: 48", "1: 4", "2: 3"]
}

test "a station's whole fall counts, even where the others didn't share it" {
  expect movements(["udddu", "uuduu", "uuuuu"], :sinking, 3, 4) == ["0: -90", "1: -30"]
}

test "one station's fall is no part of a swelling's movement" {
  expect movements(["uuduu", "uuuuu"], :swelling, 1, 6) == ["0: 48", "1: 60"]
}

test "a movement that was hidden in a gap is approximate" {
  expect movements(["uuduu", "u..du"], :sinking, 3, 4) == ["0: -30", "1: ~-30"]
}

test "a station that stops adds no more, once the episode may be over" {
  expect movements(["uupuupuu", "uuuuu???"], :swelling, 1, 9, 5) == ["0: 48", "1: 60"]
  expect movements(["uupuupuu", "uuuuu???"], :swelling, 1, 9, 6) == ["0: 72", "1: 60"]
}

test "a station that stops doesn't join the sinking again at its last day" {
  expect movements(["dpppddu", "dppppuu"], :sinking, 1, 6, 1) == ["0: -30", "1: -30"]
}

test "an unclear day stops a sinking, but not a swelling" {
  expect movements(["d???d", "d????"], :sinking, 1, 6, 1) == ["0: -30", "1: -30"]
  expect movements(["u???u", "u????"], :swelling, 1, 6, 1) == ["0: 24", "1: 12"]
}

test "an outage doesn't end a station's part in a sinking" {
  expect movements(["d...d", "d????"], :sinking, 1, 6, 1) == ["0: ~-60", "1: -30"]
  expect movements(["d...?d", "d?????"], :sinking, 1, 7, 1) == ["0: -60", "1: -30"]
}

test "a pause counts all of a station's rise" {
  expect movements(["ppuupp", "pp????"], :pause, 1, 7, 2) == ["0: 24", "1: 0"]
}

test "one station can't make the typical movement large" {
  both = [(0, 400.0), (1, -2.0)].map(((station, movement)) => Supporter {
    station,
    movement,
    is_approximate: false,
  })

  expect typical_movement(both) == -2.0
  expect typical_movement(both + [Supporter { ..both[0], movement: 9.0 }]) == 9.0
}

test "a station's own fall counts from two days before the others' to two days after" {
  expect movements(["uddddddddu", "uuuuduuuuu"], :sinking, 5, 6) == ["0: -150", "1: -30"]
}

test "an earlier fall counts from the first day of the start, if it's filled in across an outage" {
  is_filled_in = each(false, true)
  drawings: List<Text> = ["dddddddddu", "uuuuuuuudu"]
  var timeline = drawn(drawings)
  for edit mark in timeline.marks[0][1..9] { mark.is_filled_in = is_filled_in }
  change = Change { motion: :sinking, earliest: 4, slot: 9, witnesses: [0, 1] }
  draft = Draft { change, end_slot: 10, earliest_end: 9 }
  expect supporter_of(timeline, drawn_blind_spots(drawings), 0, draft).movement
    == if is_filled_in { -180.0 } else { -90.0 }
}

fn typical_of(movements: [F64]) -> F64 {
  typical_movement(movements.map(movement => Supporter {
    station: 0,
    movement,
    is_approximate: false,
  }))
}

test "the typical movement of stations that go both ways is their median" {
  expect typical_of([-30.0, 2.0, 40.0]) == 2.0
}
