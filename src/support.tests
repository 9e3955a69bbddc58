import ./drawing { drawn }
import ./motion { Motion }

// The first two stations are the witnesses.
fn movements(drawings: [Str], motion: Motion, slot: Size, end: Size) -> List<Text> {
  change = Change { motion, earliest: slot, slot, witnesses: [0, 1] }
  supporters(drawn(drawings), change, end).map(supporter => {
    "{supporter.station}: {if supporter.is_approximate { "~" } else { "" }}{supporter.movement}"
  })
}

test "a station supports a swelling if it mostly swelled" {
  expect movements(["uuuu", "wwww", "pwww", "ppww", "????"], :swelling, 1, 5)
    == ["0: 48", "1: 4", "2: 3"]
}

test "a station's whole fall counts, even where the others didn't share it" {
  expect movements(["udddu", "uuduu", "uuuuu"], :sinking, 3, 4) == ["0: -90", "1: -30"]
}

test "one station's fall is no part of a swelling's movement" {
  expect movements(["uuduu", "uuuuu"], :swelling, 1, 6) == ["0: 48", "1: 60"]
}

test "a movement that was hidden in a gap is approximate" {
  expect movements(["uuduu", "u..du"], :sinking, 3, 4) == ["0: -30", "1: ~-30"]
}

test "one station can't make the typical movement large" {
  both = [(0, 400.0), (1, -2.0)].map(((station, movement)) => Supporter {
    station,
    movement,
    is_approximate: false,
  })

  expect typical_movement(both) == -2.0
  expect typical_movement(both + [Supporter { ..both[0], movement: 9.0 }]) == 9.0
}
