import ./tests/helpers/drawing { drawn }

// Describes each change by its motion, days and witnesses.
fn changes_in(drawings: [Text]) -> Text {
  described = shared_changes(drawn(drawings), Thresholds {}).map(change => {
    since = if change.earliest < change.slot { "{change.earliest}.." } else { "" }
    witnesses = change.witnesses.map(station => "{Char(u8('A' + station))}").join("")
    "{change.motion.name} {since}{change.slot} {witnesses}"
  })

  described.join(", ")
}

test "two stations establish each change" {
  expect changes_in(["pppppuuddupppp", "pppppuuddupppp", "pppppppppppppp"])
    == "pause 1 ABC, swelling 6 AB, sinking 8 AB, swelling 10 AB, pause 11 AB"
}

test "one station establishes nothing" {
  expect changes_in(["ppuuuddpp"]) == ""
  expect changes_in(["ppuuuddpp", "ppppppppp"]) == "pause 1 AB"
  expect changes_in(["uuudpppppp", "uuuuuuuuuu", "pppppppppp"]) == "swelling 1 AB"
  expect changes_in(["uuuuuu", "pppppp"]) == "pause 1 AB"
}

test "distant stations don't make a pause while the near ones are silent" {
  expect changes_in(["uu????????", "uu????????", "pppppppppp", "pppppppppp"]) == "swelling 1 AB"
}

test "a change in the witnesses' gap has the gap as its range" {
  expect changes_in(["ppppp...uu", "pppp....uu", "pppppppppp", "pppppppppp"])
    == "pause 1 ABCD, swelling 6..9 AB"
  expect changes_in(["uu...duu", "uu...duu"]) == "swelling 1 AB, sinking 3..6 AB, swelling 3..7 AB"
  expect changes_in(["uu......puu", "uu......puu"])
    == "swelling 1 AB, pause 3..9 AB, swelling 3..10 AB"
}

test "one station may date a sinking that another's gap confirms" {
  expect changes_in(["uuuduuuu", "uu...duu"]) == "swelling 1 AB, sinking 4 AB, swelling 5..7 AB"
}

test "a sinking ends when its stations stop falling, even if they then disagree" {
  expect changes_in(["uuduuuuuu", "uudpppppp"]) == "swelling 1 AB, sinking 3 AB, pause 4 AB"
}

test "a pause of under five days isn't an episode" {
  expect changes_in(["uuppppuu", "uuppppuu"]) == "swelling 1 AB"
  expect changes_in(["uupppppuu", "uupppppuu"]) == "swelling 1 AB, pause 3 AB, swelling 8 AB"
}

test "weak stations that miss a pause are overruled" {
  expect changes_in(["uupppppuu", "uupppppuu", "wwwwwwwww", "wwwwwwwww"])
    == "swelling 1 ABCD, pause 3 AB, swelling 8 ABCD"
}

test "weak stations that stop don't end a swelling" {
  expect changes_in(["uuuuuuuuu", "uuuuuuuuu", "wwppppppp", "wwppppppp"]) == "swelling 1 ABCD"
}

test "weak stations that rise on for long keep a swelling going" {
  strong = "uu" + "p".repeat(60)
  weak = "w".repeat(52) + "p".repeat(10)
  expect changes_in([strong, strong, weak, weak]) == "swelling 1 ABCD, pause 53 CD"
}

test "two weak stations have to rise on by twice the least movement" {
  strong = "uu" + "p".repeat(60)
  days = each(39, 40)
  weak = "w".repeat(2 + days) + "p".repeat(60 - days)
  expect changes_in([strong, strong, weak, weak])
    == if days < 40 { "swelling 1 ABCD, pause 3 AB" } else { "swelling 1 ABCD, pause 43 CD" }
}

test "a swelling doesn't begin while two other stations are seen sinking, but may while one is" {
  expect changes_in(["ddd????", "ddd????", "????uuu", "????uuu"])
    == "sinking 1 AB, swelling 4..5 CD"
  expect changes_in(["ddd????", "dd?????", "????uuu", "????uuu"])
    == "sinking 1 AB, swelling 3..5 CD"
}

test "one witness's five days of rest part two sinkings, unless a station is seen to sink on" {
  expect changes_in(["dpppppd", "d.....?", "??????d"]) == "sinking 1 AB, sinking 7 AC"
  expect changes_in(["dppppd", "d....?", "?????d"]) == "sinking 1 AB"
  expect changes_in(["ddddddd", "d??????", "ppppppd"]) == "sinking 1 AB"
}

test "it takes two witnesses' rest to part two swellings, and no station swelling on" {
  expect changes_in(["u??????", "u??????", "ppppppu", "ppppppu"]) == "swelling 1 AB, swelling 7 CD"
  expect changes_in(["u?????u", "upppppu"]) == "swelling 1 AB"
  expect changes_in(["uuuuuuu", "u??????", "ppppppu", "ppppppu"]) == "swelling 1 AB"
}

test "the stations of the swelling before have no say in the end of a new one" {
  expect changes_in(["u??????pp", "u??????pp", "ppppppuu?", "ppppppuu?"])
    == "swelling 1 AB, swelling 7 CD"
}

test "a sinking that two stations fill in across their outages isn't parted by a third's rest" {
  var timeline = drawn(["dddddddd", "dddddddd", "pppppppd"])
  for station in 0..2 {
    for slot in 2..8 {
      timeline.marks[station][slot].is_filled_in = true
      timeline.is_read[station][slot] = false
    }
  }

  expect shared_changes(timeline, Thresholds {}).map(change => change.motion) == [:sinking]
}
