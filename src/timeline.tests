import ./tests/helpers/drawing { drawn }

// Draws the marks of a drawn timeline, with a capital for one that's inferred.
fn laid_out(drawings: [Text]) -> List<Text> {
  drawn(drawings).marks.map(marks => {
    marks[1..]
      .map(mark => {
        letter = match mark.motion {
          some(:swelling) => "u"
          some(:pause) => "p"
          some(:sinking) => "d"
          none => "."
        }

        if mark.is_inferred { letter.upper_ascii() } else { copy letter }
      })
      .join("")
  })
}

test "a hidden sinking goes where another station saw one" {
  expect laid_out(["uuuduuuu", "u.....du"]) == ["uuuduuuu", "u..D...u"]
}

test "a long gap vouches for only the greatest sinking in it" {
  expect laid_out(["uduuuudduuu", "..........d"])[1] == "......DD..."
}

test "gaps that hide the same thing meet on the last day that they share" {
  expect laid_out(["u...duuu", "uuu...du", "pppppppp"]) == ["u...Duuu", "uuu.D..u", "pppppppp"]
}

test "a hidden stall is dropped if another station saw the ground move" {
  expect laid_out(["u..pu", "uuuuu"])[0] == "u...u"
  expect laid_out(["u..pu", "u..pu"])[0] == "u..Pu"
}

test "sinkings overlap if they are two days apart, but not three" {
  expect laid_out(["uduuuu", "uuuduu"]) == ["udDDuu", "uDDduu"]
  expect laid_out(["uduuuu", "uuuudu"]) == ["uduuuu", "uuuudu"]
  expect laid_out(["uduu", "uduu", "uudu"]) == ["uduu", "uduu", "uDdu"]
}

test "a leg's rise is shared among its slots by their days" {
  timeline = Timeline([0, 1, 4], [[Leg { from: 0, to: 4, rise: 8.0, motion: :swelling }]])
  expect timeline.marks[0].map(mark => mark.rise) == [none, 2.0, 6.0]
}

test "a sinking that already overlaps another isn't stretched" {
  expect laid_out(["udduuu", "uuduuu", "uuuudu"]) == ["udduuu", "uuduuu", "uuDDdu"]
}

test "where a hidden movement goes doesn't depend on the order of the stations" {
  watching = [
    Leg { from: 0, to: 4, rise: 40.0, motion: :swelling },
    Leg { from: 4, to: 5, rise: 10.0, motion: :swelling },
  ]
  early = [Leg { from: 0, to: 2, rise: 30.0, motion: :swelling, is_hidden: true }]
  late = [Leg { ..early[0], to: 5 }]
  days: List<Day> = [0, 1, 2, 3, 4, 5]
  expect Timeline(days, [watching, early, late]).marks[2].map(mark => mark.motion)
    == Timeline(days, [watching, late, early]).marks[1].map(mark => mark.motion)
}

type StationRead = Int where 0 <= it <= 3

// One station's day: it's read one time in four, and then this is the leg that ends there.
data DrawnDay { read: StationRead, motion: Motion, is_hidden: Bool }

fn legs_of(drawn_days: [DrawnDay]) -> List<Leg> {
  var legs = List<Leg>()
  for at, day in drawn_days {
    if day.read != 0 { continue }
    from = legs.last()?.to else 0
    rise = if day.motion == :sinking { -60.0 } else { 60.0 }
    legs.push(Leg { from, to: at + 1, rise, motion: day.motion, is_hidden: day.is_hidden })
  }

  legs
}

test "no station's marks depend on the order of the stations" (stations: [[DrawnDay; 16]; 4]) {
  days = List.filled_by(17, day => Day(day))
  legs = stations.map(drawn_days => legs_of(drawn_days))
  expect Timeline(days, legs.reversed()).marks.reversed() == Timeline(days, legs).marks
}
