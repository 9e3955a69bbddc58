// Timelines that are drawn as text, for the tests of other modules.
import ../../blind_spots { BlindSpots }
import ../../motion { Leg, Motion }
import ../../network { Day }
import ../../timeline { Timeline }

// Each station has a letter a day, from day 1: u for up, w for weakly up, p for pause, d for down
// and ? for unclear. Dots before a letter are a gap that hides it.
pub fn drawn(drawings: [Text]) -> Timeline {
  days = List.filled_by(drawings[0].size + 1, day => Day(day))
  Timeline(days, drawings.map(drawing => drawn_legs(drawing)))
}

pub fn drawn_blind_spots(drawings: [Text]) -> BlindSpots {
  BlindSpots(drawn(drawings), drawings.map(drawing => drawn_legs(drawing)))
}

table meaning(letter: u8) -> (Motion?, F64) {
  'u'  => (:swelling, 12.0)
  'w'  => (:swelling, 1.0)
  'p'  => (:pause, 0.0)
  'd'  => (:sinking, -30.0)
  else => (none, 0.0)
}

fn drawn_legs(drawing: Str) -> List<Leg> {
  var legs = List<Leg>(), from = 0
  for at, letter in drawing.bytes {
    if letter == '.' { continue }
    (motion, rise) = meaning(letter)
    to = at + 1
    legs.push(Leg { from, to, rise, motion, is_hidden: to - from > 1 })
    from = to
  }

  legs
}
