// Finds the stations that support an episode, and how far each of them moved in it.
import ./changes { Change }
import ./network { Day, is_rising }
import ./timeline { Mark, Timeline }

pub data Supporter {
  station: Size,
  movement: F64,         // in millimeters, and negative if it's downward
  is_approximate: Bool,  // part of the episode is missing or hidden in a gap
}

pub spec fn are_distinct(all: [Supporter]) -> Bool {
  every j in 0..all.size {
    every i in 0..j { all[i].station < all[j].station }
  }
}

// Returns the stations that support the episode that runs from this change until the slot `end`.
pub fn stations(timeline: Timeline, change: Change, end: Size) -> List<Size> {
  claim is_rising(result)
  claim every station in result { station < timeline.marks.size }
  claim every witness in change.witnesses {
    if witness < timeline.marks.size { result.has(witness) }
  }

  claim every station in 0..timeline.marks.size {
    every slot in change.slot..end {
      if change.motion == :sinking and timeline.is_marked(station, slot, :sinking) {
        result.has(station)
      }
    }
  }

  claim every station in result {
    change.witnesses.has(station)
      or any slot in change.slot..end { timeline.is_marked(station, slot, change.motion) }
  }

  var found = List<Size>()
  for station, marks in timeline.marks {
    if change.witnesses.has(station) or agrees(marks[change.slot..end], change) {
      found.push(station)
    }
  }

  found
}

fn agrees(marks: [Mark], change: Change) -> Bool {
  claim if result or change.motion == :sinking {
    result == any mark in marks { mark.motion == change.motion }
  }

  alike = marks.count(mark => mark.motion == change.motion)
  if change.motion == :sinking { return alike > 0 }
  2 * alike > marks.count(mark => mark.motion is not none)
}

// Returns one station's part in that episode, which may have ended as early as `earliest_end`.
pub fn measured(
  timeline: Timeline,
  station: Size,
  change: Change,
  end: Size,
  earliest_end: Day,
) -> Supporter {
  claim result.station == station

  marks = timeline.marks[station][..]
  var from = change.slot, to = end
  is_sinking = change.motion == :sinking
  if is_sinking {
    // A station's own fall may begin a little before the others', or end a little after. One that's
    // filled in across an outage counts from the first day of START.
    (near_from, near_to) = timeline.slots_near(from, to)
    while from > 0 and marks[from - 1].motion == :sinking {
      is_in_start = marks[from - 1].is_filled_in and from > change.earliest
      if from > near_from or is_in_start { from -= 1 } else { break }
    }

    while to < near_to and marks[to].motion == :sinking { to += 1 }
  }

  // Once a swelling or a sinking may be over, a station that stops has no more part in it.
  if change.motion != :pause {
    in_doubt = max(timeline.slot_after(earliest_end), change.slot)
    if marks[in_doubt..end].find_where(mark => mark.rules_out(change.motion)) is some(stop) {
      to = in_doubt + stop
    }
  }

  // A fall outside a sinking episode is one station's alone, and is left out.
  counted = marks[from..to].filter(mark => (mark.motion == :sinking) == is_sinking)
  Supporter {
    station,
    movement: counted.filter_map(mark => mark.rise).sum(),
    is_approximate: marks[change.earliest..end].any(mark => mark.rise is none or mark.is_inferred),
  }
}

// Returns the median movement. Of two middle ones it takes the smaller, so that one station alone
// can't make it large.
pub fn typical_movement(all: [Supporter]) -> F64 {
  require all.size > 0

  all.map(supporter => supporter.movement).sorted_by(movement => movement.abs())[(all.size - 1) / 2]
}
