// Removes the steps that equipment changes cause. The rest of the analysis sees a station's heights
// only through `moves`.
import ./network { Day, Reading, Station }

// The way from one reading to the next. Its rise is in micrometers, or none if a swap spoils it.
pub data Move {
  from: Day,
  to: Day,
  rise: Int?,
  is_swapped_soon: Bool = false,  // the first reading may show a swap that was logged late
}

// A swap may be logged this many days after it was made.
const logging_days = 2

pub spec fn are_end_to_end(all: [Move]) -> Bool {
  every i, move in all {
    move.from < move.to and (i == 0 or all[i - 1].to == move.from)
  }
}

pub spec fn is_an_end(all: [Move], day: Int) -> Bool {
  any move in all { move.from == day or move.to == day }
}

// A reading on the day of a swap mixes the old antenna with the new, so it's compared with neither
// of its neighbors. A jump is never estimated and subtracted, since any error would become
// movement.
pub fn moves(readings: [Reading], swaps: [Day]) -> List<Move> {
  claim result.size == max(readings.size - 1, 0)
  claim every i, move in result {
    move.from == readings[i].day and move.to == readings[i + 1].day
  }

  claim every move in result {
    (move.rise is none) == any day in swaps { move.from <= day <= move.to }
  }

  claim every move in result {
    move.is_swapped_soon == any day in swaps { move.from <= day <= move.to and day - move.from < 3 }
  }

  claim every i, move in result {
    if move.rise is some(rise) { rise == readings[i + 1].height - readings[i].height }
  }

  List.filled_by(max(readings.size - 1, 0), i => {
    from = readings[i]
    to = readings[i + 1]
    has_swap = swaps.any(day => from.day <= day <= to.day)
    Move {
      from: from.day,
      to: to.day,
      rise: if has_swap { none } else { to.height - from.height },
      is_swapped_soon: has_swap and swaps.any(day => 0 <= day - from.day <= logging_days),
    }
  })
}

// The two records have the same days and the same log, and every change in height from one reading
// to the next is the same unless a swap touches it. So each swap may shift all later readings by
// any amount, and turn its own day's into anything.
pub spec fn differ_only_by_jumps(plain: Station, jumped: Station) -> Bool {
  plain.swaps == jumped.swaps
    and plain.readings.size == jumped.readings.size
    and (every i, reading in plain.readings { jumped.readings[i].day == reading.day })
    and every i in 1..plain.readings.size {
      jumped.readings[i].height - jumped.readings[i - 1].height
          == plain.readings[i].height - plain.readings[i - 1].height
        or any day in plain.swaps { plain.readings[i - 1].day <= day <= plain.readings[i].day }
    }
}

// The moves are the same, whatever the jumps at any number of logged swaps.
pub proof fn jumps_are_ignored(plain: Station, jumped: Station) {
  require differ_only_by_jumps(plain, jumped)
  claim moves(jumped.readings, jumped.swaps) == moves(plain.readings, plain.swaps)
}

test "only the moves that touch a swap lose their rise" {
  readings = [(1, 10), (2, 12), (3, 500), (4, 916), (5, 918), (9, 30), (10, 29)].map(
    ((day, height)) => Reading { day, height }
  )
  expect moves(readings, [7, 3, 99]).map(move => move.rise) == [2, none, none, 2, none, -1]
}

expect moves([], [1]).is_empty()

test "the first of a gap's swaps says whether it came soon" {
  readings = [10, 30].map(day => Reading { day, height: 0 })
  first = each(9..15)
  expect moves(readings, [25, first])[0].is_swapped_soon == (10 <= first <= 12)
}
