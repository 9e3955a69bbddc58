// Why a shared error cancels, and why a swap's jump stays at that swap.
part of reference

spec fn have_same_days(a: Station, b: Station) -> Bool {
  every day: Day { a.has_reading(day) == b.has_reading(day) }
}

// Readings are in order, so those of the same days are at the same places.
proof fn days_line_up(a: Station, b: Station) {
  require have_same_days(a, b)
  claim a.readings.size == b.readings.size
    and every i, reading in a.readings { b.readings[i].day == reading.day }

  days_line_up_before(a, b, max(a.readings.size, b.readings.size))
}

proof fn days_line_up_before(a: Station, b: Station, end: Int) {
  require have_same_days(a, b), 0 <= end <= max(a.readings.size, b.readings.size)
  claim end <= min(a.readings.size, b.readings.size)
    and every i in 0..end { a.readings[i].day == b.readings[i].day }

  if end > 0 {
    days_line_up_before(a, b, end - 1)
    prove if end <= a.readings.size { b.has_reading(a.readings[end - 1].day) }
    prove if end <= b.readings.size { a.has_reading(b.readings[end - 1].day) }
  }
}

proof fn errors_cancel(
  plain: Station,
  shifted: Station,
  base: Station,
  shifted_base: Station,
  errors: Map<Day, Int>,
  a: Station,
  b: Station,
) {
  require differ_by(errors, plain, shifted), differ_by(errors, base, shifted_base)
  require is_measured(a, plain, base), is_measured(b, shifted, shifted_base)
  claim a == b

  prove have_same_days(plain, shifted)
  prove have_same_days(base, shifted_base)

  days_line_up(a, b)
  prove every i, reading in a.readings { b.readings[i] == reading }
}

spec fn all_differ_by(errors: Map<Day, Int>, plain: [Station], shifted: [Station]) -> Bool {
  plain.size == shifted.size
    and every i, station in plain { differ_by(errors, station, shifted[i]) }
}

proof fn others_line_up(plain: [Station], shifted: [Station], errors: Map<Day, Int>, name: Str) {
  require all_differ_by(errors, plain, shifted)
  claim all_differ_by(
    errors,
    plain.filter(station => station.name != name),
    shifted.filter(station => station.name != name),
  )

  if plain.size > 0 {
    others_line_up(plain[..plain.size - 1], shifted[..plain.size - 1], errors, name)
  }
}

// Two readings with no swap from one to the other are shifted alike, however many lie between.
proof fn shift_is_steady(plain: Station, jumped: Station, from: Int, to: Int) {
  require swaps.differ_only_by_jumps(plain, jumped), 0 <= from <= to < plain.readings.size
  require not any day in plain.swaps { plain.readings[from].day <= day <= plain.readings[to].day }
  claim jumped.readings[to].height - plain.readings[to].height
    == jumped.readings[from].height - plain.readings[from].height

  if from < to { shift_is_steady(plain, jumped, from, to - 1) }
}

spec fn place_of(station: Station, day: Int) -> Int {
  claim if station.has_reading(day) {
    0 <= result < station.readings.size and station.readings[result].day == day
  }

  claim every i, reading in station.readings {
    if reading.day == day { result == i }
  }

  station.readings.find_where(reading => reading.day == day) else -1
}

proof fn comes_from(
  measured: Station,
  station: Station,
  base: Station,
  at: Int,
  own: Int,
  level: Int,
) {
  require is_measured(measured, station, base), 0 <= at < measured.readings.size
  require 0 <= own < station.readings.size, 0 <= level < base.readings.size
  require measured.readings[at].day == station.readings[own].day == base.readings[level].day
  claim is_difference(measured.readings[at], station.readings[own], base.readings[level])
}

proof fn jumps_carry_over(
  plain: Station,
  jumped: Station,
  base: Station,
  jumped_base: Station,
  a: Station,
  b: Station,
) {
  require differ_by_whole_jumps(plain, jumped), differ_by_whole_jumps(base, jumped_base)
  require is_measured(a, plain, base), is_measured(b, jumped, jumped_base)
  claim swaps.differ_only_by_jumps(a, b)

  days_line_up(a, b)
  prove every i in 1..a.readings.size {
    if not any day in a.swaps { a.readings[i - 1].day <= day <= a.readings[i].day } {
      b.readings[i].height - b.readings[i - 1].height
        == a.readings[i].height - a.readings[i - 1].height
    }
  } by {
    spec from = a.readings[i - 1].day
    spec to = a.readings[i].day
    comes_from(a, plain, base, i - 1, place_of(plain, from), place_of(base, from))
    comes_from(b, jumped, jumped_base, i - 1, place_of(plain, from), place_of(base, from))
    comes_from(a, plain, base, i, place_of(plain, to), place_of(base, to))
    comes_from(b, jumped, jumped_base, i, place_of(plain, to), place_of(base, to))
    shift_is_steady(plain, jumped, place_of(plain, from), place_of(plain, to))
    shift_is_steady(base, jumped_base, place_of(base, from), place_of(base, to))
  }
}
