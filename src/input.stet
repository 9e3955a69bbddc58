// Reads the positions and the maintenance log, which are both CSV.
import csv
import time
import unicode
import ./network { Day, Millimeters, Reading, Station, max_position, ticks_per_micrometer }

data PositionRow { station: Text, date: time.Date, up_mm: F64? }
PositionRow is csv.Csv

// Any other word is refused, since a misspelled swap would otherwise count as ground movement.
table Event | causes_step: Bool {
  antenna   | true
  radome    | true
  receiver  | true
  visit     | false
}

data LogRow { station: Text, date: time.Date, event: Event }
LogRow is csv.Csv

pub data BadRow { line: Int, problem: Text }

BadRow is Shown {
  fn text(self) -> Text { "line {@line}: {@problem}" }
}

fn for_each_row<Row: csv.Csv + Owned, E>(text: Str, handle: fn(Row, Int) fails E) {
  options = csv.RecordOptions { trim_cells: true }
  var reader = csv.named_reader(text, ',')

  // Decoding just the header checks its columns, even if no row follows.
  _ = csv.decode<Row>(reader.names.map(name => quoted(name)).join(","), ',', options)
  while reader.next() { handle(reader.decode<Row>(options), reader.line) }
}

fn quoted(cell: Str) -> Text { "\"" + cell.replace("\"", "\"\"") + "\"" }

// One station under two spellings mustn't count as two, or lose its swaps.
pub fn standard_name(spelling: Str) -> Text { unicode.upper(unicode.name_key(spelling)) }

fn station_name(cell: Str, line: Int) -> Text {
  name = standard_name(cell)
  if name.is_empty() { fail BadRow { line, problem: "the station has no name" } }
  name
}

fn reading_from_mm(day: Day, mm: F64) -> Reading? {
  height = try (mm * 1000.0).round().to_int(-max_position, max_position)
  exact = try Millimeters.from_float(mm, :half_even)
  Reading { day, height, remainder: i32(exact.units - height * ticks_per_micrometer) }
}

fn is_after(day: Day, as_of: Day?) -> Bool { as_of is some(last) and day > last }

// Returns the stations in order of their names. The rows may come in any order. Those after `as_of`
// are checked, and then left out.
pub fn read_positions(text: Str, as_of: Day? = none) -> List<Station> {
  var heights = Map<Text, Map<Day, Reading>>()
  for_each_row(text, (row: PositionRow, line: Int) => {
    name = station_name(row.station, line)
    mm = row.up_mm else return  // An empty height is a day with no reading.
    day = row.date.day_number()
    reading = reading_from_mm(day, mm)
      else fail BadRow { line, problem: "up_mm must be a number within 10,000 km of zero" }
    edit by_day = heights.get_or_insert(name, Map())
    if by_day.has(day) {
      fail BadRow { line, problem: "{name} already has a position for {row.date}" }
    }

    by_day[day] = reading
  })

  for _, edit by_day in heights { by_day.retain((day, _) => not is_after(day, as_of)) }
  heights.retain((_, by_day) => not by_day.is_empty())

  stations = heights.map((name, by_day) => Station {
    name,
    readings: by_day.values().sorted_by(each => each.day),
  })

  stations.sorted_by(station => station.name[..])
}

// Gives each station its swaps. Returns the names that have a swap in the log, but no positions.
// Rows after `as_of` are checked, and then left out.
pub fn read_log(text: Str, edit stations: List<Station>, as_of: Day? = none) -> List<Text> {
  var unknown = List<Text>()
  for_each_row(text, (row: LogRow, line: Int) => {
    name = station_name(row.station, line)
    day = row.date.day_number()
    if not row.event.causes_step or is_after(day, as_of) { return }
    if edit stations.first_where(each => each.name == name) is some(station) {
      station.swaps.push(day)
    } else {
      unknown.push_unique(name)
    }
  })

  unknown
}
