const header = "station,date,up_mm\n"

fn complaint(positions: Str) -> Text {
  _ = read_positions(positions) catch e { return "{e}" }
  "accepted"
}

test "rows are sorted, names lose their case, and other columns are ignored" {
  text = """
    date, east_mm, up_mm, station
    1970-01-03, 9, -1.25, þorb
    1970-01-02, 9, 7, SENG
    1970-01-01, 9, 0.0004, ÞORB
    1970-01-02, 9, , ÞORB
    """
  expect read_positions(text) == [
    Station { name: "SENG", readings: [Reading { day: 1, height: 7000 }] },
    Station {
      name: "ÞORB",
      readings: [
        Reading { day: 0, height: 0, remainder: 40_000 },
        Reading { day: 2, height: -1250 },
      ],
    },
  ]
}

test "a bad position is refused with its line" {
  good = header + "A,2024-01-01,1\n"
  expect complaint(good + "a,2024-01-01,2") == "line 3: A already has a position for 2024-01-01"
  expect complaint(good + " ,2024-01-02,2") == "line 3: the station has no name"
  row = each("A,2024-02-30,1", "A,2024-01-02,high", "A,2024-01-02,NaN", "A,2024-01-02,1e11", "A,1")
  expect complaint(good + row).contains("line 3")
}

test "a position may be 10,000 km from zero, but no further" {
  row = header + "A,2024-01-01,{each("", "-")}10000000000"
  expect complaint(row) == "accepted"
  expect complaint(row + ".001") == "line 2: up_mm must be a number within 10,000 km of zero"
}

test "a missing column is refused, even with no rows" {
  expect complaint("station,date,height\n").contains("up_mm")
  var stations = List<Station>()
  expect read_log(each("", "SENG,2024-01-01,antenna\n"), edit stations) fails
}

test "the log gives each station its equipment changes" {
  var stations = read_positions(header + "A,1970-01-01,0\nB,1970-01-01,0")
  log = """
    station,date,event,note
    a,1970-01-09,antenna,"iced, and replaced"
    B,1970-01-05,visit,
    A,1970-01-02,radome,
    B,1970-01-04,receiver,
    C,1970-01-04,antenna,
    C,1970-01-06,antenna,
    """
  expect read_log(log, edit stations) == ["C"]
  expect stations[0].swaps == [8, 1] and stations[1].swaps == [3]
}

test "a misspelled event is refused" {
  var stations = read_positions(header + "A,1970-01-01,0")
  expect read_log("station,date,event\nA,1970-01-02,antena", edit stations) fails
}

test "damaged positions are read or refused, with no panic" (position: u16, new_byte: u8?) {
  var bytes = concat([header, "A,2024-01-01,1.5\n\"B\",2024-01-02,-2e3\nB,2024-01-03,\n"])
  index = Int(position) % bytes.size
  if new_byte is some(byte) { bytes[index] = byte } else { bytes.truncate(index) }
  _ = complaint(bytes.utf8_lossy())
}

type DayOfMonth = Int where 1 <= it <= 28
data Row { is_first_station: Bool, day: DayOfMonth, mm: i16? }

fn Row.name(self) -> Text {
  if @is_first_station { "A" } else { "B" }
}

fn Row.line(self) -> Text {
  "{@name()},1970-01-{@day.zero_pad(2)},{if @mm is some(mm) { "{mm}" } else { "" }}\n"
}

test "every row with a height is kept, or else two are for one day" (rows: List<Row>) {
  heights = rows.filter_map(row => row.mm.map(mm => (row.name(), row.day - 1, 1000 * Int(mm))))
  text = header + rows.map(row => row.line()).join("")
  if Set.of(heights.map(((name, day, _)) => (name, day))).size < heights.size {
    expect complaint(text).contains("already has a position")
    return
  }

  kept = read_positions(text).flat_map(station => {
    station.readings.map(reading => (station.name, Int(reading.day), Int(reading.height)))
  })

  expect kept == heights.sorted()
}

test "a bad row stops the run, wherever it is" {
  var lines: List<Text> = ["A,2024-01-01,1", "A,2024-01-02,", "B,2024-01-01,3"]
  at = each(0..=3)
  lines.insert(
    at,
    each(
      "C,2024-01-01,1,5",
      "C,2024-01-01",
      "C,,1",
      "C,1/2/2024,",
      ",2024-01-01,",
      "C,2024-01-01,inf",
    ),
  )
  expect complaint(header + lines.join("\n")).contains("line {at + 2}")
}

test "a bad row of the log is refused, even for a visit or an unknown station" {
  var stations = read_positions(header + "A,1970-01-01,0")
  row = each(
    "A,1970-02-30,visit",
    "Z,soon,antenna",
    "Z,1970-01-02,swap",
    "A,1970-01-02,",
    ",1970-01-02,visit",
    "A,1970-01-02",
  )
  expect read_log("station,date,event\n{row}\nA,1970-01-03,antenna", edit stations) fails
}
