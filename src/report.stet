// Writes the catalog out.
import unicode
import ./catalog { Episode }
import ./network { Range, Station, date }
import ./peak { Recovery }
import ./support { Supporter }

// Returns a table for people, with a line for each episode.
pub fn as_table(episodes: [Episode], stations: [Station]) -> Text {
  var rows: List<List<Text>> = [["KIND", "START", "END", "MOVEMENT", "PEAK REGAINED", "STATIONS"]]
  for i, episode in episodes {
    movements = greatest_first(episode.supporters).map(supporter => {
      mark = if supporter.is_approximate { "~" } else { "" }
      "{stations[supporter.station].name} {mark}{signed(supporter.movement)}"
    })

    rows.push([
      episode.motion.name,
      dates(episode.start),
      if i == episodes.size - 1 { open_end(episode.end) } else { dates(episode.end) },
      "{signed(support.typical_movement(episode.supporters))} mm",
      recovery_text(episode.recovery),
      movements.join(", "),
    ])
  }

  unicode.format_table(rows, [:left, :left, :left, :right])
}

fn greatest_first(supporters: [Supporter]) -> List<Supporter> {
  supporters.sorted_by(supporter => -supporter.movement.abs().round())
}

fn dates(range: Range) -> Text {
  if range.earliest == range.latest { return "{date(range.latest)}" }
  "{date(range.earliest)}..{date(range.latest)}"
}

fn open_end(end: Range) -> Text {
  if end.earliest == end.latest { "ongoing" } else { "{date(end.earliest)} or later" }
}

fn recovery_text(recovery: Recovery?) -> Text {
  match recovery {
    none => ""
    some(:regained(range)) => dates(range)
    some(:not_yet) => "not yet"
    some(:unknown) => "unknown"
  }
}

fn signed(mm: F64) -> Text {
  sign = if mm >= 0.5 { "+" } else if mm <= -0.5 { "-" } else { "" }
  sign + mm.abs().to_fixed(0)
}

expect [12.5, 0.4, -0.4, -0.5].map(mm => signed(mm)) == ["+13", "0", "0", "-1"]
