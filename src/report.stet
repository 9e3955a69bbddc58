// Writes the catalog out.
part outlook_report

import json { Json }
import time
import unicode
import ./catalog { Episode }
import ./motion { Motion }
import ./network { Range, Station, date }
import ./outlook { Outlook, Refill }
import ./peak { FromPeak, Recovery }
import ./prospect { PeakDue, Prospect }
import ./support { Supporter }

// Returns a table for people, with a line for each episode.
pub fn as_table(episodes: [Episode], stations: [Station]) -> Text {
  var rows: List<List<Text>> = [["KIND", "START", "END", "MOVEMENT", "PEAK REGAINED", "STATIONS"]]
  for i, episode in episodes {
    movements = listed_supporters(episode).map(supporter => {
      mark = if supporter.is_approximate { "~" } else { "" }
      "{stations[supporter.station].name} {mark}{signed(supporter.movement)}"
    })

    rows.push([
      episode.motion.name,
      dates(episode.start),
      if i == episodes.size - 1 { open_end(episode.end) } else { dates(episode.end) },
      "{signed(support.typical_movement(episode.supporters))} mm",
      recovery_text(episode.recovery),
      movements.join(", "),
    ])
  }

  unicode.format_table(rows, [:left, :left, :left, :right])
}

// Returns the supporters' positions in the order that they're printed, the greatest movement first.
fn listing_order(supporters: [Supporter]) -> List<Int> {
  List.filled_by(supporters.size, at => at).sorted_by(at => -supporters[at].movement.abs().round())
}

fn listed_supporters(episode: Episode) -> List<Supporter> {
  listing_order(episode.supporters).map(at => episode.supporters[at])
}

fn dates(range: Range) -> Text {
  if range.earliest == range.latest { return "{date(range.latest)}" }
  "{date(range.earliest)}..{date(range.latest)}"
}

fn open_end(end: Range) -> Text {
  if end.earliest == end.latest { "ongoing" } else { "{date(end.earliest)} or later" }
}

fn recovery_text(recovery: Recovery?) -> Text {
  match recovery {
    none => ""
    some(:regained(range)) => dates(range)
    some(:not_yet) => "not yet"
    some(:unknown) => "unknown"
  }
}

fn signed(mm: F64) -> Text {
  sign = if mm >= 0.5 { "+" } else if mm <= -0.5 { "-" } else { "" }
  sign + mm.abs().to_fixed(0)
}

expect [12.5, 0.5, 0.4, -0.4, -0.5].map(mm => signed(mm)) == ["+13", "+1", "0", "0", "-1"]

data Dates { earliest: time.Date, latest: time.Date }
data StationEntry { name: Text, movement_mm: F64, is_approximate: Bool }
type PeakEntry = regained(Dates) | not_yet | unknown

data EpisodeEntry {
  kind: Motion,
  first_day: time.Date,
  last_day: time.Date,
  start: Dates,
  end: Dates,
  movement_mm: F64,
  peak: PeakEntry?,
  stations: List<StationEntry>,
}

data Document { episodes: List<EpisodeEntry> }
Document is Json
PeakEntry is Json { tag = :member("status") }

// Returns the same catalog for programs, with the days that are assigned to each episode.
pub fn as_json(episodes: [Episode], stations: [Station]) -> Text {
  entries = episodes.map(episode => EpisodeEntry {
    kind: episode.motion,
    first_day: date(episode.first_day),
    last_day: date(episode.last_day),
    start: Dates.of(episode.start),
    end: Dates.of(episode.end),
    movement_mm: to_tenths(support.typical_movement(episode.supporters)),
    peak: episode.recovery.map(recovery => PeakEntry.of(recovery)),
    stations: listed_supporters(episode).map(supporter => StationEntry {
      name: stations[supporter.station].name,
      movement_mm: to_tenths(supporter.movement),
      is_approximate: supporter.is_approximate,
    }),
  })

  json.encode(Document { episodes: entries }) + "\n"
}

fn Dates.of(range: Range) -> Dates {
  Dates { earliest: date(range.earliest), latest: date(range.latest) }
}

fn PeakEntry.of(recovery: Recovery) -> PeakEntry {
  match recovery {
    :regained(range) => :regained(Dates.of(range))
    :not_yet => :not_yet
    :unknown => :unknown
  }
}

// Adding zero turns -0 into 0.
fn to_tenths(mm: F64) -> F64 { (mm * 10.0).round() / 10.0 + 0.0 }
