// Writes the outlook out.
part of report

// Returns a table for people, with lines for the ground and the stations of each sinking.
pub fn outlook_as_table(ahead: Outlook, stations: [Station]) -> Text {
  var rows: List<List<Text>> = [["SINKING", "STATION", "FROM PEAK", "RATE", "PEAK DUE"]]
  for refill in ahead.refills {
    rows.push(prospect_row(refill.sinking.start, "ground", refill.ground))
    for (name, own) in listed_prospects(refill, stations) {
      rows.push(prospect_row(refill.sinking.start, name, own))
    }
  }

  unicode.format_table(rows, [:left, :left, :right, :right])
}

// Returns each of the sinking's stations by its name, with its prospect.
fn listed_prospects(refill: Refill, stations: [Station]) -> List<(Text, Prospect)> {
  supporters = refill.sinking.supporters
  listing_order(supporters).map(at => (stations[supporters[at].station].name, refill.stations[at]))
}

fn prospect_row(start: Range, name: Str, shown: Prospect) -> List<Text> {
  [
    dates(start),
    name,
    shown.from_peak.map(heights => from_peak_text(heights)) else "",
    shown.rate.map(rate => rate_text(rate)) else "",
    due_text(shown.peak),
  ]
}

fn from_peak_text(heights: FromPeak) -> Text {
  (lowest, highest) = (signed(heights.lowest), signed(heights.highest))
  if lowest == highest { "{lowest} mm" } else { "{lowest}..{highest} mm" }
}

expect from_peak_text(FromPeak { lowest: -0.4, highest: 0.4 }) == "0 mm"
expect from_peak_text(FromPeak { lowest: 0.4, highest: 0.6 }) == "0..+1 mm"

fn rate_text(rate: F64) -> Text {
  rounded = to_tenths(rate)
  sign = if rounded > 0.0 { "+" } else { "" }
  sign + rounded.to_fixed(1)
}

expect [2.25, 0.04, -0.04, -0.05, -12.0].map(rate => rate_text(rate))
  == ["+2.3", "0.0", "0.0", "-0.1", "-12.0"]

fn due_text(due: PeakDue) -> Text {
  match due {
    :regained(_) => "regained"
    :due(range) => dates(range)
    :no_date => "no date"
    :unknown => "unknown"
  }
}

type DueEntry = regained | due(Dates) | no_date | unknown

// The ground's has no name.
data ProspectEntry { name: Text?, from_peak_mm: FromPeak?, mm_a_day: F64?, peak: DueEntry }
data RefillEntry { start: Dates, ground: ProspectEntry, stations: List<ProspectEntry> }

data OutlookDocument { today: time.Date, sinkings: List<RefillEntry> }
OutlookDocument is Json
DueEntry is Json { tag = :member("status") }

// Returns the same outlook for programs.
pub fn outlook_as_json(ahead: Outlook, stations: [Station]) -> Text {
  sinkings = ahead.refills.map(refill => RefillEntry {
    start: Dates.of(refill.sinking.start),
    ground: ProspectEntry.of(none, refill.ground),
    stations: listed_prospects(refill, stations).map(((name, own)) => ProspectEntry.of(name, own)),
  })

  json.encode(OutlookDocument { today: date(ahead.today), sinkings }) + "\n"
}

fn ProspectEntry.of(take name: Text?, shown: Prospect) -> ProspectEntry {
  ProspectEntry {
    name,
    from_peak_mm: shown.from_peak.map(heights => FromPeak {
      lowest: to_tenths(heights.lowest),
      highest: to_tenths(heights.highest),
    }),
    mm_a_day: shown.rate.map(rate => to_tenths(rate)),
    peak: DueEntry.of(shown.peak),
  }
}

fn DueEntry.of(due: PeakDue) -> DueEntry {
  match due {
    :regained(_) => :regained
    :due(range) => :due(Dates.of(range))
    :no_date => :no_date
    :unknown => :unknown
  }
}
