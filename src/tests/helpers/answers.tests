// Runs the whole analysis and describes its answer, for the tests of other modules.
import ../../catalog { Episode }
import ../../motion { Thresholds }
import ../../network { Range, Station }
import ../../outlook { Refill }
import ../../prospect { PeakDue }

pub fn catalog_of(stations: [Station], thresholds: Thresholds = Thresholds {}) -> List<Episode> {
  catalog.catalog(stations, thresholds)
}

pub fn days_of(range: Range) -> Text {
  if range.earliest == range.latest { "{range.latest}" } else { "{range.earliest}..{range.latest}" }
}

// Describes each episode by its motion, start and end.
pub fn outline(stations: [Station]) -> Text {
  described = catalog_of(stations)
    .map(episode => "{episode.motion.name} {days_of(episode.start)} to {days_of(episode.end)}")
  described.join(", ")
}

// Describes each sinking by its START, its END and its stations' falls.
pub fn sinkings(stations: [Station], thresholds: Thresholds = Thresholds {}) -> List<Text> {
  catalog_of(stations, thresholds).filter(episode => episode.motion == :sinking).map(found => {
    (start, end) = (found.start, found.end)
    falls = found.supporters.map(each => (-each.movement).to_fixed(1)).join(" ")
    "{start.earliest}..{start.latest} to {end.earliest}..{end.latest}: {falls}"
  })
}

pub fn falls_in(stations: [Station]) -> List<List<F64>> {
  catalog_of(stations)
    .filter(episode => episode.motion == :sinking)
    .map(sinking => sinking.supporters.map(each => each.movement.round()))
}

pub fn sinks_at(stations: [Station], sinking_rate: F64) -> Bool {
  catalog_of(stations, Thresholds { sinking_rate }).any(episode => episode.motion == :sinking)
}

pub fn refills_of(stations: [Station]) -> List<Refill> {
  outlook.outlook(stations, Thresholds {})?.refills else panic("expected a catalog")
}

// Describes each sinking that's listed by its first day, and when the ground is due.
pub fn listed(stations: [Station]) -> List<(Int, PeakDue)> {
  refills_of(stations).map(refill => (Int(refill.sinking.start.earliest), refill.ground.peak))
}
