// Divides the observed days into episodes.
import ./changes { Change }
import ./motion { Leg, Motion, Thresholds }
import ./network { Day, Range, Station }
import ./peak { History, Recovery }
import ./support { Supporter }
import ./timeline { Timeline }

// A day's movement is the change since the day before, so a sinking starts on the first day that's
// lower. `start` and `end` say when the movement really began and ended, as nearly as that's known.
// Each day in doubt is assigned to the earlier episode, which gives `first_day` and `last_day`.
pub data Episode {
  motion: Motion,
  first_day: Day,
  last_day: Day,
  start: Range,
  end: Range,
  supporters: List<Supporter>,
  recovery: Recovery? = none,  // only a sinking has one
}

// Returns the episodes in order. There are none if no two stations overlap for long enough.
pub fn catalog(stations: [Station], thresholds: Thresholds) -> List<Episode> {
  legs = stations.map(station => motion.legs(station, thresholds))
  timeline = Timeline(network.observed_days(stations), legs)
  with_recoveries(episodes(timeline, changes.shared_changes(timeline, thresholds)), legs)
}

fn Episode.possible_days(self) -> Range { Range { earliest: @start.earliest, latest: @last_day } }

fn with_recoveries(all: [Episode], legs: [List<Leg>]) -> List<Episode> {
  last = all.last() else return []
  sinkings = all.filter(episode => episode.motion == :sinking)
  history = History {
    sinkings: sinkings.map(sinking => sinking.possible_days()),
    today: last.last_day,
  }

  all.map(episode => Episode { ..episode, recovery: recovery(episode, history, legs) })
}

fn recovery(episode: Episode, history: History, legs: [List<Leg>]) -> Recovery? {
  if episode.motion != :sinking { return none }
  peak.shared_recovery(episode.supporters.map(supporter => {
    history.station_recovery(legs[supporter.station], episode.possible_days())
  }))
}

fn episodes(timeline: Timeline, all: [Change]) -> List<Episode> {
  days = timeline.days[..]
  starts = start_ranges(days, all)
  List.filled_by(all.size, i => {
    change = all[i]
    is_last = i == all.size - 1
    Episode {
      motion: change.motion,
      first_day: if i == 0 { days[0] } else { starts[i].latest },
      last_day: if is_last { days[days.size - 1] } else { starts[i + 1].latest - 1 },
      start: starts[i],
      end: if is_last {
        open_end(timeline, change, starts[i])
      } else {
        Range { earliest: starts[i + 1].earliest - 1, latest: starts[i + 1].latest - 1 }
      },
      supporters: support.supporters(
        timeline,
        change,
        if is_last { days.size } else { all[i + 1].slot },
      ),
    }
  })
}

fn start_ranges(days: [Day], all: [Change]) -> List<Range> {
  var starts = List<Range>()
  for change in all {
    latest = days[change.slot]
    if starts.last() is some(previous) {
      // Two changes may share a gap, and then the first of them has at least a day of it.
      earliest = max(days[change.earliest - 1], previous.earliest) + 1
      starts.push(Range { earliest, latest })
    } else {
      // The first episode was already under way, unless it could only be established later.
      starts.push(Range {
        earliest: days[0],
        latest: if latest == days[0] + 1 { days[0] } else { latest },
      })
    }
  }

  starts
}

// The last episode is known to have lasted for as long as two stations showed it.
fn open_end(timeline: Timeline, change: Change, start: Range) -> Range {
  latest = timeline.days[timeline.days.size - 1]
  for slot in reverse change.slot..timeline.days.size {
    if timeline.marks.count(marks => marks[slot].seen() == change.motion) >= 2 {
      return Range { earliest: timeline.days[slot], latest }
    }
  }

  Range { earliest: start.earliest, latest }
}
