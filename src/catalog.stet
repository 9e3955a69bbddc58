// Divides the observed days into episodes.
part rules, proofs/catalog

import ./blind_spots { BlindSpots }
import ./changes { Change }
import ./ending
import ./motion { Leg, Motion, Thresholds }
import ./network { Day, Range, Station, is_observed, is_rising }
import ./peak { History, Recovery }
import ./support { Draft, Supporter }
import ./swaps
import ./timeline { Timeline }

// A day's movement is the change since the day before, so a sinking starts on the first day that's
// lower. `start` and `end` say when the movement really began and ended, as nearly as that's known.
// Each day in doubt is assigned to the earlier episode, which gives `first_day` and `last_day`.
pub data Episode {
  motion: Motion,
  first_day: Day,
  last_day: Day,
  start: Range,
  end: Range,
  supporters: List<Supporter>,
  recovery: Recovery? = none,  // only a sinking has one
}

// Returns the episodes in order. There are none if no two stations overlap for long enough.
pub fn catalog(stations: [Station], thresholds: Thresholds) -> List<Episode> {
  catalog_from(stations, motion.legs_of(motion.tracks(stations, thresholds)), thresholds)
}

// Returns the catalog of stations that have been fitted already.
pub fn catalog_from(
  stations: [Station],
  legs: [List<Leg>],
  thresholds: Thresholds,
) -> List<Episode> {
  proved require are_legs_of(legs, stations)
  spec timeline = timeline_of(stations, legs)

  // There's a catalog exactly if two stations overlap.
  claim (result.size > 0)
    == any slot in 1..timeline.days.size { changes.do_two_overlap(timeline, slot) }

  // No sinking that two stations share is missed.
  claim are_sinkings_found(result, timeline)

  // One station alone never establishes an episode.
  claim every episode in result { has_several_stations(episode, stations.size) }
  claim every episode in result { is_shared(episode, timeline) }

  // Each supporting station moved that way, by the fit to its own readings.
  claim every episode in result { did_stations_move(episode, legs) }

  // Episodes never overlap.
  claim are_in_order(result)

  // Every observed day belongs to one.
  claim every day: Day {
    if result.size > 0 and is_observed(stations, day) {
      any episode in result { holds(episode, day) }
    }
  }

  // A change is never dated to a day inside a gap, or to the day that ends one.
  claim every i in 1..result.size {
    is_observed(stations, result[i].start.latest)
      and if result[i].start.earliest == result[i].start.latest {
        is_observed(stations, result[i].start.latest - 1)
      }
  }

  // A START holds every day on which the episode may have begun, and an END keeps that doubt.
  claim are_starts_bracketed(result, timeline) and do_ends_meet_starts(result)

  // The ground is never said to have surely moved on after its stations were last seen doing so.
  claim every episode in result { ends_as_seen(episode, timeline) }

  // Each END begins exactly where README.md says, no later and no earlier.
  claim every i, episode in result { has_exact_end(episode, result.get(i + 1)?.start, timeline) }

  // A station's movement has all that it did before it stopped, and nothing that it did after.
  claim every episode in result { has_its_movements(episode, timeline) }

  // No station goes down in a swelling.
  claim every episode in result { is_upward_if_swelling(episode) }

  // Every sinking, and nothing else, says when its stations were back at their peaks.
  claim are_peaks_judged(result, legs)

  // A peak is regained between two readings at those stations, so a gap makes that a range.
  claim every episode in result { is_peak_read(episode, stations) }

  // A start or an end is a single day only if the stations that took part were read on both sides.
  // They may have been cut off from a sinking whose END is a range.
  claim are_exact_dates_read(result, stations, timeline)

  marked = timeline_of(stations, legs)
  shared = changes.shared_changes(marked, thresholds)
  dated = episodes(marked, BlindSpots(marked, legs), shared)
  all = with_recoveries(dated, legs)

  // Adding the recoveries leaves each END as it was.
  prove every i, episode in all { has_exact_end(episode, all.get(i + 1)?.start, marked) } by {
    end_is_kept(dated[i], episode, dated.get(i + 1)?.start, marked)
  }

  proof stations_moved(all, shared, marked, legs)
  prove every episode in all { is_peak_read(episode, stations) } by {
    peak_is_read(episode, stations, legs)
  }

  proof sinkings_are_found(all, shared, marked)
  prove are_starts_bracketed(all, marked) by { starts_are_bracketed(all, shared, marked) }
  proof exact_dates_are_read(all, shared, marked, stations)
  if all.size > 0 {
    proof end_to_end_divides(all, marked.days[0], marked.days[marked.days.size - 1])

    // Those are the first and last observed days.
    prove every day: Day {
      if is_observed(stations, day) { marked.days[0] <= day <= marked.days[marked.days.size - 1] }
    }
  }

  all
}

// A logged antenna swap never counts as ground movement. The whole catalog is the same, whatever
// the jumps at any number of swaps and stations.
pub proof fn swaps_change_nothing(plain: [Station], jumped: [Station], thresholds: Thresholds) {
  require plain.size == jumped.size
  require every i, station in plain { swaps.differ_only_by_jumps(station, jumped[i]) }
  claim if catalog(plain, thresholds) returns a and catalog(jumped, thresholds) returns b {
    identical(a, b)
  }

  motion.tracks_ignore_swaps(plain, jumped, thresholds)
  same_members_sorted(network.observed_days(jumped), network.observed_days(plain), (a, b) => a < b)
}

fn timeline_of(stations: [Station], legs: [List<Leg>]) -> Timeline {
  proved require are_legs_of(legs, stations)
  claim result.follows(legs, 2)
  claim every day: Day { result.days.has(day) == is_observed(stations, day) }
  claim reads_only_readings(result, stations)

  Timeline(network.observed_days(stations), legs)
}

pub fn Episode.possible_days(self) -> Range {
  Range { earliest: @start.earliest, latest: @last_day }
}

pub fn history_of(all: [Episode]) -> History {
  require all.size > 0
  claim is_history_of(result, all)

  sinkings = all.filter(episode => episode.motion == :sinking)
  History {
    sinkings: sinkings.map(sinking => sinking.possible_days()),
    first_day: all[0].first_day,
    today: all[all.size - 1].last_day,
  }
}

fn with_recoveries(all: [Episode], legs: [List<Leg>]) -> List<Episode> {
  claim result.size == all.size
  claim every i, episode in result {
    episode.motion == all[i].motion
      and episode.first_day == all[i].first_day
      and episode.last_day == all[i].last_day
      and episode.start == all[i].start
      and episode.end == all[i].end
      and identical(episode.supporters, all[i].supporters)
  }

  claim are_peaks_judged(result, legs)
  claim every episode in result { is_between_legs(episode.recovery, episode.stations(), legs) }

  if all.is_empty() { return [] }
  history = history_of(all)
  all.map(episode => Episode { ..episode, recovery: recovery(episode, history, legs) })
}

fn recovery(episode: Episode, history: History, legs: [List<Leg>]) -> Recovery? {
  claim is_judged(Episode { ..episode, recovery: result }, history, legs)
  claim is_between_legs(result, episode.stations(), legs)

  if episode.motion != :sinking { return none }
  span = episode.possible_days()
  own = episode.supporters.map(supporter => {
    history.station_recovery(legs[supporter.station], span, episode.start.latest)
  })

  peak.shared_recovery(own)
}

fn episodes(timeline: Timeline, blind_spots: BlindSpots, all: [Change]) -> List<Episode> {
  proved require timeline.is_whole(), changes.are_sound(all, timeline)
  claim result.size == all.size
  claim every episode in result { has_several_stations(episode, timeline.marks.size) }
  claim if all.size > 0 {
    are_end_to_end(result, timeline.days[0], timeline.days[timeline.days.size - 1])
  }

  claim every i in 1..result.size { is_dated_by(timeline.days, result[i].start) }
  claim are_made_from(result, all, timeline) and do_ends_meet_starts(result)
  claim every episode in result { has_its_movements(episode, timeline) }
  claim every episode in result { is_upward_if_swelling(episode) }
  claim every episode in result { ends_as_seen(episode, timeline) }
  claim every i, episode in result { has_exact_end(episode, result.get(i + 1)?.start, timeline) }

  frames(timeline, all).map(frame => episode_of(frame, timeline, blind_spots))
}

// Where an episode lies among the others, which is settled before its supporters are.
data Frame {
  change: Change,  // the one that begins it
  end_slot: Size,  // that of the next change, or else the number of slots
  start: Range,
  next_start: Range?,
  is_first: Bool,
}

spec fn Frame.fits(self, timeline: Timeline) -> Bool {
  timeline.is_whole()
    and 1 <= @change.slot < @end_slot <= timeline.days.size
    and changes.is_established(timeline, @change.slot, @change.motion, @change.witnesses)
    and ending.is_start_of(@start, @change, timeline)
    and if @next_start is some(next) {
      @end_slot < timeline.days.size
        and next.latest == timeline.days[@end_slot]
        and @start.earliest < next.earliest
    } else {
      @end_slot == timeline.days.size
    }
}

fn frames(timeline: Timeline, all: [Change]) -> List<Frame> {
  proved require timeline.is_whole(), changes.are_sound(all, timeline)
  claim every frame in result { frame.fits(timeline) }

  starts = start_ranges(timeline.days, all)
  List.filled_by(all.size, i => Frame {
    change: all[i],
    end_slot: all.get(i + 1)?.slot else timeline.days.size,
    start: starts[i],
    next_start: starts.get(i + 1),
    is_first: i == 0,
  })
}

// An episode's supporters and `earliest_end`, the first day of its END, depend on each other. So
// this takes the latest day that gives supporters who end it on that same day.
fn episode_of(frame: Frame, timeline: Timeline, blind_spots: BlindSpots) -> Episode {
  proved require frame.fits(timeline)
  claim is_episode_of(result, frame, timeline)

  motion = frame.change.motion
  in_doubt = frame.narrowest_end(timeline).earliest
  var nearest = frame.start.earliest
  for earliest_end in ending.possible_earliest_ends(timeline, motion, frame.start, in_doubt) {
    episode = episode_assuming(earliest_end, frame, timeline, blind_spots)
    if episode.end.earliest == earliest_end { return episode }
    if episode.end.earliest > earliest_end { nearest = max(nearest, earliest_end) }
  }

  // A station may make a swelling so long that it no longer mostly swelled in it. It's kept.
  if motion == :sinking { panic("a longer sinking loses no station, so some day fits") }
  episode_assuming(nearest, frame, timeline, blind_spots)
}

// Returns the episode with the supporters that it would have if its END began on `earliest_end`,
// and with the END that they give it.
fn episode_assuming(
  earliest_end: Day,
  frame: Frame,
  timeline: Timeline,
  blind_spots: BlindSpots,
) -> Episode {
  proved require frame.fits(timeline)
  claim if frame.change.motion != :sinking or result.end.earliest == earliest_end {
    is_episode_of(result, frame, timeline)
  }

  Frame { change, end_slot, start, .. } = frame
  stations = support.stations(timeline, Draft { change, end_slot, earliest_end })
  end = frame.end_with(stations, timeline)
  draft = Draft { change, end_slot, earliest_end: end.earliest }

  // These are two different stations, and both are among the supporters.
  prove change.witnesses[0] < change.witnesses[1]
  episode = Episode {
    motion: change.motion,
    first_day: if frame.is_first { timeline.days[0] } else { start.latest },
    last_day: end.latest,
    start,
    end,
    supporters: stations.map(
      station => support.supporter_of(timeline, blind_spots, station, draft)
    ),
  }

  prove every supporter in episode.supporters {
    support.has_its_movement(supporter, timeline, episode.extent())
  } by {
    support.extent_is_widened(supporter, timeline, draft.extent(timeline), episode.extent())
  }

  episode
}

// Returns the END that an episode has if these stations support it.
fn Frame.end_with(self, stations: [Size], timeline: Timeline) -> Range {
  proved require @fits(timeline), is_rising(stations)
  claim @change.motion == :pause or result.earliest <= @start.earliest or any station in stations {
    is_seen(timeline, station, @change.motion, result.earliest, result.latest)
  }

  end = @narrowest_end(timeline)
  if @change.motion == :pause { return end }
  shared = ending.last_shared_day(timeline, stations, @change, @start, end.latest)
  sure = ending.last_sure_day(timeline, stations, @change.motion, shared, end.latest)
  Range { earliest: min(end.earliest, sure), latest: end.latest }
}

// Returns the END that an episode has before its own stations are asked. They can only widen it.
fn Frame.narrowest_end(self, timeline: Timeline) -> Range {
  proved require ending.is_start_of(@start, @change, timeline)

  next = @next_start else return ending.open_end(timeline, @change, @start)
  Range { earliest: next.earliest - 1, latest: next.latest - 1 }
}

fn start_ranges(days: [Day], all: [Change]) -> List<Range> {
  proved require is_rising(days)
  proved require every j, change in all {
    1 <= change.earliest <= change.slot < days.size
      and every i in 0..j { all[i].slot < change.slot }
  }

  claim result.size == all.size
  claim every i in 1..all.size {
    result[i].latest == days[all[i].slot]
      and is_dated_by(days, result[i])
      and result[i].earliest == max(days[all[i].earliest - 1], result[i - 1].earliest) + 1
  }

  claim if all.size > 0 {
    result[0].earliest == days[0]
      and result[0].latest
        == if days[all[0].slot] == days[0] + 1 { days[0] } else { days[all[0].slot] }
  }

  var starts = List<Range>()
  for at, change in all {
    invariant if at > 0 { starts[at - 1].earliest <= days[all[at - 1].slot] }

    latest = days[change.slot]
    if starts.last() is some(previous) {
      // Two changes may share a gap, and then the first of them has at least a day of it.
      earliest = max(days[change.earliest - 1], previous.earliest) + 1
      starts.push(Range { earliest, latest })
    } else {
      // The first episode was already under way, unless it could only be established later.
      starts.push(Range {
        earliest: days[0],
        latest: if latest == days[0] + 1 { days[0] } else { latest },
      })
    }
  }

  starts
}
