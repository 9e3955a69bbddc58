// How episodes are built from drawn timelines. The whole analysis is tested by subject, in tests/.
import ./tests/helpers/answers { days_of }
import ./tests/helpers/drawing { drawn, drawn_blind_spots }
import ./tests/helpers/ranges { FewDays }

fn drawn_episodes(drawings: [Text]) -> List<Episode> {
  timeline = drawn(drawings)
  episodes(timeline, drawn_blind_spots(drawings), changes.shared_changes(timeline, Thresholds {}))
}

// Returns the first episode that has this motion, in a drawn timeline.
fn drawn_episode(motion: Motion, drawings: [Text]) -> Episode {
  all = drawn_episodes(drawings)
  all.first_where(episode => episode.motion == motion) else panic("expected such an episode")
}

table Deed | drawing: Str {
  rise     | "u"
  stand    | "p"
  fall     | "d"
  unclear  | "?"
  gap      | "."
}

fn drawing_of(deeds: [Deed]) -> Text { deeds.map(deed => deed.drawing).join("") }

fn drawings_of(deeds: [[Deed; 14]]) -> List<Text> { deeds.map(own => drawing_of(own)) }

// --- END and the last sure day ---

fn end_of(motion: Motion, drawings: [Text]) -> Text { days_of(drawn_episode(motion, drawings).end) }

test "one station carries the last sure day forward until its first break" {
  expect end_of(:swelling, ["uuuuuuuud", "uu??????d"]) == "8"
  expect end_of(:swelling, ["uuuu{each("p", "?", "d")}uuud", "uu??????d"]) == "4..8"
  expect end_of(:swelling, ["uuuu..uud", "uu??????d"]) == "4..8"
  expect end_of(:sinking, ["udddppppu", "ud??????u"]) == "4..8"
}

test "two stations make a day sure again after a break" {
  expect end_of(:swelling, ["uu??uuu?d", "uu??u???d"]) == "7..8"
}

test "stations don't take turns to carry the last sure day" {
  expect end_of(:swelling, ["uuuu????d", "uu??uuuud"]) == "4..8"
  expect end_of(:swelling, ["uuuu????d", "uuuu????d", "uuupuuuud"]) == "4..8"
}

test "only an episode's own stations make a day sure" {
  expect end_of(:swelling, ["uu??????d", "uu??????d", "ppppppuup", "ppppppuup"]) == "2..8"
  expect end_of(:swelling, ["uu??????", "uu??????", "ppppppuu", "ppppppuu"]) == "2..8"
}

test "if no two stations were seen moving, the last sure day is carried from the start" {
  expect end_of(:sinking, ["uu..dpppu", "uu..d???u"]) == "3..8"
  expect end_of(:sinking, ["uuddppppu", "uu...d??u"]) == "4..8"
  expect end_of(:sinking, ["uudpu", "uuudu"]) == "4"
}

test "one station doesn't make an end begin later" {
  expect end_of(:swelling, ["uuuuuuuu", "uu??????"]) == "2..8"
  expect end_of(:sinking, ["uuddd?u", "uud???u"]) == "5..6"
}

test "a pause lasts until the next episode starts, however few stations saw it" {
  expect end_of(:pause, ["ppppppppu", "pp??????u"]) == "8"
}

// --- Supporters and their movements ---

fn listed_for(motion: Motion, drawings: [Text]) -> List<(Int, F64)> {
  drawn_episode(motion, drawings).supporters.map(each => (Int(each.station), each.movement))
}

test "a station supports an episode for what it did before it stopped, whatever it does next" (
  is_sinking: Bool,
  days_joined: FewDays,
  afterwards: [Deed; 16],
  is_last: Bool,
) {
  motion: Motion = if is_sinking { :sinking } else { :swelling }
  (own, other, rise) = if is_sinking { ("d", "u", -30.0) } else { ("u", "d", 12.0) }
  joined = "p".repeat(5 - days_joined) + own.repeat(days_joined)
  third = "{joined}pp{drawing_of(afterwards)}????"
  lost = own.repeat(5) + "?".repeat(21) + if is_last { "?" } else { other }

  var expected: List<(Int, F64)> = [(0, 5.0 * rise), (1, 5.0 * rise)]
  if days_joined >= if is_sinking { 1 } else { 3 } { expected.push((2, F64(days_joined) * rise)) }
  expect listed_for(motion, [lost, lost, third]) == expected
}

test "a station that goes on alone adds to the movement until it stops, whatever it does next" (
  is_sinking: Bool,
  days_alone: FewDays,
  afterwards: [Deed; 12],
  is_last: Bool,
) {
  motion: Motion = if is_sinking { :sinking } else { :swelling }
  (own, other, rise) = if is_sinking { ("d", "u", -30.0) } else { ("u", "d", 12.0) }
  stop = each("p", other).repeat(2)
  alone = own.repeat(days_alone) + stop + drawing_of(afterwards) + "???"
  drawings = [alone, "?".repeat(alone.size)].map(middle => {
    "ppppp{own}{middle}{if is_last { "" } else { other }}"
  })

  expect drawn_episode(motion, drawings).supporters.map(each => each.movement)
    == [rise * F64(1 + days_alone), rise]
}

test "whatever each station does, those listed for a sinking fell" (deeds: [[Deed; 14]; 4]) {
  for episode in drawn_episodes(drawings_of(deeds)) {
    expect episode.motion != :sinking or episode.supporters.all(each => each.movement < 0.0)
  }
}

// --- END's first day and the supporters depend on each other ---

// Describes the first episode that has this motion by its stations and its end.
fn stations_and_end(motion: Motion, drawings: [Text]) -> Text {
  episode = drawn_episode(motion, drawings)
  "{episode.supporters.map(each => each.station)} to {days_of(episode.end)}"
}

test "a station that stands still later carries the end, and may bring in another" {
  (a, b, late) = ("uuuu??????????????pd", "uuuu???????????????d", "?????puuu???????????")
  expect stations_and_end(:swelling, [a, b, late]) == "[0, 1] to 4..19"
  expect stations_and_end(:swelling, [a, b, late, "puuuuuuuuppppppppp??"])
    == "[0, 1, 2, 3] to 9..19"
}

test "two stations that join late confirm each other, whatever one of them does next" {
  expect stations_and_end(:sinking, ["d???pu", "d????u", "ppd???", "ppd???"])
    == "[0, 1, 2, 3] to 3..5"
  third = "pppuuuupp{each("p", "u", "d").repeat(4)}??"
  expect stations_and_end(:swelling, [
    "uu???????????pd",
    "uu????????????d",
    third,
    "pppuuuu????????",
  ]) == "[0, 1, 2, 3] to 7..14"
}

test "a station that would support a swelling only if it were left out is listed" {
  expect stations_and_end(:swelling, ["uuuu??????ud", "uuuu???????d", "puuuppppppup"])
    == "[0, 1, 2] to 11"
}

test "stations that are cut off from a sinking may still date the next start" {
  drawings: List<Text> = ["d????u", "d????u", "??ddd?", "????d?"]
  var timeline = drawn(drawings)
  for edit mark in timeline.marks[2][4..6] { mark.is_filled_in = true }
  for silent in 0..3 { timeline.is_read[silent][4..6].fill(false) }
  all = changes.shared_changes(timeline, Thresholds {})
  [sinking, swelling] =
    episodes(timeline, drawn_blind_spots(drawings), all) else panic("expected two episodes")
  expect sinking.supporters.map(each => Int(each.station)) == [0, 1]
  expect days_of(sinking.end) == "1..5" and days_of(swelling.start) == "6"
}

test "an end begins on the latest of all days that fit its supporters" (deeds: [[Deed; 14]; 4]) {
  drawings = drawings_of(deeds)
  (timeline, blind_spots) = (drawn(drawings), drawn_blind_spots(drawings))
  all = changes.shared_changes(timeline, Thresholds {})
  found = episodes(timeline, blind_spots, all)
  for i, episode in found {
    frame = frames(timeline, all)[i]
    for day in reverse episode.start.earliest..=episode.last_day {
      tried = episode_assuming(day, frame, timeline, blind_spots)
      if tried.end.earliest != day { continue }
      expect episode == tried
      break
    }
  }
}
