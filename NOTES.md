# Notes

## Open questions about the spec

- **Should a station vote on a peak if it has only a few readings between a swap and an outage?** It has
  the reading that rule 15 asks for, so it votes. But it has no trend to carry across the outage, so its
  peak can be too low, and its date exact and early.
- **Should readings ever be trusted to better than 1 mm?** They aren't. So with a `--sinking-rate` under
  its default, an uneven fall can lose a first or last day of a few millimeters, even without noise.

## Rules that must always hold

1. One station alone never establishes an episode, though a fault at the reference may.
2. A logged antenna swap never counts as ground movement, however large its jump. One that's logged even a
   day late may.
3. No day is in two episodes, and every observed day is in one.
4. A change that happened while nobody was measuring gets a date range, and never a made-up day.
5. The ground isn't said to have regained its peak until several stations are back at theirs.
6. A row that can't be understood stops the run. It's never skipped or guessed at.
7. The ground is never said to have surely been still sinking or swelling after the episode's stations
   were last seen doing so.
8. What one station does after it has stopped swelling or sinking, with no other to confirm it, never
   changes that episode's supporters, their movements or its MOVEMENT. This doesn't outrank the episodes'
   dates: where a lone fall changes those, the supporters and movements follow them.
9. Every station listed for a sinking fell in it, and none listed for a swelling has a downward movement.
10. Without noise, if all of a sinking's stations are due and go on at their RATE, read daily, the
    ground's PEAK DUE date becomes its PEAK REGAINED. That holds once all of them are surely back, and
    only if the new readings leave the fit of the earlier ones as it was. Otherwise the catalog's answer stands.
11. One station alone never gives the ground a number or a date, and every due date ends after today.
12. No jump at a logged swap, and no good row after `--as-of`, changes any answer.
13. With a reference, adding one amount to every station's height on a day, the reference's included,
    changes no answer.
14. The reference never supports an episode, or has a row in the outlook.
15. A station that has no usable reading from the week before a sinking never votes on its peak.
16. Without noise, no steady swelling is fast enough to hide or shrink a sinking that two stations saw.

## Other rules that a user would notice

- Swelling and sinking are vertical, so only heights are read.
- Slow subsidence is a pause. A pause is any time without shared swelling or sudden sinking, and its
  movement may be negative.
- Days that only one station saw stay with the episode that was under way, and make its dates a range.
  If no two stations ever overlap, there can be no catalog, and the input is refused.
- The previous peak is the highest that the ground stood since the sinking before, not the highest ever.
- The thresholds for swelling and for sudden sinking default to the values in README.md.
- A swap of a station with no positions gets a warning, since its name may be misspelled.
- A station's second position for one day is refused, even if the two agree.
- A station can't see a sinking within a day or two of its own swap. Its trend is carried across it if
  its readings on either side are at most 7 days apart.
- One or two wild readings are dropped if the station then comes back to its trend, however steep.
  Readings that go down every day aren't wild. A wild first reading is dropped too, as is one beside a
  swap. The newest is always kept, so a sinking on the last day may vanish the next.
  So is the last before a swap that's logged 3 or more days after it. Of several swaps, the first counts.
  A peak after a gap, or a trough before one, is kept if twice the rise on either side explains it,
  unless the station is on one straight line before and after.
- A station's swelling or sinking also has to exceed five times its noise, taken as at least 1 mm.
- A trend needs five readings, unless they rise faster than `--swelling-rate` by five times the rate's
  error. A pause needs enough of them to rule out swelling.
- Two stations' sinkings are the same one if they're at most 2 days apart.
- Only stations that moved in a swelling or a sinking can end it with a pause, and it takes two.
- A sinking follows a sinking if one of its stations was seen not to sink for 5 days between them,
  while none was seen sinking and no two sank in an outage. A swelling follows a swelling if two of its
  stations were seen not to swell for 5 days, while none swelled. Those days are in the first one's END.
- Stations that stop swelling overrule weaker ones that rise on, unless two of those go on to rise
  by twice `--min-movement`.
- A pause of under 5 days isn't listed, unless it's the last episode.
- If the stations disagree at the start of the record or after a sinking, that's a pause, and its
  stations may include the one that swells alone.
- A trend that's filled in across a gap doesn't date a change. A START ends on a day when one of the
  stations that establish it has a reading. A filled-in rise before that day goes to the episode before,
  and a filled-in fall within START goes to the sinking.
- Two stations overlap only where both can tell what the ground did. If one sinks for all of that time
  and the other doesn't, the input is refused.
- A gap hides a sinking only if the ground is lower after it, by at least a day of `--sinking-rate`.
  A swelling that just falls short across a gap of a week or more gets a pause there, though it may
  have sunk and recovered.
- An outage that ends lower, right before or after a station's fall, is part of that fall. Any other
  hides a fall if it ends lower than the station's slow subsidence on either side explains.
- A station can be sinking on a day when it doesn't go down only if it's seen falling just before or after.
- A station's gap supports only the greatest sinking or swelling that others saw in it. Its net change
  goes to that episode, so a hidden sinking is understated.
- One and the same station has to carry the last sure day forward, and not one that was seen doing
  something else on the day that it's carried from. A swap or an unclear day is a break. So is a gap,
  unless the station did the same before, across and after it.
- Even then, a station isn't seen sinking in an outage of 3 days or more. Nor is it seen swelling in
  one while another of the episode's stations is seen doing something else.
- One day's readings can show that a station has stopped sinking, but it takes a trend or a sudden fall
  to show that it has stopped swelling. What a gap hides shows neither, except that a station that
  comes back lower after END's first day adds no more to a swelling's movement.
- A station's whole fall counts toward a sinking, even if it began a day or two before the others' and
  so within the END of the episode before. It stops where it's shared with the next sinking, unless
  that leaves one of the first sinking's stations with no fall. Its fall's nearest day then counts in both.
- A station's movement has a `~` if its own part touches a gap in which two other stations were seen
  sinking, on the same day or not. One missed day or dropped reading is such a gap.
- An episode's movement leaves out a fall that only one station saw. Of two middle stations, the
  median takes the one that moved less.
- A peak that a gap or a swap may hide lies between the highest that was seen since, and the highest
  that's possible. For that, a swelling goes on through a gap that hides a fall, a subsidence begins
  with the gap before it, and what a swap hides is no movement. PEAK REGAINED runs from the first
  height to the second. It may also begin in a gap that hides a later sinking.
- A station can tell a peak only if it has a reading in the 7 days before START's first day, whenever it
  comes back. That reading must be later than the day of every swap that it had before its fall. A dropped
  reading doesn't count.
- A peak may be regained after further sinkings. A station can't tell if its own fall began over a week
  before START, if it was silent for over a week at the end of the record, if a swap breaks the comparison
  after its fall, or if it may have been back but never surely was. Nor can it after a fresh start, as
  README.md says.
- For a fresh start, a dropped reading counts as none. One on a swap's own day counts on both sides of it.
- The supporters depend on END's first day, and it depends on them. It's the latest day that fits, so two
  stations that join late confirm each other. If none fits, because a station supports a swelling only on
  the early END that leaves it out, that station is listed, with the late END that it makes.
- A wild reading that was dropped isn't one of the five that a RATE needs.
- A peak that would be due after 9999-12-31 has `no date`.
- `--outlook` refuses the input that the catalog refuses. So does an `--as-of` that leaves too little.
- The warning about a swap at a station with no positions goes by the rows up to `--as-of`.
- A swap at the reference counts as a swap at every station, since its jump is in all of their heights.
- A station that was only read on days that the reference missed still has positions, so its swaps get
  no warning.
- The warning about the reference's missed days comes even if they leave too little for a catalog.
