# Notes

## Rules that must always hold

1. One station alone never establishes an episode, or gives the ground a number or a date. A fault at the
   reference may, since it shows at every station.
2. A logged swap never counts as ground movement: its jump changes no answer, however large it is. One that's
   logged even a day late may.
3. No day is in two episodes, and every observed day is in one.
4. A change that happened while nobody was measuring gets a date range, and never a made-up day.
5. The ground is never said to have surely been still sinking or swelling after the episode's stations
   were last seen doing so.
6. Without noise, no steady swelling is fast enough to hide or shrink a sinking that two stations saw.
7. Every station listed for a sinking fell in it, and none listed for a swelling has a downward movement.
8. What one station does after it has stopped swelling or sinking, with no other to confirm it, never
   changes that episode's supporters, their movements or its MOVEMENT. This doesn't outrank the episodes'
   dates: where a lone fall changes those, the supporters and movements follow them.
9. The ground isn't said to have regained its peak until several stations are back at theirs.
10. A station never votes on a sinking's peak unless it has a reading in the 7 days before START's first day,
    whenever it comes back. That reading must be later than the day of every swap that it had before its fall.
    A dropped reading doesn't count.
11. Every due date ends after today.
12. Without noise, if all of a sinking's stations are due and go on at their RATE, read daily, the
    ground's PEAK DUE date becomes its PEAK REGAINED. That holds once all of them are surely back, and
    only if the new readings leave the fit of the earlier ones as it was. Otherwise the catalog's answer stands.
13. With a reference, adding one amount to every station's height on a day, the reference's included,
    changes no answer.
14. The reference never supports an episode, or has a row in the outlook.
15. A row that can't be understood stops the run. It's never skipped or guessed at.
16. No good row after `--as-of` changes any answer.

## Other rules that a user would notice

### Refusals and warnings

- A station's second position for one day is refused, even if the two agree.
- The input is refused if no two stations ever overlap, with `--outlook` too, or if `--as-of` leaves none
  that do. Two overlap only where both can tell what the ground did, and not while just one of them sinks.
- A swap of a station with no positions gets a warning, since its name may be misspelled. That goes by the
  rows up to `--as-of`. A station that was only read on days that the reference missed still has positions.
- The warning about the reference's missed days comes even if they leave too little for a catalog.

### Wild readings

- One or two wild readings are dropped if the station then comes back to its trend, however steep.
  Readings that go down every day aren't wild.
- A peak after a gap, or a trough before one, is kept if twice the rise on either side explains it,
  unless the station is on one straight line before and after.
- A wild first reading is dropped, as is one beside a swap. But the last before a swap is kept if the swap
  is logged 3 or more days after it. Of several swaps, the first counts.
- The newest reading is always kept, so a sinking on the last day may vanish the next.

### One station's motion

- A station's swelling or sinking has to exceed five times its noise, as well as `--min-movement`.
- A trend needs five readings, unless they rise faster than `--swelling-rate` by five times the rate's
  error. A pause needs enough of them to rule out swelling.
- A trend is carried across a swap if the readings on either side are at most 7 days apart.
- A station can be sinking on a day when it doesn't go down only if it's seen falling just before or after.

### Gaps

- A gap hides a sinking only if the ground is lower after it, by at least a day of `--sinking-rate`.
  A swelling that just falls short across a gap of a week or more gets a pause there, though it may
  have sunk and recovered.
- An outage that ends lower, right before or after a station's fall, is part of that fall. Any other
  hides a fall if it ends lower than the station's slow subsidence on either side explains.
- A station's gap supports only the greatest sinking or swelling that others saw in it. Its net change
  goes to that episode, so a hidden sinking is understated.

### Episodes

- Two stations' sinkings are the same one if they're at most 2 days apart.
- Only stations that moved in a swelling or a sinking can end it with a pause, and it takes two.
- Stations that stop swelling overrule weaker ones that rise on, unless two of those go on to rise
  by twice `--min-movement`.
- A pause of under 5 days isn't listed, unless it's the last episode.
- If the stations disagree at the start of the record or after a sinking, that's a pause, and its
  stations may include the one that swells alone.
- A sinking follows a sinking if one of its stations was seen not to sink for 5 days between them,
  while none was seen sinking and no two sank in an outage. A swelling follows a swelling if two of its
  stations were seen not to swell for 5 days, while none swelled. Those days are in the first one's END.

### START and END

- Days that only one station saw stay with the episode that was under way, and make its dates a range.
- A START reaches back to the day after one of its stations was read doing something else, or two stations
  were sinking, unless the START before it is in the way.
- A trend that's filled in across a gap doesn't date a change. A START ends on a day when one of the
  stations that establish it has a reading. A filled-in rise before that day goes to the episode before,
  and a filled-in fall within START goes to the sinking.
- One and the same station has to carry the last sure day forward, and not one that was seen doing
  something else on the day that it's carried from. A swap or an unclear day is a break. So is a gap,
  unless the station did the same before, across and after it.
- Even then, a station isn't seen sinking in an outage of 3 days or more. Nor is it seen swelling in
  one while another of the episode's stations is seen doing something else.

### Supporters and movements

- The supporters depend on END's first day, and it depends on them. It's the latest day that fits, so two
  stations that join late confirm each other. If none fits, because a station supports a swelling only on
  the early END that leaves it out, that station is listed, with the late END that it makes.
- One day's readings can show that a station has stopped sinking, but it takes a trend or a sudden fall
  to show that it has stopped swelling. What a gap hides shows neither, unless the station comes back
  lower in a swelling's END.
- A station's whole fall counts toward a sinking, even if it began a day or two before the others' and
  so within the END of the episode before. It stops where it's shared with the next sinking, unless
  that leaves one of the first sinking's stations with no fall. Its fall's nearest day then counts in both.
- A gap that gives a `~` may be just one missed day or dropped reading. It has to touch the station's own
  part, and the two others needn't be seen sinking on the same day of it.
- An episode's movement leaves out a fall that only one station saw. Of two middle stations, the
  median takes the one that moved less.

### Peaks

- A peak that a gap or a swap may hide lies between the highest that was seen since, and the highest
  that's possible. For that, a swelling goes on through a gap that hides a fall, a subsidence begins
  with the gap before it, and what a swap hides is no movement.
- A peak may be regained after further sinkings, and PEAK REGAINED may begin in a gap that hides one.
- A station can't tell a peak if its own fall began over a week before START, if it was silent for over a
  week at the end of the record, if a swap breaks the comparison after its fall, or if it may have been
  back but never surely was.
- For a fresh start, a dropped reading counts as none. One on a swap's own day counts on both sides of it.

### The outlook

- A wild reading that was dropped isn't one of the five that a RATE needs.
- A peak that would be due after 9999-12-31 has `no date`.
