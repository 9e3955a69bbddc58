# Notes

## Open questions about the spec

- **Which way does the ground move?** Swelling and sinking are taken to be vertical, so only heights
  are read. Using east and north would need the position of the source.
- **What is slow subsidence?** The spec has three kinds of episode, and sinking is sudden. So a pause
  is any time without shared swelling or sudden sinking, and its movement may be negative.
- **What about days that only one station saw?** They can't establish an episode, yet they have to
  belong to one. They stay with the episode that was under way, and its dates become a range. If no
  two stations ever overlap, there can be no catalog, and the input is refused.
- **Which peak is the previous one?** It's taken to be the highest that the ground stood between the
  sinking before and this one, and not the highest ever.

## Rules that must always hold

1. One station alone never establishes an episode.
2. A logged antenna swap never counts as ground movement, however large its jump.
3. No day is in two episodes, and every observed day is in one.
4. A change that happened while nobody was measuring gets a date range, and never a made-up day.
5. The ground isn't said to have regained its peak until several stations are back at theirs.
6. A row that can't be understood stops the run. It's never skipped or guessed at.
