# Reviews

Each review describes the commit that it names. Of the five bugs below, the late swap is now a limit and the
others are fixed, as is the swap on the eve of a fall. README.md has today's limits.

## 2027-01-07, at 607346f

Two bugs. Both need ordinary noise to show.

**Tried.** 30,000 messy made-up networks, half with `--reference`, gave no panic. Shared errors and the
stations' names changed no answer, and `--as-of` matched files that were cut beforehand. Another 30,000
were compared with their true ground, which found bug 1. By hand: swaps, outages and wild readings at the
reference, on and around a sinking; odd, doubled and cut-off CSV; accented names; and 100 stations over
30 years in four shapes, which took 4 to 10 s. The rest held, apart from the gaps at the end.

Both inputs come from this script, make.py. Every station has 3 mm of noise.

```python
import datetime, random, sys
case, noise = sys.argv[1], random.Random(int(sys.argv[2]))
print("station,date,up_mm")
for name in "A", "B", "C", "FAR":
    mm = 0
    for day in range(2000):  # Day 1950 is 2024-05-04.
        if name == "FAR": mm += 30 * (case == "swap" and day == 1950)
        elif case == "fall": mm += -14 if 1950 <= day <= 1952 else 2 * (day > 1890)
        date = datetime.date(2019, 1, 1) + datetime.timedelta(day)
        print(f"{name},{date},{mm + noise.gauss(0, 3):.1f}")
```

### Bug 1. A three-day sinking that every station saw can vanish

```
python3 make.py fall 2 > positions.csv
echo station,date,event > log.csv
groundswell positions.csv log.csv --reference FAR
```

A, B and C swell by 2 mm a day, fall 42 mm from May 4 to 6, and swell again. There's no gap or swap.

**Right:** a sinking of about 40 mm from May 4 to 6, regained around May 27, as the same file gives without
`--reference`. The fall is twice `--min-movement`, nearly three times `--sinking-rate`, and ten times
the noise of a difference, where NOTES.md asks for five.

**Got,** with no warning:

```
KIND      START       END         MOVEMENT  PEAK REGAINED  STATIONS
pause     2019-01-01  2024-03-05     +1 mm                 B +2, A +1, C 0
swelling  2024-03-06  ongoing      +213 mm                 C +214, A +213, B +212
```

The ground gained only 170 mm in that time. `--outlook --as-of 2024-05-20` prints just its header, though
the ground is then 14 mm below its peak. Lower thresholds (`--min-movement 5 --sinking-rate 2`) don't help.

It happens for 15 of the seeds 1 to 100, and for none if the 42 mm fall in one day. It doesn't need a
reference: with 5 mm of noise and no option, 50 of the 100 lose the sinking. With 5 mm and a reference, falls
of 80 mm were lost too.

### Bug 2. A swap at the reference that's logged one day late can become a sinking

```
python3 make.py swap 3 > positions.csv
printf 'station,date,event\nFAR,2024-05-05,antenna\n' > log.csv
groundswell positions.csv log.csv --reference FAR
```

No ground moves. FAR's new antenna reads 30 mm higher from May 4, and the log has it on May 5.

**Right:** one pause, as it gives if the log says May 4, or without `--reference`. A logged swap never counts
as ground movement (SPEC.md), NOTES.md has a wild reading beside a swap dropped, and README.md only excepts
a swap that's "logged two or more days off". This jump is seven times the noise of a difference.

**Got,** with no warning:

```
KIND     START                   END                     MOVEMENT  PEAK REGAINED  STATIONS
pause    2019-01-01              2024-05-03                  0 mm                 A 0, B 0, C 0
sinking  2024-05-04              2024-05-04..2024-05-06    -26 mm  unknown        B -28, A -26
pause    2024-05-05..2024-05-07  ongoing                     0 mm                 A +2, B -2, C 0
```

It happens for 18 of the seeds 1 to 100, and for none if the log says May 4.

### Known gaps, for the owner to decide

README.md or NOTES.md names each of these. All were seen, worst first, and without noise unless it says so.

1. **A swap at the reference hides a sinking, and the ground is then called `regained`.** A rises 150 mm,
   falls 120, rises 60, falls 100 and rises 90, and B does 80% of that. Log a swap at FAR on any day from two
   before the second fall to one after. That sinking is gone, the first gets a PEAK REGAINED, and the outlook
   has A at `+33 mm`, `regained`, when it's 70 mm below. Nothing warns, and there's no `~`. Two stations that
   each have a swap the day after a fall lose it too. Should a peak be `unknown` across a swap that all share?
2. **One faulty instrument, the reference, can make an episode.** A newest reading 40 mm high gives a sinking,
   as does a 50 mm swap that's logged two days late or three early. NOTES.md asks about that already. It also
   happens in mid-record: with 3 mm of noise, two readings 30 mm high gave a sinking in 19% of runs, and one
   in 2%.
3. **An outage at the reference hides what the others saw.** A 50 mm sinking in 15 missed days of a 4 mm a day
   swelling became a pause. A reference that was put up after the ground's highest point made PEAK REGAINED
   10 days early. One that has gone silent moves the outlook's *today* back, and the table doesn't show
   that day. The warning counts the missed days each time, but doesn't say that they're the newest.
4. **Snow for three days is a sinking.** Two stations that read 40 mm low for three days give a sinking and
   a swelling. README.md's "snow on several antennas is no sinking" holds for a day or two.
5. **Slow subsidence in two stations' gaps is a sinking,** even when two others watched all 60 mm of it go
   at 2 mm a day.
6. **A 10-day pause is lost** if one station saw it and the other was down.
7. **One station's lone fall joins two sinkings.** Two of 60 mm, with 5 still days between them, became one
   of 120 mm when one of their two stations also fell in between.

## 2027-01-07, a second look, at 73b0b3c

Three more bugs. None needs noise or `--reference`. The code hasn't changed, so the two above are still open.

**Tried.** 33,000 made-up networks against their true ground, with swelling that slows, outages, missed days,
swaps and wild readings, gave no panic and led to all three bugs. Also tried, with nothing wrong: 8,400
outlooks on every fifth day of a refill, half after a fall that tapers off; readings 2 to 14 days apart;
movements exactly at each threshold, and extreme thresholds; and files that are swapped, empty or not UTF-8.
Still ground with seasons, drifting noise and winter outages was one pause in 1,199 of 1,200 runs. 100 stations
over 30 years took 2 to 10 s, with 547 peaks still ahead, or with one station swelling alone between outages.

The inputs come from this script, make.py, which takes a case, the noise in mm and a seed. All four stations
stand on the same ground, and log.csv is just its header, `station,date,event`.

```python
import datetime, random, sys
case, noise, draw = sys.argv[1], float(sys.argv[2]), random.Random(int(sys.argv[3]))
spells, down = {  # Days and mm a day, and the days when C and D are down. Day 100 is 2024-04-10.
    "back": ([(60, 0), (40, 5), (3, -50), (90, 2)], range(50, 101)),
    "fast": ([(100, 10), (3, -19), (60, 10)], []),
    "mark": ([(100, 8), (1, -80), (60, 2)], range(85, 102)),
    "swap": ([(100, 4), (3, -50), (90, 2)], []),
}[case]
print("station,date,up_mm")
for name in "ABCD":
    mm = 0
    for day, rise in enumerate(rate for days, rate in spells for _ in range(days)):
        mm += rise
        date = datetime.date(2024, 1, 1) + datetime.timedelta(day)
        if name in "AB" or day not in down: print(f"{name},{date},{mm + draw.gauss(0, noise):.1f}")
```

### Bug 1. Stations that come back in mid-fall make PEAK REGAINED 50 days early

```
python3 make.py back 0 1 > positions.csv
groundswell positions.csv log.csv
groundswell positions.csv log.csv --outlook --as-of 2024-05-15
```

The ground rests, swells 200 mm, falls 150 mm from April 10 to 12, and refills at 2 mm a day. A and B see all
of it. C and D go down on February 20, in the rest, and are back on April 11, when it has fallen 100 mm.

**Right:** PEAK REGAINED on 2024-06-26, and the ground at -84 mm on May 15, as A and B give alone. C and D never
saw the peak, and NOTES.md says that a station can't tell "if it was silent for over a week before the sinking's
START". They were silent for 50 days. If they come back one day later, the catalog does give June 26.

**Got,** with no warning, an exact PEAK REGAINED of 2024-05-07, when the ground was still 100 mm short. And:

```
SINKING     STATION  FROM PEAK  RATE  PEAK DUE
2024-04-10  ground      +16 mm  +2.0  regained
2024-04-10  A           -84 mm  +2.0  2024-06-26
2024-04-10  B           -84 mm  +2.0  2024-06-26
2024-04-10  C           +16 mm  +2.0  regained
2024-04-10  D           +16 mm  +2.0  regained
```

With 1, 2 or 3 mm of noise, the date is in May for all of the seeds 1 to 100.

### Bug 2. In a fast swelling, a sinking vanishes or shrinks, even without noise

```
python3 make.py fast 0 1 > positions.csv
groundswell positions.csv log.csv
```

The ground swells by 10 mm a day, falls 57 mm from April 10 to 12, and swells again. Every station is read
daily, and there's no swap or wild reading.

**Right:** a sinking of 57 mm from April 10 to 12, as it gives if the swelling is 3 mm a day. The fall is nearly
three times `--min-movement`, and nearly four times `--sinking-rate`.

**Got,** with no warning:

```
KIND      START       END      MOVEMENT  PEAK REGAINED  STATIONS
swelling  2024-01-01  ongoing  +1552 mm                 A +1552, B +1552, C +1552, D +1552
```

`--outlook --as-of 2024-04-15` prints just its header. `--as-of 2024-04-12` does list a sinking, of 38 mm,
and so does `--min-movement 5 --sinking-rate 2`, of 19 mm.

Unlike the first review's bug 1, it's worse the cleaner the data. With 1 mm of noise the sinking is lost for 74
of the seeds 1 to 100, and is under 30 mm for the rest. With 2 mm it's listed, but under 40 mm for 78 of them.
Without noise, I saw it in swellings of 6 mm a day or more, for falls of one to five days that are under three
times as fast as the swelling. A 100 mm fall over four days came out as 60.

### Bug 3. A swelling's movement that's partly missing has no `~`

```
python3 make.py mark 0 1 > positions.csv
groundswell positions.csv log.csv
```

The ground swells 792 mm, falls 80 mm on April 10, and swells more slowly. C and D are down from March 26 to
April 11, so they miss the swelling's last 15 days and the fall.

**Right:** C and D have a `~`, which README.md promises for a movement "that's partly missing or hidden in a
gap". The catalog itself has a sinking in that gap.

**Got** two figures that look measured and are 83 mm short, and they set MOVEMENT:

```
KIND      START       END         MOVEMENT  PEAK REGAINED  STATIONS
swelling  2024-01-01  2024-04-09   +709 mm                 A +792, B +792, C +709, D +709
sinking   2024-04-10  2024-04-10    -80 mm  2024-05-20     A -80, B -80
```

With 3 mm of noise, that line has no `~` for 94 of the seeds 1 to 100.

### More known gaps, for the owner to decide

Both were seen without noise.

1. **A swap on the eve of a three-day fall makes PEAK REGAINED exact, and 25 days early.** Run `make.py swap 0 1`,
   and log swaps at C and D on 2024-04-09. The date is June 1 for June 26, and on June 9 the outlook says
   `regained` while A and B are 34 mm short. One swap at a reference does the same. NOTES.md takes what a swap
   hides as no movement, but README.md promises a range if a swap leaves the peak in doubt. Should it be one,
   or `unknown`?
2. **One wild reading on the eve of a fall becomes a station's peak.** NOTES.md drops it only if the station
   then comes back. With two stations and a 150 mm fall, a reading 60 mm high at one of them made PEAK REGAINED
   30 days late, and still exact.
