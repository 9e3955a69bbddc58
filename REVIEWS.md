# Reviews

## 2027-01-07, at 607346f

Two bugs. Both need ordinary noise to show.

**Tried.** 30,000 messy made-up networks, half with `--reference`, gave no panic. Shared errors and the
stations' names changed no answer, and `--as-of` matched files that were cut beforehand. Another 30,000
were compared with their true ground, which found bug 1. By hand: swaps, outages and wild readings at the
reference, on and around a sinking; odd, doubled and cut-off CSV; accented names; and 100 stations over
30 years in four shapes, which took 4 to 10 s. The rest held, apart from the gaps at the end.

Both inputs come from this script, make.py. Every station has 3 mm of noise.

```python
import datetime, random, sys
case, noise = sys.argv[1], random.Random(int(sys.argv[2]))
print("station,date,up_mm")
for name in "A", "B", "C", "FAR":
    mm = 0
    for day in range(2000):  # Day 1950 is 2024-05-04.
        if name == "FAR": mm += 30 * (case == "swap" and day == 1950)
        elif case == "fall": mm += -14 if 1950 <= day <= 1952 else 2 * (day > 1890)
        date = datetime.date(2019, 1, 1) + datetime.timedelta(day)
        print(f"{name},{date},{mm + noise.gauss(0, 3):.1f}")
```

### Bug 1. A three-day sinking that every station saw can vanish

```
python3 make.py fall 2 > positions.csv
echo station,date,event > log.csv
groundswell positions.csv log.csv --reference FAR
```

A, B and C swell by 2 mm a day, fall 42 mm from May 4 to 6, and swell again. There's no gap or swap.

**Right:** a sinking of about 40 mm from May 4 to 6, regained around May 27, as the same file gives without
`--reference`. The fall is twice `--min-movement`, nearly three times `--sinking-rate`, and ten times
the noise of a difference, where NOTES.md asks for five.

**Got,** with no warning:

```
KIND      START       END         MOVEMENT  PEAK REGAINED  STATIONS
pause     2019-01-01  2024-03-05     +1 mm                 B +2, A +1, C 0
swelling  2024-03-06  ongoing      +213 mm                 C +214, A +213, B +212
```

The ground gained only 170 mm in that time. `--outlook --as-of 2024-05-20` prints just its header, though
the ground is then 14 mm below its peak. Lower thresholds (`--min-movement 5 --sinking-rate 2`) don't help.

It happens for 15 of the seeds 1 to 100, and for none if the 42 mm fall in one day. It doesn't need a
reference: with 5 mm of noise and no option, 50 of the 100 lose the sinking. With 5 mm and a reference, falls
of 80 mm were lost too.

### Bug 2. A swap at the reference that's logged one day late can become a sinking

```
python3 make.py swap 3 > positions.csv
printf 'station,date,event\nFAR,2024-05-05,antenna\n' > log.csv
groundswell positions.csv log.csv --reference FAR
```

No ground moves. FAR's new antenna reads 30 mm higher from May 4, and the log has it on May 5.

**Right:** one pause, as it gives if the log says May 4, or without `--reference`. A logged swap never counts
as ground movement (SPEC.md), NOTES.md has a wild reading beside a swap dropped, and README.md only excepts
a swap that's "logged two or more days off". This jump is seven times the noise of a difference.

**Got,** with no warning:

```
KIND     START                   END                     MOVEMENT  PEAK REGAINED  STATIONS
pause    2019-01-01              2024-05-03                  0 mm                 A 0, B 0, C 0
sinking  2024-05-04              2024-05-04..2024-05-06    -26 mm  unknown        B -28, A -26
pause    2024-05-05..2024-05-07  ongoing                     0 mm                 A +2, B -2, C 0
```

It happens for 18 of the seeds 1 to 100, and for none if the log says May 4.

### Known gaps, for the owner to decide

README.md or NOTES.md names each of these. All were seen, worst first, and without noise unless it says so.

1. **A swap at the reference hides a sinking, and the ground is then called `regained`.** A rises 150 mm,
   falls 120, rises 60, falls 100 and rises 90, and B does 80% of that. Log a swap at FAR on any day from two
   before the second fall to one after. That sinking is gone, the first gets a PEAK REGAINED, and the outlook
   has A at `+33 mm`, `regained`, when it's 70 mm below. Nothing warns, and there's no `~`. Two stations that
   each have a swap the day after a fall lose it too. Should a peak be `unknown` across a swap that all share?
2. **One faulty instrument, the reference, can make an episode.** A newest reading 40 mm high gives a sinking,
   as does a 50 mm swap that's logged two days late or three early. NOTES.md asks about that already. It also
   happens in mid-record: with 3 mm of noise, two readings 30 mm high gave a sinking in 19% of runs, and one
   in 2%.
3. **An outage at the reference hides what the others saw.** A 50 mm sinking in 15 missed days of a 4 mm a day
   swelling became a pause. A reference that was put up after the ground's highest point made PEAK REGAINED
   10 days early. One that has gone silent moves the outlook's *today* back, and the table doesn't show
   that day. The warning counts the missed days each time, but doesn't say that they're the newest.
4. **Snow for three days is a sinking.** Two stations that read 40 mm low for three days give a sinking and
   a swelling. README.md's "snow on several antennas is no sinking" holds for a day or two.
5. **Slow subsidence in two stations' gaps is a sinking,** even when two others watched all 60 mm of it go
   at 2 mm a day.
6. **A 10-day pause is lost** if one station saw it and the other was down.
7. **One station's lone fall joins two sinkings.** Two of 60 mm, with 5 still days between them, became one
   of 120 mm when one of their two stations also fell in between.
