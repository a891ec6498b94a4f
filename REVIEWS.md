# Reviews

## 2027-01-08, after `--pair`

Tried on the built program, mostly against simulated nights whose truth is known:

- 2,500 nights with up to six jumps, and some 50 with up to 20,000 streaks at each station.
- 1,500 nights with pairs named, and again with every streak recorded twice and the rows shuffled.
- 200 slowing fireballs, paired by hand: seen in part, in pieces, across the date line, and with a
  clock from seconds to decades out.
- Odd names and values of `--pair`, the options' extremes, a file cut at every byte, one file given
  twice, one inside another, and pipes.

Nothing panicked, and `--pair` kept the ticket's three rules. Two bugs were found.

### Bug 1: a jump of 43 s is missed on a busy night, which then gets no correction

Both cameras record for seven hours, but share meteors only in the first two. The second clock jumps
back 43 s at 12:00. Save this as `cloudy.py` in an empty folder, with a copy of test/simulator.py:

```python
import random, sys
from simulator import Camera, meteor
seed, shared, lone = map(int, sys.argv[1:])
rng = random.Random(seed)
both = [Camera("Mildura", (-34.19, 142.16, 0.05)),
        Camera("Renmark", (-34.17, 140.75, 0.02), 41.5, 0.6, [(3600, -43)])]
for _ in range(shared):
    meteor(rng, both, rng.uniform(0, 7200), rng.random() < 0.8)
for one in [both[:1], both[1:]] * lone:
    meteor(rng, one, rng.uniform(0, 25200), rng.random() < 0.8)
for camera in both:
    camera.write(f"{camera.name.lower()}.csv")
```

Run `python3 cloudy.py 4 1000 5000`, and then `meteors mildura.csv renmark.csv`.

**The right answer** is a correction in 2 parts, and about 960 pairs, as without the jump. If the
files are cut at 12:00, each half earns its correction: 207 pairs against 21, and 217 against 45.
README.md lets a busy night miss "a thin part or a jump of a second or two", and this is neither.

**The program** says `Clock: not corrected`, and that 243 pairs and 230 "may be chance". It lists 199
meteors, of which 158 are real, where it finds 929 real ones without the jump. It does advise
splitting the night.

That's one seed of six at 6,000 streaks. At 8,000 (`0 1000 7000`), seeds 0 to 5 all fail. At 3,000
(`1 500 2500`), none of six fails by default, but three do with `--min-pairs 2`, which asks less.

### Bug 2 (small): trusting the wrong clock moves a path further than README.md says

With test/simulator.py's `night(".", 1, 300, 0, 0, offset=42)`, run `meteors renmark.csv mildura.csv`.

**The right answer**, by README.md, is that paths move "by up to 2 km at 42 s".

**The program** begins R157 + M157 5.7 km from where it does in the other order, at a height of 96.5
km and not 92.6. At 59 s it's 8.1 km, still with no reminder of the stations' order. The median is
about 0.5 km. Likewise, against "24 km at 9 minutes", 7 of the 200 fireballs moved by 30 to 72 km.

### Gaps for the owner to decide

These follow the rules as they're written, but could hurt a user. The worst come first.

1. **A jump to beyond `--max-offset` loses the rest of the night without a word.** With
   `night(".", 1, 60, 0, 0, 41.5, 0.6, jumps=[(12600, -1200)])`, the report has a clean correction,
   26 of the 54 meteors, and 63 streaks of which the other camera "recorded nothing then".
   `--max-offset 1h` finds all 54, but the report doesn't suggest it.
2. **A named pair gets no warning that the first clock may be the wrong one.** With that clock 30
   minutes out, 92 of 277 true pairs were listed when named, typically 21 km from their true place.
   The rest were refused, and a refusal doesn't suggest the other order either. For one, use bug 2's
   night with `offset=1800`, and `--pair R272+M272`.
3. **`--pair` refuses a real fireball that cloud partly hid,** and calls it a coincidence. The owner
   has since let that stand. If one camera saw the first 55% and the other the last 55%, 166 of
   200 were refused for covering different stretches. If both saw only the last 40%, 78 were refused
   for their height, since a path has to begin 60 km up.
4. **Chance pairs can bend the drift, which isn't called rough.** With 30 shared meteors in the first
   hour, and 300 lone ones at each station all night, a drift of +0.6 s an hour was given as over
   +1.5 on 2 nights of 12. With 250 and 2,500, it ran from -0.18 to +1.46.
5. **Naming a pair can make another streak's reason untrue.** On src/golden/thin_stretch,
   `--pair A8+B8 --pair A9+B9` turns A10 from "would fit B10" to "Beta recorded nothing then". And a
   streak whose partner is named with one 41 s away is told that it "fits another streak better".
6. **"The clock may have jumped" is usual on a steady night** if the cameras stop sharing meteors:
   19 nights of 20, with 100 shared in the first two hours and 500 lone ones at each station.
7. **One thin hour can cost the whole night.** With a clock that was set every hour, and one hour
   with three meteors, none of the night's 54 was listed.
8. **Names.** Two detections with one name, as when a counter restarts at a reboot, are read as one
   streak, though 40 minutes apart, and called an aircraft. And a first station that names its
   streaks by local time, as in `2026-12-14T22:20+10:30`, can't use `--pair` at all.

README.md's other limits are much as it says. A fixed mount at 9 minutes moved paths by up to 13 km,
and lost 27 of 277 meteors. As many were lost when the first clock jumped back 9 minutes. A
file cut inside its last number moved a named pair's radiant by 0.7°, without complaint. 20,000
streaks took 35 s, but 97 s with six jumps, against README.md's "up to a minute".

## 2027-01-08, again, where the first review didn't look

The program hasn't changed, so the two bugs above still stand. Tried on the built program:

- Some 4,000 nights with a steady clock and few or no shared meteors, most of them with several
  settings. On six, the count for the next best gap was compared with a slow search.
- A second simulator, with stations from 80°S to 78°N and up to 1,000 km apart, dates from 1999 to
  2060, 5 to 1,000 frames a second, and noise of up to 0.1°.
- Clocks that bend, slew or jump every ten minutes, up to 30 nights in one file, clusters of meteors,
  streaks of two rows, and wide limits on a shower's peak.
- Line endings, encodings, forms of time, years from 0 to 9999, a leap second, comments that look
  like headings, control characters in names, and a report given as input.

Nothing panicked. Without noise, radiants were within 0.1° and speeds within 0.4% at every latitude.
Three bugs were found. `night` is from test/simulator.py, and each run is
`meteors mildura.csv renmark.csv`.

### Bug 3: a steady clock is said to have jumped by minutes, and chance pairs replace real ones

Use `night(".", 229, 30, 1000, 0, 41.5, 0.6, 0.8)`, whose clock never jumps.

**The right answer** is one part, with 27 real meteors and 1 chance pair, as `--min-pairs 6` gives.
The ticket on jumps said that "a steady clock keeps today's correction and meteors", and README.md's
limits say only that chance can bring up "The clock may have jumped".

**The program** states `Jump: 369.13 s back`, with no doubt, and lists five more chance pairs as
meteors. It loses two real ones: M969 goes to R948 in place of R969, and M1024 is "one camera only".

It's rare: 6 of 1,800 steady nights with 800 to 3,000 lone meteors at each station, and none with 600
or fewer. With `--min-pairs 3` it's up to 4 nights in 100. Four of the six, including this one, meet
README.md's rules for parts, so the owner may have to change a rule. The other two show bug 4.

### Bug 4: the next best gap is undercounted, so a correction is made that the rules forbid

Run this beside a copy of test/simulator.py:

```python
import random, simulator
from simulator import Camera, meteor
simulator.JITTER_SECONDS = 0
rng = random.Random(1)
both = [Camera("Mildura", (-34.19, 142.16, 0.05)), Camera("Renmark", (-34.17, 140.75, 0.02))]
for minute, gap in [(5, 41), (15, 41), (25, 41), (35, 41), (45, 41), (55, 41),
                    (10, 137), (22, 136.1), (38, 137), (43, 136.1)]:
    both[1].offset = gap
    meteor(rng, both, minute * 60, False)
for camera in both:
    camera.write(f"{camera.name.lower()}.csv")
```

**The right answer** is `Clock: not corrected`, with 6 pairs against 4, since a correction needs more
than twice the next best gap's pairs. The last four are within 0.45 s of one gap, and by themselves
the program gives them a correction, with "Independent pairs that agree: 4".

**The program** corrects the clock, and says `On the next best gap: 2`.

It happens unprompted on `night(".", 14, 40, 1500, 0, 41.5, 0.6, 0.8)`. That steady clock is given
jumps of 292 s forward and 293 s back, which add six chance pairs and lose two real ones. The middle
part shows 6 pairs against 2, but M710 + R740, M747 + R778, M798 + R843 and M818 + R861 are in its
reach, and agree on 136.48 s.

### Bug 5 (small): following the report's advice on a shower's peak takes minutes

Use `night(".", 9, 1500, 1000, 500, 41.5, 8, 0.8, [(3600 * h, -8) for h in range(1, 7)])`, whose
clock gains 8 s an hour and is set back hourly. The report advises raising `--max-offset` and
`--max-drift`, so add `--max-offset 2h --max-drift 60`.

**The right answer** takes seconds. README.md gives "a few" for such a peak, with no word on the
options, and `--max-drift 10` finds the same 1,415 meteors in 6 s.

**The program** finds them in 151 s.

### More gaps for the owner to decide

The worst come first.

9. **A slip in a station's position gives wrong paths in a clean report.** On
   `night(".", 1, 300, 0, 0, 41.5, 0.6)`, writing Renmark's 140°45' as `140.45`, not `140.75`, moved
   heights by typically 21 km, and still listed 263 of 277 meteors. Writing 34°10' as `-34.10` lost
   166 of them. Neither report suggests checking the position.
10. **A rough path is printed as exactly as a good one.** For faint meteors up to 350 km away, with
    0.05° of noise, 13 of 164 radiants were over 10° out, and one speed was 55% out. All passed
    `--min-angle`.
11. **A long fireball is called an aircraft on the very night that `--pair` is for.** One of 10.5 s
    at 12.4 km/s, alone and with the clock 41 s out, is "aircraft or satellite" at both stations,
    though it passes the geometry and votes. Its partner isn't named. `--pair` gives its path.
12. **One stray row makes a meteor an insect.** With one row of each of Renmark's streaks moved by
    1°, 57 of 277 meteors were left, and 239 streaks were called insects.
13. **A meteor that neither slows nor swerves can count twice.** With two pieces of 0.2 s that were
    1.8 s apart, the simulator's usual noise in directions did that to 18 of 224, and to 53 with its
    noise in timing too. README.md gives only a longer pause, slowing and swerving as causes.
14. **A wrong date can't always be corrected.** With the second clock a day and 41 s ahead,
    `--max-offset 24h` finds nothing, and the report says to raise it, though 24h is its most.
