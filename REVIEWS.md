# Reviews

## 2027-01-08, after `--pair`

Tried on the built program, mostly against simulated nights whose truth is known:

- 2,500 nights with up to six jumps, and some 50 with up to 20,000 streaks at each station.
- 1,500 nights with pairs named, and again with every streak recorded twice and the rows shuffled.
- 200 slowing fireballs, paired by hand: seen in part, in pieces, across the date line, and with a
  clock from seconds to decades out.
- Odd names and values of `--pair`, the options' extremes, a file cut at every byte, one file given
  twice, one inside another, and pipes.

Nothing panicked, and `--pair` kept the ticket's three rules. Two bugs were found.

### Bug 1: a jump of 43 s is missed on a busy night, which then gets no correction

Both cameras record for seven hours, but share meteors only in the first two. The second clock jumps
back 43 s at 12:00. Save this as `cloudy.py` in an empty folder, with a copy of test/simulator.py:

```python
import random, sys
from simulator import Camera, meteor
seed, shared, lone = map(int, sys.argv[1:])
rng = random.Random(seed)
both = [Camera("Mildura", (-34.19, 142.16, 0.05)),
        Camera("Renmark", (-34.17, 140.75, 0.02), 41.5, 0.6, [(3600, -43)])]
for _ in range(shared):
    meteor(rng, both, rng.uniform(0, 7200), rng.random() < 0.8)
for one in [both[:1], both[1:]] * lone:
    meteor(rng, one, rng.uniform(0, 25200), rng.random() < 0.8)
for camera in both:
    camera.write(f"{camera.name.lower()}.csv")
```

Run `python3 cloudy.py 4 1000 5000`, and then `meteors mildura.csv renmark.csv`.

**The right answer** is a correction in 2 parts, and about 960 pairs, as without the jump. If the
files are cut at 12:00, each half earns its correction: 207 pairs against 21, and 217 against 45.
README.md lets a busy night miss "a thin part or a jump of a second or two", and this is neither.

**The program** says `Clock: not corrected`, and that 243 pairs and 230 "may be chance". It lists 199
meteors, of which 158 are real, where it finds 929 real ones without the jump. It does advise
splitting the night.

That's one seed of six at 6,000 streaks. At 8,000 (`0 1000 7000`), seeds 0 to 5 all fail. At 3,000
(`1 500 2500`), none of six fails by default, but three do with `--min-pairs 2`, which asks less.

### Bug 2 (small): trusting the wrong clock moves a path further than README.md says

With test/simulator.py's `night(".", 1, 300, 0, 0, offset=42)`, run `meteors renmark.csv mildura.csv`.

**The right answer**, by README.md, is that paths move "by up to 2 km at 42 s".

**The program** begins R157 + M157 5.7 km from where it does in the other order, at a height of 96.5
km and not 92.6. At 59 s it's 8.1 km, still with no reminder of the stations' order. The median is
about 0.5 km. Likewise, against "24 km at 9 minutes", 7 of the 200 fireballs moved by 30 to 72 km.

### Gaps for the owner to decide

These follow the rules as they're written, but could hurt a user. The worst come first.

1. **A jump to beyond `--max-offset` loses the rest of the night without a word.** With
   `night(".", 1, 60, 0, 0, 41.5, 0.6, jumps=[(12600, -1200)])`, the report has a clean correction,
   26 of the 54 meteors, and 63 streaks of which the other camera "recorded nothing then".
   `--max-offset 1h` finds all 54, but the report doesn't suggest it.
2. **A named pair gets no warning that the first clock may be the wrong one.** With that clock 30
   minutes out, 92 of 277 true pairs were listed when named, typically 21 km from their true place.
   The rest were refused, and a refusal doesn't suggest the other order either. For one, use bug 2's
   night with `offset=1800`, and `--pair R272+M272`.
3. **`--pair` refuses a real fireball that cloud partly hid,** and calls it a coincidence. This is
   the open question in NOTES.md. If one camera saw the first 55% and the other the last 55%, 166 of
   200 were refused for covering different stretches. If both saw only the last 40%, 78 were refused
   for their height, since a path has to begin 60 km up.
4. **Chance pairs can bend the drift, which isn't called rough.** With 30 shared meteors in the first
   hour, and 300 lone ones at each station all night, a drift of +0.6 s an hour was given as over
   +1.5 on 2 nights of 12. With 250 and 2,500, it ran from -0.18 to +1.46.
5. **Naming a pair can make another streak's reason untrue.** On src/golden/thin_stretch,
   `--pair A8+B8 --pair A9+B9` turns A10 from "would fit B10" to "Beta recorded nothing then". And a
   streak whose partner is named with one 41 s away is told that it "fits another streak better".
6. **"The clock may have jumped" is usual on a steady night** if the cameras stop sharing meteors:
   19 nights of 20, with 100 shared in the first two hours and 500 lone ones at each station.
7. **One thin hour can cost the whole night.** With a clock that was set every hour, and one hour
   with three meteors, none of the night's 54 was listed.
8. **Names.** Two detections with one name, as when a counter restarts at a reboot, are read as one
   streak, though 40 minutes apart, and called an aircraft. And a first station that names its
   streaks by local time, as in `2026-12-14T22:20+10:30`, can't use `--pair` at all.

README.md's other limits are much as it says. A fixed mount at 9 minutes moved paths by up to 13 km,
and lost 27 of 277 meteors. As many were lost when the first clock jumped back 9 minutes. A
file cut inside its last number moved a named pair's radiant by 0.7°, without complaint. 20,000
streaks took 35 s, but 97 s with six jumps, against README.md's "up to a minute".
