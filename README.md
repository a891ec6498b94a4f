# One Meteor, Two Cameras

`meteors` is for two volunteers whose sky cameras watch the same night from distant stations. It
finds the meteors that both cameras saw, and gives each one's path, height and speed. One station's
clock may be off, drift or even jump, so it first works out that error. It also gives a likely
reason for every streak that's left over, such as an aircraft or an insect.

## Running it

Build the program in this folder, and then give it one file from each station:

    stet build -o tmp/meteors
    tmp/meteors examples/mildura.csv examples/renmark.csv

The examples are a simulated night, on which Renmark's clock gained 0.6 s an hour. This is their
report:

```
Stations, 130 km apart
  Mildura at 34.190°S 142.160°E: 8 streaks
  Renmark at 34.170°S 140.750°E: 8 streaks

Clock: Renmark is corrected to match Mildura
  41.76 s ahead at 2026-12-14T11:31:34.700Z
  44.17 s ahead at 2026-12-14T15:21:25.898Z
  Drift: +0.63 s an hour
  Independent pairs that agree: 4. On the next best gap: 0.

Shared meteors: 4
  M2 + R1 at 2026-12-14T11:31:34.700Z
    from 103.2 km over 33.706°S 141.337°E to 87.3 km over 33.628°S 141.437°E
    32.1 km/s for 0.64 s, radiant RA 348.8° Dec -52.4°, planes cross at 61°
  M3 + R2 at 2026-12-14T11:56:26.015Z
    from 99.9 km over 33.778°S 140.984°E to 82.3 km over 33.584°S 140.912°E
    14.2 km/s for 2.04 s, radiant RA 112.8° Dec -75.3°, planes cross at 54°
  M5 + R3 at 2026-12-14T14:21:28.410Z
    from 105.9 km over 33.506°S 142.354°E to 94.2 km over 33.436°S 142.432°E
    56.5 km/s for 0.28 s, radiant RA 27.0° Dec -55.2°, planes cross at 35°
  M8 + R7 at 2026-12-14T15:21:25.898Z
    from 105.5 km over 34.292°S 141.934°E to 92.4 km over 34.121°S 141.808°E
    21.9 km/s for 1.19 s, radiant RA 185.2° Dec -63.0°, planes cross at 71°

Unpaired at Mildura, by its own clock: 4
  M1  2026-12-14T11:23:42.256Z  aircraft or satellite: slow or long-lasting
  M4  2026-12-14T13:12:27.232Z  insect: crooked, or too fast for a meteor
  M6  2026-12-14T14:34:13.762Z  one camera only: Renmark recorded nothing then
  M7  2026-12-14T14:48:34.707Z  too shallow: its plane crosses R4's at only 9.2°

Unpaired at Renmark, by its own clock: 4
  R4  2026-12-14T14:49:18.293Z  too shallow: its plane crosses M7's at only 9.2°
  R5  2026-12-14T15:08:21.406Z  one camera only: Mildura recorded nothing then
  R6  2026-12-14T15:12:46.328Z  aircraft or satellite: slow or long-lasting
  R8  2026-12-14T15:46:01.452Z  insect: crooked, or too fast for a meteor
```

A *streak* is one detection by one camera. A *pair* is two streaks, one from each camera, that are
taken to be one meteor, and its *gap* is how far apart the two clocks timed it. The clock is
corrected when enough pairs agree on a gap, and far fewer agree on any other. Otherwise the report
says so, and suggests which options to raise. If the clock jumped, the correction has a *part* for
each side of the jump.

Each meteor's path runs from one height and place to another. Its *radiant* is the point among the
stars that it came from, and its speed is an average over the path. Both are as seen from the
ground, with no correction for the Earth's gravity or spin. Each camera sees the path in a plane,
and the wider the angle at which the two planes cross, the better the path is fixed.

**Name the station whose clock you trust first.** Gaps can't tell which clock is off, and trusting
the wrong one moves the paths. In simulations, an error of 42 s typically moved them by 0.5 km, but
one moved by 5.7 km. At 9 minutes, one moved by 72 km. These are measurements, and not bounds. At 30
minutes, most true pairs were lost. The report reminds you of the order if the error at any part's
first or last pair is 60 s or more.

## A station's file

Each station's night is a CSV file that begins like this:

```
# station: Mildura
# latitude: -34.19
# longitude: 142.16
# elevation_m: 50
streak,time,ra,dec
M1,2026-12-14T11:23:42.256Z,15.622,-24.222
M1,2026-12-14T11:23:43.256Z,15.334,-25.422
```

The four lines above the table are required, and other `#` lines there are comments. Latitude and
longitude are degrees north and east. Each row is one timed direction, and rows with the same
`streak` are one detection. `time` is by the station's own clock, and ends in `Z` or an offset such
as `+10:30`. `ra` and `dec` are J2000 degrees, measured against the stars. Rows and columns can be
in any order, and other columns are ignored. Above the table, commas at the end of a line are
ignored, since a spreadsheet adds them.

## Options

| Option | Default | Range | Meaning |
|-|-|-|-|
| `--max-offset` | `10m` | 0s to 24h | The largest clock error to look for. Raise it if a time zone may be wrong. |
| `--max-drift` | `2` | 0 to 60 | The fastest drift to look for, in seconds an hour |
| `--tolerance` | `500ms` | 10ms to 1m | How far a pair's timing may be from the corrected clock |
| `--min-pairs` | `4` | 2 or more | The independent pairs that each part of a correction needs |
| `--min-angle` | `10` | 1 to 90 | The least angle between the cameras' planes, in degrees |
| `--pair` | none | | Two streaks to pair by hand, as in `A2+B1`. It may be given more than once. |

The program exits with 0 after a report, even an empty one, with 1 for a mistake in a file, with 2
for a bad option or a file that can't be read, and with 3 if the report couldn't be written.

A shower's peak, with 3,000 streaks at each station, takes about a second, or several if the clock
jumps often. Wide limits slow it down: with hourly jumps, it takes well over a minute with
`--max-offset 2h --max-drift 60`. A night with 20,000 streaks at each station takes up to a minute,
or several if the clock jumps or the cameras share nothing for hours.

## Pairing by hand

If the cameras shared too few meteors to correct the clock, but you know a pair from the videos,
name it with `--pair A2+B1`: a streak of the first station, and then one of the second. The value is
split at its first `+`, and spaces around a name are ignored. The pair is listed and counted with
the shared meteors whatever its time gap, and its heading gives that gap:

    A2 + B1 at 2026-12-14T11:50:00.000Z, paired by hand with the second clock 41.00 s ahead

Naming a pair never changes the clock's correction. Its path goes by the first clock, so name the
station that you trust first. The report doesn't remind you of that for a named pair's gap.

A named pair still has to pass the geometry below. One that doesn't is a bad option, and the message
gives the test that it failed. So is a value with no `+`, a name that its station doesn't have, or a
streak that's named with two partners.

## Limits

The program hasn't been tried on real cameras' data. The figures here are from simulated nights.

### In the files

- **A slip in a station's position** gives wrong paths in a clean report, so check both positions.
  Writing 140°45' as `140.45`, and not `140.75`, typically moved heights by 21 km.
- **One stray row** can make a meteor's streak crooked, so that it's called an insect. A row that's
  out by 1° is often enough.
- **Two detections with one name** are read as one streak, as when a counter restarts at a reboot.
- **A line above the table can't be in quotes,** which is how a spreadsheet writes one that contains
  a comma. Remove the quotes, or the file is refused.
- **Directions from a fixed mount** may have been worked out from the mount and a wrong clock, and
  not against the stars. They're then off by a degree for each four minutes of error. They aren't
  corrected. At 9 minutes, the most that a path was seen to move was 13 km.
- **A file that's cut inside its last number** is read without complaint, with a wrong direction,
  since a file needn't end with a line break. That can cost a thin night its correction.

### In the meteors

- **A rough path** is printed as exactly as a good one. For faint, distant meteors with noisy
  directions, 13 of 164 radiants were over 10° out.
- **Two meteors of one shower** that fly side by side at one moment, each seen by only one camera,
  can't be told from one meteor. That made 5 of 1,415 pairs on a shower's peak, and 86 of 9,413 on a
  night with 20,000 streaks at each station. Far more rarely, two unrelated meteors pass too.
- **A meteor that was recorded in pieces** can count twice, since noise in its directions or timing
  can put one piece too far from where the other was heading.
- **`--pair` can refuse a real fireball** that cloud partly hid, if the cameras saw different
  stretches of it, or only its low end.
- **`--pair` can't name a first station's streak that has a `+`** in its name.
- **Naming the pairs of a stretch that's too thin to correct** can leave its last pair's streaks as
  "one camera only", since one pair doesn't show a jump.

### In the clock

- **A clock that's over 24 hours out** can't be corrected, though the report still suggests raising
  `--max-offset`.
- **Once the cameras stop sharing meteors,** chance pairs can bend the drift. They also often
  suggest a jump, with "The clock may have jumped", though the clock was steady.
- **Gaps can't tell which clock jumped,** so every jump is put down to the second clock. If the
  first jumped back, the parts overlap in the times that it repeated, and some meteors there are
  lost.
- **A stretch between two jumps isn't corrected** if it has fewer than `--min-pairs` pairs of its
  own, and those pairs count against the parts beside it, which can cost the night its correction.
  It isn't pointed out if it has only one pair, or if the clock came back to the same line
  afterward. Two chance pairs can also bring up "The clock may have jumped".
- **A jump beyond `--max-offset` isn't found,** and "No pair checks the clock" is only a hint. It
  also appears when all is well, as when cloud covered the second camera. And it's missing if the
  jump left too few lone streaks, or only ones within an hour of the pairs. It's missing too if the
  clock jumped back later, or if chance pairs on a busy night carry the correction on past the jump.
- **Chance pairs can earn a part of the correction** on a busy night, so that a steady
  clock seems to jump and they're listed as meteors. "This part barely stands out" is only a hint
  too. A real part with few pairs can get it. A chance part doesn't if it has 10 pairs, or over four
  times its next best gap's, and nor does a correction's only part.
- **Each part is a straight line.** A drift that changes, or is beyond `--max-drift`, loses meteors
  or is shown as small jumps. Rarely, so is timing that's too loose for `--tolerance`. So is a
  steady clock on a very busy night, if the cameras share nothing for hours in the middle of it,
  since chance pairs there tilt the lines on either side.
- **A small jump** of up to twice `--tolerance` is never shown, and nor is a larger one if one
  slanted line takes in as many pairs.
- **Not every way to divide a busy night is tried.** With up to 32 pairs that vote, the program
  tries a jump between every two. With more, it tries only where the gaps seem to change. What it
  reports still meets the rules, but it may miss a thin part or a jump of a second or two.

## How it decides

- **Geometry.** A straight streak of at least 1° fixes a plane through its camera, and the path is
  where two planes cross. The view is too shallow if they cross at less than `--min-angle`, or if a
  camera looks within 5° of along the path. Both cameras have to see the meteor fly the same way,
  over at least a third of the shorter track, at speeds within 20% of each other. It has to begin
  60 to 160 km up, end 15 to 160 km up, climb no more than 5°, and average 9 to 80 km/s.
- **The clock.** Each pair that passes those tests, with speeds within 10%, votes for its time gap.
  The correction is an offset and a steady drift, fitted to the largest group of independent pairs
  that agree. Pairs are independent if they share no streak, are at least 10 s apart, and aren't
  pieces of one meteor. It needs `--min-pairs` of them, and more than twice as many as the next best
  gap, whose count is at least what the other pairs would give a steady correction of their own.
  Otherwise the clocks are used as they are. Pairs that are over two thirds of `--tolerance` from
  the true error may be missed, so allow half as much again as the cameras' timing can be out. The
  drift is extended beyond the pairs, so if they span under 30 minutes, the report warns that it's
  rough.
- **Jumps.** If the clock jumped, as at a reboot or a time sync, the correction is in parts, each
  with its own offset and drift. Between two parts, the report has a line such as
  `Jump: 43.10 s back, between TIME and TIME`. One part's pairs all come before the next's, and all
  are independent. A part reaches from the previous part's last pair to the next part's first, and
  has to earn its correction as above, among the pairs in its reach. Midway between two parts, their
  lines have to differ by over twice `--tolerance`, and each needs `--min-pairs` pairs that are
  beyond `--tolerance` from the other's line. The correction with the most pairs wins, then the one
  with the fewest parts, and then the straightest. If one of several parts has under 10 pairs, and
  at most four times as many as its next best gap, the report warns that it barely stands out. These
  rules alone decide whether the clock jumped, however loose the timing is.
- **Thin stretches.** Before, between or after the parts, two or more independent pairs of unpaired
  streaks may agree on another gap. The report then says that the clock may have jumped, and gives
  those streaks as "clock unknown". They stay unpaired.
- **Unchecked ends.** If at least `--min-pairs` of the first station's "one camera only" streaks
  begin over an hour after the correction's last pair, the report says that no pair checks the clock
  after that, and suggests raising `--max-offset`. It does the same before the first pair.
- **Pairs.** Streaks that pass the geometry and agree with the clock are paired, closest first.
  Between two parts' pairs either line will do, since nobody knows just when the clock jumped. With
  no correction, the report says that any meteor may be a chance pair, and that "one camera only"
  holds only if the clocks agree.
- **Pieces.** A pair is a piece of one listed above it if it begins no more than 2 s after that one
  ends, and within 3 km of where that one's speed and direction put it at that moment. It keeps its
  place and its path, and its heading names the meteor's first pair, as in `, a piece of M2 + R1`.
  `Shared meteors:` counts each meteor once. But a meteor still counts twice if it's lost for over
  2 s, or slows or swerves by over 3 km meanwhile. And two that fly together, within 3 km of each
  other, count as one.

## What's proved, and what's tested

A rule that's proved holds for every input, while one that's tested held for the inputs that were
tried. These are proved of what the program finds, before it's written out as a report:

- No streak is in two meteors, and each streak that's in none is listed once as unpaired.
- Every meteor's path was worked out from its own two streaks, which are both straight. It has a
  height and a speed in the ranges above. Both cameras saw it fly the same way, over at least a
  third of the shorter track, at speeds within 20%. So timing alone never makes a pair.
- No path's planes cross at less than `--min-angle`, and neither camera looks within 5° of along it,
  from ahead or from behind.
- Unless it's paired by hand, every meteor's timing is within `--tolerance` of the correction for
  that part of the night. With no correction, the clocks are taken as they are.
- Two streaks that were seen together, and pass the geometry and the timing, are never both left
  unpaired.
- If no `--pair` is refused, every named pair is listed and marked as paired by hand, and no other
  pair is marked. The correction is the same whichever pairs are named.
- Every part of a correction rests on at least `--min-pairs` independent pairs. Each pair passes the
  geometry, with speeds within 10%. Its gap is within `--max-offset`, and within `--tolerance` of
  that part's correction.
- A part has more than twice as many pairs as its next best gap. Given the same pairs, that count is
  never less than a steady correction would have from those that don't agree with the part. Picking
  out the pairs in each part's reach, and counting from those, is only tested.
- Pairs are numbered by meteor, and no two of a correction's pairs have the same number. A piece
  gets the number of any pair above it that it follows on from, if one line could take in both gaps.
  That those numbers reach the clock's pairs, and match the listed meteors, is only tested.
- A part's pairs all come at least 10 s before any later part's, and share no streak with them.
- Every jump that's reported is over twice `--tolerance`. The parts on either side each have
  `--min-pairs` pairs that the other's correction doesn't fit.
- "The clock may have jumped" counts only pairs whose streaks are both unpaired.
- A pair is only called a piece if it begins within 3 km of where an earlier pair of that meteor
  would be by then, so nearness in time alone never makes one. A piece names its meteor's first
  pair. If two meteors would do, it's the one that's listed first.
- A reason that names a streak of the other camera gives what the tests found for those two streaks.
  For a duplicate, that's only that they passed, and not that another streak fits better. It's told
  that its partner is paired by hand just when that's so.
- "One camera only" is never said of a streak that was seen together with one of the other's.

"Seen together" means that two streaks overlap in time, give or take `--tolerance`, by the
correction that was found. Nothing proves that it's the right one, or that one is found at all. If
the clock's error or a jump is missed, a meteor that both cameras saw can be left unpaired, and
called "one camera only".

The proofs take the program's word for heights, speeds, angles, distances and gaps, and for which
streaks are straight or overlap in time. They don't rule out a crash. These are only tested:

- Those things are computed rightly. They're compared with published values, with generated flights,
  and with simulated nights whose truth is known.
- The real clock error and the real pairs are found, the closer of two rivals wins, and chance
  seldom yields a correction.
- The jumps are found, and the best division is chosen. On generated quiet nights, that's compared
  with a slow search of every division. Busy nights are also tried with hours of cloud.
- The drift stays within its limit.
- The thin stretches are found, with the largest group in each.
- A path doesn't climb, and sight lines meet in front of the cameras, above the horizon.
- The reasons that go by a streak's looks are right, and so is the choice when several apply.
- The report names the option to raise when the clock is beyond its limit all night, and gives
  "No pair checks the clock" and "This part barely stands out" by the rules above.
- `--pair` finds the streaks that it names, and is refused only for the reasons above. Each marked
  pair is written as "paired by hand". A named pair's second streak is rightly moved to the first's
  date, which is done before its geometry is tested.
- Every piece is recognised, with a pause of up to 2 s and no more, and `Shared meteors:` is the
  number of listed pairs that aren't pieces.
- A report with no correction says what depends on the clocks, and one with a correction warns of a
  rough drift or of a large error.
- The files and the options are read rightly, and the report is written rightly. On generated
  nights, each streak in the files has to appear in the report just once.

The ranges of the options and of a file's numbers are checked on every run.

## Changing the program

NOTES.md has the rules that must always hold. In the code, start at `pair_streaks` in
src/pairing.stet, which gathers the votes, has src/jumps.stet find the correction, and makes the
pairs. Each module's tests are beside it, and those of whole reports are in src/end_to_end/. These
commands prove the claims and run the tests:

    stet prove --thorough
    stet test --thorough --scripts

slow/more_cloudy.py tries more large nights than the tests do.
