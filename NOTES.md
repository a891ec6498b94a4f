# Notes

## Open questions about the spec
- **Which frame do the stations share?** The spec doesn't say. We take right ascension and
  declination for J2000, measured against the stars in the picture, so a wrong clock doesn't spoil
  a direction. Directions that were worked out from a fixed mount and the wrong clock would be off
  by a degree for each four minutes of error, and aren't corrected.
- **Which clock is off?** Time gaps can't tell. The first file's clock is trusted, and the second's
  is corrected.
- **What if too few pairs support a correction?** We use both clocks as they are, and say so.
- **Is a pair with shallow geometry a shared meteor?** We say no, since only its timing would vouch
  for it. Both streaks are listed as unpaired, with that reason.
- **What's plausible, shallow or enough?** The spec gives no numbers. README.md has ours.

## Rules that must always hold
1. Two streaks are never paired just because they were close in time. Their sight lines have to
   meet at a meteor's height and speed.
2. No streak belongs to two meteors.
3. No path is reported when the view is too shallow to trust.
4. A clock is never corrected on fewer than the minimum number of independent pairs.
5. No streak goes missing: each is in a meteor, or is listed once with a reason.
