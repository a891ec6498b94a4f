# Notes

## Open questions about the spec
There are none.

## Rules that must always hold
1. Two streaks are never paired just because they were close in time. Their sight lines have to
   meet at a meteor's height and speed.
2. Each streak is in just one meteor, or else is listed once with a reason, even where a clock that
   jumped back repeats the same times.
3. No path is reported when the view is too shallow to trust.
4. Every part of a correction rests on at least the minimum number of independent pairs of its own,
   and pieces of one meteor count as just one of them. But naming a pair never changes the
   correction, so pieces that only a named pair joins still count separately toward the clock.
5. No part is corrected for if the other pairs in its reach would, by themselves, earn a steady
   correction with at least half as many.
6. No pair is ever made by a part's line outside that part's reach.
7. A report with no correction never lists a meteor, or says "one camera only", without saying that
   it depends on the clocks.
8. The count of shared meteors is the number of listed pairs that aren't pieces, and nearness in
   time alone never makes one pair a piece of another.
9. Naming a pair never changes the clock's correction, or whether there is one.
10. A pair that's listed only because it was named always says that it was paired by hand.
11. A warning or a reason never changes a correction or a pair.

## Other rules that a user would notice
- A meteor's time goes by the first clock. An unpaired streak's goes by its own, as in its file.
- A path runs from the first point that either camera saw to the last.
- A pair whose view is too shallow isn't a shared meteor, since only its timing would vouch for it.
  Both streaks are listed as unpaired.
- Named pairs get their streaks first, and a streak that loses its partner that way may pair with
  another. Naming a pair twice is the same as once.
- A piece may begin before the pair above it ends, or even begins. Its own speed and direction don't
  matter. If it fits pairs of two meteors, it goes to the meteor whose first pair is listed first.
- Toward the clock, two pieces are one meteor if one line could take in both of their gaps. Any pair
  that passes the geometry can join pieces that way, even if it doesn't vote or isn't listed, and one
  that fits two meteors joins them. This goes for the next best gap and thin stretches too.
- A pair is in a part's reach if its path begins there, and it isn't one of the two that bound the
  reach. Any such pair may count toward the next best gap, even a piece of a neighbouring part's
  meteor. Between two parts, a mistimed pair's miss is from the nearer line.
- A jump is `forward` if the second clock gained, and is measured midway between the pairs on either
  side.
- The last part is followed by the thin stretches in time order, then by "No pair checks the clock"
  with its `before` line first, and then by the advice on the stations' order, which comes once.
- "No pair checks the clock" goes by the independent pairs that the correction rests on, whose times
  are shown, so a later piece or a named pair doesn't move it.
- With no correction, the report suggests raising `--max-offset` and `--max-drift`, and it says to
  split the night only if neither gap stands out. With a correction, it suggests raising
  `--max-drift` under each part whose pairs drift that fast, since the drift shown stops there.
- The limits of 30 minutes and 60 s go by the times and errors before they're rounded. So an error
  that's shown as 60.00 s may be just too small for the advice on the stations' order.
- A part's line is the one that's closest to its pairs, even if that leaves one out. If the rest
  are then too few, it's a line that keeps them all. Of two groups with as many pairs, the
  straighter wins.
- One mistake in a file stops the run. Two rows of one streak with the same time are a mistake, and
  so are an elevation outside -500 to 9,000 m and two columns for one of `streak`, `time`, `ra` and
  `dec`.
- A streak is crooked, and can't be paired, if it strays from its plane by more than 0.1° plus 0.5%
  of its length (root mean square), or steps back by more than 0.5°.
- An unpaired streak gets the first of these reasons that applies:
  1. duplicate: it passed every test, but its partner is paired by hand with another streak, or
     else fits another better
  2. below the horizon: all of it is, by more than 3°, going by the corrected clock. If its time
     could fall in either of two parts, that has to hold by both
  3. aircraft or satellite: it lasts 10 s, or lasts 3 s at under 2° a second, unless its reason would
     otherwise be 5 or 7
  4. too short, or insect: it's crooked, or faster than 77° a second
  5. mistimed: it overlaps a partner that fits the geometry, but is out by more than the tolerance
  6. too shallow: the planes cross at too small an angle
  7. clock unknown: there's no correction, and it would fit at some gap within `--max-offset`, with
     speeds within 10%. The smallest such gap is given. With a correction, only the pairs of a
     stretch that's too thin to correct get this reason, each with its own partner and gap
  8. too shallow: the path is seen head-on
  9. a coincidence, with the test that it failed, or a partner that can't be checked
  10. one camera only
