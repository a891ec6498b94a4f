# Notes

## Open questions about the spec
- Should a named pair at another gap join two pieces toward the clock, as it does in the list? Rule
  15 says so, and rule 10 says not. For now rule 10 wins, so those two pieces still count as two.

## Rules that must always hold
1. Two streaks are never paired just because they were close in time. Their sight lines have to
   meet at a meteor's height and speed.
2. No streak belongs to two meteors, even where a clock that jumped back repeats the same times.
3. No path is reported when the view is too shallow to trust.
4. Every part of a correction rests on at least the minimum number of independent pairs of its own.
5. No streak goes missing: each is in a meteor, or is listed once with a reason.
6. A report with no correction never lists a meteor, or says "one camera only", without saying that
   it depends on the clocks.
7. Nearness in time alone never makes one pair a piece of another.
8. The count of shared meteors is the number of listed pairs that aren't pieces.
9. No pair is ever made by a part's line outside that part's reach.
10. Naming a pair never changes the clock's correction, or whether there is one.
11. A pair that's listed only because it was named always says that it was paired by hand.
12. Without `--pair`, pairing by hand has no effect on the report.
13. A warning or a reason never changes a correction or a pair.
14. No part is corrected for if the other pairs in its reach would, by themselves, earn a steady
    correction with at least half as many.
15. Pieces of one meteor never count as more than one of a part's independent pairs.

## Other rules that a user would notice
- A meteor's time goes by the first clock. An unpaired streak's goes by its own, as in its file.
- A path runs from the first point that either camera saw to the last.
- A pair whose view is too shallow isn't a shared meteor, since only its timing would vouch for it.
  Both streaks are listed as unpaired.
- A named pair skips the tests of timing, and no others. Naming it twice is the same as once.
- Named pairs get their streaks first. A streak that loses its partner that way may pair with
  another. Otherwise it's a duplicate, and is told that its partner is paired by hand.
- A piece may begin before the pair above it ends, or even begins. Its own speed and direction don't
  matter. If it fits pairs of two meteors, it goes to the meteor whose first pair is listed first.
- Toward the clock, two pieces are one meteor if one line could take in both of their gaps. Any pair
  that passes the geometry can join pieces that way, even if it doesn't vote or isn't listed, and one
  that fits two meteors joins them. This goes for the next best gap and thin stretches too.
- The report says to split the night only if there's no correction because neither gap stands out.
- The rules for parts alone decide whether the clock jumped, however loose the timing is.
- A part's reach leaves out the two pairs that bound it. Every other pair in it may count toward the
  next best gap, even a piece of a neighbouring part's meteor.
- A pair is in a part's reach if its path begins there. Between two parts, a mistimed pair's miss is
  from the nearer line.
- A jump is `forward` if the second clock gained, and is measured midway between the pairs on either
  side. The lines on stretches that are too thin to correct follow the last part, in time order, and
  the advice on the stations' order comes once, after them.
- "No pair checks the clock" goes by the independent pairs that the correction rests on, whose times
  are shown, so a later piece or a named pair doesn't move it. Its `before` line comes first. Both
  follow the lines on thin stretches, and precede the advice on the stations' order.
- With no correction, the report suggests raising `--max-offset` and `--max-drift`. With one, it
  suggests raising `--max-drift` under each part whose pairs drift that fast, since the drift shown
  stops there.
- The limits of 30 minutes and 60 s go by the times and errors before they're rounded. So an error
  that's shown as 60.00 s may be just too small for the advice on the stations' order.
- A part's line is the one that's closest to its pairs, even if that leaves one out. If the rest
  are then too few, it's a line that keeps them all. Of two groups with as many pairs, the
  straighter wins.
- One mistake in a file stops the run. Two rows of one streak with the same time are a mistake, and
  so are an elevation outside -500 to 9,000 m and two columns for one of `streak`, `time`, `ra` and
  `dec`.
- A streak is crooked, and can't be paired, if it strays from its plane by more than 0.1° plus 0.5%
  of its length (root mean square), or steps back by more than 0.5°.
- An unpaired streak gets the first of these reasons that applies:
  1. duplicate: it passed every test, but its partner fits another streak better
  2. below the horizon: all of it is, by more than 3°, going by the corrected clock. If its time
     could fall in either of two parts, that has to hold by both
  3. aircraft or satellite: it lasts 10 s, or lasts 3 s at under 2° a second, unless its reason would
     otherwise be 5 or 7
  4. too short, or insect: it's crooked, or faster than 77° a second
  5. mistimed: it overlaps a partner that fits the geometry, but is out by more than the tolerance
  6. too shallow: the planes cross at too small an angle
  7. clock unknown: there's no correction, and it would fit at some gap within `--max-offset`, with
     speeds within 10%. The smallest such gap is given. With a correction, only the pairs of a
     stretch that's too thin to correct get this reason, each with its own partner and gap
  8. too shallow: the path is seen head-on
  9. a coincidence, with the test that it failed, or a partner that can't be checked
  10. one camera only
