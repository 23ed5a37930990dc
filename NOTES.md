# Notes

## Open questions
- **Does a starting mark have to be a tick?** The sine scale starts at 5.739…°, which isn't an exact
  decimal. Here every scale has a starting mark and an end mark at their true places, and a mark is
  a tick too only where its value is an exact decimal. No tick comes closer to either mark than the
  minimum gap. Such a mark looks like a tall tick and has no numeral, so it can be misread: on T at
  `-l 100 -g 2.5`, the mark for 5.71 comes just before 6.5 and 7, and looks like 6. It could be drawn
  differently.
- **May the pattern change where there's no numeral?** Here it may, since the most ticks win. On LL3
  at `-l 170 -g 1`, the ticks between 5k and 10k are 6k, 7k and 8k. Breaking only at numerals would
  be easier to read, with fewer ticks.
- **Should every sheet have the 50 mm bar?** Here it's in the guide alone, so a part that's printed by
  itself has nothing to show that it was scaled.
- **Should the guide say what to do when a product runs off a straight rule?** Here it says only to
  set 1 on C, which gives no answer for 3 × 4. That takes the 10.

## Rules that must always hold
1. Every tick stands for an exact decimal, and none is drawn twice where two stretches meet.
2. No two ticks of a scale are closer than the minimum gap, on a straight rule or a round one.
3. Each stretch goes by ones, twos or fives, and by the finest of those that keeps the minimum gap.
4. All the scales of a rule line up at their starting marks, and every tick is where its value
   belongs, so the finished rule gives right answers.
5. A numeral stands at the tick that it names, and no two labels of a scale overlap.
6. The parts fit together once they're cut out, and print at the size that was asked for.

## Other rules
- A stretch begins and ends at round numbers, or at the last tick before an end that isn't one. Of
  the ways to break a scale, the one with the most ticks wins, and then the one with the fewest
  stretches.
- A subdivision has to divide its stretch evenly. Ticks may be exactly the minimum gap apart.
- The ticks inside a stretch are multiples of its step, or round numbers. So twos may go 1, 3, 5 on
  C, but not 9, 11, 13 on T. A stretch whose finest subdivision would break that isn't used.
- The gap is measured between the middles of ticks. On a ring it's a straight line, at the radius of
  the innermost end of any tick, so C and D on one wheel may break at different values.
- A length or a diameter is at most 10 m, and the gap is at least 0.2 mm, since a tick is 0.15 mm
  wide. Sizes have at most three decimal places.
- A rule is refused if a scale's round numbers can't be joined by stretches at that gap (which takes
  a gap of over 2.6% of the scale), if a scale has no room for the numerals at its ends, or
  if its rings would come within 8 mm of the center.
- Tick heights and text sizes are the same on a rule of any size. Where numerals would crowd, the
  less round ones are left out. If K has no room for 10 or 100, that decade's digits go too.
- A ring starts at the top and runs clockwise. Its two ends share one mark, with the lower numeral
  if that end has one.
- Constants go on C, D, CI, DI, A and B. One that's off the scale is moved onto it by tens, or on A
  and B by hundreds. Its pointer isn't a tick, and needn't keep the gap. If its name has no room
  within 2.5 mm, it's left off that scale, with a warning.
- On a ring, a label also has no room if it's so long that its ends would reach the tallest ticks or
  the next scale. On the usual wheel's dial, that allows a name of about eight letters.
- The back of a straight rule lists its scales, if the rule is long enough for that.
