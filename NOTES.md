# Notes

## Open questions
- **Does a starting mark have to be a tick?** The sine scale starts at 5.739…°, which isn't an exact
  decimal. Here every scale has a starting mark and an end mark at their true places, and a mark is
  a tick too only where its value is an exact decimal. No tick comes closer to either mark than the
  minimum gap.

## Rules that must always hold
1. Every tick stands for an exact decimal, and none is drawn twice where two stretches meet.
2. No two ticks of a scale are closer than the minimum gap, on a straight rule or a round one.
3. Each stretch goes by ones, twos or fives, and by the finest of those that keeps the minimum gap.
4. All the scales of a rule line up at their starting marks, and every tick is where its value
   belongs, so the finished rule gives right answers.
5. A numeral stands at the tick that it names, and no two labels of a scale overlap.
6. The parts fit together once they're cut out, and print at the size that was asked for.
