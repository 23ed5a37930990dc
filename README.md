# Slide Rule Scale Maker

`sliderule` draws working slide rules, straight or circular, to print on card. It breaks each scale
into stretches, and gives each stretch the finest subdivision of ones, twos or fives that keeps a
minimum gap between ticks. The SVG has every part, with cutting and folding guides, and instructions
for putting them together.

## Running it

Build it with `stet release -o out/sliderule`, and put out/ on your PATH. Sizes are in millimeters.

    sliderule straight -o rule.svg     # 250 mm long, for A4 on its side
    sliderule circular -o wheel.svg    # 140 mm across, for A4

    # A first rule for a class, with fewer scales and wider gaps
    sliderule straight --length 200 --gap 1 --top A --slide B,CI,C --bottom D -o first.svg

    # One part of a larger wheel, with a constant of your own
    sliderule circular --diameter 190 --base K,A,D --dial C,S,T --constants pi,g=9.81 --part base -o base.svg

    sliderule scales                   # what each scale is for
    sliderule ticks S --length 125     # each tick's value and place
    sliderule stretches C              # prints the table below

    from        to          step        divisions
    1           2           0.01        100
    2           4           0.02        100
    4           10          0.05        120

The scales are C and D, their reciprocals CI and DI, the squares A and B, the cubes K, the logarithms
L, the angles S, T and ST, in degrees, and the powers LL1, LL2 and LL3. Without `-o`, the SVG is
printed. `sliderule straight --help` lists the options.

Print at 100%, not "fit to page". The sheet has a 50 mm bar to check that by. You'll need scissors,
and glue for a straight rule or a paper fastener for a circular one.

Numerals are shortened. A small `.5` between 2 and 3 is 2.5, and `2k` is 2000. K gives only 1, 10,
100 and 1000 in full, so its `3` after 100 is 300. Red scales run backward.

The exit code is 2 if the rule can't be made as asked, and 1 if it can't be saved.

## What's proved, and what's tested

These are proved of every scale that gets graduated, at any gap. They're about the places that the
program works out for the values, in billionths of the scale's length.

- The stretches join end to end, and the ticks are exactly their steps, in exact decimals. No value
  has two ticks.
- No two ticks are closer along the scale than the gap. For a straight scale, that gap is the one
  that was asked for, rounded up to a billionth of the length.
- Each stretch's step divides it evenly and keeps the gap, and no finer step in the program's list
  does both.
- No room along a scale is given out to two labels. That they're drawn inside it is only tested.

These are only tested:

- That a value's place is right, so that scales line up at their starting marks and give right
  answers, and that the list of steps has all the ones, twos and fives that a scale could use.
- Where the stretches break, and that a scale of a usual size gets a graduation at all.
- The gap around a circle, and between a tick and a starting or end mark.
- All of the drawing: tick heights, numerals, constants, how the parts fit, and the SVG. One test
  measures the built program's SVG against formulas of its own. The widths of text are estimates,
  for Helvetica or Arial.
