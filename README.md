# Slide Rule Scale Maker

`sliderule` draws working slide rules, straight or circular, to print on card. It breaks each scale
into stretches, and gives each stretch the finest subdivision of ones, twos or fives that keeps a
minimum gap between ticks. The SVG has every part, with cutting and folding guides, and instructions
for putting them together.

## Running it

Build it with `stet release -o out/sliderule`, and put out/ on your PATH. Sizes are in millimeters.

    sliderule straight -o rule.svg     # 250 mm long, for A4 on its side
    sliderule circular -o wheel.svg    # 140 mm across, for A4

    # A first rule for a class, with fewer scales and wider gaps
    sliderule straight --length 200 --gap 1 --top A --slide B,CI,C --bottom D -o first.svg

    # One part of a larger wheel, with a constant of your own
    sliderule circular --diameter 190 --base K,A,D --dial C,S,T --constants pi,g=9.81 --part base -o base.svg

    sliderule scales                   # what each scale is for
    sliderule ticks S --length 125     # each tick's value and place
    sliderule stretches C              # prints the table below

    from        to          step        divisions
    1           2           0.01        100
    2           4           0.02        100
    4           10          0.05        120

The scales are C and D, their reciprocals CI and DI, the squares A and B, the cubes K, the logarithms
L, the angles S, T and ST, in degrees, and the powers LL1, LL2 and LL3. Without `-o`, the SVG is
printed. `sliderule straight --help` lists the options.

Print at 100%, not "fit to page". Every sheet has one 50 mm bar to check that by. You'll need
scissors, and glue for a straight rule or a paper fastener for a circular one.

To print from a browser, use `--paper`, as below. Its pages tell the browser their size, which way up
they are, and that they need no margins. If the bar is still wrong, check the print settings: the
paper size has to be the one that you gave `--paper`, the scale 100% or the default, the margins none
or the default, and the pages per sheet 1. Turn off any "fit to page" in the printer's own settings,
or in the program that prints a saved PDF.

Numerals are shortened. A small `.5` between 2 and 3 is 2.5, and `2k` is 2000. Of K's large numerals,
only 1, 10, 100 and 1000 are in full, so its `3` after 100 is 300. Its small ones above 10 are all in
full, as in `15` and `250`. Red scales run backward.

A dashed mark is the start or the end of a scale, where that isn't a round number and so has no
numeral. Line scales up by it, but don't count it as a tick: the one that starts T is 5.71, not 6.

A constant that's listed twice counts once, at its first place, and one printed name with two values
is refused. A repeated option, such as `-c` or `--top`, keeps only its last value, so put all your
constants in one list. Only `--part` adds up.

Constants' names stand in the order of their pointers. They get room in the order of your list, and
one that finds none is left off that scale, with a warning. Listing it earlier may help.

A ring's name stands just before its starting mark, and moves aside if it would hide a constant.

The exit code is 2 if the rule can't be made as asked, and 1 if it can't be saved.

## Class sets and large rules

`--paper` saves numbered pages of your paper's size, and lists how many of each to print. It takes
`a4`, `a3`, `letter`, `legal`, or two sizes from 100 to 2000 mm, as in `210x297`, and it needs `-o`.
With it, `--copies` makes up to 200 rules. This is a class set:

    $ sliderule straight --paper a4 --copies 30 -o class.svg
    class-1.svg x30: body, slide, cursor, straps, guide
    sheets: 30, landscape

`--enlarge` draws each part up to 10 times as large, as a photocopier would, with or without
`--paper`. The rule keeps its ticks and numerals, so it gives the same answers as the class's own.
This is the usual rule with scales a meter long, for the wall:

    $ sliderule straight --enlarge 4 --paper a3 -o wall
    sliderule: parts were split to fit the paper
    wall-1.svg x1: body 1/6
    wall-2.svg x1: body 2/6
    wall-3.svg x1: body 3/6
    wall-4.svg x1: body 4/6
    wall-5.svg x1: body 5/6
    wall-6.svg x1: body 6/6
    wall-7.svg x1: slide 1/3
    wall-8.svg x1: slide 2/3
    wall-9.svg x1: slide 3/3
    wall-10.svg x1: cursor 1/2, cursor 2/2, straps 1/2, straps 2/2, guide
    sheets: 10, landscape

The length, the diameter and the gap are those before enlarging, and the enlarged length or diameter
can be at most 10000 mm. The guide, the 3 mm hole for a wheel's fastener, and the lines that stick out
around a card don't grow.

A part that's too large for the page is split into pieces that overlap by 10 mm, numbered in reading
order. Cut one through its two green join marks, and glue it on its neighbor with the marks together.
Do that before you cut the part out, since the marks are outside it. If a smaller rule would fit
whole, the warning gives its length or diameter, for the same `--enlarge`. It gives none if the rule
would be refused at that size.

The pages are all one way up, which is chosen to give the fewest pieces and then the fewest sheets.
A rule that would take over 100 files is refused.

An earlier rule of the same name may have had more pages. If anything has the name of a later page, up
to page 100, a warning names it as not part of this rule. It's left as it is, so don't print it.

## What's proved, and what's tested

The proofs are about the numbers that the program works out: where ticks, labels and parts go. Reading
the command line, passing those numbers from one step to the next, and drawing them are only tested.

Proved of the ticks, on every scale and at any gap:

- The stretches join end to end, and the ticks are just their steps, in exact decimals. No value has
  two ticks.
- No two ticks are closer along the scale than the gap. A tick is either on a starting or end mark,
  or at least the gap from it. On a straight scale, that gap is the one you asked for, rounded up to a
  billionth of the length.
- Each stretch's step divides it evenly and keeps the gap, and no finer step in the program's list of
  ones, twos and fives does both.
- Stretches meet only at the scale's round numbers, such as 1 to 10 on C. Each tick inside a stretch
  is a round number or a multiple of its step, so it can be counted.
- The ticks run out to the first and last round numbers, unless those would crowd a mark. How much
  further they run, toward an end that isn't round, is only tested.
- Between the first tick and the last, the scale is broken in the way that keeps these rules with the
  most ticks, and then the fewest stretches. If there's any such way, one is found.

Proved of labels and constants:

- No two labels get the same room along a scale, and free room goes to the first that asks. Which
  spots a label asks for, and that a ring's two ends are one place, are only tested.
- If a ring's name has to move, the search finds the free spot nearest its mark, if there's any. When
  it has to move is only tested.
- Of the constants that a scale records as placed, no two have their names in the opposite order to
  their places, even across a ring's starting mark. That they're drawn as recorded, so that no
  pointers cross on the card, is only tested.
- The list of constants keeps each name once, with the value you gave it. It's refused if a name has
  two values, and a plain repeat isn't. Their order, which names count as the same, and whether each
  finds room on a scale are only tested.

Proved of pages:

- Printed the right number of times each, the pages hold exactly the copies you asked for of each part
  or piece. Each lies within the page's room for parts, at least 6 mm from the others. That a rule is
  refused only for taking over 100 files is only tested.
- A large part's width and height are each divided into the fewest pieces that fit. The pieces cover
  it from end to end, overlap by exactly 10 mm, and are within a micrometer of equal shares.

Proved of `--enlarge`: the step that enlarges a part adds and drops no line, circle or text, and 1
leaves the part as it was. That an enlarged rule has the plain rule's ticks, each N times as far
along, and so gives the same answers, is only tested.

It's also proved that nothing is saved until the whole rule has been worked out, so a command that's
refused saves nothing. If saving itself fails, the pages that were already saved stay. And all
that the command does with files is to save them and to look whether a name is taken. Which names
those are is only tested.

These are only tested:

- That a value's place is right, so that scales line up at their starting marks and give right
  answers, and that the lists of steps and of round numbers are complete.
- That no scale is refused for its gap if that's at most 2.6% of its length, and that a round number
  is never passed over for ticks that are less round.
- The gap around a circle, as a straight line between ticks.
- Numerals, which are read back against their ticks on straight scales and rings, roomy and cramped.
- Tick heights, which marks are dashed, the constants' values and pointers, and that a constant is
  left off, with a warning, only for want of room.
- That every ring has its name, which moves only for a constant that it would hide, and costs no
  large numeral by moving.
- That labels, as drawn, are upright and overlap nothing. Text is taken to be as tall as its
  capitals, so the tail of a g may touch its pointer. Its widths are estimates, for Helvetica or
  Arial, and are compared with those fonts only for the characters of numerals, scales' names and the
  known constants.
- That each scale has a row of its own, that the parts fit together and lie apart on the sheet, and
  that every choice of parts has one true 50 mm bar. This is geometry: no test puts anything on
  paper or cuts it.
- That a student who follows the printed way to multiply gets the product of any two numbers from 1
  to 10.
- On paper: the size of the room, the order of parts, which way up the pages are, that a repeated page
  is saved once, the files' names and their list, the warnings of split parts and of old pages, and
  that ink is clear of other parts and 5 mm from the paper's edge.
- That a size in the warning is accepted, and the parts then fit whole. The rule is also made at that
  size, as a check, each time that one is suggested.
- That a page prints as one sheet of its own size, with a true bar. test/print.py prints pages to PDF
  from Chromium, if that's installed. No other browser is tried.
- That the pieces, as they're drawn and joined at their marks, make the unsplit part.
- That an enlarged card is a photocopy of the plain one, apart from its hole, and that its lines stick
  out no further.
- The SVG. Four scripts check the built program's by means of their own: test/measure.py the ticks,
  test/read.py the numerals, the constants and the layout, test/assemble.py the pages and pieces, and
  test/enlarge.py the enlarged parts.

The limits on sizes, the gap, the copies and `--enlarge` are checked at run time, as the command line
is read.
