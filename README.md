# Slide Rule Scale Maker

`sliderule` draws working slide rules, straight or circular, for a class to build from card. You
choose the size and the scales. It fits as many ticks on each scale as can be read, and saves SVG
pages that have every part, the lines to cut and fold along, and a guide to putting them together.

## Making a class set

Build the program with the Stet toolchain, from this folder, and put it on your PATH:

    stet release -o out/sliderule
    export PATH="$PWD/out:$PATH"

This makes 30 straight rules, with scales 250 mm long, for A4 paper:

    $ sliderule straight --paper a4 --copies 30 -o class.svg
    class-1.svg x30: body, slide, cursor, straps, guide
    sheets: 30, landscape

The list tells you to print the file class-1.svg 30 times, and what is on it. For round rules, write
`circular` in place of `straight`. You can ask for up to 200 copies. The paper can be `a4`, `a3`,
`letter`, `legal`, or two sizes from 100 to 2000 mm, as in `210x297`. On Letter paper, add
`--length 233` so that a straight rule fits in one piece.

1. Open each listed file in a browser, and print one sheet of it on card, at 100%.
2. Measure the bar at the foot of the sheet, which has to be 50 mm long. If it isn't, check that the
   paper size is the one that you gave `--paper`, the scale is 100% or the default, the margins are
   none or the default, and there is one page per sheet. Turn off any "fit to page" in the printer's
   own settings, or in the program that prints a saved PDF.
3. Print the rest, and hand them out with scissors. A straight rule also needs glue, and a circular one
   needs a paper fastener. The printed guide tells how to build the rule and how to multiply with it.

## Reading a rule

Numerals are shortened. A small `.5` between 2 and 3 is 2.5, and `2k` is 2000. Of K's large numerals,
only 1, 10, 100 and 1000 are in full, so its `3` after 100 is 300. Its small ones above 10 are all in
full, as in `15` and `250`. Red scales run backward, and blue names point to constants such as π.

A dashed mark is the start or the end of a scale, where that isn't a round number and so has no
numeral. Line scales up by it, but don't count it as a tick: the one that starts T is 5.71, not 6.

## Making other rules

All sizes are in millimeters. Without `--paper`, the parts are drawn on one sheet that is as large as
they need, and without `-o`, its SVG goes to standard output.

    # A first rule, with fewer scales and at least 1 mm between its ticks
    sliderule straight --length 200 --gap 1 --top A --slide B,CI,C --bottom D -o first.svg

    # One part of a larger wheel, with a constant of your own
    sliderule circular --diameter 190 --base K,A,D --dial C,S,T --constants pi,g=9.81 --part base -o base.svg

    # The usual rule with scales a meter long, for the wall
    sliderule straight --enlarge 4 --paper a3 -o wall.svg

The scales are C and D, their reciprocals CI and DI, the squares A and B, the cubes K, the logarithms
L, the angles S, T and ST, in degrees, and the powers LL1, LL2 and LL3. `sliderule scales` says what
each is for. `sliderule ticks C` lists a scale's ticks, and `sliderule stretches C` lists its
stretches, which are the runs of ticks that go by one step. `sliderule straight --help` and
`sliderule circular --help` list the options.

Constants get room in the order of your list. One that finds none on a scale is left off that scale,
with a warning, and listing it earlier may help.

`--enlarge` draws each part up to 10 times as large, as a photocopier would, so the wall's rule gives
the same answers as the class's own. The length, the diameter and the gap are those before enlarging.

A part that is too large for the page is split into pieces that overlap by 10 mm, numbered in reading
order. Cut one through its two green join marks, and glue it on its neighbor with the marks together.
Do that before you cut the part out, since the marks are outside it. A warning says that parts were
split, and gives a size that would fit whole, if it finds one.

If a warning says that some files are not part of this rule, don't print them. They may be pages of an
earlier rule with the same name. The exit code is 2 if the rule can't be made as asked, and 1 if it
can't be saved. [NOTES.md](NOTES.md) has the limits and the rarer details.

## What is proved, and what is only tested

The proofs are about the numbers that the program works out. `stet prove --list-claims` lists them
all, and these are the main things that are proved:

- **Ticks.** Each is an exact decimal, and no value has two. None is closer along the scale than the
  gap to another, or to a starting or end mark that it isn't on. The stretches join end to end at round
  numbers, and each has the finest of the program's steps that divides it evenly and keeps the gap. Of
  the allowed ways to break a scale, one with the most ticks is chosen, and then the fewest stretches.
- **Labels.** No two are given the same room along a scale, and the places recorded for constants'
  names are in the order of their pointers. The list of constants keeps each name once, with your
  value, and is refused just if a name has two values.
- **Pages.** Printed the right number of times each, they hold exactly the copies that you asked for.
  Parts lie within the page's room, at least 6 mm apart. A large part's width and height are each
  divided into the fewest pieces that fit, which cover it and overlap by exactly 10 mm.
- **Enlarging.** The step that enlarges a part adds and drops no line, circle or text.
- **Files.** Nothing is saved until the whole rule has been worked out, so a refused command saves
  nothing. All that the command does with files is to save them and to look whether a name is taken.

These things are only tested:

- The command line is read rightly, each step passes its numbers to the next, and the SVG draws them.
  The scripts in test/ measure the built program's SVG with formulas of their own.
- Each value is at its true place, so the scales line up and give right answers, enlarged or not. The
  lists of steps and of round numbers are complete, the ticks run far enough toward an end that isn't
  round, and a ring keeps the gap in a straight line too.
- Numerals read as their ticks' values, and ticks have the right heights. Constants are at their
  values, and are left off only for want of room. As drawn, labels overlap nothing, even where a ring's
  ends meet, and no pointers cross. This goes by estimates of the text's size in Helvetica or Arial.
- The parts fit together, the pieces join up, and a student who follows the guide gets the right
  product. This is geometry, since no test puts anything on paper or cuts it.
- The files' names, their list and the warnings are right, and each sheet has one true bar. Pages are
  also printed to PDF from Chromium, if that is installed, but from no other browser.

The limits on the options are checked each time the program runs, and so is a size that a warning
suggests, by making the rule at that size. To run all the proofs and tests, use `stet prove --thorough`
and `stet test --thorough --scripts`.
