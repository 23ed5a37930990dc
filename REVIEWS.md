# Reviews

## 2027-01-07, after `--enlarge`

**No bug found.**

### What was tried
- 8,000 random rules of all scales, from 5 mm to 1.2 m, read back from the SVG: the gap, each numeral
  against its tick, constants and their warnings, and labels against other labels and ticks.
- 14,000 listings of stretches, at gaps up to 2.6% of the scale. Each was joined end to end, kept
  the gap, and could be no finer.
- 2,500 random printouts, with every `--enlarge`, chosen parts, odd paper and up to 200 copies. Their
  pieces were joined again, and each size that a warning suggested was asked for, as was 1 mm more.
- The smallest wheel for 2 to 41 rings. The largest wheel, with 28 scales and 200 copies, took 10 s.
- Bad and odd sizes, `--enlarge` values, constants and file names. Saving to a link, a full device and
  a missing folder, and six runs at once to one name.
- Pictures of a plain rule, an enlarged wheel and two pages of the wall rule. Nothing was printed or cut.

### For the owner to decide
README.md or NOTES.md allows each of these, but they could cost a teacher some card or time.

1. **Old pages stay among the new ones, with no warning.** Run `straight -l 1000 --paper a4 -o rule.svg`,
   and then, as its warning invites, a shorter rule: `straight --paper a4 -o rule.svg`. rule-1.svg is
   the new rule, and rule-2.svg to rule-4.svg are still pieces of the old one. The list is right, but
   printing the whole folder gives parts of two rules. Should the command warn of them?
2. **A repeated option drops its earlier values, with no warning.** `straight -c g=9.81 -c pi` has no
   g, and `straight --top K --top A` has no K, though `--part` does add up. Should they add up too, or
   be refused?
3. **The warning can suggest a size that's then refused.**
   `straight -g 1 --enlarge 6 -p slide --paper a3 -o s` says "They'd fit whole at a --length of 16 mm".
   With `-l 16` it exits with 2: "the S scale is too short for that gap". That happened to 14 of 383
   suggestions. Should the warning then give no size, as it does for a wheel with too many scales?

## 2027-01-07, a second look

**No bug found.** The three questions above are still open.

### What was tried
- 12,000 random commands, of which 6,779 made a rule, 662 of them at a gap over 2.6% of the scale. The
  rest were refused with exit 2. A new reader, which shares no code with test/, checked the gaps, the
  constants' pointers, and each numeral as a student would expand it. It also folded each straight
  rule, to see that the scales come out in the order asked for, with their marks in line.
- In Chromium: 93 pieces of five split rules, plain and enlarged, matched the unsplit parts pixel by
  pixel. Of 613 characters, six rare ones such as ℃ are wider in Liberation Sans than their
  estimates, by under 0.2 mm. Sheets were printed to PDF, but nothing was put on paper or cut.
- Constants' names with markup, control characters and bytes that aren't UTF-8, and values from
  5e-324 to 1e308. The SVG was always well formed. 3,000 constants took 1 s, and 300 scales on a 10 m
  rule took 10 s to be refused for too many pages.
- Saving to a named pipe, a page whose name is a link or a folder, and a full or closed standard
  output or error. A refused command left the old file alone. `--paper a4 -o .svg` keeps its `.svg`,
  and writes .svg-1.svg, as the list says.

### For the owner to decide
SPEC.md, README.md and NOTES.md rule out none of these, but they could mislead a class.

1. **Printed from a browser at 100%, a page still shrinks, unless the margins are set to none.** Print
   the page of `straight --paper a4 -o class.svg` from Chromium to A4, at a scale of 100%. With its
   usual 10 mm margins, the 50 mm bar is 33.3 mm in portrait, and 46.7 mm in landscape, where it also
   takes two sheets. In landscape with no margins, it's 50.0 mm. The bar shows the fault, but the only
   advice is "Print at 100%", which the teacher did. Should the files tell the browser their paper and
   margins, or README.md say how to set them?
2. **On K, `.5` after 10 means 15, and after 100 it means 150.** The usual rule's K reads `10 .5 2`,
   just above an A that writes 15 in full. A student who has learned that `.5` after 2 is 2.5 could
   read 10.5. README.md explains only K's large digits, and the printed guide neither. Should K write
   these as `1.5`, or in full?
3. **Two close constants can have their names in reverse order.** With
   `straight -l 303 -c c=2.84,g=2.86`, A shows g to the left of c, and their pointers cross. Each
   pointer is right if it's followed. That happened on 21 scales of the random rules, and to no pair
   of 27 well-known constants on the usual rule or wheel. Should names keep their values' order?
