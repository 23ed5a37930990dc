# Notes

## Rules that must always hold
1. Every tick stands for an exact decimal, and none is drawn twice where two stretches meet.
2. No two ticks of a scale are closer than the minimum gap, on a straight rule or a round one.
3. Each stretch goes by ones, twos or fives, and by the finest of those that divides it evenly and
   keeps the minimum gap.
4. All the scales of a rule line up at their starting marks, and every tick is where its value
   belongs, so the finished rule gives right answers.
5. A numeral stands at the tick that it names, no two labels of a scale overlap, and no two constants'
   pointers cross.
6. Every ring carries its title, which hides no constant when there's another spot for the title.
7. No scale shows one constant twice, and a warning of no room is only ever about a constant that's
   missing from that scale.
8. The parts fit together once they're cut out, and print at the size that was asked for. Every sheet
   or page has exactly one 50 mm bar, at its true length.
9. Printed as listed, the pages give exactly the copies asked for of each chosen part and piece.
10. Parts and pieces lie within a page's room and clear of each other, and no ink is within 5 mm of the
    paper's edge.
11. Joined at their marks, a part's pieces make the unsplit part at its true size, with nothing lost
    or moved.
12. A size that the warning suggests is accepted, and the chosen parts then fit whole.
13. An enlarged rule has just the ticks and numerals of the plain one, each N times as far along, so
    `--enlarge 1` gives the plain rule.
14. The command changes no file but those that it saves.

## Other rules

### Sizes
- A length or a diameter is at most 10 m, even once it's enlarged, and the gap is at least 0.2 mm,
  since a tick is 0.15 mm wide. Sizes have at most three decimal places.
- A rule is refused if a scale's round numbers can't be joined by stretches at that gap (which takes
  a gap of over 2.6% of the scale), if a scale has no room for the numerals at its ends, or if its
  rings would come within 5.8 mm of the center. All of that is measured before enlarging.
- Tick heights and text sizes are the same at any length or diameter.
- At any `--enlarge`, cutting guides stop 2 mm outside a card, and the feet of ticks at most 0.8 mm
  outside it, or outside a disc's square. The guide doesn't grow. The fastener's hole keeps its 3 mm,
  but its line thickens and its cross grows.

### Ticks and marks
- A stretch begins and ends at round numbers, or at the last tick before an end that isn't one. The
  ticks run out at least to the first and last round numbers, unless those would crowd a mark. The
  pattern may change where there's no numeral.
- The ticks inside a stretch are multiples of its step, or round numbers. So twos may go 1, 3, 5 on
  C, but not 9, 11, 13 on T. A stretch whose finest subdivision would break that isn't used. A
  round number is never passed over for ticks that are less round.
- The gap is measured between the middles of ticks, which may be exactly that far apart. On a straight
  scale it's rounded up to a billionth of the length. On a ring it's a straight line, at the radius of
  the innermost end of any tick, so C and D on one wheel may break at different values.
- A starting or end mark is at its true place, and is a tick too only where its value is an exact
  decimal. A dashed one has at least three dashes, and has ink at the baseline and at its full height.
- A ring starts at the top and runs clockwise. Its two ends share one mark, which has the low end's
  numeral if there is one, and otherwise the high end's.

### Numerals and titles
- Where numerals would crowd, the less round ones are left out. If K has no room for 10 or 100, that
  decade's digits go too.
- Small numerals come in whole rows between two large ones, by the finest ones or fives that have room.
  Each tick of a row, up to that large one, needs 5 mm from the one before, and 2 mm more than the width
  of what's written at it, taken at the small size. So K's `2` for 200 counts as one digit.
- A ring's title, such as CI, stands just before its starting mark. It moves only if a constant would
  otherwise be left off, even by way of another constant that it pushed aside. It goes to the free spot
  nearest the mark, on either side, and small numerals give way to it, but large ones don't. If it has
  no other spot it stays, and the constant is left off.
- Labels are upright beside their ticks. Text is taken to be as tall as its capitals, so the tail of a
  g may touch its pointer.
- On a ring, a label also has no room if it's so long that its ends would reach the tallest ticks or
  the next scale. On the usual wheel's dial, that allows a constant's name of about eight letters.
- The back of a straight rule lists its scales, if the rule is long enough for that.

### Constants
- Constants go on C, D, CI, DI, A and B. One that's off the scale is moved onto it by tens, or on A
  and B by hundreds. Its pointer isn't a tick, and needn't keep the gap.
- A name needs room within 2.5 mm of its pointer, at a spot that's in order with the names already
  there, even across a ring's starting mark. Two at the very same place may stand either way round.
- If a rule has two of one scale, each that lacks a constant gets a warning, which doesn't say which
  it is.
- A constant that's listed twice counts once, at its first place. Names are compared as they're printed,
  so `radian` is R, case counts, and a run of spaces is one space. Values are compared as numbers, so
  9.81 and 98.1 are two. Like any other bad `--constants`, a name with two values is refused by the
  listings too.

### Sheets and pages
- Without `--paper`, a sheet without the guide gets the bar with the words "Print at 100%: this bar is
  50 mm long." They go beside the last part if there's room, and otherwise below it. A disc takes up
  its whole square, there and on a page.
- A page's room is the paper less 8 mm at the top and sides and 14 mm at the foot. A part may fill it
  exactly, and cutting guides, join marks and pieces' labels may stick out. The foot has the bar, the
  same words and "Page 1 of 2", which counts files.
- On a page, the guide has no bar, is narrowed to the room if need be, and is never split. If a chosen
  part is split, the guide begins with how to join pieces.
- Parts go in their usual order, copy after copy, in rows from the top left, 6 mm apart, and are never
  turned. Each goes beside the last if it fits there both ways, else on a new row, else on a new page.
  Pages that hold the same are one file, numbered by first use. A rule that would take over 100 files
  is refused.
- Pages are all portrait or all landscape: whichever gives fewer parts and pieces, then fewer sheets,
  and then portrait. Each tells a browser its size, which way up it is, and that it needs no margins.
- A part's pieces are a grid, and are equal to within a micrometer. A blank piece of a large disc is
  printed too. Join marks start 1 mm outside a piece, beyond the feet of any ticks, and its label is
  centered below it.
- The size that the warning suggests is one to ask for with the same `--enlarge`. It's the largest in
  whole millimeters at which the chosen parts fit, either way up. If the command would be refused at
  that size, even for a part that wasn't chosen, the warning gives none. A size at which a constant is
  left off is still given.

### Options and files
- A repeated option, such as `-c` or `--top`, keeps only its last value. Only `--part` adds up.
- `--copies` needs `--paper`, which needs `-o`. A paper's name may be in either case.
- Only a final `.svg`, in lower case, is dropped from `-o`, so `-o rule.v2` writes rule.v2-1.svg.
  `-o .svg` keeps its whole name. With `--paper`, an `-o` that ends in a slash, or whose last name is
  `.` or `..`, is refused.
- If a page can't be saved, those before it stay, and later pages' names aren't looked up.
- If anything has the name of a later page, up to page 100, one warning names it, and it's left as it
  is. A folder or a link, even a broken one, counts just as a file does. That warning comes after the
  others, and escapes line breaks and bytes that aren't text.
