# Reviews

## 2027-01-07, after `--enlarge`

**No bug found.**

### What was tried
- 8,000 random rules of all scales, from 5 mm to 1.2 m, read back from the SVG: the gap, each numeral
  against its tick, constants and their warnings, and labels against other labels and ticks.
- 14,000 listings of stretches, at gaps up to 2.6% of the scale. Each was joined end to end, kept
  the gap, and could be no finer.
- 2,500 random printouts, with every `--enlarge`, chosen parts, odd paper and up to 200 copies. Their
  pieces were joined again, and each size that a warning suggested was asked for, as was 1 mm more.
- The smallest wheel for 2 to 41 rings. The largest wheel, with 28 scales and 200 copies, took 10 s.
- Bad and odd sizes, `--enlarge` values, constants and file names. Saving to a link, a full device and
  a missing folder, and six runs at once to one name.
- Pictures of a plain rule, an enlarged wheel and two pages of the wall rule. Nothing was printed or cut.

### For the owner to decide
README.md or NOTES.md allows each of these, but they could cost a teacher some card or time.

1. **Old pages stay among the new ones, with no warning.** Run `straight -l 1000 --paper a4 -o rule.svg`,
   and then, as its warning invites, a shorter rule: `straight --paper a4 -o rule.svg`. rule-1.svg is
   the new rule, and rule-2.svg to rule-4.svg are still pieces of the old one. The list is right, but
   printing the whole folder gives parts of two rules. Should the command warn of them?
2. **A repeated option drops its earlier values, with no warning.** `straight -c g=9.81 -c pi` has no
   g, and `straight --top K --top A` has no K, though `--part` does add up. Should they add up too, or
   be refused?
3. **The warning can suggest a size that's then refused.**
   `straight -g 1 --enlarge 6 -p slide --paper a3 -o s` says "They'd fit whole at a --length of 16 mm".
   With `-l 16` it exits with 2: "the S scale is too short for that gap". That happened to 14 of 383
   suggestions. Should the warning then give no size, as it does for a wheel with too many scales?
