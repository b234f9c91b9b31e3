# Notes

## Rules that must always hold
1. However long my log, the coverage is exact. The area shown for a total is the number of target
   pixels that got exactly that much exposure, so the areas add up to my target's area. The thin
   patches that are counted have each pixel below the depth once, and no other pixel. Those that are
   listed are the worst.
2. A dead pixel or a gap contributes nothing, even where two defects overlap.
3. In the plan's own order, each added shift removes the most remaining shortfall of the candidates
   that fit at that step, and none that removes as much is shorter.
4. The plan stops at the right step, and the ending that I'm given is true. In its own order, it has
   no exposure that removes no shortfall, and none after my goal is met. It never stops short of my
   goal and my limit while a candidate that fits would still help, and it ends even if I give no
   limit. It says that my goal is met only if it is, and that the whole target reaches the depth
   only if every pixel does.
5. My plan, with all its waits, never runs past my night. Nor does my route.
6. My route has each step of my plan exactly once, and nothing else. Each of its waits and clocks is
   right for the order shown.
7. A mistake in my input is refused with its line, and never turned into a plan. A good input is
   accepted as I wrote it, with each defect on the sensor that I named.

## Other rules that a user would notice
- Sensors may touch, but two that overlap or share a name are refused.
- A defect has to lie within its sensor, and come after that sensor's line. Its offsets are limited
  only by that sensor's size.
- A line ends with LF or CR LF. One with another line break inside it (CR, VT, FF, U+0085, U+2028 or
  U+2029) is refused, even if that's in a comment.
- A byte-order mark that isn't at the very start of a line is part of a word or a comment. So a
  keyword with one after its indent is refused.
- A time or a goal may have an exponent, as in `1.5e3`. A slew or another number of pixels may not,
  and none of them has commas.
- Each `taken` line counts, even if it repeats another, so a log that's named twice counts twice.
- Only the first mistake in the input is reported.
- A patch is a rectangle with one total, so a thin region of another shape is listed as several.
  Each column is cut where its total changes, and equal pieces of neighboring columns are joined.
- The coverage after the plan is left out if the plan is empty.
