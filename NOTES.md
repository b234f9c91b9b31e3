# Notes

## Open questions about the spec
None.

## Rules that must always hold
1. The areas at all exposure totals add up exactly to my target's area.
2. The area shown for a total is the number of target pixels that got exactly that much exposure.
3. A dead pixel or a gap contributes nothing, even where two defects overlap.
4. In the plan's own order, each added shift removes the most remaining shortfall of the candidates
   that fit at that step, and none that removes as much is shorter.
5. In the plan's own order, I'm never told to take an exposure that removes no shortfall. The plan
   never stops short of my goal and my limit while a candidate that fits would still help. It ends
   even if I give no limit.
6. The thin patches are exactly the pixels that are still below the depth, each of them once.
7. A mistake in my input is refused with its line, and never turned into a plan. A good input is
   accepted as I wrote it, with each defect on the sensor that I named.
8. The ending that I'm given is true. The report says that the whole target reaches the depth only
   if every pixel does.
9. My plan, with all its waits, never runs past my night. Nor does my route.
10. In its own order, the plan stops as soon as my goal is met, and never says so before it is.
11. My route has each step of my plan exactly once, and nothing else.
12. Each wait and clock in my route is right for the order shown.
13. However long my log, the areas and the count of thin patches are exact, and the patches listed
    are the worst.

## Other rules that a user would notice
- Sensors may touch, but two that overlap or share a name are refused.
- A defect has to lie within its sensor, and come after that sensor's line. Its offsets are limited
  only by that sensor's size.
- A line ends with LF or CR LF. One with another line break inside it (CR, VT, FF, U+0085, U+2028 or
  U+2029) is refused, even if that's in a comment.
- A byte-order mark that isn't at the very start of a line is part of a word or a comment. So a
  keyword with one after its indent is refused.
- A time or a goal may have an exponent, as in `1.5e3`. A slew or another number of pixels may not,
  and none of them has commas.
- `readout 0` and `night 0` are refused, like any time of 0. For no readout, leave the line out.
- Each `taken` line counts, even if it repeats another, so a log that's named twice counts twice.
- Only the first mistake in the input is reported, and no report is printed.
- A pixel whose total equals the depth isn't thin.
- A patch is a rectangle with one total, so a thin region of another shape is listed as several.
  Each column is cut where its total changes, and equal pieces of neighboring columns are joined.
  Patches with equal shortfall are listed by x, and then by y.
- Shares are rounded to 0.01%, but never to 0% or 100%. All other numbers are exact.
- The coverage after the plan is left out if the plan is empty.
- A plan at its limit doesn't say whether another shift would help.
