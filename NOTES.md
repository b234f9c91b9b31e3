# Notes

## Open questions about the spec
- **May a candidate be chosen twice?** The spec says that each added shift is *the* candidate that
  removes the most shortfall, so every candidate stays on the list, even one that was already used.
- **What is shortfall?** The spec names no wanted depth, so the input gives one. A pixel's shortfall
  is the time by which it's below that depth, and the target's is the sum over its pixels.
- **Should a longer candidate pay for its time?** It doesn't. Candidates are compared by the
  shortfall that they remove, and not by that amount for each second.
- **When does a plan end?** When no candidate removes any shortfall, or at the user's limit.

## Rules that must always hold
1. The areas at all exposure totals add up exactly to my target's area.
2. The area shown for a total is the number of target pixels that got exactly that much exposure.
3. A dead pixel or a gap contributes nothing, even where two defects overlap.
4. Each added shift is the candidate that removes the most remaining shortfall at that step.
5. I'm never told to take an exposure that removes no shortfall, and the plan never stops short of
   my limit while a candidate would still help. It ends even if I give no limit.
6. The thin patches are exactly the pixels that are still below the depth, each of them once.
7. A mistake in my input is refused with its line, and never turned into a plan. A good input is
   accepted as I wrote it, with each defect on the sensor that I named.
8. The report says that the whole target reaches the depth only if every pixel does.

## Other rules that a user would notice
- Sensors may touch, but two that overlap or share a name are refused.
- A defect has to lie within its sensor, and come after that sensor's line. Its offsets are limited
  only by that sensor's size.
- A line ends with LF or CR LF. One with another line break inside it (CR, VT, FF, U+0085, U+2028 or
  U+2029) is refused, even if that's in a comment.
- Only the first mistake in the input is reported, and no report is printed.
- A pixel whose total equals the depth isn't thin.
- A patch is a rectangle with one total, so a thin region of another shape is listed as several.
  Each column is cut where its total changes, and equal pieces of neighboring columns are joined.
  Patches with equal shortfall are listed by x, and then by y.
- Shares are rounded to 0.01%, but never to 0% or 100%. All other numbers are exact.
- The coverage after the plan is left out if the plan is empty.
- A plan that reaches the depth says so, even at its limit. Any other plan that reaches its limit
  says that it stopped there, whether or not one more shift would have helped.
