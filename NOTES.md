# Notes

## Open questions about the spec
- **May a candidate be chosen twice?** The spec says that each added shift is *the* candidate that
  removes the most shortfall, so every candidate stays on the list, even one that was already used.
- **What is shortfall?** The spec names no wanted depth, so the input gives one. A pixel's shortfall
  is the time by which it's below that depth, and the target's is the sum over its pixels.
- **Should a longer candidate pay for its time?** It doesn't. Candidates are compared by the
  shortfall that they remove, and not by that amount for each second.
- **Should a tie go to the shorter candidate?** It goes to the first one listed. So if 10 s are
  lacking, `candidate 0 0 3600` is chosen over a later `candidate 0 0 10`.
- **When does a plan end?** When no candidate removes any shortfall, or at the user's limit.
- **Should there be a limit by default?** There's none, since it would cut good plans short. But
  `depth 10000000` with a candidate of 0.001 s asks for 10^10 steps, and takes about 400 MB more
  each second, with nothing printed, until memory runs out. A default for `--max-shifts` would stop
  that.
- **Should a plan at its limit say whether another shift would help?** It doesn't. Unless it has
  reached the depth, it just says that it stopped at the limit. Telling would cost one more step.

## Rules that must always hold
1. The areas at all exposure totals add up exactly to my target's area.
2. The area shown for a total is the number of target pixels that got exactly that much exposure.
3. A dead pixel or a gap contributes nothing, even where two defects overlap.
4. Each added shift is the candidate that removes the most remaining shortfall at that step.
5. I'm never told to take an exposure that removes no shortfall, and the plan never stops short of
   my limit while a candidate would still help. It ends even if I give no limit.
6. The thin patches are exactly the pixels that are still below the depth, each of them once.
7. A mistake in my input is refused with its line, and never turned into a plan. A good input is
   accepted as I wrote it, with each defect on the sensor that I named.
8. The report says that the whole target reaches the depth only if every pixel does.

## Other rules that a user would notice
- Sensors may touch, but two that overlap or share a name are refused.
- A defect has to lie within its sensor, and come after that sensor's line. Its offsets are limited
  only by that sensor's size.
- A line ends with LF or CR LF. One with another line break inside it (CR, VT, FF, U+0085, U+2028 or
  U+2029) is refused, even if that's in a comment.
- A byte-order mark is skipped at the start of each file, but not in the middle, where `cat` may
  leave one. A keyword that follows it there is refused.
- A time may have an exponent, as in `1.5e3`. A number of pixels may not, and neither has commas.
- Each `taken` line counts, even if it repeats another, so a log that's named twice counts twice.
- Only the first mistake in the input is reported, and no report is printed.
- A pixel whose total equals the depth isn't thin.
- A patch is a rectangle with one total, so a thin region of another shape is listed as several.
  Each column is cut where its total changes, and equal pieces of neighboring columns are joined.
  Patches with equal shortfall are listed by x, and then by y.
- Shares are rounded to 0.01%, but never to 0% or 100%. All other numbers are exact.
- The coverage after the plan is left out if the plan is empty.
- A plan that reaches the depth says so, even at its limit.
