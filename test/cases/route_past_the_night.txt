A route that would run past the night keeps the plan's order, and says so.

$ mosaic -r
sensor A 0 0 1 1
target -2 0 7 1
depth 10
taken 0 0 10
candidate -2 0 10
candidate 1 0 10
candidate 3 0 10
candidate 4 0 10
slew 1
night 48
--- prints
Camera: 1 sensor, 1 live pixel
Target: 7 x 1 pixels, to a depth of 10 s

Coverage so far (1 exposure)
  seconds  pixels    share
        0       6   85.71%  thin
       10       1   14.29%
      all       7  100.00%
  Shortfall: 60 pixel-seconds

Plan (4 further shifts, 40 s)
  step  dx  dy  wait  seconds  clock  removes  leaves    deep
     1  -2   0     2       10     12       10      50  28.57%
     2   1   0     3       10     25       10      40  42.86%
     3   3   0     2       10     37       10      30  57.14%
     4   4   0     1       10     48       10      20  71.43%
  No candidate removes any more of the shortfall.

Route (ends at 48 s)
  step  dx  dy  wait  seconds  clock
     1  -2   0     2       10     12
     2   1   0     3       10     25
     3   3   0     2       10     37
     4   4   0     1       10     48
  Nearest first would run past the night, so this is the plan's order.

Coverage after the plan (5 exposures)
  seconds  pixels    share
        0       2   28.57%  thin
       10       5   71.43%
      all       7  100.00%
  Shortfall: 20 pixel-seconds

Remaining thin patches (2 rectangles, 2 pixels)
   x  y  width  height  seconds  shortfall
  -1  0      1       1        0         10
   2  0      1       1        0         10
