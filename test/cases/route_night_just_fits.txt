The plan's order is kept when it ends just as the night does, and nearest first would end later.

$ mosaic -r
sensor A 0 0 2 2
target -4 0 14 2
depth 30
taken 0 0 30
candidate -4 0 30
candidate 2 0 30
candidate 6 0 30
candidate 8 0 30
night 128
slew 2
--- prints
Camera: 1 sensor, 4 live pixels
Target: 14 x 2 pixels, to a depth of 30 s

Coverage so far (1 exposure)
  seconds  pixels    share
        0      24   85.71%  thin
       30       4   14.29%
      all      28  100.00%
  Shortfall: 720 pixel-seconds

Plan (4 further shifts, 120 s)
  step  dx  dy  wait  seconds  clock  removes  leaves    deep
     1  -4   0     2       30     32      120     600  28.57%
     2   2   0     3       30     65      120     480  42.86%
     3   6   0     2       30     97      120     360  57.14%
     4   8   0     1       30    128      120     240  71.43%
  No candidate removes any more of the shortfall.

Route (ends at 128 s)
  step  dx  dy  wait  seconds  clock
     1  -4   0     2       30     32
     2   2   0     3       30     65
     3   6   0     2       30     97
     4   8   0     1       30    128
  Nearest first would run past the night, so this is the plan's order.

Coverage after the plan (5 exposures)
  seconds  pixels    share
        0       8   28.57%  thin
       30      20   71.43%
      all      28  100.00%
  Shortfall: 240 pixel-seconds

Remaining thin patches (2 rectangles, 8 pixels)
   x  y  width  height  seconds  shortfall
  -2  0      2       2        0        120
   4  0      2       2        0        120
