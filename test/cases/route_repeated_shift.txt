Steps at one shift keep a row each in the route.

$ mosaic --route
sensor A 0 0 4 4
column A 3
target 0 0 12 4
depth 25
taken 9 0 5
candidate 0 0 10
candidate 9 0 10
readout 1.5
slew 2
--- prints
Camera: 1 sensor, 12 live pixels
Target: 12 x 4 pixels, to a depth of 25 s

Coverage so far (1 exposure)
  seconds  pixels    share
        0      36   75.00%  thin
        5      12   25.00%  thin
      all      48  100.00%
  Shortfall: 1,140 pixel-seconds

Plan (5 further shifts, 50 s)
  step  dx  dy  wait  seconds  clock  removes  leaves    deep
     1   0   0   4.5       10   14.5      120   1,020   0.00%
     2   0   0   1.5       10     26      120     900   0.00%
     3   9   0   4.5       10   40.5      120     780   0.00%
     4   9   0   1.5       10     52      120     660  25.00%
     5   0   0   4.5       10   66.5       60     600  50.00%
  No candidate removes any more of the shortfall.

Route (ends at 60.5 s)
  step  dx  dy  wait  seconds  clock
     3   9   0   1.5       10   11.5
     4   9   0   1.5       10     23
     1   0   0   4.5       10   37.5
     2   0   0   1.5       10     49
     5   0   0   1.5       10   60.5

Coverage after the plan (6 exposures)
  seconds  pixels    share
        0      24   50.00%  thin
       25      12   25.00%
       30      12   25.00%
      all      48  100.00%
  Shortfall: 600 pixel-seconds

Remaining thin patches (1 rectangle, 24 pixels)
  x  y  width  height  seconds  shortfall
  3  0      6       4        0        600
