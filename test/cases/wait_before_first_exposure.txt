The first exposure of all needs no move, and a candidate that can't help isn't waited for.

$ mosaic
sensor A 100 50 2 2
target 0 0 3 5
depth 10
candidate -100 -50 10
candidate -99 -47 10
candidate 500 0 900
night 60
slew 2
--- prints
Camera: 1 sensor, 4 live pixels
Target: 3 x 5 pixels, to a depth of 10 s

Coverage so far (0 exposures)
  seconds  pixels    share
        0      15  100.00%  thin
      all      15  100.00%
  Shortfall: 150 pixel-seconds

Plan (2 further shifts, 20 s)
  step    dx   dy  wait  seconds  clock  removes  leaves    deep
     1  -100  -50     0       10     10       40     110  26.67%
     2   -99  -47   1.5       10   21.5       40      70  53.33%
  No candidate removes any more of the shortfall.

Coverage after the plan (2 exposures)
  seconds  pixels    share
        0       7   46.67%  thin
       10       8   53.33%
      all      15  100.00%
  Shortfall: 70 pixel-seconds

Remaining thin patches (3 rectangles, 7 pixels)
  x  y  width  height  seconds  shortfall
  0  2      1       3        0         30
  2  0      1       3        0         30
  1  2      1       1        0         10
