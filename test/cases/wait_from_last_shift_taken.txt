The telescope moves on from the last shift that was taken.

$ mosaic
sensor A 0 0 4 4
column A 1
target 0 0 12 4
depth 10
taken 8 0 5
taken 0 0 5
candidate 4 0 10
candidate 8 0 10
candidate 1 1 10
candidate 3 0 10
night 33
readout 0.5
slew 3
--- prints
Camera: 1 sensor, 12 live pixels
Target: 12 x 4 pixels, to a depth of 10 s

Coverage so far (2 exposures)
  seconds  pixels    share
        0      24   50.00%  thin
        5      24   50.00%  thin
      all      48  100.00%
  Shortfall: 360 pixel-seconds

Plan (2 further shifts, 20 s)
  step  dx  dy   wait  seconds   clock  removes  leaves    deep
     1   4   0  1.334       10  11.334      120     240  25.00%
     2   8   0  1.334       10  22.668       60     180  50.00%
  No candidate that would help fits in the 10.332 s left.

Coverage after the plan (4 exposures)
  seconds  pixels    share
        0      12   25.00%  thin
        5      12   25.00%  thin
       10      12   25.00%
       15      12   25.00%
      all      48  100.00%
  Shortfall: 180 pixel-seconds

Remaining thin patches (5 rectangles, 24 pixels)
  x  y  width  height  seconds  shortfall
  1  0      1       4        0         40
  2  0      2       4        5         40
  5  0      1       4        0         40
  9  0      1       4        0         40
  0  0      1       4        5         20
