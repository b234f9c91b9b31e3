The time that the route saves isn't used for more shifts.

$ mosaic --route
sensor A 0 0 4 4
target 0 0 20 4
depth 10
taken 0 0 10
candidate 16 0 10
candidate 4 0 10
candidate 12 0 10
candidate 8 0 10
night 70
slew 1
--- prints
Camera: 1 sensor, 16 live pixels
Target: 20 x 4 pixels, to a depth of 10 s

Coverage so far (1 exposure)
  seconds  pixels    share
        0      64   80.00%  thin
       10      16   20.00%
      all      80  100.00%
  Shortfall: 640 pixel-seconds

Plan (3 further shifts, 30 s)
  step  dx  dy  wait  seconds  clock  removes  leaves    deep
     1  16   0    16       10     26      160     480  40.00%
     2   4   0    12       10     48      160     320  60.00%
     3  12   0     8       10     66      160     160  80.00%
  No candidate that would help fits in the 4 s left.

Route (ends at 46 s)
  step  dx  dy  wait  seconds  clock
     2   4   0     4       10     14
     3  12   0     8       10     32
     1  16   0     4       10     46

Coverage after the plan (4 exposures)
  seconds  pixels    share
        0      16   20.00%  thin
       10      64   80.00%
      all      80  100.00%
  Shortfall: 160 pixel-seconds

Remaining thin patches (1 rectangle, 16 pixels)
  x  y  width  height  seconds  shortfall
  8  0      4       4        0        160
