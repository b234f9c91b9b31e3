The route goes by distance, even where the readout hides the move.

$ mosaic -n 2 -r
sensor A 0 0 4 4
target 0 0 16 4
depth 10
taken 0 0 10
candidate 12 0 10
candidate 4 0 10
candidate 8 0 10
readout 20
slew 100
--- prints
Camera: 1 sensor, 16 live pixels
Target: 16 x 4 pixels, to a depth of 10 s

Coverage so far (1 exposure)
  seconds  pixels    share
        0      48   75.00%  thin
       10      16   25.00%
      all      64  100.00%
  Shortfall: 480 pixel-seconds

Plan (2 further shifts, 20 s)
  step  dx  dy  wait  seconds  clock  removes  leaves    deep
     1  12   0    20       10     30      160     320  50.00%
     2   4   0    20       10     60      160     160  75.00%
  The plan stops at the limit of 2 shifts.

Route (ends at 60 s)
  step  dx  dy  wait  seconds  clock
     2   4   0    20       10     30
     1  12   0    20       10     60

Coverage after the plan (3 exposures)
  seconds  pixels    share
        0      16   25.00%  thin
       10      48   75.00%
      all      64  100.00%
  Shortfall: 160 pixel-seconds

Remaining thin patches (1 rectangle, 16 pixels)
  x  y  width  height  seconds  shortfall
  8  0      4       4        0        160
