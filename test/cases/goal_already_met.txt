A goal that's already met needs no plan.

$ mosaic
sensor A 0 0 4 4
sensor B 6 0 4 4
target 0 0 10 4
depth 60
taken 0 0 60
candidate 2 0 60
night 1
goal 79.5
--- prints
Camera: 2 sensors, 32 live pixels
Target: 10 x 4 pixels, to a depth of 60 s

Coverage so far (1 exposure)
  seconds  pixels    share
        0       8   20.00%  thin
       60      32   80.00%
      all      40  100.00%
  Shortfall: 480 pixel-seconds

Plan (0 further shifts, 0 s)
  The plan meets the goal of 79.5%.

Remaining thin patches (1 rectangle, 8 pixels)
  x  y  width  height  seconds  shortfall
  4  0      2       4        0        480
