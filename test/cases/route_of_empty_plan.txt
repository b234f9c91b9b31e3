An empty plan has no route.

$ mosaic --route
sensor A 0 0 4 4
target 0 0 8 4
depth 10
taken 0 0 10
candidate 4 0 10
goal 50
--- prints
Camera: 1 sensor, 16 live pixels
Target: 8 x 4 pixels, to a depth of 10 s

Coverage so far (1 exposure)
  seconds  pixels    share
        0      16   50.00%  thin
       10      16   50.00%
      all      32  100.00%
  Shortfall: 160 pixel-seconds

Plan (0 further shifts, 0 s)
  The plan meets the goal of 50%.

Remaining thin patches (1 rectangle, 16 pixels)
  x  y  width  height  seconds  shortfall
  4  0      4       4        0        160
