The largest camera, target and depth are counted exactly, and a limit of 0 plans nothing.

$ mosaic --max-shifts 0
sensor A -1000000000 -1000000000 2000000000 2000000000
target -1000000000 -1000000000 2000000000 2000000000
depth 10000000
taken 1000000000 0 10000000
candidate -1000000000 0 10000000
--- prints
Camera: 1 sensor, 4,000,000,000,000,000,000 live pixels
Target: 2000000000 x 2000000000 pixels, to a depth of 10000000 s

Coverage so far (1 exposure)
   seconds                     pixels    share
         0  2,000,000,000,000,000,000   50.00%  thin
  10000000  2,000,000,000,000,000,000   50.00%
       all  4,000,000,000,000,000,000  100.00%
  Shortfall: 20,000,000,000,000,000,000,000,000 pixel-seconds

Plan (0 further shifts, 0 s)
  The plan stops at the limit of 0 shifts.

Remaining thin patches (1 rectangle, 2,000,000,000,000,000,000 pixels)
            x            y       width      height  seconds                           shortfall
  -1000000000  -1000000000  1000000000  2000000000        0  20,000,000,000,000,000,000,000,000
