The route has all six columns, even with no waits.

$ mosaic --route
sensor A 0 0 4 4
target 0 0 12 4
depth 10
taken 0 0 10
candidate 8 0 10
candidate 4 0 10
--- prints
Camera: 1 sensor, 16 live pixels
Target: 12 x 4 pixels, to a depth of 10 s

Coverage so far (1 exposure)
  seconds  pixels    share
        0      32   66.67%  thin
       10      16   33.33%
      all      48  100.00%
  Shortfall: 320 pixel-seconds

Plan (2 further shifts, 20 s)
  step  dx  dy  seconds  removes  leaves
     1   8   0       10      160     160
     2   4   0       10      160       0
  The whole target reaches the depth.

Route (ends at 20 s)
  step  dx  dy  wait  seconds  clock
     2   4   0     0       10     10
     1   8   0     0       10     20

Coverage after the plan (3 exposures)
  seconds  pixels    share
       10      48  100.00%
      all      48  100.00%
  Shortfall: 0 pixel-seconds

No thin patches remain.
