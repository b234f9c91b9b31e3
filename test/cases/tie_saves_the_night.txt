A long candidate that removes no more doesn't waste the night.

$ mosaic
sensor A 0 0 10 10
target 0 0 20 10
depth 10
candidate 0 0 100
candidate 0 0 10
candidate 10 0 10
night 100
--- prints
Camera: 1 sensor, 100 live pixels
Target: 20 x 10 pixels, to a depth of 10 s

Coverage so far (0 exposures)
  seconds  pixels    share
        0     200  100.00%  thin
      all     200  100.00%
  Shortfall: 2,000 pixel-seconds

Plan (2 further shifts, 20 s)
  step  dx  dy  wait  seconds  clock  removes  leaves     deep
     1   0   0     0       10     10    1,000   1,000   50.00%
     2  10   0     0       10     20    1,000       0  100.00%
  The whole target reaches the depth.

Coverage after the plan (2 exposures)
  seconds  pixels    share
       10     200  100.00%
      all     200  100.00%
  Shortfall: 0 pixel-seconds

No thin patches remain.
