A share that only rounds to the goal doesn't meet it.

$ mosaic
sensor A 0 0 1 1
target 0 0 3 1
depth 10
taken 0 0 10
candidate 1 0 10
candidate 2 0 10
goal 66.67
--- prints
Camera: 1 sensor, 1 live pixel
Target: 3 x 1 pixels, to a depth of 10 s

Coverage so far (1 exposure)
  seconds  pixels    share
        0       2   66.67%  thin
       10       1   33.33%
      all       3  100.00%
  Shortfall: 20 pixel-seconds

Plan (2 further shifts, 20 s)
  step  dx  dy  wait  seconds  clock  removes  leaves     deep
     1   1   0     0       10     10       10      10   66.67%
     2   2   0     0       10     20       10       0  100.00%
  The whole target reaches the depth.

Coverage after the plan (3 exposures)
  seconds  pixels    share
       10       3  100.00%
      all       3  100.00%
  Shortfall: 0 pixel-seconds

No thin patches remain.
