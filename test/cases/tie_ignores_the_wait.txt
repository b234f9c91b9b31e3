A tie goes to the shortest candidate, whatever its wait, but removing more still wins.

$ mosaic -r
sensor A 0 0 10 10
target 0 0 40 10
depth 30
taken 20 0 5
taken 30 0 20
taken 10 0 20
taken 0 0 20
candidate 0 0 60
candidate 30 0 10
candidate 10 0 10
candidate 20 0 10
candidate 20 0 90
candidate 20 0 25
candidate 0 0 12
slew 1
--- prints
Camera: 1 sensor, 100 live pixels
Target: 40 x 10 pixels, to a depth of 30 s

Coverage so far (4 exposures)
  seconds  pixels    share
        5     100   25.00%  thin
       20     300   75.00%  thin
      all     400  100.00%
  Shortfall: 5,500 pixel-seconds

Plan (4 further shifts, 57 s)
  step  dx  dy  wait  seconds  clock  removes  leaves     deep
     1  20   0    20       25     45    2,500   3,000   25.00%
     2  30   0    10       10     65    1,000   2,000   50.00%
     3  10   0    20       10     95    1,000   1,000   75.00%
     4   0   0    10       12    117    1,000       0  100.00%
  The whole target reaches the depth.

Route (ends at 87 s)
  step  dx  dy  wait  seconds  clock
     4   0   0     0       12     12
     3  10   0    10       10     32
     1  20   0    10       25     67
     2  30   0    10       10     87

Coverage after the plan (8 exposures)
  seconds  pixels    share
       30     300   75.00%
       32     100   25.00%
      all     400  100.00%
  Shortfall: 0 pixel-seconds

No thin patches remain.
