Meeting the goal is said before the limit.

$ mosaic --max-shifts 1
sensor A 0 0 4 4
sensor B 6 0 4 4
target 0 0 10 4
depth 60
candidate 0 0 60
candidate 2 0 60
goal 80
--- prints
Camera: 2 sensors, 32 live pixels
Target: 10 x 4 pixels, to a depth of 60 s

Coverage so far (0 exposures)
  seconds  pixels    share
        0      40  100.00%  thin
      all      40  100.00%
  Shortfall: 2,400 pixel-seconds

Plan (1 further shift, 60 s)
  step  dx  dy  wait  seconds  clock  removes  leaves    deep
     1   0   0     0       60     60    1,920     480  80.00%
  The plan meets the goal of 80%.

Coverage after the plan (1 exposure)
  seconds  pixels    share
        0       8   20.00%  thin
       60      32   80.00%
      all      40  100.00%
  Shortfall: 480 pixel-seconds

Remaining thin patches (1 rectangle, 8 pixels)
  x  y  width  height  seconds  shortfall
  4  0      2       4        0        480
