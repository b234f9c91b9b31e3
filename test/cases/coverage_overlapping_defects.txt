A pixel that's in several defects is lost once.

$ mosaic -n 1
sensor A 0 0 5 4
sensor B 6 0 5 4
dead B 1 1 3 2
dead B 2 2 3 1
column B 2
target 0 0 11 4
depth 60
taken 0 0 60
candidate 1 0 60
candidate 3 0 60
candidate 0 2 60
--- prints
Camera: 2 sensors, 31 live pixels
Target: 11 x 4 pixels, to a depth of 60 s

Coverage so far (1 exposure)
  seconds  pixels    share
        0      13   29.55%  thin
       60      31   70.45%
      all      44  100.00%
  Shortfall: 780 pixel-seconds

Plan (1 further shift, 60 s)
  step  dx  dy  seconds  removes  leaves
     1   1   0       60      480     300
  The plan stops at the limit of 1 shift.

Coverage after the plan (2 exposures)
  seconds  pixels    share
        0       5   11.36%  thin
       60      19   43.18%
      120      20   45.45%
      all      44  100.00%
  Shortfall: 300 pixel-seconds

Remaining thin patches (2 rectangles, 5 pixels)
   x  y  width  height  seconds  shortfall
   8  1      2       2        0        240
  10  2      1       1        0         60
