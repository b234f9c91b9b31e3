A shorter candidate fills the end of the night.

$ mosaic
sensor A 0 0 4 4
sensor B 6 0 4 4
target 0 0 10 4
depth 200
taken 0 0 60
candidate 2 0 100
candidate -2 0 100
candidate -2 0 30
night 170
readout 20
--- prints
Camera: 2 sensors, 32 live pixels
Target: 10 x 4 pixels, to a depth of 200 s

Coverage so far (1 exposure)
  seconds  pixels    share
        0       8   20.00%  thin
       60      32   80.00%  thin
      all      40  100.00%
  Shortfall: 6,080 pixel-seconds

Plan (2 further shifts, 130 s)
  step  dx  dy  wait  seconds  clock  removes  leaves   deep
     1   2   0    20      100    120    2,400   3,680  0.00%
     2  -2   0    20       30    170      720   2,960  0.00%
  No candidate that would help fits in the 0 s left.

Coverage after the plan (3 exposures)
  seconds  pixels    share
       90      16   40.00%  thin
      130       8   20.00%  thin
      160      16   40.00%  thin
      all      40  100.00%
  Shortfall: 2,960 pixel-seconds

Remaining thin patches (5 rectangles, 40 pixels)
  x  y  width  height  seconds  shortfall
  0  0      2       4       90        880
  6  0      2       4       90        880
  4  0      2       4      130        560
  2  0      2       4      160        320
  8  0      2       4      160        320
