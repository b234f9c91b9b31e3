With no candidates, the plan is empty and the coverage is shown once.

$ mosaic
sensor A 0 0 4 4
target 0 0 4 4
depth 600
# first night
taken 0 0 300
taken 1 0 300
--- prints
Camera: 1 sensor, 16 live pixels
Target: 4 x 4 pixels, to a depth of 600 s

Coverage so far (2 exposures)
  seconds  pixels    share
      300       4   25.00%  thin
      600      12   75.00%
      all      16  100.00%
  Shortfall: 1,200 pixel-seconds

Plan (0 further shifts, 0 s)
  No candidate removes any more of the shortfall.

Remaining thin patches (1 rectangle, 4 pixels)
  x  y  width  height  seconds  shortfall
  0  0      1       4      300      1,200
