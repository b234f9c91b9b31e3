A candidate that misses the night's end by 0.001 s isn't planned, so there's no route.

$ mosaic --route
sensor A 0 0 4 4
target 0 0 6 4
depth 1.5e3
taken 0 0 750
candidate 2 0 600
night 619.999
readout 20
goal 90
taken 0 0 750
--- prints
Camera: 1 sensor, 16 live pixels
Target: 6 x 4 pixels, to a depth of 1500 s

Coverage so far (2 exposures)
  seconds  pixels    share
        0       8   33.33%  thin
     1500      16   66.67%
      all      24  100.00%
  Shortfall: 12,000 pixel-seconds

Plan (0 further shifts, 0 s)
  No candidate that would help fits in the 619.999 s left.

Remaining thin patches (1 rectangle, 8 pixels)
  x  y  width  height  seconds  shortfall
  4  0      2       4        0     12,000
