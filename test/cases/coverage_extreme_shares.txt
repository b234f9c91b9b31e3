A share is never rounded to 0% or 100%, and a patch that isn't listed is still counted.

$ mosaic -p 0
sensor A 0 0 200 200
dead A 7 9 1 1
target 0 0 200 200
depth 1.25
candidate 0 0 1.25
readout 2.5
--- prints
Camera: 1 sensor, 39,999 live pixels
Target: 200 x 200 pixels, to a depth of 1.25 s

Coverage so far (0 exposures)
  seconds  pixels    share
        0  40,000  100.00%  thin
      all  40,000  100.00%
  Shortfall: 50,000 pixel-seconds

Plan (1 further shift, 1.25 s)
  step  dx  dy  wait  seconds  clock    removes  leaves     deep
     1   0   0   2.5     1.25   3.75  49,998.75    1.25  >99.99%
  No candidate removes any more of the shortfall.

Coverage after the plan (1 exposure)
  seconds  pixels    share
        0       1   <0.01%  thin
     1.25  39,999  >99.99%
      all  40,000  100.00%
  Shortfall: 1.25 pixel-seconds

Remaining thin patches (1 rectangle, 1 pixel)
  1 not shown. To list them all, add --patches 1.
