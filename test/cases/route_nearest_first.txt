The route follows the plan, in order of nearness.

$ mosaic --route
sensor A 0 0 4 4
target 0 0 22 4
depth 10
taken 0 0 10
candidate 18 0 10
candidate 4 0 10
candidate 8 0 10
slew 2
--- prints
Camera: 1 sensor, 16 live pixels
Target: 22 x 4 pixels, to a depth of 10 s

Coverage so far (1 exposure)
  seconds  pixels    share
        0      72   81.82%  thin
       10      16   18.18%
      all      88  100.00%
  Shortfall: 720 pixel-seconds

Plan (3 further shifts, 30 s)
  step  dx  dy  wait  seconds  clock  removes  leaves    deep
     1  18   0     9       10     19      160     560  36.36%
     2   4   0     7       10     36      160     400  54.55%
     3   8   0     2       10     48      160     240  72.73%
  No candidate removes any more of the shortfall.

Route (ends at 39 s)
  step  dx  dy  wait  seconds  clock
     2   4   0     2       10     12
     3   8   0     2       10     24
     1  18   0     5       10     39

Coverage after the plan (4 exposures)
  seconds  pixels    share
        0      24   27.27%  thin
       10      64   72.73%
      all      88  100.00%
  Shortfall: 240 pixel-seconds

Remaining thin patches (1 rectangle, 24 pixels)
   x  y  width  height  seconds  shortfall
  12  0      6       4        0        240
