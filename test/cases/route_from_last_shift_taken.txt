The route starts at the last shift taken, and measures the longer axis.

$ mosaic --route
sensor A 0 0 2 2
target -4 -4 12 10
depth 10
taken 6 4 10
taken 0 0 10
candidate 5 0 10
candidate 4 4 10
candidate -4 -4 10
slew 1
--- prints
Camera: 1 sensor, 4 live pixels
Target: 12 x 10 pixels, to a depth of 10 s

Coverage so far (2 exposures)
  seconds  pixels    share
        0     112   93.33%  thin
       10       8    6.67%
      all     120  100.00%
  Shortfall: 1,120 pixel-seconds

Plan (3 further shifts, 30 s)
  step  dx  dy  wait  seconds  clock  removes  leaves    deep
     1   5   0     5       10     15       40   1,080  10.00%
     2   4   4     4       10     29       40   1,040  13.33%
     3  -4  -4     8       10     47       40   1,000  16.67%
  No candidate removes any more of the shortfall.

Route (ends at 47 s)
  step  dx  dy  wait  seconds  clock
     2   4   4     4       10     14
     1   5   0     4       10     28
     3  -4  -4     9       10     47

Coverage after the plan (5 exposures)
  seconds  pixels    share
        0     100   83.33%  thin
       10      20   16.67%
      all     120  100.00%
  Shortfall: 1,000 pixel-seconds

Remaining thin patches (9 rectangles, 100 pixels)
   x   y  width  height  seconds  shortfall
  -2  -4      2      10        0        200
   2  -4      2      10        0        200
  -4  -2      2       8        0        160
   0  -4      2       4        0         80
   0   2      2       4        0         80
   4  -4      1       8        0         80
   5  -4      2       4        0         80
   7  -4      1       8        0         80
   5   2      2       2        0         40
