With nothing taken, the route starts with step 1.

$ mosaic -r
sensor A 0 0 4 4
target 0 0 16 4
depth 10
candidate 0 0 10
candidate 12 0 10
candidate 4 0 10
candidate 8 0 10
readout 0.5
slew 3
--- prints
Camera: 1 sensor, 16 live pixels
Target: 16 x 4 pixels, to a depth of 10 s

Coverage so far (0 exposures)
  seconds  pixels    share
        0      64  100.00%  thin
      all      64  100.00%
  Shortfall: 640 pixel-seconds

Plan (4 further shifts, 40 s)
  step  dx  dy   wait  seconds   clock  removes  leaves     deep
     1   0   0    0.5       10    10.5      160     480   25.00%
     2  12   0      4       10    24.5      160     320   50.00%
     3   4   0  2.667       10  37.167      160     160   75.00%
     4   8   0  1.334       10  48.501      160       0  100.00%
  The whole target reaches the depth.

Route (ends at 44.502 s)
  step  dx  dy   wait  seconds   clock
     1   0   0    0.5       10    10.5
     3   4   0  1.334       10  21.834
     4   8   0  1.334       10  33.168
     2  12   0  1.334       10  44.502

Coverage after the plan (4 exposures)
  seconds  pixels    share
       10      64  100.00%
      all      64  100.00%
  Shortfall: 0 pixel-seconds

No thin patches remain.
