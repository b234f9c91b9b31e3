Camera: 60 sensors, 502,579,200 live pixels
Target: 450000 x 510000 pixels, to a depth of 360 s

Coverage so far (400 exposures)
  seconds           pixels    share
        0   32,548,867,651   14.18%  thin
       90  193,356,881,962   84.25%  thin
      180    3,594,250,387    1.57%  thin
      all  229,500,000,000  100.00%
  Shortfall: 64,570,915,553,760 pixel-seconds

Plan (0 further shifts, 0 s)
  No candidate removes any more of the shortfall.

Remaining thin patches (353,916 rectangles, 229,500,000,000 pixels)
       x       y  width  height  seconds       shortfall
  449656   25460    335  101494        0  12,240,176,400
  336695  459148    484   50852        0   8,860,452,480
   66494  459707    484   50293        0   8,763,052,320
  353,913 not shown. To list them all, add --patches 353916.
