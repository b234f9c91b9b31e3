Camera: 60 sensors, 502,579,200 live pixels
Target: 22298 x 25346 pixels, to a depth of 90000 s

Coverage so far (40 exposures)
  seconds       pixels    share
      720          735   <0.01%  thin
      810        7,962   <0.01%  thin
      900       19,983   <0.01%  thin
      990       53,538    0.01%  thin
     1080      108,682    0.02%  thin
     1170      161,335    0.03%  thin
     1260      228,710    0.04%  thin
     1350      301,580    0.05%  thin
     1440      495,905    0.09%  thin
     1530      875,430    0.15%  thin
     1620    1,539,473    0.27%  thin
     1710    2,311,791    0.41%  thin
     1800    4,351,694    0.77%  thin
     1890    7,173,076    1.27%  thin
     1980    6,325,017    1.12%  thin
     2070    7,505,714    1.33%  thin
     2160    5,627,206    1.00%  thin
     2250    4,742,538    0.84%  thin
     2340    5,030,787    0.89%  thin
     2430    5,633,830    1.00%  thin
     2520    7,588,858    1.34%  thin
     2610    9,714,568    1.72%  thin
     2700   10,905,686    1.93%  thin
     2790   18,314,164    3.24%  thin
     2880   37,479,591    6.63%  thin
     2970   61,716,353   10.92%  thin
     3060   54,651,158    9.67%  thin
     3150   47,139,182    8.34%  thin
     3240  112,367,811   19.88%  thin
     3330  152,792,751   27.04%  thin
      all  565,165,108  100.00%
  Shortfall: 49,152,689,299,620 pixel-seconds

Plan (0 further shifts, 0 s)
  No candidate removes any more of the shortfall.

Remaining thin patches (1,045,684 rectangles, 565,165,108 pixels)
      x     y  width  height  seconds       shortfall
  22184  1133     61    1992     1890  10,706,422,320
  22117  1133     61    1992     1980  10,695,486,240
  22050  1133     61    1992     2070  10,684,550,160
  1,045,681 not shown. To list them all, add --patches 1045684.
