Camera: 60 sensors, 502,579,200 live pixels
Target: 225000 x 255000 pixels, to a depth of 180 s

Coverage so far (0 exposures)
  seconds          pixels    share
        0  57,375,000,000  100.00%  thin
      all  57,375,000,000  100.00%
  Shortfall: 10,327,500,000,000 pixel-seconds

Plan (40 further shifts, 3600 s)
  step      dx      dy     wait  seconds     clock         removes              leaves    deep
     1   45034     706       20       90       110  45,232,128,000  10,282,267,872,000   0.00%
     2   45034     706       20       90       220  45,232,128,000  10,237,035,744,000   0.88%
     3   88868     212   21.917       90   331.917  45,232,128,000  10,191,803,616,000   0.88%
     4   88868     212       20       90   441.917  45,232,128,000  10,146,571,488,000   1.75%
     5  111985    1165       20       90   551.917  45,232,128,000  10,101,339,360,000   1.75%
     6  111985    1165       20       90   661.917  45,232,128,000  10,056,107,232,000   2.63%
     7  158219     671   23.117       90   775.034  45,232,128,000  10,010,875,104,000   2.63%
     8  158219     671       20       90   885.034  45,232,128,000   9,965,642,976,000   3.50%
     9  202053     177   21.917       90   996.951  45,232,128,000   9,920,410,848,000   3.50%
    10  202053     177       20       90  1106.951  45,232,128,000   9,875,178,720,000   4.38%
    11     170   26630  100.942       90  1297.893  45,232,128,000   9,829,946,592,000   4.38%
    12     170   26630       20       90  1407.893  45,232,128,000   9,784,714,464,000   5.26%
    13   44004   26136   21.917       90   1519.81  45,232,128,000   9,739,482,336,000   5.26%
    14   44004   26136       20       90   1629.81  45,232,128,000   9,694,250,208,000   6.13%
    15  113355   26595   34.676       90  1754.486  45,232,128,000   9,649,018,080,000   6.13%
    16  113355   26595       20       90  1864.486  45,232,128,000   9,603,785,952,000   7.01%
    17  157189   26101   21.917       90  1976.403  45,232,128,000   9,558,553,824,000   7.01%
    18  157189   26101       20       90  2086.403  45,232,128,000   9,513,321,696,000   7.88%
    19   45374   51566   55.908       90  2232.311  45,232,128,000   9,468,089,568,000   7.88%
    20   45374   51566       20       90  2342.311  45,232,128,000   9,422,857,440,000   8.76%
    21   68491   50119       20       90  2452.311  45,232,128,000   9,377,625,312,000   8.76%
    22   68491   50119       20       90  2562.311  45,232,128,000   9,332,393,184,000   9.64%
    23  112325   52025   21.917       90  2674.228  45,232,128,000   9,287,161,056,000   9.64%
    24  112325   52025       20       90  2784.228  45,232,128,000   9,241,928,928,000  10.51%
    25  158559   51531   23.117       90  2897.345  45,232,128,000   9,196,696,800,000  10.51%
    26  158559   51531       20       90  3007.345  45,232,128,000   9,151,464,672,000  11.39%
    27  202393   51037   21.917       90  3119.262  45,232,128,000   9,106,232,544,000  11.39%
    28  202393   51037       20       90  3229.262  45,232,128,000   9,061,000,416,000  12.26%
    29     510   77490  100.942       90  3420.204  45,232,128,000   9,015,768,288,000  12.26%
    30     510   77490       20       90  3530.204  45,232,128,000   8,970,536,160,000  13.14%
    31   44344   76996   21.917       90  3642.121  45,232,128,000   8,925,304,032,000  13.14%
    32   44344   76996       20       90  3752.121  45,232,128,000   8,880,071,904,000  14.02%
    33  113695   77455   34.676       90  3876.797  45,232,128,000   8,834,839,776,000  14.02%
    34  113695   77455       20       90  3986.797  45,232,128,000   8,789,607,648,000  14.89%
    35  157529   76961   21.917       90  4098.714  45,232,128,000   8,744,375,520,000  14.89%
    36  157529   76961       20       90  4208.714  45,232,128,000   8,699,143,392,000  15.77%
    37  201363   76467   21.917       90  4320.631  45,232,128,000   8,653,911,264,000  15.77%
    38  201363   76467       20       90  4430.631  45,232,128,000   8,608,679,136,000  16.64%
    39   45714  102426   77.825       90  4598.456  45,232,128,000   8,563,447,008,000  16.64%
    40   45714  102426       20       90  4708.456  45,232,128,000   8,518,214,880,000  17.52%
  The plan stops at the limit of 40 shifts.

Coverage after the plan (40 exposures)
  seconds          pixels    share
        0  47,323,416,000   82.48%  thin
      180  10,051,584,000   17.52%
      all  57,375,000,000  100.00%
  Shortfall: 8,518,214,880,000 pixel-seconds

Remaining thin patches (12,355 rectangles, 47,323,416,000 pixels)
       x  y  width  height  seconds        shortfall
   22808  0  21196  255000        0  972,896,400,000
  135993  0  21196  255000        0  972,896,400,000
  180857  0  20506  255000        0  941,225,400,000
  12,352 not shown. To list them all, add --patches 12355.
