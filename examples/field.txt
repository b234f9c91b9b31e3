target 100 100 1800 1800
depth 600

taken  0  0 300
taken 25 25 300

candidate -60  -60 300
candidate  60  -60 300
candidate  90   90 300
candidate   0   70 300
