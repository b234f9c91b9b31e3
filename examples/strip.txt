# One small sensor has to cover a long strip, and the telescope moves slowly.
sensor A 0 0 4 4
target 0 0 22 4
depth 10
slew 2

taken 0 0 10

candidate 18 0 10
candidate  4 0 10
candidate  8 0 10
