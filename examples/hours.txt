night 900
readout 20
slew 2
goal 99.99
