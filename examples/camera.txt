# Four sensors, with gaps of 40 pixels between them.
sensor A    0    0 1000 1000
sensor B 1040    0 1000 1000
sensor C    0 1040 1000 1000
sensor D 1040 1040 1000 1000

column B 517
dead   B 510 200 20 8  # This blemish overlaps the dead column.
