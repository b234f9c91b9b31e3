#!/bin/sh
# Runs an input with very many lines of each kind, and some with long plans. Each takes a second at
# most, and would pass its limit if every line or step caused a sweep over all the earlier ones.
set -eu
. "$(dirname "$0")/common"

# Takes a case's name, a line that its report must have, the awk code that writes its input, and any
# option.
check() {
  awk "BEGIN { $3 }" > input
  run "$1" 4000 10 ${4-}
  has_line "$2"
}

# All 2,500 exposures share a square of 10,000 pixels by 10,000.
check 'different shifts' ' 2500 100,000,000 44.44%' '
  print "sensor A 0 0 12499 12499\ntarget 0 0 15000 15000\ndepth 1"
  for (i = 0; i < 2500; i++) print "taken", i, i, 1'

check 'repeated shifts' ' 200000 64 64.00%' '
  print "sensor A 0 0 9 9\ntarget 0 0 10 10\ndepth 1"
  for (i = 0; i < 200000; i++) print "taken", i % 2, i % 2, 1'

check 'sensors' 'Camera: 10,000 sensors, 1,000,000 live pixels' '
  print "target 0 0 1 1\ndepth 1"
  for (i = 0; i < 10000; i++) print "sensor S" i, i % 5 * 11, int(i / 5) * 11, 10, 10'

check 'dead pixels' 'Camera: 1 sensor, 199,800,000 live pixels' '
  print "sensor A 0 0 200000 1000\ntarget 0 0 1 1\ndepth 1"
  for (i = 0; i < 200000; i++) print "dead A", i, i * 37 % 1000, 1, 1'

check 'dead rows and columns' 'Camera: 1 sensor, 4,000,000 live pixels' '
  print "sensor A 0 0 4000 4000\ntarget 0 0 1 1\ndepth 1"
  for (i = 0; i < 4000; i += 2) print "dead A 0", i, "4000 1\ncolumn A", i'

check 'candidates' ' 1 199999 0 1 1 0' '
  print "sensor A 0 0 1 1\ntarget 199999 0 1 1\ndepth 1"
  for (i = 0; i < 200000; i++) print "candidate", i, 0, 1'

check 'steps' 'Plan (200,000 further shifts, 200 s)' '
  print "sensor A 0 0 1 1\ntarget 0 0 1 1\ndepth 200\ncandidate 0 0 0.001"'

check 'steps in a night' ' 150000 0 0 0.001 0.001 300 0.001 50 0.00%' '
  print "sensor A 0 0 1 1\ntarget 0 0 1 1\ndepth 200\ncandidate 0 0 0.001"
  print "night 300\nreadout 0.001\nslew 1\ngoal 100"'

# The plan has 50,000 steps at each of four shifts, and the route moves 1 pixel three times.
check 'steps in a route' 'Route (ends at 203 s)' '
  print "sensor A 0 0 1 1\ntarget 0 0 4 1\ndepth 50\nslew 1"
  for (i = 0; i < 4; i++) print "candidate", i * 3 % 4, 0, 0.001' --route

# The plan jumps about among 500 shifts in a row, and the route goes straight along them.
check 'shifts in a route' 'Route (ends at 999 s)' '
  print "sensor A 0 0 1 1\ntarget 0 0 500 1\ndepth 1\nslew 1"
  for (i = 0; i < 500; i++) print "candidate", i * 377 % 500, 0, 1' --route

exit $failed
