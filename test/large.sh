#!/bin/sh
# Plans for a camera of 60 sensors and 500 million pixels, which is too large for the pixel model,
# and checks sums that can be worked out without a sweep.
set -eu

# Each sensor has 3 dead columns and a dead row that crosses them. The target holds every shifted
# copy of the camera, so no live pixel's time falls outside it.
awk 'BEGIN {
  for (i = 0; i < 60; i++) {
    print "sensor S" i, i % 10 * 2250, int(i / 10) * 4250, 2048, 4096
    for (k = 0; k < 3; k++) print "column S" i, k * 680 + i * 37 % 680
    print "dead S" i, 0, i * 61, 2048, 1
  }
  print "target -500 -500 24000 27000"
  print "depth 540"
  for (i = 0; i < 5; i++) print "taken", i * 83 - 160, i * 227 % 400 - 200, 90
  for (i = 0; i < 400; i++) print "candidate", i % 20 * 49 - 480, int(i / 20) * 47 - 450, 90
}' > input

"$PROGRAM" input --max-shifts 8 --patches 100000000 > out

tr -d , < out | awk '
  function check(what, found, expected) {
    if (found != expected) { printf "%s: %.0f, not %.0f\n", what, found, expected; failed = 1 }
  }
  /^[A-Z]/ { section = $1 == "Coverage" ? $2 : $1 }
  $1 !~ /^-?[0-9]+$/ { next }
  section == "so" || section == "after" {
    area[section] += $2
    time[section] += $1 * $2
    if ($1 < 540) { thin[section] += $2; lacking[section] += (540 - $1) * $2 }
  }
  section == "Plan" { steps++; removed += $5 }
  section == "Remaining" { patch_area += $3 * $4; patch_lacking += $6 }
  END {
    live = 60 * 2045 * 4095
    check("steps", steps, 8)
    check("area so far", area["so"], 24000 * 27000)
    check("area after", area["after"], 24000 * 27000)
    check("time so far", time["so"], 5 * 90 * live)
    check("time after", time["after"], 13 * 90 * live)
    check("removed", removed, lacking["so"] - lacking["after"])
    check("area of the patches", patch_area, thin["after"])
    check("shortfall of the patches", patch_lacking, lacking["after"])
    exit failed
  }'
