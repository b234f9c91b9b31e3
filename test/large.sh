#!/bin/sh
# Plans for a camera of 60 sensors and 500 million pixels, which is too large for the pixel model,
# and checks sums that can be worked out without a sweep.
set -eu
. "$(dirname "$0")/common"

# The awk function that both checks below use.
check='
  function check(what, found, expected) {
    if (found != expected) { printf "%s: %.0f, not %.0f\n", what, found, expected; failed = 1 }
  }'

# Each sensor also has a dead row that crosses its dead columns. The target holds every shifted copy
# of the camera, so no live pixel's time falls outside it.
{ camera; awk 'BEGIN {
  for (i = 0; i < 60; i++) print "dead S" i, 0, i * 61, 2048, 1
  print "target -500 -500 24000 27000"
  print "depth 540"
  for (i = 0; i < 5; i++) print "taken", i * 83 - 160, i * 227 % 400 - 200, 90
  for (i = 0; i < 400; i++) print "candidate", i % 20 * 49 - 480, int(i / 20) * 47 - 450, 90
}'; } > input

"$PROGRAM" input --max-shifts 8 --patches 100000000 > out

tr -d , < out | awk "$check"'
  /^[A-Z]/ { section = $1 == "Coverage" ? $2 : $1 }
  $1 !~ /^-?[0-9]+$/ { next }
  section == "so" || section == "after" {
    area[section] += $2
    time[section] += $1 * $2
    if ($1 < 540) { thin[section] += $2; lacking[section] += (540 - $1) * $2 }
  }
  section == "Plan" { steps++; removed += $5 }
  section == "Remaining" { patch_area += $3 * $4; patch_lacking += $6 }
  END {
    live = 60 * 2045 * 4095
    check("steps", steps, 8)
    check("area so far", area["so"], 24000 * 27000)
    check("area after", area["after"], 24000 * 27000)
    check("time so far", time["so"], 5 * 90 * live)
    check("time after", time["after"], 13 * 90 * live)
    check("removed", removed, lacking["so"] - lacking["after"])
    check("area of the patches", patch_area, thin["after"])
    check("shortfall of the patches", patch_lacking, lacking["after"])
    exit failed
  }'

# The same camera in a night of 1,000 s. Each wait is worked out again from the shifts, in
# milliseconds, starting at the last one taken. The last step's share has to agree with the areas.
printf 'night 1000\nreadout 8\nslew 30\ngoal 99.5\n' | "$PROGRAM" input - > out

tr -d ,% < out | awk -v x=172 -v y=-92 "$check"'
  function max(a, b) { return a > b ? a : b }
  function millis(seconds) { return int(seconds * 1000 + 0.5) }
  /^[A-Z]/ { section = $1 == "Coverage" ? $2 : $1 }
  /No candidate that would help fits/ { left = millis($9) }
  $1 !~ /^-?[0-9]+$/ { next }
  section == "Plan" {
    pixels = max(max($2 - x, x - $2), max($3 - y, y - $3))
    wait = max(8000, int((pixels * 1000 + 29) / 30))
    clock += wait + 90000
    check("wait " $1, millis($4), wait)
    check("clock " $1, millis($6), clock)
    x = $2; y = $3; share = $9
  }
  section == "after" && $1 >= 540 { deep += $2 }
  END {
    check("time used and left", clock + left, 1000000)
    check("no time for an exposure on the spot", left < 98000, 1)
    check("deep share", int(share * 100 + 0.5), int(deep * 10000 / (24000 * 27000) + 0.5))
    exit failed
  }'
