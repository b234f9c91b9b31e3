#!/bin/sh
# However long a log is, and whatever its shape, memory stays under one bound and no light is lost.
# None of these would fit if the totals of its whole target were held at once.
set -eu
. "$(dirname "$0")/../test/common"

# Takes a seed, a number of exposures, and how far their shifts spread in x and y. The target holds
# every shifted copy of the camera. Three more shifts are drawn as candidates, and one is planned.
check() {
  { camera; awk -v seed="$1" -v n="$2" -v wide="$3" -v tall="$4" '
    function draw(below) { seed = seed * 48271 % 2147483647; return seed % below }
    BEGIN {
      print "target 0 0", wide + 22298, tall + 25346 "\ndepth 90000"
      for (i = 0; i < n + 3; i++)
        print i < n ? "taken" : "candidate", draw(wide), draw(tall), 30 + 30 * draw(3)
    }'
  } > input
  run "log $*" 1500 300 -n 1

  light=$(awk '$1 == "taken" { time += $4 } END { printf "%.0f", time * 60 * 2045 * 4096 }' input)
  tr -d , < out | awk -v light="$light" '
    /^[A-Z]/ { section = $1 == "Coverage" ? $2 : $1 }
    /^Remaining/ { in_patches = $6 }
    $1 !~ /^[0-9]+$/ { next }
    section == "so" { before += $1 * $2 }
    section == "Plan" { removed += $5 }
    section == "after" { after += $1 * $2; thin += $2 }
    END { exit before != light || after != light + removed || in_patches != thin }
  ' || complain "$name: the sums are wrong"
}

check 1 500 3000 3000
check 2 600 200000 200000
check 3 800 300000 3000
check 4 400 3000 300000

exit $failed
