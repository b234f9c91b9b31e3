#!/bin/sh
# A step's cost goes by what's near its shift, and not by the size of the field or of the plan so
# far. Each of these plans would pass its limit if every step swept the whole target.
set -eu
. "$(dirname "$0")/common"

# Takes a seed, the numbers of fields across and up, and any more lines of input. It draws 100
# exposures and 500 candidates anywhere on the target, and plans 200 shifts.
check() {
  { camera; echo "${4-}"; awk -v seed="$1" -v wide=$(($2 * 22500)) -v tall=$(($3 * 25500)) '
    function draw(below) { seed = seed * 48271 % 2147483647; return seed % below }
    BEGIN {
      print "target 0 0", wide, tall "\ndepth 120"
      for (i = 0; i < 600; i++)
        print i < 100 ? "taken" : "candidate", draw(wide) - 11000, draw(tall) - 12000,
          30 + 30 * draw(3)
    }'
  } > input
  run "field $*" 1500 40 -n 200

  # What the last step leaves has to agree with the areas, which are added up apart from the plan.
  tr -d , < out | awk '
    /^[A-Z]/ { section = $1 }
    section == "Plan" && $1 == "step" { column = $NF == "deep" ? NF - 1 : NF }
    section == "Plan" && $1 ~ /^[0-9]+$/ { steps++; leaves = $column }
    /Shortfall/ { shortfall = $2 }
    END { exit steps != 200 || leaves != shortfall }
  ' || complain "$name: the plan doesn't add up"
}

check 1 15 15
check 2 200 1 'goal 100'
check 3 1 200 'readout 20'

exit $failed
