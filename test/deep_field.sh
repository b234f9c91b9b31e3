#!/bin/sh
# A deep field's long log gets its report within 4 GB and five minutes.
set -eu
. "$(dirname "$0")/common"

{ camera; printf 'target 0 0 22298 25346\ndepth 90000\n'; taken 40 1; } > input
run 'short deep field' 4000 300 -p 3
is_report short_deep.txt

{ camera; printf 'target 0 0 22298 25346\ndepth 90000\n'; taken 1000 1; } > input
run 'deep field' 4000 300
has_line ' Shortfall: 8,030,123,654,400 pixel-seconds'
has_line ' 140,996,257 not shown. To list them all, add --patches 140996277.'

exit $failed
