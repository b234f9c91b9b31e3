#!/bin/sh
# A night is planned from a survey's long log within 4 GB and five minutes.
set -eu
. "$(dirname "$0")/../test/common"

{ camera; printf 'target 0 0 675000 765000\ndepth 360\n'; taken 3600 30; tonight; } > input
run 'survey and night' 4000 300
has_line ' Shortfall: 23,703,655,502,430 pixel-seconds'
has_line 'Plan (239 further shifts, 21510 s)'
has_line ' 239 202343 178487 90.063 90 35958.425 915,046,740 21,103,150,339,440 60.20%'
has_line ' Shortfall: 21,103,150,339,440 pixel-seconds'

exit $failed
