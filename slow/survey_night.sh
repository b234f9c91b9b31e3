#!/bin/sh
# A night is planned from a survey's long log within 4 GB and five minutes. Run it in an empty folder,
# with the built program's path in PROGRAM.
set -eu
. "$(dirname "$0")/../test/common"

{ camera; printf 'target 0 0 675000 765000\ndepth 360\n'; taken 3600 30; tonight; } > input
run 'survey and night' 4000 300
has_line ' Shortfall: 23,703,655,502,430 pixel-seconds'

exit $failed
