#!/bin/sh
# A survey's long log gets its report within 4 GB and five minutes.
set -eu
. "$(dirname "$0")/common"

{ camera; printf 'target 0 0 450000 510000\ndepth 360\n'; taken 400 20; } > input
run 'short survey' 4000 300 -p 3
is_report short_survey.txt

{ camera; printf 'target 0 0 675000 765000\ndepth 360\n'; taken 3600 30; } > input
run 'survey' 4000 300
has_line ' Shortfall: 23,703,655,502,430 pixel-seconds'
has_line 'Remaining thin patches (9,390,742 rectangles, 230,611,253,937 pixels)'

exit $failed
