#!/bin/sh
# One night on a wide field is planned within 20 s.
set -eu
. "$(dirname "$0")/common"

{ camera; printf 'target 0 0 225000 255000\ndepth 180\n'; tonight; } > input
run '40 shifts' 4000 20 -n 40 -p 3
is_report wide_field.txt

run 'whole night' 4000 20
has_line 'Plan (282 further shifts, 25380 s)'
has_line ' Shortfall: 762,973,749,900 pixel-seconds'

exit $failed
