#!/bin/sh
# Runs inputs with many lines. Each takes under a second, and would take half a minute or more if
# every line caused a sweep over all the earlier ones.
set -eu

failed=0

# Takes a case's name, a line that its report must have, and the awk code that writes its input.
check() {
  awk "BEGIN { $3 }" > input
  # The limit is on processor time, so a busy machine doesn't reach it.
  if ! (ulimit -t 10; "$PROGRAM" input > out); then
    echo "$1: failed, or ran out of processor time" >&2
    failed=1
  elif ! tr -s ' ' < out | grep -qxF -- "$2"; then
    echo "$1: the report has no line '$2'" >&2
    failed=1
  fi
}

# All 2,500 exposures share a square of 10,000 pixels by 10,000.
check 'different shifts' ' 2500 100,000,000 44.44%' '
  print "sensor A 0 0 12499 12499\ntarget 0 0 15000 15000\ndepth 1"
  for (i = 0; i < 2500; i++) print "taken", i, i, 1'

exit $failed
