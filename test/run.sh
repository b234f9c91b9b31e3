#!/bin/sh
# Tries the built program's exit codes, pipes and lost output.
set -eu

expect_exit() {
  expected=$1
  shift
  code=0
  "$@" 2> err || code=$?
  if [ "$code" != "$expected" ]; then
    echo "$*: expected exit code $expected, but got $code: $(cat err)" >&2
    exit 1
  fi
}

printf 'sensor A 0 0 2 1\ntarget 0 0 3 1\ndepth 5\n' > field

echo 'candidate 1 0 5' | expect_exit 0 "$PROGRAM" field - > out
grep -qxF 'Remaining thin patches (1 rectangle, 1 pixel)' out

echo 'candidate 1 0' | expect_exit 1 "$PROGRAM" field - > out
grep -qxF 'mosaic: -:1: expected `candidate DX DY SECONDS`' err
[ ! -s out ]

expect_exit 2 "$PROGRAM" missing
if [ -w /dev/full ]; then expect_exit 3 "$PROGRAM" field > /dev/full; fi
