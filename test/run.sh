#!/bin/sh
# Runs the built program, $PROGRAM, on the examples. It starts in an empty folder.
set -eu
examples=$(dirname "$0")/../examples

expect_text() {
  grep -qF -- "$2" "$1" || { echo "expected '$2' in $1, but got: $(cat "$1")"; exit 1; }
}

"$PROGRAM" solve "$examples/yagi.txt" > solved
expect_text solved 'Feed: break driven 440.0 mm from f1, in segment 11.'
expect_text solved 'which misses the goal of 1.5.'
