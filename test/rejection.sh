#!/bin/sh
# Runs the built program, $PROGRAM, to trim the example Yagi to keep signals out.
set -eu
examples=$(dirname "$0")/../examples

# Takes the lines to add, and the exit code to expect.
trim_for() {
  sed 's/^band .*/& checks 3/' "$examples/yagi.txt" > yagi.txt
  echo "$1" >> yagi.txt
  code=0
  "$PROGRAM" trim yagi.txt > report 2> errors || code=$?
  test "$code" = "$2" || { echo "expected $2, but got $code: $(cat report errors)"; exit 1; }
  grep -q '^Worst SWR: .* meets the goal of 1.5' report
}

# Takes a row of the TRIMMING table, its figure before, and the least that it may be after.
expect_row() {
  grep -F "$1" report | awk -v before="$2" -v least="$3" '
    $(NF - 1) == before && $NF >= least { found = 1 }
    END { exit !found }' || { echo "expected $1 from $2 to $3 or more: $(cat report)"; exit 1; }
}

trim_for 'reject rear from 90 to 270 degrees by 20 dB' 0
expect_row 'Rejection of rear (dB)' 15.2 20
expect_row 'Least forward gain (dBi)' 7.47 7.7

# A goal that's out of reach gets as much as can be had, however far out it is.
for goal in 40 1000000000; do
  trim_for "reject rear from 90 to 270 degrees by $goal dB" 4
  expect_row 'Rejection of rear (dB)' 15.2 24.5
  grep -q 'rejection of rear$' errors
done

# A transmitter below the band.
trim_for 'aim 150 degrees
reject paging from 300 to 20 degrees by 18 dB at 152.6 MHz' 0
expect_row 'Rejection of paging (dB)' 12.3 18
expect_row 'Least forward gain (dBi)' 7.47 7.9
test ! -s errors

# One at over four times the band, where the usual segments only do for the shorter rods.
sed 's/^band .*/& checks 3/; s/ 940 from/ 920 from/; s/ 820 from/ 830 from/' "$examples/yagi.txt" > tv.txt
echo 'reject tv from 180 to 180 degrees by 10 dB at 670 MHz' >> tv.txt
"$PROGRAM" trim tv.txt > report 2> errors
expect_row 'Least forward gain (dBi)' 7.09 7.96
grep -q 'arc tv at 670 MHz: give the wires more `segments`$' errors

# The advice works.
sed 's/diameter 6/& segments 25/' tv.txt > finer.txt
"$PROGRAM" trim finer.txt > report 2> errors
grep -qF 'after the loss: 8.72 dBi' report
test ! -s errors
