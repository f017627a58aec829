#!/bin/sh
# Runs the built program, $PROGRAM, on the examples. It starts in an empty folder.
set -eu
examples=$(dirname "$0")/../examples

expect_text() {
  grep -qF -- "$2" "$1" || { echo "expected '$2' in $1, but got: $(cat "$1")"; exit 1; }
}

"$PROGRAM" solve "$examples/yagi.txt" > solved
expect_text solved 'Feed: break driven 440.0 mm from f1, in segment 11.'
expect_text solved 'which misses the goal of 1.5.'

# `set -e` checks that each of these meets its goal. Searches from four seeds all found these gains.
"$PROGRAM" trim "$examples/yagi.txt" > trimmed
expect_text trimmed 'Least forward gain (dBi)    7.47   8.72'

# README's first example shows that description, and the start of that report.
sed 's/^    //' "$examples/../README.md" > readme
sed -n '/^# A three-element/,/^feed /p' readme | diff - "$examples/yagi.txt"
sed -n '/^TRIMMING/,/^Feed: /p' readme > shown
sed '/^Feed: /q' trimmed | diff - shown

# A signal to keep out, across the band.
cp "$examples/yagi.txt" paging.txt
printf 'aim 150 degrees\nreject paging from 300 to 20 degrees by 18 dB\n' >> paging.txt
"$PROGRAM" solve paging.txt > solved
expect_text solved 'paging: 15.2 dB at 330 degrees and 163.000 MHz, which misses the goal of 18.'
"$PROGRAM" trim paging.txt > trimmed
expect_text trimmed 'Least forward gain (dBi)    7.47   7.93'
expect_text trimmed 'Rejection of paging (dB)    15.2   18.0'

# README's example of the same signal, on its own frequency.
sed 's/^reject .*/& at 152.6 MHz/' paging.txt > station.txt
"$PROGRAM" solve station.txt > solved
expect_text solved 'paging: 12.3 dB at 330 degrees and 152.600 MHz, which misses the goal of 18.'
"$PROGRAM" trim station.txt > trimmed
expect_text trimmed 'Least forward gain (dBi)    7.47   8.04'
expect_text trimmed 'Rejection of paging (dB)    12.3   18.0'

"$PROGRAM" trim "$examples/quad.txt" > trimmed
expect_text trimmed 'Least forward gain, after the loss: 7.83 dBi'
expect_text trimmed 'Join at f3: driven_left, driven_top.'

# The search from this start ends at an SWR of 2.13, so it takes the one from the middle.
sed 's/checks 5/checks 2/; s/170 from/190 from/; s/185 from/210 from/; s/130 from/80 from/' \
  "$examples/quad.txt" > far.txt
"$PROGRAM" trim far.txt > trimmed
expect_text trimmed 'driven (mm)                  190  169.4'
expect_text trimmed 'Worst SWR                   4.12   1.30'
expect_text trimmed 'Least forward gain (dBi)    3.60   7.83'

# A report that couldn't be written mustn't pass for one that was.
if [ -w /dev/full ]; then
  code=0
  "$PROGRAM" solve "$examples/yagi.txt" > /dev/full 2> errors || code=$?
  test "$code" = 3
  expect_text errors 'antenna: output was lost'
fi
