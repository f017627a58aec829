#!/bin/sh
# Runs the built program, $PROGRAM, on Yagis whose real match is known, with next to nothing to trim.
set -eu

# Takes the exit code to expect, the band and any other lines, the rods' diameter, the fed rod's
# dimension, and then each other rod's place and half its length.
expect_exit() {
  expected=$1 diameter=$3
  printf 'band %b\ndimension driven %s\nfeed rod0\n' "$2" "$4" > yagi.txt
  shift 4
  set -- 0 driven/2 "$@"
  rod=0
  while [ $# -gt 0 ]; do
    echo "point a$rod at $1, -$2, 0"
    echo "point b$rod at $1, $2, 0"
    echo "wire rod$rod from a$rod to b$rod diameter $diameter"
    rod=$((rod + 1))
    shift 2
  done >> yagi.txt

  code=0
  "$PROGRAM" trim yagi.txt > report 2>&1 || code=$?
  test "$code" = "$expected" || { echo "expected $expected, but got $code: $(cat report)"; exit 1; }
}

expect_exit 4 '160 to 163 MHz' 6 '869.9 from 869.8 to 870.0' \
  -498.9 449.65 344.5 422.9 864.7 410.1 1506.6 407.2 2104.5 410.4
expect_exit 4 '160 to 163 MHz' 6 '842.1 from 842.0 to 842.2' -500 448.7 499.8 404.9
expect_exit 0 '159.5 to 161.5 MHz\ngoal swr 1.55' 6 '842.1 from 842.0 to 842.2' \
  -500 448.7 499.8 404.9
expect_exit 4 '88 to 108 MHz\ncable 75 ohms\ngoal swr 2.5' 12 '1548.3 from 1548.2 to 1548.4' \
  -723 810.1 196.4 644.8 796.2 647.1 1328 628.4
