#!/bin/sh
# Runs the built program, $PROGRAM, to compare the work that trimming takes with what it has to do.
# That's measured in processor time, which other scripts that run beside this one hardly change.
set -eu

# Prints the seconds of processor time that a command takes. Its output goes to `report`.
work_of() {
  ("$@" > report && times > times) || exit 1
  awk -F '[ms ]+' 'END { print 60 * ($1 + $3) + $2 + $4 }' times
}

# Takes what's being timed, its seconds, and the seconds that it should be near.
expect_about() {
  awk -v took="$2" -v fair="$3" 'BEGIN { exit !(took <= 2 * fair + 0.2) }' ||
    { echo "$1 took $2 s, where about $3 would do"; exit 1; }
}

# A Yagi of 15 rods, with 29 fixed dimensions. It takes the rest of the fed rod's dimension.
long_yagi() {
  printf 'band 160 to 163 MHz checks 3\ngoal swr 2\nfeed w1\n'
  for rod in $(seq 0 14); do
    case $rod in 0) length=930 ;; 1) length=$1 ;; *) length=$((840 - 5 * rod)) ;; esac
    echo "dimension L$rod $length"
    echo "dimension X$rod $((400 * rod))"
    echo "point a$rod at X$rod, -L$rod/2, 0"
    echo "point b$rod at X$rod, L$rod/2, 0"
    echo "wire w$rod from a$rod to b$rod diameter 6"
  done
}

solve_each_length() {
  for tenths in $(seq 8530 8570); do
    long_yagi "${tenths}e-1" > one.txt
    "$PROGRAM" solve one.txt
  done
}

fair=$(work_of solve_each_length)
long_yagi '855 from 853 to 857' > named.txt
took=$(work_of "$PROGRAM" trim named.txt)
expect_about 'trimming 41 lengths' "$took" "$fair"
grep -q '^L1 (mm)  *855  *853  at the end of its range' report

# Two ranges, of five lengths each.
solve_each_pair() {
  for tenths in $(seq 8530 8534); do
    for back in 929.8 929.9 930 930.1 930.2; do
      long_yagi "${tenths}e-1" | sed "s/L0 930/L0 $back/" > one.txt
      "$PROGRAM" solve one.txt
    done
  done
}

fair=$(work_of solve_each_pair)
long_yagi '853.2 from 853 to 853.4' | sed 's/L0 930/& from 929.8 to 930.2/' > named.txt
took=$(work_of "$PROGRAM" trim named.txt)
expect_about 'trimming 25 pairs of lengths' "$took" "$fair"

# Wide ranges, beside thousands of dimensions that are fixed or that move no wire.
sed 's/^band .*/& checks 2/' "$(dirname "$0")/../examples/yagi.txt" > yagi.txt
fair=$(work_of "$PROGRAM" trim yagi.txt)
grep -qF 'after the loss: 8.72 dBi' report
seq 2000 | sed 's/.*/dimension fixed& &/' >> yagi.txt
seq 2000 | sed 's/.*/dimension spare& 5 from 0 to 90/' >> yagi.txt
took=$(work_of "$PROGRAM" trim yagi.txt)
expect_about 'trimming beside 4,000 other dimensions' "$took" "$fair"
grep -qF 'after the loss: 8.72 dBi' report
