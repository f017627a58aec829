#!/bin/sh
# Runs the built program, $PROGRAM, on a model of many segments, and on the most checks allowed.
set -eu

describe_wire() {
  cat <<END
band 160 to 163 MHz checks $2
point a at 0, 0, 0
point b at 0, $1, 0
wire long from a to b diameter 2
feed long
END
}

describe_wire 69000 2 > long.txt
"$PROGRAM" solve long.txt --currents > report
test "$(grep -c '^long  ' report)" = 1502  # A row in the cutting list, and one for each segment.

# The wire is fed in its middle, so the currents next to its two ends are the same.
test "$(awk '$1 == "long" && ($2 == 1 || $2 == 1501) { print $3, $4 }' report | uniq -d | wc -l)" = 1

describe_wire 880 100000 > fine.txt
"$PROGRAM" solve fine.txt > report
test "$(grep -c '^16[0-3]\.' report)" = 100000
grep -qF 'Worst SWR: 1.52 at 160.000 MHz' report

# Many arcs, each of which covers all but the aim.
seq 2000 | sed 's/.*/reject arc& from 1 to 359 degrees by 3 dB/' >> fine.txt
"$PROGRAM" solve fine.txt > report
test "$(grep -c '^arc[0-9]*: 0.0 dB at 180 degrees and 160.000 MHz, which misses' report)" = 2000

# As many again, each at a frequency of its own. None adds a row to the mismatch table.
seq 2000 | awk '{ print "reject own" $1, "from 1 to 359 degrees by 3 dB at", $1 / 10, "MHz" }' >> fine.txt
"$PROGRAM" solve fine.txt > report
test "$(grep -c '^own[0-9]*: .* MHz, which' report)" = 2000
grep -q '^own1600: 0.0 dB at 180 degrees and 160.000 MHz, which misses' report
test "$(grep -c '^ *[0-9]*\.[0-9][0-9][0-9]  ' report)" = 100000
