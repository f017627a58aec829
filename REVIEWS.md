# Reviews

## 2027-01-09, at 3a93110

Two bugs were found, both in `trim`. No panic was seen, and no figure that was shown to be wrong.

### Bugs

**1. An arc at about four times the band's top makes `trim` hand over a worse antenna, or miss the
SWR goal, with no word of why.** In examples/yagi.txt, start `reflector` at 920 and `director` at
830, and add a line that's met with over 15 dB to spare:

    reject tv from 180 to 180 degrees by 10 dB at 683 MHz

- *Right:* a design that meets the SWR goal, or else a refusal or a warning that the segments are
  too long for this arc over most of the ranges. The ticket gives the frequency no say in the worst
  SWR or the least forward gain, and rejection beyond a goal earns nothing. Without the line, `trim`
  finds 1.50 and 8.72 dBi. With it and `segments 25` on each wire, it finds those too, and 31.4 dB.
  Even with the usual counts, `solve` accepts 920, 874, 788, 500 and 340, which are in range, and
  tells 1.36, 7.65 dBi and 36.2 dB.
- *Seen:* `trim` stops in under a tenth of a second with an SWR of 2.16 and 7.37 dBi. It exits with
  4 and "no design was found that meets the SWR goal", and mentions neither the arc nor segments.
- *The quieter form:* at 670 MHz it exits with 0 and 7.96 dBi, for 8.72. So does examples/quad.txt,
  with only `reject cell from 180 to 180 degrees by 3 dB at 1930 MHz` added: 7.57 dBi, where
  `segments 15` on each wire gives 7.83. NOTES.md says that refused dimensions are passed over, but
  nothing tells the user that it happened here.

**2. Naming the lengths that aren't trimmed makes `trim` take minutes.** This Yagi of 15 rods has
one dimension with a range, and 29 without:

    echo 'band 160 to 163 MHz'; echo 'feed w1'
    for i in $(seq 0 14); do
      case $i in 0) l=930;; 1) l='880 from 800 to 950';; *) l=$((840 - 5 * i));; esac
      echo "dimension L$i $l"; echo "dimension X$i $((400 * i))"
      echo "point a$i at X$i, -L$i/2, 0"; echo "point b$i at X$i, L$i/2, 0"
      echo "wire w$i from a$i to b$i diameter 6"
    done

- *Right:* about the time that it takes with those 29 written as numbers in the points, which is
  35 s on four cores. It's the same antenna and the same choice, and both end at 854.8 mm.
- *Seen:* 144 s and 183 s in two runs. With `855 from 853 to 857` it takes 139 s, or 19 s with
  numbers, though that range has just 41 lengths to cut and a `solve` takes 0.1 s.

### For the owner to decide

Each of these follows the rules as they're written, but could hurt.

- **Trimming can let in a station that was kept out.** Take the example Yagi as README.md trims it
  for 152.6 MHz (965.6, 848.5, 814.5, 479.2, 405), and add
  `reject taxi from 300 to 20 degrees by 30 dB at 170 MHz`. Paging falls from 18.0 dB to 14.0, and
  taxi rises from 6.0 to 26.0, so now both miss. It exits with 4 and names both.
- **With an arc, the start matters even in the example's ranges.** With `aim 150 degrees` and
  `reject p from 330 to 330 degrees by 20 dB at 520 MHz`, the example's own start meets the goal.
  One of 900, 850, 780, 450 and 450 ends at 17.3 dB, with exit 4. README.md only warns of this for
  wide ranges.
- **A deep null far above the band is told a little too well.** With `aim 150 degrees` and
  `reject p from 330 to 330 degrees by 50 dB at 640 MHz`, the trimmed example "meets" at 50.0 dB. A
  finer solver gives its cutting list 48.2. At 600 MHz, 45.0 was 44.5. README.md only blames the
  surroundings for shallower nulls.

### What was tried

- **Physics,** by giving printed cutting lists to a separate, finer solver that was written for this
  review. The example Yagi and quad agreed to about 0.1 dB at 18 stations from 2 to 650 MHz. Twelve
  other antennas, as described and as trimmed, agreed to 4% in SWR and 0.3 dB in rejection. They
  include J-poles, a Moxon, a T-match, and folded, fan and telescoping dipoles.
- **1,500 random tangles,** some with absurd cables and frequencies. Of the 150 that were compared,
  146 agreed to 1 dB at the station. The worst, by 7 dB, joins a 1 mm wire to a 12 mm one at a sharp
  angle. The review's solver doesn't settle there, and the two agree once both wires are 1 mm, so
  such joints remain unchecked. The other three weren't looked into.
- **Text:** a byte order mark, CR LF, lone CRs, tabs, Latin-1, UTF-16, a file that's empty, cut
  short or doubled, the report piped back in, dimensions named `e`, `inf` or `at`, and odd endings
  of a `reject` line. Frequencies from 1e-320 to 1e10 MHz. A full disk and a closed output.
- **Size:** 100,000 checks with arcs of 359 degrees (6 s), 2,001 segments (9 s) and 5,000 stations
  (1 s). Models that would use up the memory weren't tried.
- **Trimming** for 15 arcs, each from three or four starts.
