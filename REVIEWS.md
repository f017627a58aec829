# Reviews

## 2027-01-09, at 3a93110

Two bugs were found, both in `trim`. No panic was seen, and no figure that was shown to be wrong.

### Bugs

**1. An arc at about four times the band's top makes `trim` hand over a worse antenna, or miss the
SWR goal, with no word of why.** In examples/yagi.txt, start `reflector` at 920 and `director` at
830, and add a line that's met with over 15 dB to spare:

    reject tv from 180 to 180 degrees by 10 dB at 683 MHz

- *Right:* a design that meets the SWR goal, or else a refusal or a warning that the segments are
  too long for this arc over most of the ranges. The ticket gives the frequency no say in the worst
  SWR or the least forward gain, and rejection beyond a goal earns nothing. Without the line, `trim`
  finds 1.50 and 8.72 dBi. With it and `segments 25` on each wire, it finds those too, and 31.4 dB.
  Even with the usual counts, `solve` accepts 920, 874, 788, 500 and 340, which are in range, and
  tells 1.36, 7.65 dBi and 36.2 dB.
- *Seen:* `trim` stops in under a tenth of a second with an SWR of 2.16 and 7.37 dBi. It exits with
  4 and "no design was found that meets the SWR goal", and mentions neither the arc nor segments.
- *The quieter form:* at 670 MHz it exits with 0 and 7.96 dBi, for 8.72. So does examples/quad.txt,
  with only `reject cell from 180 to 180 degrees by 3 dB at 1930 MHz` added: 7.57 dBi, where
  `segments 15` on each wire gives 7.83. NOTES.md says that refused dimensions are passed over, but
  nothing tells the user that it happened here.

**2. Naming the lengths that aren't trimmed makes `trim` take minutes.** This Yagi of 15 rods has
one dimension with a range, and 29 without:

    echo 'band 160 to 163 MHz'; echo 'feed w1'
    for i in $(seq 0 14); do
      case $i in 0) l=930;; 1) l='880 from 800 to 950';; *) l=$((840 - 5 * i));; esac
      echo "dimension L$i $l"; echo "dimension X$i $((400 * i))"
      echo "point a$i at X$i, -L$i/2, 0"; echo "point b$i at X$i, L$i/2, 0"
      echo "wire w$i from a$i to b$i diameter 6"
    done

- *Right:* about the time that it takes with those 29 written as numbers in the points, which is
  35 s on four cores. It's the same antenna and the same choice, and both end at 854.8 mm.
- *Seen:* 144 s and 183 s in two runs. With `855 from 853 to 857` it takes 139 s, or 19 s with
  numbers, though that range has just 41 lengths to cut and a `solve` takes 0.1 s.

### For the owner to decide

Each of these follows the rules as they're written, but could hurt.

- **Trimming can let in a station that was kept out.** Take the example Yagi as README.md trims it
  for 152.6 MHz (965.6, 848.5, 814.5, 479.2, 405), and add
  `reject taxi from 300 to 20 degrees by 30 dB at 170 MHz`. Paging falls from 18.0 dB to 14.0, and
  taxi rises from 6.0 to 26.0, so now both miss. It exits with 4 and names both.
- **With an arc, the start matters even in the example's ranges.** With `aim 150 degrees` and
  `reject p from 330 to 330 degrees by 20 dB at 520 MHz`, the example's own start meets the goal.
  One of 900, 850, 780, 450 and 450 ends at 17.3 dB, with exit 4. README.md only warns of this for
  wide ranges.
- **A deep null far above the band is told a little too well.** With `aim 150 degrees` and
  `reject p from 330 to 330 degrees by 50 dB at 640 MHz`, the trimmed example "meets" at 50.0 dB. A
  finer solver gives its cutting list 48.2. At 600 MHz, 45.0 was 44.5. README.md only blames the
  surroundings for shallower nulls.

### What was tried

- **Physics,** by giving printed cutting lists to a separate, finer solver that was written for this
  review. The example Yagi and quad agreed to about 0.1 dB at 18 stations from 2 to 650 MHz. Twelve
  other antennas, as described and as trimmed, agreed to 4% in SWR and 0.3 dB in rejection. They
  include J-poles, a Moxon, a T-match, and folded, fan and telescoping dipoles.
- **1,500 random tangles,** some with absurd cables and frequencies. Of the 150 that were compared,
  146 agreed to 1 dB at the station. The worst, by 7 dB, joins a 1 mm wire to a 12 mm one at a sharp
  angle. The review's solver doesn't settle there, and the two agree once both wires are 1 mm, so
  such joints remain unchecked. The other three weren't looked into.
- **Text:** a byte order mark, CR LF, lone CRs, tabs, Latin-1, UTF-16, a file that's empty, cut
  short or doubled, the report piped back in, dimensions named `e`, `inf` or `at`, and odd endings
  of a `reject` line. Frequencies from 1e-320 to 1e10 MHz. A full disk and a closed output.
- **Size:** 100,000 checks with arcs of 359 degrees (6 s), 2,001 segments (9 s) and 5,000 stations
  (1 s). Models that would use up the memory weren't tried.
- **Trimming** for 15 arcs, each from three or four starts.

## 2027-01-09, at 68faa1d

One more bug was found, in the physics. The code hasn't changed since the review above, so its two
bugs are still open.

That review's solver and the tests' both take a wire for a line. So this one gave the printed cutting
lists to a solver that finds the current over the metal's whole surface, which was written for the
review and isn't committed. It stands a square tube in for each round one, with a side of 0.847
diameters. For the trimmed examples it agrees with the program to 0.02 in SWR.

### Bugs

**3. A Yagi's metal boom is accepted and changes no figure, so `trim` says that goals are met when
they aren't.** README.md says to describe a metal boom as wires. Here the reflector and the director
pass through one of 25 mm, and the fed rod sits above it:

    band 450 to 456 MHz
    dimension reflector 330 from 290 to 360
    dimension driven    305 from 270 to 340
    dimension director  280 from 250 to 320
    point f1 at 0, -driven/2, 20
    point f2 at 0,  driven/2, 20
    point r1 at -160, -reflector/2, 0
    point r  at -160, 0, 0
    point r2 at -160,  reflector/2, 0
    point d1 at 120, -director/2, 0
    point d  at 120, 0, 0
    point d2 at 120,  director/2, 0
    wire driven from f1 to f2 diameter 6
    wire ra from r to r1 diameter 6
    wire rb from r to r2 diameter 6
    wire da from d to d1 diameter 6
    wire db from d to d2 diameter 6
    wire boom from r to d diameter 25
    feed driven
    reject paging from 150 to 230 degrees by 18 dB

- *Seen:* `trim` cuts 318.9, 304.5 and 270.5 mm, exits with 0, and prints `paging: 18.0 dB at 180
  degrees and 456.000 MHz, which meets the goal of 18.` Without the `wire boom` line, the lengths,
  the patterns and the mismatch table are the same to the last digit.
- *Right:* about 12.7 dB, at 450 MHz, which misses. Rods that pass through a boom act shorter, as the
  boom corrections in Yagi handbooks allow for. The surface solver gives 12.6 or 12.7 with patches of
  10, 6 or 4 mm, and 18.0 without the boom. NOTES.md's rules 6 and 8 rule out what's printed, and
  nothing warns that a described boom is left out. A refusal or a warning would also be honest.
- *The match is wrong too,* and so is the example Yagi on such a boom. Each of these is a trimmed
  design that's said to meet its goal, and the last two columns are the surface solver's:

| Antenna | Told | It has | With no boom |
|-|-|-|-|
| The one above, with the rods at -180 and 180, and no arc | SWR 1.50 | 2.13 | 1.51 |
| The one above, on a 12 mm boom | 18.0 dB | 16.6 | 18.0 |
| The one above, with the boom's axis at z = -17, touching no rod | 18.0 dB | 15.8 | 18.0 |
| examples/yagi.txt, mounted as the one above | SWR 1.50 | 1.69 | 1.51 |
| The same, with README.md's first `reject paging` line | 18.0 dB | 15.9 | 18.0 |

### For the owner to decide

- **The example quad can miss its goal from a start in its own ranges, with no arc.** Start
  examples/quad.txt at 190, 210 and 80. `trim` exits with 4, at an SWR of 2.13 and 4.01 dBi, even if
  the goal is eased to 2. From the file's own start it finds 1.30 and 7.83. Two of 60 random starts
  failed so, and 11 of 100 on a grid of the longer loops. One search is what the owner chose, but
  NOTES.md only warns of very wide ranges with a tight goal, and README.md says that with "the
  example's ranges, any start that was tried ends at the same gain". That held for the Yagi, in 36
  more starts.
- **A common mast can't be described in the quad's band, and the refusal doesn't say so.** At 456 MHz
  no count of segments suits a tube over 32.8 mm. For 300 mm of a 38 mm mast, 4 segments are "too
  long" and 5 are "too short". The way out that's left is to omit the mast, or to make it thinner.
- **Wires closer than three diameters can be told a match that they miss.** README.md warns of this,
  but the report doesn't. A J-pole of 12 mm tubes that are 18 mm apart was told 1.39, and has about
  1.58. Square tubes are a rougher stand-in at that distance. At 25 and 40 mm the two agree to 3%.

### What was tried

- **Joints between thick and thin wires,** in line or at right angles: 1 and 2 mm leads between
  tubes of up to 25 mm, rods that step from 25 mm to 2, ground planes on masts, a J-pole and a
  T-match. In the worst SWR they agreed to 4%. So did a folded dipole, a sleeved one, and one beside
  a mast. A ground plane at 450 MHz was told 1.20, for 1.31. Slanted joints remain unchecked.
- **The gaps that README.md names.** With solid ends on 6 mm rods, four trimmed Yagis were within
  0.02 of the SWR that they were told. A feed gap of 10 mm moved a matched antenna's worst SWR by
  0.06 at most.
- **The same antenna, written differently:** ten antennas, 400 times in all, scaled, moved, mirrored
  and aimed at random, with their lines shuffled and wires reversed. The figures stayed the same.
- **Files:** links, a broken link, a loop of links, a folder, a pipe, and names that aren't UTF-8.
- **Size:** a dipole that's trimmed from 0 to 10,000 mm takes 11 s at 450 MHz. 99,999 segments exit
  with 102 after 26 s. Models that would nearly fit in the memory weren't tried.
