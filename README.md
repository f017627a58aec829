# antenna

Solves the currents on an arrangement of straight wires by the method of moments, and trims their
lengths and spacing to match a cable across a band. It prints a cutting list, reception patterns,
and the mismatch at each frequency checked.

    stet build -o tmp/antenna
    tmp/antenna solve examples/yagi.txt              # the antenna as it's described
    tmp/antenna solve examples/yagi.txt --currents   # and the current on every segment
    tmp/antenna trim examples/yagi.txt               # the best design in the given ranges
    tmp/antenna trim examples/quad.txt

Trimming first brings the worst SWR down to your goal, and then seeks the most forward gain that
keeps it there. On four cores, that takes about 2 seconds for a Yagi of three elements, 10 for six,
and 2 minutes for ten. Solving 3,000 segments at nine frequencies takes 40 seconds and 560 MB.

It exits with 1 if the model is refused, 2 for a wrong command or an unreadable file, 3 if output
was lost, 4 if `trim` printed its best design but that misses the goal, and 102 if memory ran out.

## Describing an antenna

    band 160 to 163 MHz
    cable 75 ohms
    dimension span 950 from 800 to 1000
    point left at 0, -span/2, 0
    point right at 0, span/2, 0
    wire rod from left to right diameter 6
    feed rod

Lengths are in millimeters. Forward is +x, left is +y and up is +z. Lines may come in any order, and
`#` starts a comment.

| Line | Meaning |
|-|-|
| `band LOW to HIGH MHz [checks COUNT]` | Required. It's checked at 9 evenly spaced frequencies, or COUNT. |
| `cable IMPEDANCE ohms` | 50 if it's left out. |
| `goal swr RATIO` | 1.5 if it's left out. |
| `dimension NAME LENGTH [from LOW to HIGH]` | A length or a spacing. Trimming adjusts those with a range. |
| `point NAME at X, Y, Z` | Each is a sum of numbers and multiples of dimensions, as in `gap + 0.7 * arm - 5`. |
| `wire NAME from POINT to POINT diameter LENGTH [segments COUNT]` | Wires that name the same point are joined. For a T, end three wires at one point. |
| `feed WIRE [segment NUMBER]` | Exactly one. It's the wire's middle segment, or if the wire gives its `segments`, the one counted from its first point. |

A model is refused if a segment is longer than a tenth of the band's shortest wavelength, or shorter
than twice its diameter, or if wires touch anywhere but at a joint.

The model is bare, lossless metal in free space, with a balanced feed. Describe a metal boom or mast
as wires, keep the antenna clear of the ground, and use a balun. The figures are approximate: with
three times the segments, the trimmed Yagi's best match moves down by 0.3% in frequency, and its
worst SWR goes from 1.50 to 1.62. So cut a little long, and finish with a meter.

## What's proved

For any description and any dimensions, whether yours or the trimmer's:

- A description is accepted only if it has exactly one `feed` line. Exactly one segment is marked as
  the feed, and it's the one that the description names.
- Each wire is an unbroken chain of segments between its two points, so wires that share a point
  stay joined.
- Every wire's length, divided by its count of segments, is within the two limits above, and the
  test of those limits refuses no length that's within them.
- The worst SWR is the highest of those at the frequencies checked, and the least gain is the
  lowest. Both ends of the band are among those frequencies.
- Trimming keeps each dimension in its range. A design that met the goal still meets it, with no
  less gain, and any other is matched no worse.

## What's only tested

- The physics, including that the solver drives the marked feed and carries current through joints.
  Impedances are compared with NEC-2's dipole example and with textbook formulas for a short dipole,
  a small loop, a transmission line and a folded dipole. Gains are compared with the NBS's measured
  Yagis. Random tangles of wire have to radiate the power that they're fed.
- Reading the description's words, accepting good models, spacing segments and frequencies evenly,
  and printing the report.
- Finding wires that touch. That check runs on every model that's tried.
- That trimming finds a good design. It's a search, which may miss the best one.
