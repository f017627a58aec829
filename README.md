# antenna

This program helps you build a receiving antenna from straight rods and wires. You describe the
wires, the feed point and your band. It solves their currents by the method of moments, adjusts
their lengths and spacing to match your cable, and tells you what to cut.

## An example

The file examples/yagi.txt describes an antenna of three rods, and how far each length may change:

    # A three-element Yagi of 6 mm rod, for the remote pickup channels near 161.7 MHz.
    band 160 to 163 MHz
    cable 50 ohms
    goal swr 1.5

    dimension reflector 940 from 850 to 1000
    dimension driven    880 from 800 to 950
    dimension director  820 from 750 to 900
    dimension behind    300 from 150 to 500
    dimension ahead     300 from 150 to 500

    point r1 at -behind, -reflector/2, 0
    point r2 at -behind,  reflector/2, 0
    point f1 at 0,       -driven/2,    0
    point f2 at 0,        driven/2,    0
    point d1 at ahead,   -director/2,  0
    point d2 at ahead,    director/2,  0

    wire reflector from r1 to r2 diameter 6
    wire driven    from f1 to f2 diameter 6
    wire director  from d1 to d2 diameter 6
    feed driven

Build the program, and trim that antenna:

    stet build -o tmp/antenna
    tmp/antenna trim examples/yagi.txt

After a few seconds, it prints a report that begins like this:

    TRIMMING
                              Before  After
    reflector (mm)               940  892.7
    driven (mm)                  880  837.4
    director (mm)                820  805.1
    behind (mm)                  300    500  at the end of its range
    ahead (mm)                   300  499.8
    Worst SWR                   2.52   1.50
    Least forward gain (dBi)    7.47   8.72

    CUTTING LIST (mm)
    Wire       Length  Diameter  Segments  From                       To
    reflector   892.7         6        20  r1 (-500.0, -446.35, 0.0)  r2 (-500.0, 446.35, 0.0)
    driven      837.4         6        19  f1 (0.0, -418.7, 0.0)      f2 (0.0, 418.7, 0.0)
    director    805.1         6        18  d1 (499.8, -402.55, 0.0)   d2 (499.8, 402.55, 0.0)
    Feed: break driven 418.7 mm from f1, in segment 10.

So cut three rods of 892.7, 837.4 and 805.1 mm. Put the reflector 500 mm behind the driven rod, and
the director 499.8 mm ahead of it. Then break the driven rod in its middle for the cable.

The SWR (standing wave ratio) measures the mismatch to the cable, and 1 is a perfect match. The rest
of the report shows the reception patterns, and the mismatch at each frequency checked. Read
[the warnings](#warnings) before you cut.

## The commands

- `antenna solve FILE` reports on the antenna as you described it.
- `antenna trim FILE` searches your ranges for the best design. It first brings the worst SWR down
  to your goal, then keeps out any directions that you name, and then seeks the most forward gain.
  It starts from your dimensions. If that misses the SWR goal, it searches once more from the middle
  of every range, unless that model is refused.

Add `--currents` to either one to list the current on every segment. On four cores, trimming takes
about 4 seconds for a Yagi of three rods, 30 for six, and 3 minutes for ten.

The exit code is 1 if the model is refused, 2 for a wrong command or an unreadable file, 3 if output
was lost, and 4 if the design that `trim` printed misses a goal. It's 102 if memory ran out, and 141
if a pipe closed.

## Describing an antenna

Lengths are in millimeters. Forward is +x, left is +y and up is +z. Lines may come in any order, and
`#` starts a comment. The file examples/quad.txt shows wires that are joined.

| Line | Meaning |
|-|-|
| `band LOW to HIGH MHz [checks COUNT]` | This is required. The band is checked at 9 evenly spaced frequencies, or COUNT. |
| `cable IMPEDANCE ohms` | It's at least 0.001, and 50 if it's left out. |
| `goal swr RATIO` | It's 1.5 if it's left out. |
| `dimension NAME LENGTH [from LOW to HIGH]` | This names a length. Trimming adjusts those that have a range. |
| `point NAME at X, Y, Z` | Each is a sum of numbers and multiples of dimensions, as in `gap + 0.7 * arm - 5`. |
| `wire NAME from POINT to POINT diameter LENGTH [segments COUNT]` | Wires that name the same point are joined. For a T, end three wires at one point. |
| `feed WIRE [segment NUMBER]` | There's exactly one. It's the wire's middle segment, or if the wire gives its `segments`, the one counted from its first point. |
| `aim BEARING degrees` | There's at most one. It's forward's bearing on the map, and 0 if it's left out. |
| `reject NAME from BEARING to BEARING degrees by GOAL dB [at FREQUENCY MHz]` | Each is an arc of directions to keep out. Its goal and any frequency are above 0. |

The solver divides each wire into short segments. A model is refused if a segment is longer than a
tenth of the shortest wavelength, or shorter than twice its diameter. It's also refused if wires
touch anywhere but at a joint, or if the middle of the feed segment is inside another wire.

### Keeping signals out

Say that the example points at 150 degrees, with a paging transmitter behind it. Add these lines:

    aim 150 degrees
    reject paging from 300 to 20 degrees by 18 dB at 152.6 MHz

The report then has a line for each arc. `solve` prints this one, and `trim` meets the goal, with
8.04 dBi of forward gain in place of 8.72.

    paging: 12.3 dB at 330 degrees and 152.600 MHz, which misses the goal of 18.

Bearings are whole numbers from 0 to 359, clockwise as seen from above. An arc is level, and runs
clockwise from its first bearing to its second, both included. It may pass north or overlap another,
but may not include the aim. Its rejection is how far the gain toward it is below the forward gain,
at its worst whole degree.

If you leave out the frequency, the arc is judged across your band, and says nothing about signals
outside it. If you give one, the segments have to be short enough for it too. The usual counts reach
about four times the top of the band, so above that, give the wires more `segments`. Near that
limit, `trim` may pass over longer dimensions, and then it advises more on standard error.

## Warnings

### Building it

- **The model is bare, lossless metal in free space, with a balanced feed.** Describe a metal mast
  as wires, keep the antenna clear of the ground, and use a balun.
- **Use a boom that isn't metal, or stand the rods clear of it** by more than two of its diameters,
  axis to axis. The figures leave out a boom's effect: one Yagi on a 25 mm boom is told 18.0 dB of
  rejection, and has about 12. Do describe a metal boom, so that the report can end with a caution.
  Any thicker wire can bring that, such as a mast under level radials or a gamma match's tube. A
  boom that's no thicker than the rods gets no caution, though its effect is left out too.
- **The figures are for open, thin-walled tubes that are cut square.** A solid rod, or a tube with a
  metal cap, acts a little longer.
- **No count of segments suits a tube that's thicker than a twentieth of the wavelength,** which is
  32.8 mm at 456 MHz. Such a model is always refused.

### Trusting the figures

- **Finish with a meter.** Nothing was compared with a real antenna, and trimming leaves no margin.
  Of 80 trimmed Yagis, with three to six rods at least 0.08 wavelengths apart, 78 had a worst SWR
  within 3% of a second solver's, and all were within 6%.
- **Very sharp designs can be further off,** and one was by 38%. Its match was gone a quarter of a
  MHz from a frequency that was checked, so give a wide band plenty of checks.
- **Surroundings can fill in a deep null.** A mast, the cable, the ground or a building can reflect
  the unwanted signal in, so expect less rejection than you're told.
- **A deep null far above the band may be told about 2 dB too well,** even in free space.
- **Keep wires that run side by side three diameters apart,** axis to axis. Closer ones are
  accepted, but as a transmission line their impedance is 20% too high at one and a half diameters.
- **Slanted joints between wires of very unequal thickness are unchecked.**
- **The feed's gap is as long as its segment,** which matters for an antenna that's far from a
  match. A dipole of 0.06 wavelengths gets 1.4 ohms with 3 segments, and 0.7 with 41.

### Trimming

- **The search can miss the best design, or a match that's in your ranges.** Try a few starts, above
  all with arcs, and keep the ranges near a design that works. With very wide ones and a tight goal,
  30 starts of the example ended anywhere from -10.2 to 7.5 dBi.
- **No second search is made for a poor design that meets the SWR goal,** even if it misses an arc.
  A reflector that starts in front of its dipole may be left there.
- **The second search runs to its end,** even if the run then takes over twice as long.
- **Naming a length can lead `trim` to another design than writing its number does,** because even a
  fixed dimension changes the search's random steps.
- **An arc can cost a great deal.** A goal that's out of reach gets all that can be had, whatever
  gain is lost. An arc that met its goal may come to miss it, to help one that missed by more.

## What's proved

The compiler proves these rules for any description and any dimensions, yours or the trimmer's. They
say which figures you're told, and not that those agree with physics. They don't rule out a crash,
or that a good model is refused.

- **The feed.** An accepted description has exactly one `feed` line, and just the segment that it
  names is marked as the feed. The impedance comes from that segment's current. You're told to break
  the wire at that segment's middle, which is outside every other wire.
- **The wires.** Each is an unbroken chain of segments between its two points, so joined wires stay
  joined. It has any count that you gave, and they're equal to 0.00001 mm in each coordinate. Every
  pair of wires passes the check for touching.
- **The segments.** A wire's length over its count is at least twice its diameter, and at most a
  tenth of the wavelength, in the band and at every arc's own frequency.
- **The match.** The antenna is solved with your cable at each frequency checked, including both
  ends of the band. The report gives their worst SWR and their least forward gain, and says that the
  goal is met just when it's met at all of them.
- **The arcs.** Each `reject` line gives an arc with that name, those bearings and any frequency,
  and none includes the aim. The report gives its least rejection at any whole degree, at its own
  frequency or else at every one checked. It says that the goal is met just when that's enough.
- **The caution.** A report ends with it just when the check for a boom finds one wire on or near a
  thicker one.
- **Trimming.** `solve` reports on your own dimensions, and `trim` on some within your ranges. If
  your design misses the SWR goal, the trimmed one's SWR is no worse. If yours meets it, so does the
  trimmed one. Then the most by which any arc misses doesn't grow, and you only lose gain if it
  shrinks. There are at most two searches, and just one if the first meets the SWR goal.
- **The command.** Once the file is read, a refused model gets no figures, and exit code 1. For
  any other, the code is 3 if printing fails. Otherwise the whole report is printed, and the code is
  4 if a trimmed design misses a goal, or else 0.

## What's only tested

- **The physics is only tested.** That includes driving the marked feed, carrying current through
  joints, and the formulas for SWR, loss, gain and rejection. Results are compared with a second
  solver that uses Hallén's equation, with the owner's figures, and with textbook formulas and
  measured Yagis that were quoted from memory.
- **The proofs start from what was read.** Splitting the description into words, reading its
  measurements and goals, and placing its points are only tested. So is accepting good models.
- **The geometry is only tested.** That's the distances and angles in the checks for touching, the
  feed and booms, the direction of a bearing, and that each single segment's length is within its
  limits.
- **The printing is only tested,** apart from the lines above. That includes the cutting list's
  lengths and positions, the other tables, the plots, all rounding, and the names in the caution and
  the messages. An antenna that's described again from its cutting list has to give the same
  figures.
- **That trimming finds a good design is only tested,** since the rule above would hold even if it
  changed nothing. So are its speed, that a missed SWR goal brings the second search, and when it
  advises more `segments`.
- **Three smaller rules are only tested.** The frequencies checked are evenly spaced, ties within an
  arc are broken in a fixed order, and an arc's own frequency changes no other figure.

Two things are checked on every run, and would stop the program with exit code 101. The solver isn't
run above the frequency that the segments were checked for, and no reading has an SWR that isn't
finite or a gain that isn't a number.

## Changing the program

NOTES.md has the finer rules, and .ci/run has the checks that a change has to pass. Start reading at
`run` in src/main.stet, and then at `assess` in src/design.stet. Most of the terms that their claims
use are in src/specs/, and have to stay apart from the code that they check. Tests sit beside their
modules, but those of the whole command are in src/command/, the comparisons with other solvers are
in src/physics/, and test/ has scripts that run the built program.
