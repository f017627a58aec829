# antenna

Solves the currents on an arrangement of straight wires by the method of moments, and trims their
lengths and spacing to match a cable across a band. It prints a cutting list, reception patterns,
and the mismatch at each frequency checked.

    stet build -o tmp/antenna
    tmp/antenna solve examples/yagi.txt              # the antenna as it's described
    tmp/antenna solve examples/yagi.txt --currents   # and the current on every segment
    tmp/antenna trim examples/yagi.txt               # the best design in the given ranges
    tmp/antenna trim examples/quad.txt

Trimming first brings the worst SWR down to your goal, then keeps out any directions that you name,
and then seeks the most forward gain that's left. It searches from your dimensions. If that misses
the SWR goal, it searches once more from the middle of every range, unless that model is refused,
and hands over the better design.

On four cores, a search takes about 4 seconds for a Yagi of three elements, 30 for six, and 3
minutes for ten. Fixed dimensions add no time to speak of, and a range of few lengths takes about as
long as solving each once. Solving 3,000 segments at nine frequencies takes 70 seconds and 560 MB.

It exits with 1 if the model is refused, 2 for a wrong command or an unreadable file, 3 if output
was lost, 4 if `trim` printed its best design but that misses any goal, 102 if memory ran out, and
141 if it was printing to a pipe that closed.

## Describing an antenna

    band 160 to 163 MHz
    cable 75 ohms
    dimension span 950 from 800 to 1000
    point left at 0, -span/2, 0
    point right at 0, span/2, 0
    wire rod from left to right diameter 6
    feed rod

Lengths are in millimeters. Forward is +x, left is +y and up is +z. Lines may come in any order, and
`#` starts a comment.

| Line | Meaning |
|-|-|
| `band LOW to HIGH MHz [checks COUNT]` | Required. It's checked at 9 evenly spaced frequencies, or COUNT. |
| `cable IMPEDANCE ohms` | At least 0.001, and 50 if it's left out. |
| `goal swr RATIO` | 1.5 if it's left out. |
| `dimension NAME LENGTH [from LOW to HIGH]` | A length or a spacing. Trimming adjusts those with a range. |
| `point NAME at X, Y, Z` | Each is a sum of numbers and multiples of dimensions, as in `gap + 0.7 * arm - 5`. |
| `wire NAME from POINT to POINT diameter LENGTH [segments COUNT]` | Wires that name the same point are joined. For a T, end three wires at one point. |
| `feed WIRE [segment NUMBER]` | Exactly one. It's the wire's middle segment, or if the wire gives its `segments`, the one counted from its first point. |
| `aim BEARING degrees` | At most one. It's forward's bearing on the map, or 0 if it's left out. |
| `reject NAME from BEARING to BEARING degrees by GOAL dB [at FREQUENCY MHz]` | Any number. Each is an arc of directions to keep out, with a goal above 0. It's judged across your band, or at the unwanted station's own frequency, which is above 0. |

A model is refused if a segment is longer than a tenth of the shortest wavelength, in the band or at
an arc's own frequency, or shorter than twice its diameter, if wires touch anywhere but at a joint,
or if the middle of the feed segment is inside another wire.

The model is bare, lossless metal in free space, with a balanced feed. Describe a metal mast as
wires, keep the antenna clear of the ground, and use a balun.

**Use a boom that isn't metal, or stand the rods clear of it,** by more than two of its diameters,
axis to axis. The figures leave out a boom's effect, even if you describe it: one 450 MHz Yagi on a
25 mm boom is told 18.0 dB of rejection, and has about 12. With the boom's axis 25 mm below the
reflector's it has 17.1, and at 50 mm, 17.9.

Do describe a metal boom as wires, so that you can be cautioned. If a wire in the cutting list lies
at more than 60 degrees to a thicker one, and their axes come within two of the thicker's diameters,
joined or not, either command's report ends with a line such as this:

    Caution: wire driven is on or near the thicker wire boom. These figures leave out a boom's effect, so a goal that they meet may be missed.

It changes no figure and no exit code, and trimming doesn't steer away from it. Any thicker wire
counts, such as a mast under level radials, or the tube that a gamma match's lead leaves. **A boom
that's no thicker than the rods gets no caution,** though its effect is left out too.

The figures are for rods that end as **open, thin-walled tubes, cut square** to the listed length.
A solid rod, or a tube with a metal cap, acts a little longer. Ends count as rounded only in the
checks for touching and for room at the feed.

## Keeping signals out

Say that the example Yagi points at 150 degrees, with a paging transmitter behind it, somewhere
in your band. Add these lines to examples/yagi.txt:

    aim 150 degrees
    reject paging from 300 to 20 degrees by 18 dB

Both commands then print a line for each arc, after the patterns. This is from `solve`:

    REJECTION, AIMED AT 150 DEGREES
    paging: 15.2 dB at 330 degrees and 163.000 MHz, which misses the goal of 18.

`trim` meets that goal, with 7.93 dBi of forward gain where it would have found 8.72.

Bearings are whole numbers from 0 to 359, clockwise as seen from above, so 90 more than the aim is
to the right (-y). The aim turns nothing in the cutting list or the patterns. An arc is level, and
runs clockwise from its first bearing to its second, both included. Arcs may pass north or overlap,
but one that includes the aim is refused.

Rejection is the forward gain less the gain toward a bearing, with neither counted below -99 dBi. An
arc's is the least at any whole degree in it and any frequency checked, rounded down for print.

Among designs that meet the SWR goal, trimming takes the one whose worst arc misses its goal by
least, and then the one with the most gain. Rejection beyond a goal earns nothing, and a goal that's
out of reach gets all that can be had, whatever that costs in gain.

### A station on its own frequency

That arc says nothing about signals outside your band: the trimmed Yagi holds down a transmitter on
152.6 MHz by only 8.9 dB. So if you know the station's frequency, end the line with it:

    reject paging from 300 to 20 degrees by 18 dB at 152.6 MHz

`solve` then prints this, and `trim` meets the goal with 8.04 dBi of forward gain:

    paging: 12.3 dB at 330 degrees and 152.600 MHz, which misses the goal of 18.

Such an arc compares the two signals as they reach the cable. Its rejection is the report's least
forward gain after the loss, less the gain toward a bearing at that frequency, after the loss to
mismatch there. All else is as for any arc, and the two kinds may be mixed.

The frequency may be in your band or outside it. It adds no row to the mismatch table, and has no
say in a design's worst SWR, its least forward gain or any other arc. But the segments have to be
short enough for it, and the usual counts only reach about four times the top of the band. Above
that, give the wires more `segments`: the example Yagi needs 31 on each for 929 MHz.

Near that limit, your own dimensions may be accepted while longer ones in your ranges aren't. `trim`
passes over those, which can cost gain or the match. If it does, it ends with a line on standard
error that names the arc and advises more `segments`. That changes neither the report nor the exit
code.

## How far to trust the figures

- **Surroundings can fill in a deep null.** A mast, the cable, the ground or a building can reflect
  the unwanted signal in from a direction that the antenna hears well. The figures are for free
  space, so expect less rejection than you're told, above all where you're told a great deal.
- **A Yagi's worst SWR is usually within 3% of a second solver's.** That was measured on 80 designs
  that `trim` found, of three to six rods, 3 to 12 mm thick, from 88 to 460 MHz, with gaps of at
  least 0.08 wavelengths between rods. Half were within 0.6%, 78 within 3%, and all within 6%.
  Trimming leaves no margin for that, and nothing was compared with a real antenna, so finish with a
  meter.
- **Very sharp designs can be further off.** Of 40 more that were trimmed with wider ranges, three
  were 12%, 16% and 38% from the second solver. Two had rods 0.04 wavelengths apart, and agree once
  that solver takes finer steps. The third was checked at only 3 frequencies from 300 to 360 MHz,
  and its match at 360 was gone a quarter of a MHz away. So give a wide band plenty of checks.
- **Keep wires that run side by side three diameters apart,** axis to axis. Closer ones are
  accepted, but as a transmission line they get too high an impedance: by 20% at one and a half
  diameters.
- **The feed's gap is as long as its segment.** That matters for an antenna that's far from a match.
  A dipole of 0.06 wavelengths gets 1.4 ohms with its usual 3 segments, and 0.7 with 41.
- **The start can still matter, above all with arcs,** so try a few. The second search is only made
  for a missed SWR goal, and not for a missed arc or a poor gain. Aim the example Yagi at 150
  degrees, and add `reject p from 330 to 330 degrees by 20 dB at 520 MHz`. Its own start meets that
  goal, but one of 900, 850, 780, 450 and 450 ends at 17.3 dB.
- **Keep ranges near a design that works.** With the example Yagi's rods from 500 to 1300 mm, a goal
  of 1.15 and no arc, 30 starts ended anywhere from -10.2 to 7.5 dBi. Both searches may also miss a
  match that's in your ranges.
- **A poor design that meets the SWR goal gets no second search.** A reflector that starts 150 mm in
  front of its dipole may be left there, at -3.70 dBi, where 4.94 can be had behind.
- **The second search runs to its end,** even if the run then takes over twice as long. A Yagi with
  very wide ranges took 3.5 times as long.
- **Naming a length can lead `trim` to another design than writing its number does.** Even a fixed
  dimension changes the search's random steps.
- **No count of segments suits a tube that's thicker than a twentieth of the wavelength,** which is
  32.8 mm at 456 MHz. Its segments are always refused as too long or too short.
- **A deep null far above the band may be told about 2 dB too well.** One of 50.0 dB at 640 MHz was
  48.2 by a finer solver.
- **Slanted joints between wires of very unequal thickness are unchecked.** They're accepted, but no
  other solver has confirmed their figures.

## What's proved

These hold for any description and any dimensions, whether yours or the trimmer's. Three gaps apply
to them all:

- They don't rule out a crash, or that a good model is refused.
- They say which figures you're told, and not that those agree with physics.
- "The antenna" is the one that the cutting list is made from. Printing its lengths and positions
  there is only tested, as are the report's other tables, its plots and all rounding.

The rules:

- **The feed.** A description is accepted only if it has exactly one `feed` line. Just one segment
  is marked as the feed, and it's the one that the line names. The impedance comes from that
  segment's mean current, and you're told to break the wire at that segment's middle.
- **Room for the feed.** A design only gets figures if the middle of its feed segment is outside
  every other wire. One that's clear by more than 0.000001 mm isn't refused for this. Working out
  that middle and its distance from a wire is only tested.
- **Joints.** Each wire is an unbroken chain of segments between the two points that it names, so
  wires that name the same point stay joined.
- **Touching.** A model is accepted only if every pair of its wires passes the check for touching.
  The check's geometry is only tested.
- **Segments.** A wire that gives its count of segments has just that many. Its length divided by
  its count is at least twice its diameter, and at most a tenth of the wavelength, in the band and
  at every arc's own frequency. The checks of those limits refuse no length that's within them.
  Each segment is as thick as its wire, and spans an equal share of it, to 0.00001 mm in each
  coordinate.
- **The match.** The antenna is solved with your cable at each frequency checked, and those include
  both ends of the band. The `Worst SWR` line gives their highest SWR, and says that the goal is met
  just when it's met at all of them. The `Least forward gain` line gives their lowest forward gain,
  after the loss.
- **Arcs.** Each `reject` line gives an arc with that name, those bearings and any frequency that it
  ends with. No accepted arc includes the aim.
- **Rejection.** Each arc's line in the report gives the antenna's least rejection at any whole
  degree of the arc, and a bearing and a frequency that have it. It says that the goal is met just
  when that's enough. An arc with its own frequency is judged there, with your cable, against the
  report's least forward gain. Any other is judged at every frequency checked. Turning a bearing
  into a direction, and the formula for rejection, are only tested.
- **Booms.** A report ends with the caution just when one of its antenna's wires is on or near a
  thicker one. Judging a pair by its thickness, angle and distance is only tested, and so are the
  names in the line.
- **Trimming.** `solve` reports on your own dimensions, and `trim` on some within your ranges. If
  your design misses the SWR goal, the trimmed one's SWR is no worse. If yours meets it, so does the
  trimmed one. Then the most by which any arc misses its goal doesn't grow, and you only lose gain
  if it shrinks. But an arc that met its goal may come to miss it, to help one that missed by more.
  There are at most two searches, and just one if the first meets the SWR goal.
- **The command.** Once the file is read, a refused model gets no figures, and exit code 1. For any
  other, the code is 3 if printing fails. Otherwise the design's whole report is printed, and the
  code is 4 if a trimmed design misses the SWR goal or any arc's, or else 0.

## What's only tested

- The physics, including that the solver drives the marked feed and carries current through joints,
  and the formulas for SWR, loss and gain. Impedances are compared with textbook formulas for a
  short dipole, a small loop, a transmission line and a folded dipole, and gains with the NBS's
  measured Yagis. Those figures are from memory. So dipoles and Yagis of real sizes, trimmed or not,
  are also compared with a second solver, which uses Hallén's equation, and a dipole and a ground
  plane with the owner's figures. The charge at a rod's tip is compared with a charged tube's.
  Random tangles of wire have to radiate the power that they're fed.
- Splitting the description into lines and words, reading its lengths, frequencies, cable, aim and
  goals, and working out where each point is. The proofs start from those.
- Which bearing and frequency an arc is told among equals, which is compared with a plain walk along
  it, and which arcs `trim` names as missed. Rejection from behind is compared with the second
  solver's for two Yagis, and for one of them at three frequencies outside its band.
- That for given dimensions, an arc's own frequency changes neither the segments, the band's figures
  nor any other arc's.
- That good models are accepted, and that frequencies are evenly spaced inside the band.
- How far apart two wires are, and whether one folds onto another. Both are compared with points
  sampled along the wires.
- The step from a segment's coordinates to its own length being within the limits.
- Rounding numbers for print, the report's tables and plots, and its `Join` lines. An antenna that's
  described again from just its cutting list has to give the same impedance and gain, to one part in
  10,000, at wavelengths from 10 mm to 10 m.
- That trimming finds a good design. It's a search, which may miss the best one, and the rule above
  would hold even if it changed nothing. It passes over dimensions that give a refused model.
- That a missed SWR goal brings the search from the middle, and how long trimming takes.
- That `trim` advises more `segments` just when it passed over some for an arc's own frequency.

## What's checked as it runs

The solver isn't run above the highest frequency that the segments were checked for, and no reading
has an SWR that isn't finite, or a forward gain that isn't a number. Either would stop the program
with 101.
