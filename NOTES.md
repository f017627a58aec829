# Notes

## Rules that must always hold
1. My cable feeds exactly one segment, and it's the one that I named.
2. Wires that I joined stay joined, whatever is trimmed, and wires that I kept apart never touch.
3. I never get figures for a model whose segments are too long for the wavelength or too short for
   their thickness, whether I described it or the trimmer did.
4. The match that I'm told is the one at the worst frequency checked, and both ends of my band are
   checked.
5. Trimming never hands me a design that ranks below my own in the order below, or a dimension
   outside the range that I gave.
6. The figures are those of the antenna in the cutting list, and they agree with physics.
7. The place where I'm told to break the fed wire is never inside another wire, whether I described
   the design or the trimmer found it.
8. I'm told that an arc meets its goal only if the antenna in the cutting list meets it at every
   whole degree of the arc: at its own frequency if it has one, or else at every frequency checked.
9. I never get figures for a rod on or near a thicker boom without the caution, whether I described
   the design or the trimmer found it. A boom's effect is left out of the figures and verdicts in
   rules 6 and 8.

## Other rules

### Descriptions
- In a formula, a sign comes before a whole term, and a divisor ends it. So `2 * -arm`, `5 + -3` and
  `arm / 2 * 3` are refused.
- A bearing is written without a decimal point, as a count is. An arc may share its name with a
  wire, a point or a dimension.
- A diameter under 0.001 mm is refused, and so is a number or a coordinate over a billion. A band
  has at most 100,000 checks, and a model at most 100,000 segments. Memory runs out sooner: each
  frequency that's being solved takes 16 bytes times the square of the count of segments.

### Wires and the feed
- A wire with no `segments` gets 40 for each wavelength at the top of the band and at least 3, or
  fewer if it's too thick for that. The fed wire gets an odd count. These counts follow the wire's
  length as it's trimmed. A segment that's exactly at a limit may be refused, as rounding falls.
- A middle feed on an even count of segments is refused, and so is a lone segment joined to nothing.
- Wires touch if their axes come within the sum of their radii, and trimming may move them as near
  as that allows. Ends count as rounded, so two 12 mm tubes with a 10 mm feed wire between them are
  refused. Joined wires that leave their joint at an acute angle have to be that far apart by the
  end of each one's first segment.
- A feed is inside another wire if its segment's middle is no farther from that wire's axis than its
  radius, with rounded ends. One within 0.000001 mm of the surface counts as on it. The refusal
  names the first such wire, and is only given if the model has no other fault.
- A wire is on or near a thicker one if their lines lie at more than 60 degrees, and their axes come
  within two of the thicker's diameters, joined or not. So wires joined at 135 degrees lie at 45.
  Exactly at a limit, either answer may be given. The caution names the first such wire in the
  description's order, and then the first such thicker one. It changes no figure and no exit code,
  and trimming doesn't steer away from it.

### Figures
- Forward gain is judged at the frequency where it's least, after the loss to mismatch. Gains are
  for the polarization that suits the antenna best, and one below -99 dBi is printed as `null`.
- Patterns and currents are for the middle of the band. A listed current is the mean along its
  segment, and the impedance is one volt over the feed's.
- An antenna whose feed resistance in the band is under a millionth of an ohm is refused, as
  rounding would spoil its figures.
- For Yagis of three to six rods, 3 to 12 mm thick, from 88 to 460 MHz, the worst SWR is within 10%
  of the second solver's, trimmed or not. Where that solver is itself off, as its usual 24 steps can
  be for packed rods or a very sharp resonance, the figures follow the physics.
- A printed SWR is rounded up, to two places, a rejection down to a tenth, and a frequency to the
  nearest kHz. The cutting list gives lengths to 0.001 mm and positions to 0.000001 mm, without the
  zeros that would end them after the first place.

### Arcs
- A bearing of 90 more than the aim is to the right (-y). The aim turns nothing in the cutting list
  or the patterns.
- Rejection is taken to the nearest millionth of a dB, and neither gain counts as below -99 dBi. A
  finer goal is printed as given, and counts as the next millionth up. Among equal rejections, an
  arc is told the lowest frequency, and then the first bearing along it.
- For an arc with no frequency of its own, both gains are at one frequency, and before the loss.
- For an arc with its own frequency, even one in the band, both gains are after the loss: the band's
  least forward gain, unrounded, and the gain toward the bearing at that frequency. For given
  dimensions, that frequency changes nothing else. It adds no row to the mismatch table, and wires
  that are too coarse for it aren't divided more finely. The feed's resistance there may be any
  size, and the model is only refused if the arithmetic fails, as it does below about 1e-148 MHz.

### Trimming
- Designs rank by match, then rejection, then gain. One that misses the SWR goal is judged by its
  SWR alone, and loses to any that meets it. Of those that meet it, the least shortfall wins, which
  is the most dB by which any arc misses its goal, or 0. With equal shortfalls, even above 0, the
  most forward gain wins. The best design of both searches is handed over.
- Trimmed dimensions are whole tenths of a millimeter, or an end of their range, or as they were
  described. The middle of a range is cut so too, before its model is checked. A dimension that
  moves no wire stays as it was described. The same description always gives the same result.
- Fixed dimensions add no time to speak of, and a range of few lengths takes about as long as
  solving each once.
- `trim` refuses a description whose own model is refused, and otherwise one in which no dimension
  with a range moves a wire. It passes over any other dimensions that give a refused model.
- If `trim` misses the SWR goal, its message names no arc. Otherwise it names just those that are
  missed, in the description's order.
- The advice for more `segments` names the first arc at the highest frequency, comes after any other
  message, and changes neither the report nor the exit code. Dimensions whose wires touch, or whose
  segments don't suit the band, don't bring it.
