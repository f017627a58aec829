# Notes

## Open questions
- **What is a good match, and how does it trade against gain?** The spec doesn't say. The match
  comes first: the trimmer brings the worst SWR down to a goal (1.5, unless the description gives
  another), and among the designs that meet it, takes the one with the most forward gain.
- **How long is too long, and how short is too short?** The spec gives no numbers. A segment may be
  at most a tenth of the wavelength at the top of the band, and must be at least twice its diameter.
- **Is there a ground?** The spec mentions none, so the antenna is in free space, with no mast or
  boom unless they're described as wires, and its metal has no resistance.

## Rules that must always hold
1. My cable feeds exactly one segment, and it's the one that I named.
2. Wires that I joined stay joined, whatever is trimmed, and wires that I kept apart never touch.
3. I never get figures for a model whose segments are too long for the wavelength or too short for
   their thickness, whether I described it or the trimmer did.
4. The match that I'm told is the one at the worst frequency checked, and both ends of my band are
   checked.
5. Trimming never hands me a worse antenna than mine, or a dimension outside the range that I gave.
6. The figures are those of the antenna in the cutting list, and they agree with physics.
