// Finds rods that are on or near a boom. The solver takes each wire for a line, so it can't see
// that thicker metal across a rod makes it act shorter, and the report has to say so.
import ./antenna { Rod }
import ./clearance

// This is the cosine of 60 degrees.
const crosswise_cosine = 0.5

// How near the two axes have to come, in the boom's diameters.
const reach_in_diameters = 2.0

// Any thicker wire counts as a boom, whether it's joined to the rod or not.
pub fn is_near(rod: Rod, boom: Rod) -> Bool {
  if rod.diameter >= boom.diameter { return false }
  (a, b) = (rod.ends(), boom.ends())
  cosine = (a[1] - a[0]).dot(b[1] - b[0]) / (rod.length * boom.length)
  cosine.abs() < crosswise_cosine
    and clearance.distance_between(a, b) <= reach_in_diameters * boom.diameter
}

// Returns the indexes of the first rod that's near a boom, and of the first boom that it's near.
pub fn first_pair(rods: [Rod]) -> (Size, Size)? {
  claim if result is none {
    every rod in rods {
      every other in rods { not is_near(rod, other) }
    }
  }

  claim if result is some((rod, boom)) {
    rod < rods.size
      and boom < rods.size
      and is_near(rods[rod], rods[boom])
      and every other in rods[..boom] { not is_near(rods[rod], other) }
      and every earlier in rods[..rod] {
        every other in rods { not is_near(earlier, other) }
      }
  }

  for at, rod in rods {
    if rods.find_where(other => is_near(rod, other)) is some(boom) { return (at, boom) }
  }

  none
}
