// Lays a description out for one set of dimensions, and divides its wires into segments. Only this
// module can make an Antenna, so the solver never sees a model that breaks the claims on that type.
part antenna/dividing, antenna/touching, antenna/feed_room
part specs/antenna, proofs/antenna

import ./clearance { Tube }
import ./description {
  Band, Count, Description, Feed, Megahertz, Position, TopArc, Wire, max_count,
}
import ./formula { max_number }
import ./refusal { Fault, Refusal }

// The speed of light, in meters times MHz.
const light_speed = 299.792458

pub fn wavelength(megahertz: F64) -> F64 { light_speed / megahertz * 1000.0 }

// Where segments meet: at a described point, or this many segments along a wire.
pub type Node = point(Size) | along(wire: Size, segments: Size)

pub data End { node: Node, position: Position }

pub data Segment { start: End, end: End, radius: F64, is_feed: Bool }

// A wire as it's cut. Its segments are equally long, and run from its `from` point to its `to`.
pub data Rod { length: F64, diameter: F64, segments: List<Segment> }

pub type Antenna {
  pub readonly band: Band,
  pub readonly top_megahertz: Megahertz,  // The highest that it may be solved at.
  pub readonly rods: List<Rod>,           // One for each wire, in the description's order.
}
  claim every rod in @rods {
    rod.keeps_limits(@band) and rod.is_fine_enough(@top_megahertz)
  }
  claim every rod in @rods { rod.is_evenly_divided() and rod.is_within_reach() }
  claim @rods.sum(rod => rod.feeds()) == 1

// `values` has a length for each of the description's dimensions.
pub fn lay_out(described: Description, values: [F64]) -> Antenna {
  claim if succeeds { result.follows(described, values) }

  positions = described.positions(values)
  var rods = List<Rod>(), total = 0
  for index, wire in described.wires {
    invariant rods.sum(rod => rod.feeds()) == if index > described.feed.wire { 1 } else { 0 }

    rod = cut_rod(described, index, positions)
    total += rod.segments.size
    if total > max_count { fail Refusal { wire: wire.name, fault: :too_many_segments } }
    rods.push(rod)
  }

  check_clearance(described.wires, rods, positions)
  if described.top_arc() is some(arc) { check_fine_enough(described.wires, rods, arc) }
  Antenna { band: described.band, top_megahertz: described.top_megahertz(), rods }
}

pub fn Rod.ends(self) -> [Position; 2] {
  [@segments[0].start.position, @segments[@segments.size - 1].end.position]
}

pub fn Antenna.segments(self) -> List<Segment> {
  claim identical(result, @rods.flat_map(rod => rod.segments))
  claim result.count(segment => segment.is_feed) == 1

  proof feeds_add_up(@rods)
  @rods.flat_map(rod => rod.segments)
}

pub fn Segment.axis(self) -> Position { @end.position - @start.position }

// Returns the point that's this fraction of the way from the segment's start to its end.
pub fn Segment.at(self, fraction: F64) -> Position { @start.position + @axis() * fraction }

// However far out a rod lies, rounding leaves each of its segments within a hundredth of a micron
// of an equal share, in each coordinate.
pub proof fn rounding_keeps_segments_equal(built: Antenna, index: Size, at: Size) {
  require index < built.rods.size, at < built.rods[index].segments.size

  spec segments = built.rods[index].segments
  spec first = segments[0].start.position
  spec last = segments[segments.size - 1].end.position
  claim is_within(segments[at].axis() - (last - first) / F64(segments.size), 1e-5)

  share_is_near(first, last, segments[at], at, segments.size)
}
