// Lays a description out for one set of dimensions, and divides its wires into segments. Only this
// module can make an Antenna, so the solver never sees a model that breaks the limits below.
part proofs/antenna

import ./clearance { Tube }
import ./description {
  Band, Count, Description, Feed, Megahertz, Position, TopArc, Wire, max_count,
}
import ./formula { max_number }

// The speed of light, in meters times MHz.
const light_speed = 299.792458

// A wire that doesn't give its own count is divided this finely, if it's thin enough.
const usual_segments_per_wavelength = 40.0
const usual_min_segments = 3

// Where segments meet: at a described point, or this many segments along a wire.
pub type Node = point(Size) | along(wire: Size, segments: Size)

pub data End { node: Node, position: Position }

pub data Segment { start: End, end: End, radius: F64, is_feed: Bool }

// A wire as it's cut. Its segments are equally long, and run from its `from` point to its `to`.
pub data Rod { length: F64, diameter: F64, segments: List<Segment> }

pub type Antenna {
  pub readonly band: Band,
  pub readonly top_megahertz: Megahertz,  // The highest that it may be solved at.
  pub readonly rods: List<Rod>,           // One for each wire, in the description's order.
}
  claim every rod in @rods {
    rod.keeps_limits(@band) and rod.is_fine_enough(@top_megahertz)
  }
  claim every rod in @rods { rod.is_evenly_divided() and rod.is_within_reach() }
  claim @rods.sum(rod => rod.feeds()) == 1

// Whether a segment is at most a tenth of the band's shortest wavelength, and at least two
// diameters.
spec fn is_allowed(length: F64, diameter: F64, band: Band) -> Bool {
  2.0 * diameter <= length <= 299.792458 / band.high * 1000.0 / 10.0
}

spec fn Rod.keeps_limits(self, band: Band) -> Bool {
  1 <= @segments.size <= max_count and is_allowed(@length / F64(@segments.size), @diameter, band)
}

// Whether the segments are at most a tenth of the wavelength at this frequency.
spec fn Rod.is_fine_enough(self, megahertz: F64) -> Bool {
  1 <= @segments.size <= max_count
    and @length / F64(@segments.size) <= 299.792458 / megahertz * 1000.0 / 10.0
}

// Whether the segments are what the limits take them for: as thick as the rod, and each ending an
// equal share of the way along it.
spec fn Rod.is_evenly_divided(self) -> Bool {
  count = @segments.size
  if count < 1 or count > max_count { return false }
  first = @segments[0].start.position
  last = @segments[count - 1].end.position
  identical(@length, (last - first).length())
    and every segment in @segments { identical(segment.radius, @diameter / 2.0) }
    and every at in 1..count {
      identical(@segments[at].start.position, first.mix(last, F64(at) / F64(count)))
        and identical(@segments[at - 1].end.position, @segments[at].start.position)
    }
}

spec fn is_within(offset: Position, limit: F64) -> Bool {
  offset.x.abs() <= limit and offset.y.abs() <= limit and offset.z.abs() <= limit
}

spec fn Rod.is_within_reach(self) -> Bool {
  @segments.size > 0
    and is_within(@segments[0].start.position, 1e9)
    and is_within(@segments[@segments.size - 1].end.position, 1e9)
}

spec fn End.is_at(self, point: Size, position: Position) -> Bool {
  @node == :point(point) and identical(@position, position)
}

// Whether the rod is an unbroken chain between its wire's points, with no other joint on the way.
spec fn Rod.links(self, index: Size, wire: Wire, positions: [Position]) -> Bool {
  @segments.size > 0
    and wire.from < positions.size
    and wire.to < positions.size
    and @segments[0].start.is_at(wire.from, positions[wire.from])
    and @segments[@segments.size - 1].end.is_at(wire.to, positions[wire.to])
    and identical(@length, (positions[wire.to] - positions[wire.from]).length())
    and identical(@diameter, wire.diameter)
    and every at in 1..@segments.size {
      identical(@segments[at].start, @segments[at - 1].end)
        and @segments[at].start.node == :along(index, at)
    }
}

// A feed's number only names a place on the wire if the wire keeps the count that it was given.
spec fn Rod.has_count_of(self, wire: Wire) -> Bool {
  wire.segments is none or wire.segments == @segments.size
}

spec fn Rod.feeds(self) -> Int { @segments.count(segment => segment.is_feed) }

// The segment that the feed names, counting from 1, if it's on this rod.
pub spec fn Rod.named_segment(self, feed: Feed) -> Int {
  feed.segment else (@segments.size + 1) / 2
}

// Whether the rod has the one segment that the feed names, or no feed if that's on another wire.
spec fn Rod.is_fed_as(self, index: Size, feed: Feed) -> Bool {
  count = @segments.size
  number = @named_segment(feed)
  (index != feed.wire or (number <= count and (feed.segment is not none or count % 2 == 1)))
    and every at, segment in @segments {
      segment.is_feed == (index == feed.wire and at + 1 == number)
    }
}

pub type Fault =
  | too_long(length: F64, limit: F64)
  | too_long_for_arc(length: F64, limit: F64, arc: TopArc)
  | too_short(length: F64, limit: F64)
  | too_many_segments
  | too_far
  | no_middle_segment(count: Count)
  | no_such_segment(count: Count)
  | no_path_for_current
  | touches(other: Text)
  | feed_inside(other: Text)

pub data Refusal { wire: Text, fault: Fault }

Refusal is Shown {
  fn text(self) -> Text {
    reason = match @fault {
      :too_long(length, limit) => "its segments of {length.to_fixed(3)} mm are too long: a tenth of the shortest wavelength is {limit.to_fixed(3)} mm"
      :too_long_for_arc(length, limit, arc) => "its segments of {length.to_fixed(3)} mm are too long for the arc at {arc.megahertz} MHz: a tenth of that wavelength is {limit.to_fixed(3)} mm"
      :too_short(length, limit) => "its segments of {length.to_fixed(3)} mm are too short: twice its diameter is {limit.to_fixed(3)} mm"
      :too_many_segments => "it takes the model past {max_count} segments"
      :too_far => "it has a coordinate of more than a billion mm"
      :no_middle_segment(count) =>
        "none of its {count} segments is in the middle, so say which is the feed"
      :no_such_segment(count) => "the feed is past its last segment, which is number {count}"
      :no_path_for_current =>
        "it's joined to nothing, so it needs at least 2 segments to carry current"
      :touches(other) =>
        "it touches {other}, and wires may only meet at an end point that both name"
      :feed_inside(other) =>
        "the middle of its feed segment is inside {other}, where it can't be broken"
    }

    "wire {@wire}: {reason}"
  }
}

pub fn wavelength(megahertz: F64) -> F64 { light_speed / megahertz * 1000.0 }

fn length_fault(length: F64, diameter: F64, band: Band) -> Fault? {
  claim (result is none) == is_allowed(length, diameter, band)

  longest = wavelength(band.high) / 10.0
  shortest = 2.0 * diameter
  if not (length <= longest) { return :too_long(length, longest) }
  if not (length >= shortest) { return :too_short(length, shortest) }
  none
}

// Returns none if the wire is too many wavelengths long.
fn usual_count(length: F64, diameter: F64, band: Band, needs_middle: Bool) -> Count? {
  wanted = try (length / wavelength(band.high) * usual_segments_per_wavelength).ceil()
    .to_int(0, max_count - 1)
  var count = max(wanted, usual_min_segments)
  if needs_middle and count % 2 == 0 { count += 1 }
  step = if needs_middle { 2 } else { 1 }
  while count > step
      and length_fault(length / F64(count), diameter, band) is some(:too_short(_, _)) {
    count -= step
  }

  count
}

// Returns the index of the fed segment, among a wire's `count`.
fn feed_index(feed: Feed, wire: Wire, count: Count) -> Size {
  if feed.segment is some(number) {
    if number > count {
      fail Refusal { wire: wire.name, fault: :no_such_segment(count) }
    }

    return number - 1
  }

  if count % 2 == 0 {
    fail Refusal { wire: wire.name, fault: :no_middle_segment(count) }
  }

  count / 2
}

fn is_joined(described: Description, index: Size) -> Bool {
  wire = described.wires[index]
  ends = [wire.from, wire.to]
  described.wires.count(other => ends.has(other.from) or ends.has(other.to)) > 1
}

// Returns the boundary that comes after `done` of a wire's `count` segments.
fn boundary(from: End, to: End, wire: Size, done: Size, count: Count) -> End {
  if done == 0 { return from }
  if done == count { return to }
  End { node: :along(wire, done), position: from.position.mix(to.position, F64(done) / F64(count)) }
}

fn cut_rod(described: Description, index: Size, positions: [Position]) -> Rod {
  claim if succeeds { result.keeps_limits(described.band) }
  claim if succeeds { result.is_evenly_divided() and result.is_within_reach() }
  claim if succeeds { result.links(index, described.wires[index], positions) }
  claim if succeeds { result.has_count_of(described.wires[index]) }
  claim if succeeds { result.is_fed_as(index, described.feed) }
  claim if succeeds {
    result.feeds() == if index == described.feed.wire { 1 } else { 0 }
  }

  wire = described.wires[index]
  from = End { node: :point(wire.from), position: positions[wire.from] }
  to = End { node: :point(wire.to), position: positions[wire.to] }
  if not [from, to].all(end => end.position.max_abs_component() <= max_number) {
    fail Refusal { wire: wire.name, fault: :too_far }
  }

  prove from.position.max_abs_component() <= 1e9 and to.position.max_abs_component() <= 1e9
  prove is_within(from.position, 1e9) and is_within(to.position, 1e9)
  length = (to.position - from.position).length()
  is_fed = described.feed.wire == index
  count = wire.segments
    else usual_count(length, wire.diameter, described.band, is_fed)
    else fail Refusal { wire: wire.name, fault: :too_many_segments }
  if length_fault(length / F64(count), wire.diameter, described.band) is some(fault) {
    fail Refusal { wire: wire.name, fault }
  }

  if count == 1 and not is_joined(described, index) {
    fail Refusal { wire: wire.name, fault: :no_path_for_current }
  }

  fed: Size? = if is_fed { feed_index(described.feed, wire, count) } else { none }
  segments = List.filled_by(count, at => Segment {
    start: boundary(from, to, index, at, count),
    end: boundary(from, to, index, at + 1, count),
    radius: wire.diameter / 2.0,
    is_feed: fed == at,
  })

  proof one_mark_counts_once(segments, fed else -1)
  Rod { length, diameter: wire.diameter, segments }
}

// The space that a wire takes up, as its segments show it.
spec fn Rod.tube(self, wire: Wire) -> Tube {
  first = @segments[0]
  Tube {
    ends: [first.start.position, @segments[@segments.size - 1].end.position],
    joints: [wire.from, wire.to],
    radius: first.radius,
    segment_length: @length / F64(@segments.size),
  }
}

spec fn are_apart(wires: [Wire], rods: [Rod]) -> Bool {
  every at, rod in rods {
    every earlier in 0..at {
      rod.tube(wires[at]).is_apart_from(rods[earlier].tube(wires[earlier]))
    }
  }
}

fn check_clearance(wires: [Wire], rods: [Rod], positions: [Position]) {
  proved require rods.size == wires.size
  proved require every at, rod in rods {
    rod.links(at, wires[at], positions) and rod.is_evenly_divided()
  }

  claim succeeds == are_apart(wires, rods)

  tubes = List.filled_by(wires.size, at => Tube {
    ends: [positions[wires[at].from], positions[wires[at].to]],
    joints: [wires[at].from, wires[at].to],
    radius: rods[at].diameter / 2.0,
    segment_length: rods[at].length / F64(rods[at].segments.size),
  })

  for at, tube in tubes {
    if tubes[..at].find_where(earlier => tube.touches(earlier)) is some(other) {
      fail Refusal { wire: wires[at].name, fault: :touches(wires[other].name) }
    }
  }
}

// An arc's frequency may be above the band. It has no say in how the wires are divided, or it would
// change the band's figures, so the segments that the band was given have to do there too.
fn check_fine_enough(wires: [Wire], rods: [Rod], arc: TopArc) {
  proved require rods.size == wires.size
  proved require every rod in rods { 1 <= rod.segments.size <= max_count }
  claim succeeds == every rod in rods { rod.is_fine_enough(arc.megahertz) }

  longest = wavelength(arc.megahertz) / 10.0
  for at, rod in rods {
    length = rod.length / F64(rod.segments.size)
    if not (length <= longest) {
      fail Refusal { wire: wires[at].name, fault: :too_long_for_arc(length, longest, arc) }
    }
  }
}

pub spec fn Antenna.is_fed_as(self, feed: Feed) -> Bool {
  feed.wire < @rods.size and every index, rod in @rods { rod.is_fed_as(index, feed) }
}

pub spec fn Antenna.follows(self, described: Description, values: [F64]) -> Bool {
  identical(@band, described.band)
    and identical(@top_megahertz, described.top_megahertz())
    and @rods.size == described.wires.size
    and @is_fed_as(described.feed)
    and every index, rod in @rods {
      rod.links(index, described.wires[index], described.positions(values))
        and rod.has_count_of(described.wires[index])
    }
    and are_apart(described.wires, @rods)
}

// `values` has a length for each of the description's dimensions.
pub fn lay_out(described: Description, values: [F64]) -> Antenna {
  claim if succeeds { result.follows(described, values) }

  positions = described.positions(values)
  var rods = List<Rod>(), total = 0
  for index, wire in described.wires {
    invariant rods.sum(rod => rod.feeds()) == if index > described.feed.wire { 1 } else { 0 }

    rod = cut_rod(described, index, positions)
    total += rod.segments.size
    if total > max_count { fail Refusal { wire: wire.name, fault: :too_many_segments } }
    rods.push(rod)
  }

  check_clearance(described.wires, rods, positions)
  if described.top_arc() is some(arc) { check_fine_enough(described.wires, rods, arc) }
  Antenna { band: described.band, top_megahertz: described.top_megahertz(), rods }
}

// Whether a point is more than `margin` outside the rod, whose ends count as rounded.
spec fn Rod.is_clear_of(self, point: Position, margin: F64) -> Bool {
  ends = [@segments[0].start.position, @segments[@segments.size - 1].end.position]
  clearance.distance_to_axis(point, ends) > @diameter / 2.0 + margin
}

// Whether the middle of the feed, where its wire is to be broken, is outside every other wire.
pub spec fn Antenna.has_clear_feed(self, margin: F64) -> Bool {
  every index, rod in @rods {
    every segment in rod.segments {
      every other_index, other in @rods {
        if segment.is_feed and other_index != index { other.is_clear_of(segment.at(0.5), margin) }
      }
    }
  }
}

pub fn Rod.ends(self) -> [Position; 2] {
  [@segments[0].start.position, @segments[@segments.size - 1].end.position]
}

// Rounding may leave a point that's exactly on a rod's surface this far outside it.
const surface_rounding = 1e-6

fn Rod.encloses(self, point: Position) -> Bool {
  claim if result { not @is_clear_of(point, 1e-6) } else { @is_clear_of(point, 0.0) }

  not (clearance.distance_to_axis(point, @ends()) > @diameter / 2.0 + surface_rounding)
}

pub fn Antenna.check_feed(self, wires: [Wire]) {
  require wires.size == @rods.size
  claim if succeeds { @has_clear_feed(0.0) } else { not @has_clear_feed(1e-6) }

  for index, rod in @rods {
    for segment in rod.segments {
      if not segment.is_feed { continue }
      for other_index, other in @rods {
        if other_index != index and other.encloses(segment.at(0.5)) {
          fail Refusal { wire: wires[index].name, fault: :feed_inside(wires[other_index].name) }
        }
      }
    }
  }
}

pub fn Antenna.segments(self) -> List<Segment> {
  claim identical(result, @rods.flat_map(rod => rod.segments))
  claim result.count(segment => segment.is_feed) == 1

  proof feeds_add_up(@rods)
  @rods.flat_map(rod => rod.segments)
}

pub fn Segment.axis(self) -> Position { @end.position - @start.position }

// Returns the point that's this fraction of the way from the segment's start to its end.
pub fn Segment.at(self, fraction: F64) -> Position { @start.position + @axis() * fraction }

// However far out a rod lies, rounding leaves each of its segments within a hundredth of a micron
// of an equal share, in each coordinate.
pub proof fn rounding_keeps_segments_equal(built: Antenna, index: Size, at: Size) {
  require index < built.rods.size, at < built.rods[index].segments.size

  spec segments = built.rods[index].segments
  spec first = segments[0].start.position
  spec last = segments[segments.size - 1].end.position
  claim is_within(segments[at].axis() - (last - first) / F64(segments.size), 1e-5)

  share_is_near(first, last, segments[at], at, segments.size)
}
