// The terms that the claims about an Antenna are written in. Nothing here runs. They spell out a
// segment's limits and a rod's ends for themselves, so that a slip in the code can't change both.
part of antenna

// Whether the antenna is the described one at these dimensions.
pub spec fn Antenna.follows(self, described: Description, values: [F64]) -> Bool {
  identical(@band, described.band)
    and identical(@top_megahertz, described.top_megahertz())
    and @rods.size == described.wires.size
    and @is_fed_as(described.feed)
    and every index, rod in @rods {
      rod.links(index, described.wires[index], described.positions(values))
        and rod.has_count_of(described.wires[index])
    }
    and are_apart(described.wires, @rods)
}

// Whether a segment is at most a tenth of the band's shortest wavelength, and at least two
// diameters.
spec fn is_allowed(length: F64, diameter: F64, band: Band) -> Bool {
  2.0 * diameter <= length <= 299.792458 / band.high * 1000.0 / 10.0
}

spec fn Rod.keeps_limits(self, band: Band) -> Bool {
  1 <= @segments.size <= max_count and is_allowed(@length / F64(@segments.size), @diameter, band)
}

// Whether the segments are at most a tenth of the wavelength at this frequency.
spec fn Rod.is_fine_enough(self, megahertz: F64) -> Bool {
  1 <= @segments.size <= max_count
    and @length / F64(@segments.size) <= 299.792458 / megahertz * 1000.0 / 10.0
}

// Whether the segments are what the limits take them for: as thick as the rod, and each ending an
// equal share of the way along it.
spec fn Rod.is_evenly_divided(self) -> Bool {
  count = @segments.size
  if count < 1 or count > max_count { return false }
  first = @segments[0].start.position
  last = @segments[count - 1].end.position
  identical(@length, (last - first).length())
    and every segment in @segments { identical(segment.radius, @diameter / 2.0) }
    and every at in 1..count {
      identical(@segments[at].start.position, first.mix(last, F64(at) / F64(count)))
        and identical(@segments[at - 1].end.position, @segments[at].start.position)
    }
}

spec fn is_within(offset: Position, limit: F64) -> Bool {
  offset.x.abs() <= limit and offset.y.abs() <= limit and offset.z.abs() <= limit
}

spec fn Rod.is_within_reach(self) -> Bool {
  @segments.size > 0
    and is_within(@segments[0].start.position, 1e9)
    and is_within(@segments[@segments.size - 1].end.position, 1e9)
}

spec fn End.is_at(self, point: Size, position: Position) -> Bool {
  @node == :point(point) and identical(@position, position)
}

// Whether the rod is an unbroken chain between its wire's points, with no other joint on the way.
spec fn Rod.links(self, index: Size, wire: Wire, positions: [Position]) -> Bool {
  @segments.size > 0
    and wire.from < positions.size
    and wire.to < positions.size
    and @segments[0].start.is_at(wire.from, positions[wire.from])
    and @segments[@segments.size - 1].end.is_at(wire.to, positions[wire.to])
    and identical(@length, (positions[wire.to] - positions[wire.from]).length())
    and identical(@diameter, wire.diameter)
    and every at in 1..@segments.size {
      identical(@segments[at].start, @segments[at - 1].end)
        and @segments[at].start.node == :along(index, at)
    }
}

// A feed's number only names a place on the wire if the wire keeps the count that it was given.
spec fn Rod.has_count_of(self, wire: Wire) -> Bool {
  wire.segments is none or wire.segments == @segments.size
}

spec fn Rod.feeds(self) -> Int { @segments.count(segment => segment.is_feed) }

// The segment that the feed names, counting from 1, if it's on this rod.
pub spec fn Rod.named_segment(self, feed: Feed) -> Int {
  feed.segment else (@segments.size + 1) / 2
}

// Whether the rod has the one segment that the feed names, or no feed if that's on another wire.
spec fn Rod.is_fed_as(self, index: Size, feed: Feed) -> Bool {
  count = @segments.size
  number = @named_segment(feed)
  (index != feed.wire or (number <= count and (feed.segment is not none or count % 2 == 1)))
    and every at, segment in @segments {
      segment.is_feed == (index == feed.wire and at + 1 == number)
    }
}

pub spec fn Antenna.is_fed_as(self, feed: Feed) -> Bool {
  feed.wire < @rods.size and every index, rod in @rods { rod.is_fed_as(index, feed) }
}

// The space that a wire takes up, as its segments show it.
spec fn Rod.tube(self, wire: Wire) -> Tube {
  first = @segments[0]
  Tube {
    ends: [first.start.position, @segments[@segments.size - 1].end.position],
    joints: [wire.from, wire.to],
    radius: first.radius,
    segment_length: @length / F64(@segments.size),
  }
}

spec fn are_apart(wires: [Wire], rods: [Rod]) -> Bool {
  every at, rod in rods {
    every earlier in 0..at {
      rod.tube(wires[at]).is_apart_from(rods[earlier].tube(wires[earlier]))
    }
  }
}

// Whether a point is more than `margin` outside the rod, whose ends count as rounded.
spec fn Rod.is_clear_of(self, point: Position, margin: F64) -> Bool {
  ends = [@segments[0].start.position, @segments[@segments.size - 1].end.position]
  clearance.distance_to_axis(point, ends) > @diameter / 2.0 + margin
}

// Whether the middle of the feed, where its wire is to be broken, is outside every other wire.
pub spec fn Antenna.has_clear_feed(self, margin: F64) -> Bool {
  every index, rod in @rods {
    every segment in rod.segments {
      every other_index, other in @rods {
        if segment.is_feed and other_index != index { other.is_clear_of(segment.at(0.5), margin) }
      }
    }
  }
}
