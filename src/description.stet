// The antenna as the engineer describes it. Lengths are in millimeters, and frequencies in MHz.
import vectors
import ./formula { Formula }

pub type Position = vectors.Vec3<F64>

// A count of segments or frequencies. A model with more segments would need a 160 GB matrix.
pub const max_count = 100_000

pub type Count = Int where 1 <= it <= max_count

// A named length or spacing, which trimming may move between `low` and `high`.
pub data Dimension { name: Text, value: F64, low: F64, high: F64 } where low <= value <= high

pub data Point { name: Text, x: Formula, y: Formula, z: Formula }

// `from` and `to` are indexes of points. Wires are joined where they name the same point.
pub data Wire { name: Text, from: Size, to: Size, diameter: F64, segments: Count? }

// `segment` counts from 1 at the wire's `from` end. If it's none, the middle segment is the feed.
pub data Feed { wire: Size, segment: Count? }

pub data Band { low: F64, high: F64, checks: Count }
  where 0.0 < low <= high and (low == high or checks >= 2)

// Whole degrees on the map, clockwise as seen from above.
pub type Bearing = Int where 0 <= it <= 359

// Rejection is taken to a millionth of a dB, so that rounding errors don't break ties.
pub type Decibels = Decimal(6)

pub type Megahertz = F64 where it > 0.0

// Level directions to keep out, clockwise from `from` to `to`, with both included. `goal` is as it
// was given, and `needed` is the least rejection that meets it.
pub data Arc {
  name: Text,
  from: Bearing,
  to: Bearing,
  goal: F64,
  needed: Decibels,
  megahertz: Megahertz? = none,  // The unwanted station's own. With none, it's judged in the band.
}

// An arc whose own frequency is the highest that the antenna is solved at, and is above the band.
pub data TopArc { name: Text, megahertz: Megahertz }

pub data Description {
  band: Band,
  cable_ohms: F64,
  swr_goal: F64,
  dimensions: List<Dimension>,
  points: List<Point>,
  wires: List<Wire>,
  feed: Feed,
  aim: Bearing,  // The bearing of forward.
  arcs: List<Arc>,
} where feed.wire < wires.size

pub fn Description.values(self) -> List<F64> {
  // Other claims call this for the engineer's own design.
  claim result.size == @dimensions.size
  claim every at, dimension in @dimensions { identical(result[at], dimension.value) }

  @dimensions.map(dimension => dimension.value)
}

pub fn Description.positions(self, values: [F64]) -> List<Position> {
  @points.map(point => point.position(values))
}

// Returns the arcs that give this frequency, or for none, those that are judged across the band.
pub fn Description.arcs_at(self, megahertz: Megahertz?) -> List<Arc> {
  @arcs.filter(arc => arc.megahertz == megahertz)
}

// Returns the first arc at the highest frequency, or none if no arc is above the band.
pub fn Description.top_arc(self) -> TopArc? {
  var top: TopArc? = none
  for arc in @arcs {
    if arc.megahertz is some(own) and own > (top?.megahertz else @band.high) {
      top = TopArc { name: arc.name, megahertz: own }
    }
  }

  top
}

// Returns the highest frequency that the antenna is solved at.
pub fn Description.top_megahertz(self) -> Megahertz {
  claim result >= @band.high and every arc in @arcs {
    if arc.megahertz is some(own) { result >= own }
  }

  claim result == @band.high or any arc in @arcs { arc.megahertz == result }

  @top_arc()?.megahertz else @band.high
}

pub fn Band.middle(self) -> F64 { (@low + @high) / 2.0 }

pub fn degrees_clockwise(from: Bearing, to: Bearing) -> Int { (to - from).floor_mod(360) }

// Whether a bearing is in the arc, which may pass north.
pub spec fn Arc.spans(self, bearing: Int) -> Bool {
  if @from <= @to { @from <= bearing <= @to } else { bearing >= @from or bearing <= @to }
}

pub fn Arc.includes(self, bearing: Bearing) -> Bool {
  claim result == @spans(bearing)

  degrees_clockwise(@from, bearing) <= degrees_clockwise(@from, @to)
}

pub fn Point.position(self, values: [F64]) -> Position {
  vectors.vec3(@x.value(values), @y.value(values), @z.value(values))
}

pub fn Point.mentions(self, dimension: Size) -> Bool {
  @x.mentions(dimension) or @y.mentions(dimension) or @z.mentions(dimension)
}
