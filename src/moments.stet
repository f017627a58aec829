// The method of moments. The current is a sum of triangles, each of which rises along one segment
// to a node, and falls along another. Their heights are chosen so that the electric field along the
// wires, averaged over each triangle, cancels the feed's (Galerkin's method).
//
// A triangle's sides bulge a little, as a real current does. At a fraction t along a segment, each
// has `bulge * t * (1 - t)` added to its height.
import math { pi, tau }
import ./antenna { Antenna, Node, Segment }
import ./complex { Complex }
import ./coupling { Coupling }
import ./matrix { Matrix }
import ./tip { Tip }

// The impedance of free space, in ohms.
pub const space_ohms = 376.730313

// Turns a coupling's effect on a triangle into ohms.
const coupling_ohms = Complex { im: space_ohms / (4.0 * pi) }

// Rounding leaves an error of around 1e-12 ohms, so a resistance below this may be mostly error.
const min_resistance = 1e-6

// The part of a triangle that lies on one segment. It peaks at the segment's start (`ramp` 0) or
// end (1), and `sign` is 1 if its current flows from start to end, and otherwise -1.
type Half { triangle: Size, ramp: Ramp, sign: F64 }
type Ramp = Int where 0 <= it <= 1

// How much the half's current grows from the segment's start to its end, which leaves a charge.
fn Half.rise(self) -> F64 {
  if @ramp == 1 { @sign } else { -@sign }
}

fn mean_height(bulge: F64) -> F64 { 0.5 + bulge / 6.0 }

// The half's current as a sum of its segment's two ramps, with the bulge spread evenly over them.
fn Half.current(self, bulge: F64) -> [F64; 2] {
  [@sign * (F64(1 - @ramp) + bulge / 6.0), @sign * (F64(@ramp) + bulge / 6.0)]
}

// The same for its charge, which is the current's slope.
fn Half.charge(self, bulge: F64) -> [F64; 2] { [@rise() + @sign * bulge, @rise() - @sign * bulge] }

type Correction { first: Size, second: Size, coupling: Coupling }

// All of an antenna's equations that's the same at every frequency.
pub type Model {
  top_megahertz: F64,
  pub readonly segments: List<Segment>,
  feed: Size,
  triangles: Size,
  halves: List<List<Half>>,  // For each segment.
  tips: List<Tip>,           // For each segment. It's all zeros for one with no free end.
  corrections: List<Correction>,
}
  claim @feed < @segments.size
  claim every at, segment in @segments { segment.is_feed == (at == @feed) }

// A segment's current in amperes, for one volt at the feed.
pub data Current { segment: Segment, at_start: Complex, at_end: Complex, bulge: F64 }

pub fn Current.at(self, fraction: F64) -> Complex {
  @at_start
    + (@at_end - @at_start) * fraction
    + (@at_start + @at_end) * (@bulge * fraction * (1.0 - fraction))
}

pub fn Current.mean(self) -> Complex { (@at_start + @at_end) * mean_height(@bulge) }

pub data Solution { megahertz: F64, impedance: Complex, currents: List<Current> }

pub data NoSolution { megahertz: F64 }

NoSolution is Shown {
  fn text(self) -> Text {
    "at {@megahertz} MHz, the antenna radiates too little to be solved"
  }
}

pub fn wavenumber(megahertz: F64) -> F64 { tau / antenna.wavelength(megahertz) }

// Each triangle carries current from the first segment that reached a node into one of the others.
// So as much leaves every node as arrives, and a free end has none.
fn place_triangles(segments: [Segment]) -> (Size, List<List<Half>>) {
  var halves = List.filled(segments.size, List<Half>()), triangle = 0
  var first_at = Map<Node, (Size, Ramp)>()
  for index, segment in segments {
    for ramp, node in [segment.start.node, segment.end.node] {
      (first, first_ramp) = first_at.get(node) else {
        first_at[node] = (index, ramp)
        continue
      }

      halves[first].push(Half {
        triangle,
        ramp: first_ramp,
        sign: if first_ramp == 1 { 1.0 } else { -1.0 },
      })

      halves[index].push(Half { triangle, ramp, sign: if ramp == 0 { 1.0 } else { -1.0 } })
      triangle += 1
    }
  }

  (triangle, halves)
}

// An end is free if no triangle peaks there.
fn tip_of(segment: Segment, halves: [Half]) -> Tip {
  if halves.any(half => half.ramp == 0) and halves.any(half => half.ramp == 1) { return Tip {} }
  tip.of_segment(segment.axis().length(), segment.radius)
}

pub fn Model.new(built: Antenna) -> Model {
  claim identical(result.segments, built.segments())

  segments = built.segments()
  feed = segments.find_where(segment => segment.is_feed) else panic("an Antenna has a feed")
  (triangles, halves) = place_triangles(segments)
  tips = List.filled_by(segments.size, at => tip_of(segments[at], halves[at]))
  var corrections = List<Correction>()
  for first in 0..segments.size {
    for second in first..segments.size {
      if coupling.near_correction(segments[first], segments[second]) is some(correction) {
        corrections.push(Correction { first, second, coupling: correction })
      }
    }
  }

  Model { top_megahertz: built.top_megahertz, segments, feed, triangles, halves, tips, corrections }
}

// Current curves along a wire as a sine of the wavelength does, and more sharply at a free end.
fn Model.bulge(self, segment: Size, k: F64) -> F64 {
  k * k * @segments[segment].axis().length_squared() / 4.0 + @tips[segment].bulge
}

// Adds the voltage that each triangle on one segment induces in each on the other, and the reverse.
// One part comes from the current, and one from the charge that it leaves.
fn Model.add_coupling(
  self,
  edit impedances: Matrix,
  first: Size,
  second: Size,
  coupled: Coupling,
  k: F64,
) {
  alignment = k * @segments[first].axis().dot(@segments[second].axis())
  (bulge_a, bulge_b) = (@bulge(first, k), @bulge(second, k))
  for a in @halves[first] {
    for b in @halves[second] {
      impedance = coupling_ohms * (
        coupled.between(a.current(bulge_a), b.current(bulge_b)) * alignment
          - coupled.between(a.charge(bulge_a), b.charge(bulge_b)) / k
      )
      impedances.add(a.triangle, b.triangle, impedance)
      if first != second { impedances.add(b.triangle, a.triangle, impedance) }
    }
  }
}

// A tip's relief only acts on its own charge, so it neither radiates nor takes any power.
fn Model.add_relief(self, edit impedances: Matrix, segment: Size, k: F64) {
  for a in @halves[segment] {
    for b in @halves[segment] {
      charges = @tips[segment].relief * a.rise() * b.rise() / k
      impedances.add(a.triangle, b.triangle, coupling_ohms * charges)
    }
  }
}

fn Model.impedances(self, k: F64) -> Matrix {
  var impedances = Matrix.zero(@triangles)
  for first in 0..@segments.size {
    for second in first..@segments.size {
      sampled = coupling.sampled(@segments[first], @segments[second], k)
      @add_coupling(edit impedances, first, second, sampled, k)
    }

    @add_relief(edit impedances, first, k)
  }

  for near in @corrections {
    @add_coupling(edit impedances, near.first, near.second, near.coupling, k)
  }

  impedances
}

// One volt is spread evenly along the feed.
fn Model.voltages(self, k: F64) -> List<Complex> {
  // No triangle is driven unless it crosses the feed.
  claim every triangle, voltage in result {
    voltage == Complex {} or any half in @halves[@feed] { half.triangle == triangle }
  }

  var voltages = List.filled(@triangles, Complex {})
  height = mean_height(@bulge(@feed, k))
  for half in @halves[@feed] { voltages[half.triangle].re += half.sign * height }
  voltages
}

fn Model.current(self, segment: Size, heights: [Complex], k: F64) -> Current {
  var ends = [Complex {}; 2]
  for half in @halves[segment] { ends[half.ramp] += heights[half.triangle] * half.sign }
  Current {
    segment: @segments[segment],
    at_start: ends[0],
    at_end: ends[1],
    bulge: @bulge(segment, k),
  }
}

// Finds the currents, however little they radiate. So the impedance's real part may be mostly
// error.
pub fn Model.drive(self, megahertz: F64) -> Solution {
  // The segments' lengths were only checked up to this frequency.
  require 0.0 < megahertz <= @top_megahertz
  claim if succeeds { identical(result.megahertz, megahertz) }
  claim if succeeds {
    identical(result.currents.map(current => current.segment), @segments)
  }

  // The impedance is one volt over the mean current on the segment that's marked as fed.
  claim if succeeds {
    every current in result.currents {
      if current.segment.is_feed {
        identical(result.impedance, Complex { re: 1.0 } / current.mean())
      }
    }
  }

  k = wavenumber(megahertz)
  heights = @impedances(k).solve(@voltages(k)) else fail NoSolution { megahertz }
  currents = List.filled_by(@segments.size, segment => @current(segment, heights, k))
  impedance = Complex { re: 1.0 } / currents[@feed].mean()
  if not impedance.abs().is_finite() { fail NoSolution { megahertz } }
  Solution { megahertz, impedance, currents }
}

// The same, for figures that divide by the feed's resistance, as an SWR and a plain gain do.
pub fn Model.solve(self, megahertz: F64) -> Solution {
  claim if succeeds { identical(result.megahertz, megahertz) }
  claim if succeeds {
    @drive(megahertz) returns driven and identical(result, driven)
  }

  solution = @drive(megahertz)
  if not (solution.impedance.re >= min_resistance) { fail NoSolution { megahertz } }
  solution
}
