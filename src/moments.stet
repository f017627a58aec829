// The method of moments. The current is a sum of triangles, each of which rises along one segment
// to a node, and falls along another. Their heights are chosen so that the electric field along the
// wires, averaged over each triangle, cancels the feed's (Galerkin's method).
import math { pi, tau }
import ./antenna { Antenna, Node, Segment }
import ./complex { Complex }
import ./coupling { Coupling }
import ./matrix { Matrix }

// The impedance of free space, in ohms.
pub const space_ohms = 376.730313

// Rounding leaves an error of around 1e-12 ohms, so a resistance below this may be mostly error.
const min_resistance = 1e-6

// The part of a triangle that lies on one segment. It peaks at the segment's start (`ramp` 0) or
// end (1), and `sign` is 1 if its current flows from start to end, and otherwise -1.
type Half { triangle: Size, ramp: Ramp, sign: F64 }
type Ramp = Int where 0 <= it <= 1

// How much the half's current grows from the segment's start to its end, which leaves a charge.
fn Half.rise(self) -> F64 {
  if @ramp == 1 { @sign } else { -@sign }
}

type Correction { first: Size, second: Size, coupling: Coupling }

// All of an antenna's equations that's the same at every frequency.
pub type Model {
  top_megahertz: F64,
  pub readonly segments: List<Segment>,
  feed: Size,
  triangles: Size,
  halves: List<List<Half>>,  // For each segment.
  corrections: List<Correction>,
}
  claim @feed < @segments.size
  claim every at, segment in @segments { segment.is_feed == (at == @feed) }

// A segment's current in amperes, for one volt at the feed. It's linear between the two ends.
pub data Current { segment: Segment, at_start: Complex, at_end: Complex }

pub fn Current.at(self, fraction: F64) -> Complex { @at_start + (@at_end - @at_start) * fraction }

pub data Solution { megahertz: F64, impedance: Complex, currents: List<Current> }

pub data NoSolution { megahertz: F64 }

NoSolution is Shown {
  fn text(self) -> Text {
    "at {@megahertz} MHz, the antenna radiates too little to be solved"
  }
}

pub fn wavenumber(megahertz: F64) -> F64 { tau / antenna.wavelength(megahertz) }

// Each triangle carries current from the first segment that reached a node into one of the others.
// So as much leaves every node as arrives, and a free end has none.
fn place_triangles(segments: [Segment]) -> (Size, List<List<Half>>) {
  var halves = List.filled(segments.size, List<Half>()), triangle = 0
  var first_at = Map<Node, (Size, Ramp)>()
  for index, segment in segments {
    for ramp, node in [segment.start.node, segment.end.node] {
      (first, first_ramp) = first_at.get(node) else {
        first_at[node] = (index, ramp)
        continue
      }

      halves[first].push(Half {
        triangle,
        ramp: first_ramp,
        sign: if first_ramp == 1 { 1.0 } else { -1.0 },
      })

      halves[index].push(Half { triangle, ramp, sign: if ramp == 0 { 1.0 } else { -1.0 } })
      triangle += 1
    }
  }

  (triangle, halves)
}

pub fn Model.new(built: Antenna) -> Model {
  claim identical(result.segments, built.segments())

  segments = built.segments()
  feed = segments.find_where(segment => segment.is_feed) else panic("an Antenna has a feed")
  (triangles, halves) = place_triangles(segments)
  var corrections = List<Correction>()
  for first in 0..segments.size {
    for second in first..segments.size {
      if coupling.near_correction(segments[first], segments[second]) is some(correction) {
        corrections.push(Correction { first, second, coupling: correction })
      }
    }
  }

  Model { top_megahertz: built.band.high, segments, feed, triangles, halves, corrections }
}

// Adds the voltage that each triangle on one segment induces in each on the other, and the reverse.
// One part comes from the current, and one from the charge that it leaves.
fn Model.add_coupling(
  self,
  edit impedances: Matrix,
  first: Size,
  second: Size,
  coupled: Coupling,
  k: F64,
) {
  ohms = Complex { im: space_ohms / (4.0 * pi) }
  alignment = k * @segments[first].axis().dot(@segments[second].axis())
  charges = coupled.total() / k
  for a in @halves[first] {
    for b in @halves[second] {
      impedance = ohms * (
        coupled.ramps[a.ramp][b.ramp] * (a.sign * b.sign * alignment)
          - charges * (a.rise() * b.rise())
      )
      impedances.add(a.triangle, b.triangle, impedance)
      if first != second { impedances.add(b.triangle, a.triangle, impedance) }
    }
  }
}

fn Model.impedances(self, k: F64) -> Matrix {
  var impedances = Matrix.zero(@triangles)
  for first in 0..@segments.size {
    for second in first..@segments.size {
      sampled = coupling.sampled(@segments[first], @segments[second], k)
      @add_coupling(edit impedances, first, second, sampled, k)
    }
  }

  for near in @corrections {
    @add_coupling(edit impedances, near.first, near.second, near.coupling, k)
  }

  impedances
}

// One volt is spread evenly along the feed, where a half's mean height is a half.
fn Model.voltages(self) -> List<Complex> {
  // No triangle is driven unless it crosses the feed.
  claim every triangle, voltage in result {
    voltage == Complex {} or any half in @halves[@feed] { half.triangle == triangle }
  }

  var voltages = List.filled(@triangles, Complex {})
  for half in @halves[@feed] { voltages[half.triangle].re += half.sign / 2.0 }
  voltages
}

fn Model.current(self, segment: Size, heights: [Complex]) -> Current {
  var ends = [Complex {}; 2]
  for half in @halves[segment] { ends[half.ramp] += heights[half.triangle] * half.sign }
  Current { segment: @segments[segment], at_start: ends[0], at_end: ends[1] }
}

pub fn Model.solve(self, megahertz: F64) -> Solution {
  // The segments' lengths were only checked up to the top of the band.
  require 0.0 < megahertz <= @top_megahertz
  claim if succeeds { identical(result.megahertz, megahertz) }
  claim if succeeds {
    identical(result.currents.map(current => current.segment), @segments)
  }

  // The impedance is one volt over the current in the middle of the segment that's marked as fed.
  claim if succeeds {
    every current in result.currents {
      if current.segment.is_feed {
        identical(result.impedance, Complex { re: 1.0 } / current.at(0.5))
      }
    }
  }

  heights = @impedances(wavenumber(megahertz)).solve(@voltages()) else fail NoSolution { megahertz }
  currents = List.filled_by(@segments.size, segment => @current(segment, heights))
  impedance = Complex { re: 1.0 } / currents[@feed].at(0.5)
  if not (impedance.re >= min_resistance and impedance.abs().is_finite()) {
    fail NoSolution { megahertz }
  }

  Solution { megahertz, impedance, currents }
}
