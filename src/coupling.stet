// How strongly a current on one segment is felt on another: the mean, over both segments, of the
// thin-wire kernel e^(-jkR) / R. R is the distance between points on their axes, with the wires'
// radius added at a right angle, and k is the wavenumber, in radians per millimeter.
import ./antenna { Segment }
import ./complex { Complex }
import ./description { Position }

// A segment's current or charge is a sum of two ramps, each 1 at one end and 0 at the other.
// `ramps[a][b]` is the mean weighted by the first segment's ramp a and the second's ramp b, where 0
// is the start and 1 is the end.
pub data Coupling { ramps: [[Complex; 2]; 2] = [[Complex {}; 2]; 2] }

Coupling is vector

// The mean weighted by a sum of each segment's ramps.
pub inline fn Coupling.between(self, first: [F64; 2], second: [F64; 2]) -> Complex {
  (@ramps[0][0] * second[0] + @ramps[0][1] * second[1]) * first[0]
    + (@ramps[1][0] * second[0] + @ramps[1][1] * second[1]) * first[1]
}

// Adds a sample that was taken at these fractions along the two segments.
inline fn Coupling.add_sample(edit self, first: F64, second: F64, value: Complex) {
  for a, first_ramp in [1.0 - first, first] {
    for b, second_ramp in [1.0 - second, second] {
      @ramps[a][b] += value * (first_ramp * second_ramp)
    }
  }
}

// Gauss-Legendre rules on 0 to 1. The two-point rule's weights are both a half.
pub const gauss_2 = [0.5 - (1.0 / 12.0).sqrt(), 0.5 + (1.0 / 12.0).sqrt()]

const gauss_3 = [
  (0.5 - 0.15.sqrt(), 5.0 / 18.0),
  (0.5, 8.0 / 18.0),
  (0.5 + 0.15.sqrt(), 5.0 / 18.0),
]

// The same from either side, which keeps the matrix symmetric.
fn radius_squared(first: Segment, second: Segment) -> F64 {
  (first.radius * first.radius + second.radius * second.radius) / 2.0
}

// Estimates the coupling from four samples. For close segments, add their `near_correction`.
pub fn sampled(first: Segment, second: Segment, wavenumber: F64) -> Coupling {
  var coupling = Coupling {}
  for s in gauss_2 {
    for t in gauss_2 {
      distance =
        ((first.at(s) - second.at(t)).length_squared() + radius_squared(first, second)).sqrt()
      coupling.add_sample(s, t, Complex.of_phase(-wavenumber * distance) * (0.25 / distance))
    }
  }

  coupling
}

// Returns the mean of 1 / R along the source, weighted by each of its ramps, in closed form.
fn potentials(point: Position, source: Segment, radius_squared: F64) -> [F64; 2] {
  length = source.axis().length()
  direction = source.axis() / length
  offset = point - source.start.position
  along = offset.dot(direction)
  across = (offset.cross(direction).length_squared() + radius_squared).sqrt()
  whole = (((length - along) / across).asinh() + (along / across).asinh()) / length
  rising = ((length - along).hypot(across) - along.hypot(across)) / (length * length)
    + whole * along / length
  [whole - rising, rising]
}

// Returns a length over which `potentials` is smooth, as `point` moves along `axis`. It changes
// quickly near the source's ends, and where the point crosses close to the source's line.
fn smooth_length(point: Position, axis: Position, source: Segment, radius_squared: F64) -> F64 {
  offset = point - source.start.position
  direction = source.axis() / source.axis().length()
  to_end = min(offset.length_squared(), (point - source.end.position).length_squared())
  sine_squared = axis.cross(direction).length_squared() / axis.length_squared()
  to_crossing = (offset.cross(direction).length_squared() + radius_squared) / sine_squared
  min(to_end + radius_squared, to_crossing).sqrt()
}

// Integrates 1 / R between two fractions along `first`, and halves that span until it's smooth.
// The halving stops at the latest when a span is a little shorter than the radius.
fn static_coupling(first: Segment, second: Segment, from: F64, to: F64) -> Coupling {
  middle = (from + to) / 2.0
  radius = radius_squared(first, second)
  span = first.axis().length() * (to - from)
  if span > 0.7 * smooth_length(first.at(middle), first.axis(), second, radius) {
    return static_coupling(first, second, from, middle) + static_coupling(first, second, middle, to)
  }

  var coupling = Coupling {}
  for (fraction, weight) in gauss_3 {
    s = from + (to - from) * fraction
    for ramp, potential in potentials(first.at(s), second, radius) {
      coupling.add_sample(s, F64(ramp), Complex { re: potential * weight * (to - from) })
    }
  }

  coupling
}

// Returns what `sampled` misses of the peak in 1 / R, which is the same at every frequency, or none
// if the segments are far enough apart not to need it.
pub fn near_correction(first: Segment, second: Segment) -> Coupling? {
  longer = max(first.axis().length(), second.axis().length())
  if (first.at(0.5) - second.at(0.5)).length() > 4.5 * longer { return none }
  static_coupling(first, second, 0.0, 1.0) - sampled(first, second, 0.0)
}
