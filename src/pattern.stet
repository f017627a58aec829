// How well a solved antenna hears in each direction, which is just how well it would send there.
import math { pi }
import vectors { Vec3, vec3 }
import ./complex { Complex }
import ./coupling { gauss_2 }
import ./description { Bearing, Decibels, degrees_clockwise }
import ./moments { Solution, space_ohms }

pub const forward = vec3(1.0, 0.0, 0.0)
pub const left = vec3(0.0, 1.0, 0.0)
pub const up = vec3(0.0, 0.0, 1.0)

// Anything fainter is rounding error in a perfect null.
pub const faintest_decibels = -99.0

// Returns the level direction that a bearing has, if forward has the bearing `aim`.
pub fn direction(aim: Bearing, bearing: Bearing) -> Vec3<F64> {
  angle = F64(degrees_clockwise(aim, bearing)).to_radians()
  forward * angle.cos() - left * angle.sin()
}

// Returns the power that's sent toward a unit vector, as a ratio to what an isotropic antenna would
// send with these watts. It's for a wave of the polarization that suits the antenna best.
fn gain_over(watts: F64, solution: Solution, toward: Vec3<F64>) -> F64 {
  k = moments.wavenumber(solution.megahertz)
  var in_phase = Vec3.zero<F64>(), quadrature = Vec3.zero<F64>()
  for current in solution.currents {
    for fraction in gauss_2 {
      lead = Complex.of_phase(k * toward.dot(current.segment.at(fraction)))
      amperes = current.at(fraction) * lead / 2.0
      in_phase += current.segment.axis() * amperes.re
      quadrature += current.segment.axis() * amperes.im
    }
  }

  // Only current that flows across the line of sight radiates along it.
  across = in_phase.cross(toward).length_squared() + quadrature.cross(toward).length_squared()
  space_ohms * k * k * across / (8.0 * pi * watts)
}

// Returns the gain before the loss to mismatch.
pub fn gain(solution: Solution, toward: Vec3<F64>) -> F64 {
  watts_fed = solution.impedance.re / solution.impedance.abs_squared() / 2.0
  gain_over(watts_fed, solution, toward)
}

// Returns the gain after that loss, from the power that the cable would offer to put one volt on
// the feed. This holds far below the band too, where the feed's resistance is lost in rounding.
pub fn net_gain(solution: Solution, cable_ohms: F64, toward: Vec3<F64>) -> F64 {
  source_volts = Complex { re: 1.0 } + Complex { re: cable_ohms } / solution.impedance
  gain_over(source_volts.abs_squared() / (8.0 * cable_ohms), solution, toward)
}

// Returns the gain at each whole degree of a circle that starts forward, and turns toward `side`.
pub fn around(solution: Solution, side: Vec3<F64>) -> List<F64> {
  List.filled_by(360, degrees => {
    angle = F64(degrees).to_radians()
    gain(solution, forward * angle.cos() + side * angle.sin())
  })
}

pub fn decibels(power_ratio: F64) -> F64 { 10.0 * power_ratio.log10() }

// Returns how far a gain is below the forward gain.
pub fn rejection(forward_gain: F64, other_gain: F64) -> Decibels {
  ahead = max(decibels(forward_gain), faintest_decibels)
  aside = max(decibels(other_gain), faintest_decibels)
  Decibels.units(((ahead - aside) * 1e6).round().to_int() else panic("a gain is finite"))
}
