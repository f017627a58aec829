// Complex numbers, for the size and phase of a voltage or a current.

pub data Complex { re: F64 = 0.0, im: F64 = 0.0 }

pub Complex is vector

// Returns the number of size 1 with this phase, in radians.
pub fn Complex.of_phase(phase: F64) -> Complex { Complex { re: phase.cos(), im: phase.sin() } }

pub fn Complex.times(self, other: Complex) -> Complex {
  Complex { re: @re * other.re - @im * other.im, im: @re * other.im + @im * other.re }
}

pub fn Complex.over(self, other: Complex) -> Complex {
  self * Complex { re: other.re, im: -other.im } / other.abs_squared()
}

pub fn Complex.abs_squared(self) -> F64 { @re * @re + @im * @im }

pub fn Complex.abs(self) -> F64 { @abs_squared().sqrt() }

pub fn Complex.phase(self) -> F64 { @im.atan2(@re) }

expect Complex { re: 1.0, im: 2.0 } * Complex { re: 3.0, im: 4.0 } == Complex { re: -5.0, im: 10.0 }
expect Complex { re: -5.0, im: 10.0 } / Complex { re: 3.0, im: 4.0 } == Complex { re: 1.0, im: 2.0 }
expect (Complex.of_phase(-2.0) * 3.0).phase().is_near(-2.0, 1e-15)
expect (Complex.of_phase(-2.0) * 3.0).abs().is_near(3.0, 1e-15)
