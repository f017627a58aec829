// Checks an antenna across its band, and judges it by the frequency where it does worst.
import parallel
import vectors { Vec3 }
import ./antenna { Antenna }
import ./complex { Complex }
import ./description { Band, Decibels }
import ./moments { Model, Solution }
import ./pattern

// Gains and losses are ratios of power. `delivered` is the share that mismatch leaves.
pub data Reading {
  megahertz: F64,
  impedance: Complex,
  swr: F64,
  delivered: F64,
  forward_gain: F64,
  backward_gain: F64,
  rejections: List<Decibels>,  // One for each unwanted direction.
} where 0.0 < swr < F64.infinity() and forward_gain * delivered >= 0.0

// The forward gain that reaches the cable.
pub fn Reading.net_gain(self) -> F64 { @forward_gain * @delivered }

pub type Sweep {
  pub readonly readings: List<Reading>,
  pub readonly worst_match: Reading,
  pub readonly weakest: Reading,
}
  claim every reading in @readings { reading.swr <= @worst_match.swr }
  claim any reading in @readings { identical(reading, @worst_match) }
  claim every reading in @readings { reading.net_gain() >= @weakest.net_gain() }
  claim any reading in @readings { identical(reading, @weakest) }

// Returns the frequencies to check, which are evenly spaced from one end of the band to the other.
pub fn frequencies(band: Band) -> List<F64> {
  claim result.size == band.checks
  claim result[0] == band.low and result[result.size - 1] == band.high

  last = band.checks - 1
  List.filled_by(band.checks, at => {
    if at == 0 { return band.low }
    if at == last { return band.high }
    band.low + (band.high - band.low) * F64(at) / F64(last)
  })
}

// This is (1 + r) / (1 - r), where r is the size of the reflection, in a form that stays accurate
// when nearly everything is reflected.
fn standing_wave_ratio(impedance: Complex, cable_ohms: F64) -> F64 {
  cable = Complex { re: cable_ohms }
  ((impedance + cable).abs() + (impedance - cable).abs()).powi(2)
    / (4.0 * impedance.re * cable_ohms)
}

fn delivered_share(impedance: Complex, cable_ohms: F64) -> F64 {
  4.0 * impedance.re * cable_ohms / (impedance + Complex { re: cable_ohms }).abs_squared()
}

// Whether each figure comes from this solution and this cable.
spec fn Reading.is_from(self, solution: Solution, cable_ohms: F64) -> Bool {
  identical(@megahertz, solution.megahertz)
    and identical(@impedance, solution.impedance)
    and identical(@swr, standing_wave_ratio(solution.impedance, cable_ohms))
    and identical(@delivered, delivered_share(solution.impedance, cable_ohms))
    and identical(@forward_gain, pattern.gain(solution, pattern.forward))
    and identical(@backward_gain, pattern.gain(solution, -pattern.forward))
}

// The rejection that an arc with no frequency of its own is judged by. Only claims call this, and
// to them it's also none if solving would panic.
pub fn fresh_rejection_before_loss(model: Model, megahertz: F64, toward: Vec3<F64>) -> Decibels? {
  solution = model.solve(megahertz) catch _ { return none }
  pattern.rejection(pattern.gain(solution, pattern.forward), pattern.gain(solution, toward))
}

spec fn Reading.is_of(self, model: Model, cable_ohms: F64, unwanted: [Vec3<F64>]) -> Bool {
  model.solve(@megahertz) returns solution
    and @is_from(solution, cable_ohms)
    and @rejections.size == unwanted.size
    and every at, toward in unwanted {
      fresh_rejection_before_loss(model, @megahertz, toward) == @rejections[at]
    }
}

fn take_reading(model: Model, megahertz: F64, cable_ohms: F64, unwanted: [Vec3<F64>]) -> Reading {
  claim if succeeds { identical(result.megahertz, megahertz) }
  claim if succeeds { result.is_of(model, cable_ohms, unwanted) }

  solution = model.solve(megahertz)
  forward_gain = pattern.gain(solution, pattern.forward)
  Reading {
    megahertz,
    impedance: solution.impedance,
    swr: standing_wave_ratio(solution.impedance, cable_ohms),
    delivered: delivered_share(solution.impedance, cable_ohms),
    forward_gain,
    backward_gain: pattern.gain(solution, -pattern.forward),
    rejections: unwanted.map(
      toward => pattern.rejection(forward_gain, pattern.gain(solution, toward))
    ),
  }
}

fn judge(take readings: List<Reading>) -> Sweep {
  require readings.size > 0
  claim identical(result.readings, old readings)

  var worst_match = readings[0], weakest = readings[0]
  for reading in readings {
    if reading.swr > worst_match.swr { worst_match = reading }
    if reading.net_gain() < weakest.net_gain() { weakest = reading }
  }

  Sweep { readings, worst_match, weakest }
}

pub spec fn Sweep.covers(self, band: Band) -> Bool {
  @readings.size == band.checks
    and @readings[0].megahertz == band.low
    and @readings[band.checks - 1].megahertz == band.high
}

// Whether there's a reading for each frequency to check, and it's what solving this antenna there
// gives with this cable and these directions.
pub spec fn Sweep.is_of(self, built: Antenna, cable_ohms: F64, unwanted: [Vec3<F64>]) -> Bool {
  model = Model.new(built)
  checked = frequencies(built.band)
  @readings.size == checked.size and every at, reading in @readings {
    identical(reading.megahertz, checked[at]) and reading.is_of(model, cable_ohms, unwanted)
  }
}

pub fn across_band(built: Antenna, cable_ohms: F64, unwanted: [Vec3<F64>]) -> Sweep {
  claim if succeeds { result.covers(built.band) }
  claim if succeeds { result.is_of(built, cable_ohms, unwanted) }

  model = Model.new(built)
  readings = parallel.map(frequencies(built.band), megahertz => {
    take_reading(model, megahertz, cable_ohms, unwanted)
  })

  judge(readings)
}
