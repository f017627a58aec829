// A slow second solver, for parallel rods along y that are centered on the x axis. It shares no
// physics with the real one: it matches Hallén's equation at points, takes each rod for a tube, and
// makes its steps finer toward the tips, where the charge gathers.
import math { pi, tau }
import ../complex { Complex }
import ../matrix { Matrix }

pub data Rod { x: F64, length: F64 }

// The first rod is fed, across a `gap` in its middle. There are `steps` from a rod's middle to its
// tip, and its other half carries the same current.
pub data Yagi { rods: List<Rod>, diameter: F64, gap: F64, steps: Int = 24 }

pub data Figures { impedance: Complex, forward_gain: F64 }

const space_ohms = 376.73
const samples = 24

fn Yagi.node(self, rod: Rod, at: Int) -> F64 {
  rod.length / 2.0 * (pi / 2.0 * F64(at) / F64(@steps)).sin()
}

// The mean of `f` from 0 to 1.
fn mean(f: fn(F64) -> Complex) -> Complex {
  var total = Complex {}
  for at in 0..samples { total += f((F64(at) + 0.5) / F64(samples)) }
  total / F64(samples)
}

// The integral of e^(-jkR) / R, times a current that falls from 1 at `peak` to 0 at `foot`. Both
// are measured along y from the point that R starts at, which is `across` from their line.
fn ramp_potential(peak: F64, foot: F64, across: F64, k: F64) -> Complex {
  whole = (foot / across).asinh() - (peak / across).asinh()
  still = (foot * whole - foot.hypot(across) + peak.hypot(across)) / (foot - peak).abs()
  distance = (peak + (foot - peak) / 3.0).hypot(across)
  Complex { re: still }
    + (Complex.of_phase(-k * distance) - Complex { re: 1.0 })
      * ((foot - peak).abs() / 2.0 / distance)
}

// The potential at `y` on one rod, from a current that peaks at a node on each half of the source.
fn Yagi.potential(self, on: Rod, y: F64, source: Rod, node: Int, k: F64) -> Complex {
  var total = Complex {}
  for foot in [node - 1, node + 1] {
    if foot < 0 { continue }
    for side in [y, -y] {
      (from, to) = (@node(source, node) - side, @node(source, foot) - side)
      total += if on.x != source.x {
        ramp_potential(from, to, (on.x - source.x).abs(), k)
      } else {
        // Around the tube, with samples that crowd in on the nearest side.
        mean(t => ramp_potential(from, to, @diameter * (pi / 2.0 * t * t).sin(), k) * (2.0 * t))
      }
    }
  }

  total
}

// Each rod has a current at each node but its tip, and then the size of its free wave.
fn Yagi.unknowns(self, k: F64) -> List<Complex> {
  var equations = Matrix.zero(@rods.size * (@steps + 1)), drive = List<Complex>()
  for index, on in @rods {
    for at in 0..=@steps {
      (row, y) = (drive.size, @node(on, at))
      for other, source in @rods {
        for node in 0..@steps {
          equations.add(row, other * (@steps + 1) + node, @potential(on, y, source, node, k))
        }
      }

      equations.add(row, index * (@steps + 1) + @steps, Complex { re: (k * y).cos() })
      wave = mean(t => Complex { im: -tau / space_ohms * (k * (y - @gap * (t - 0.5)).abs()).sin() })
      drive.push(if index == 0 { wave } else { Complex {} })
    }
  }

  equations.solve(drive) else panic("rods that are apart have one set of currents")
}

fn Yagi.current(self, rod: Rod, unknowns: [Complex], y: F64) -> Complex {
  var at = 0
  while @node(rod, at + 1) < y { at += 1 }
  next = if at + 1 < @steps { unknowns[at + 1] } else { Complex {} }
  unknowns[at]
    + (next - unknowns[at]) * ((y - @node(rod, at)) / (@node(rod, at + 1) - @node(rod, at)))
}

pub fn Yagi.solve(self, megahertz: F64) -> Figures {
  k = tau * megahertz / 299_792.458
  unknowns = @unknowns(k)
  fed = mean(t => @current(@rods[0], unknowns, t * @gap / 2.0))
  var moment = Complex {}
  for index, rod in @rods {
    amperes = mean(t => @current(rod, unknowns[index * (@steps + 1)..], t * rod.length / 2.0))
    moment += amperes * Complex.of_phase(k * rod.x) * rod.length
  }

  Figures {
    impedance: Complex { re: 1.0 } / fed,
    forward_gain: space_ohms * k * k * moment.abs_squared() / (4.0 * pi * fed.re),
  }
}
