// Works a tip out from electrostatics, on a charged tube of 16 segments that are each 1 mm long.
// Its two halves are alike, so only the one from 0 to `half` is solved.
import math { tau }
import ./complex { Complex }
import ./matrix { Matrix }

const half = 8

// Some charge that's spread evenly along a stretch of the tube.
data Patch { from: F64, to: F64, charge: F64 = 1.0 }

fn twice_integrated(along: F64, across: F64) -> F64 {
  along * (along / across).asinh() - along.hypot(across)
}

// The mean of 1 / R between two patches on lines that are `across` apart, with the second's twin in
// the other half, times their charges.
fn potential(a: Patch, b: Patch, across: F64) -> F64 {
  length = F64(2 * half)
  total = [(b.from, b.to), (length - b.to, length - b.from)].sum(((from, to)) => {
    twice_integrated(a.to - from, across)
      + twice_integrated(a.from - to, across)
      - twice_integrated(a.from - from, across)
      - twice_integrated(a.to - to, across)
  })

  total * a.charge * b.charge / ((a.to - a.from) * (b.to - b.from))
}

// The same around the tube's wall, with samples that crowd in on the nearest side.
fn wall_potential(a: Patch, b: Patch, radius: F64) -> F64 {
  samples = 24
  var total = 0.0
  for at in 0..samples {
    turn = tau * (F64(at) + 0.5) / F64(samples)
    total += potential(a, b, 2.0 * radius * ((turn - turn.sin()) / 4.0).sin()) * (1.0 - turn.cos())
  }

  total / F64(samples)
}

// Returns the charges that give these potentials.
fn charges(potentials: [F64], between: fn(Size, Size) -> F64) -> List<F64> {
  var equations = Matrix.zero(potentials.size)
  for a in 0..potentials.size {
    for b in 0..potentials.size { equations.add(a, b, Complex { re: between(a, b) }) }
  }

  solved = equations.solve(potentials.map(re => Complex { re })) else panic("a tube holds charge")
  solved.map(charge => charge.re)
}

// The real charge at a potential of 1, in patches that shrink toward the tip.
fn real_charge(radius: F64) -> List<Patch> {
  edges = [0.0] + List.filled_by(61, at => F64(half) * 2.0.pow(F64(at - 60) / 4.0))
  patches = List.filled_by(61, at => Patch { from: edges[at], to: edges[at + 1] })
  found = charges(List.filled(61, 1.0), (a, b) => wall_potential(patches[a], patches[b], radius))
  List.filled_by(61, at => Patch { ..patches[at], charge: found[at] })
}

// A unit of charge on each segment, as the solver spreads it.
fn segments(bulge: F64) -> List<List<Patch>> {
  last = List.filled_by(64, at => {
    (from, to) = (F64(at) / 64.0, F64(at + 1) / 64.0)
    Patch { from, to, charge: (1.0 + bulge * (1.0 - from - to)) / 64.0 }
  })

  List.filled_by(half, at => if at == 0 {
    last
  } else {
    [Patch { from: F64(at), to: F64(at + 1) }]
  })
}

fn worked_out(radii: F64) -> Tip {
  real = real_charge(1.0 / radii)
  last = real.filter(patch => patch.to <= 1.0)
  center = last.sum(patch => patch.charge * (patch.from + patch.to) / 2.0)
    / last.sum(patch => patch.charge)
  bulge = 6.0 * (0.5 - center)

  // The relief is what makes the solver's segments hold as much charge as the real tube.
  spread = segments(bulge)
  between = spread.map(a => {
    spread.map(b => a.sum(on_a => b.sum(on_b => potential(on_a, on_b, 1.0 / radii))))
  })

  held = charges(List.filled(half, 1.0), (a, b) => between[a][b])
  by_last = charges(List.filled_by(half, at => F64(Int(at == 0))), (a, b) => between[a][b])
  missing = real.sum(patch => patch.charge) - held.sum()
  Tip { bulge, relief: missing / (held[0] * held[0] + missing * by_last[0]) }
}

fn is_near(found: Tip, expected: Tip, margin: F64) -> Bool {
  found.bulge.is_near(expected.bulge, margin) and found.relief.is_near(expected.relief, margin)
}

test "the table's tips are an open tube's" {
  (radii, tip) = tips[each(0..tips.size - 1)]
  expect is_near(tip, worked_out(radii), 1e-4)
}

test "so are the tips between its rows, and past its ends" {
  radii = each(3.9999, 4.5, 5.5, 7.0, 9.5, 13.0, 19.0, 28.0, 45.0, 90.0, 350.0, 3e3, 1e5, 1e8, 1e12)
  expect is_near(of_segment(1.0, 1.0 / radii), worked_out(radii), 3e-3)
}

test "a tip that's twice the size has the same shape, and half the relief" {
  small = of_segment(20.0, 1.5)
  expect of_segment(40.0, 3.0) == Tip { bulge: small.bulge, relief: small.relief / 2.0 }
}
