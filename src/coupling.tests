import math { tau }
import vectors { vec3 }
import ./antenna { End }

fn segment(from: Position, to: Position, radius: F64) -> Segment {
  Segment {
    start: End { node: :point(0), position: from },
    end: End { node: :point(1), position: to },
    radius,
    is_feed: false,
  }
}

fn computed(first: Segment, second: Segment, wavenumber: F64) -> Coupling {
  sampled(first, second, wavenumber) + (near_correction(first, second) else Coupling {})
}

fn Coupling.total(self) -> Complex { @between([1.0, 1.0], [1.0, 1.0]) }

// The definition, summed over a fine grid.
fn by_brute_force(first: Segment, second: Segment, wavenumber: F64) -> [[Complex; 2]; 2] {
  steps = 150
  var sums = [[Complex {}; 2]; 2]
  for i in 0..steps {
    for j in 0..steps {
      (s, t) = ((F64(i) + 0.5) / F64(steps), (F64(j) + 0.5) / F64(steps))
      gap = first.start.position.mix(first.end.position, s)
        - second.start.position.mix(second.end.position, t)
      r = (gap.length_squared() + (first.radius.powi(2) + second.radius.powi(2)) / 2.0).sqrt()
      kernel =
        Complex { re: (wavenumber * r).cos(), im: -(wavenumber * r).sin() } / r / F64(steps * steps)
      sums[0][0] += kernel * ((1.0 - s) * (1.0 - t))
      sums[0][1] += kernel * ((1.0 - s) * t)
      sums[1][0] += kernel * (s * (1.0 - t))
      sums[1][1] += kernel * (s * t)
    }
  }

  sums
}

const origin = vec3(0.0, 0.0, 0.0)
const tip = vec3(25.0, 0.0, 0.0)

test "couplings match the definition, however two segments lie" {
  first = segment(origin, tip, 1.0)
  second = each(
    first,
    segment(tip, vec3(50.0, 0.0, 0.0), 1.0),
    segment(tip, vec3(25.0, 10.0, 0.0), 0.5),
    segment(vec3(20.0, 12.0, 0.0), origin, 2.0),
    segment(vec3(8.0, 3.0, 0.0), vec3(33.0, 3.0, 0.0), 1.0),
    segment(vec3(9.0, -12.0, 2.5), vec3(11.0, 12.0, 2.5), 1.0),
    segment(vec3(88.0, 0.0, 0.0), vec3(113.0, 0.0, 0.0), 1.0),
    segment(vec3(113.0, 0.0, 0.0), vec3(138.0, 0.0, 0.0), 1.0),
    segment(vec3(400.0, 300.0, 0.0), vec3(410.0, 310.0, 20.0), 1.0),
  )
  expected = by_brute_force(first, second, tau / 1000.0)
  found = computed(first, second, tau / 1000.0).ramps
  for a in 0..2 {
    for b in 0..2 {
      expect (found[a][b] - expected[a][b]).abs() < 5e-4 * expected[a][b].abs()
    }
  }
}

test "a segment's coupling to itself matches the closed form, however thin it is" {
  radius = each(6.25, 1.0, 0.01, 0.0005)
  only = segment(origin, tip, radius)
  exact = 2.0 / 25.0 * ((25.0 / radius).asinh() - (25.0.hypot(radius) - radius) / 25.0)
  expect computed(only, only, 0.0).total().re.is_near(exact, 1e-5 * exact)
}

// The long one is a tenth of a wavelength, where four samples of the phase are at their roughest.
test "a short segment near the end of a long one matches the definition, in either order" {
  long = segment(origin, vec3(100.0, 0.0, 0.0), 1.0)
  short = segment(vec3(90.0, 6.0, 0.0), vec3(94.0, 6.0, 0.0), 1.0)
  (first, second) = each((long, short), (short, long))
  expected = by_brute_force(first, second, tau / 1000.0)
  found = computed(first, second, tau / 1000.0).ramps
  for a in 0..2 {
    for b in 0..2 {
      expect (found[a][b] - expected[a][b]).abs() < 2e-3 * expected[a][b].abs()
    }
  }
}

// The integral of 1 / R over a rectangle, from a point that's a small gap above one corner.
fn over_rectangle(a: F64, b: F64, gap: F64) -> F64 {
  a * (b / a).asinh() + b * (a / b).asinh() - gap * tau / 4.0
}

test "thin segments that cross closely match the closed form" {
  crossing = segment(vec3(9.0, -10.0, 0.004), vec3(9.0, 15.0, 0.004), 0.001)
  gap = 0.004.hypot(0.001)
  quarters = [(9.0, 10.0), (9.0, 15.0), (16.0, 10.0), (16.0, 15.0)]
  exact = quarters.sum(((a, b)) => over_rectangle(a, b, gap)) / (25.0 * 25.0)
  expect computed(segment(origin, tip, 0.001), crossing, 0.0)
    .total().re
    .is_near(exact, 1e-5 * exact)
}
