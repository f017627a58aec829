import math { tau }
import random
import ./antenna
import ./models { dipole, element, meter_band, solved, square_loop }
import ./parser
import ./refusal { Refusal }

test "a thin half-wave dipole has the textbook's pattern" {
  solution = solved(dipole(500.0, "diameter 0.001"))
  expect decibels(gain(solution, forward)).is_near(2.15, 0.02)
  expect gain(solution, vec3(0.0, 1.0, 0.0)) == 0.0

  from_wire = F64(each(15, 30, 45, 60, 120)).to_radians()
  textbook = 1.641 * ((pi / 2.0 * from_wire.cos()).cos() / from_wire.sin()).powi(2)
  expect gain(solution, vec3(0.0, from_wire.cos(), from_wire.sin())).is_near(textbook, 0.01)
}

// The designs in Viezbicke's "Yagi Antenna Design" (NBS Technical Note 688), whose gains over a
// dipole were measured to within half a decibel.
test "Yagis have the gains that the National Bureau of Standards measured" {
  (reflector, spacing, directors, measured) = each(
    (482.0, 200.0, [442.0][..], 7.1),
    (482.0, 200.0, [428.0, 424.0, 428.0][..], 9.2),
    (482.0, 250.0, [428.0, 420.0, 420.0, 428.0][..], 10.2),
  )
  var yagi = dipole(460.0, "diameter 8.5") + element("back", -200.0, reflector, "diameter 8.5")
  for at, length in directors {
    yagi += element("director{at}", spacing * F64(at + 1), length, "diameter 8.5")
  }

  expect (decibels(gain(solved(yagi), forward)) - 2.15).is_near(measured, 0.5)
}

test "a reflector on the right, or below, turns the pattern to the left, or up" {
  (side, a, b) =
    each((left, "-250, -150, 0", "250, -150, 0"), (up, "-250, 0, -150", "250, 0, -150"))
  gains = around(
    solved("""
      {meter_band}
      point a at {a}
      point b at {b}
      point c at -235, 0, 0
      point d at 235, 0, 0
      wire reflector from a to b diameter 4
      wire rod from c to d diameter 4
      feed rod
      """),
    side,
  )
  expect gains[90] > 4.0 * gains[270]
}

// The directions spiral evenly over the sphere.
fn mean_gain(solution: Solution) -> F64 {
  count = 400
  gains = List.filled_by(count, at => {
    z = 1.0 - (2.0 * F64(at) + 1.0) / F64(count)
    turn = F64(at) * tau * (5.0.sqrt() - 1.0) / 2.0
    gain(solution, vec3(turn.cos() * (1.0 - z * z).sqrt(), turn.sin() * (1.0 - z * z).sqrt(), z))
  })

  gains.sum() / F64(count)
}

test "any tangle of wires radiates all the power that it's fed" (seed: u8) {
  var rng = random.new(seed), text = "{meter_band}\nfeed w0\n"
  for at in 0..5 {
    text += "point p{at} at {rng.below(280)}, {rng.below(280)}, {rng.below(280)}\n"
  }

  for at in 0..4 {
    other = (at + 1 + rng.below(4)) % 5
    text += "wire w{at} from p{at} to p{other} diameter {1 + rng.below(3)} segments 5\n"
  }

  solution = solved(text) catch Refusal(_) { return }
  expect mean_gain(solution).is_near(1.0, 0.002)
}

// Its current bulges most in long segments, and at a tip.
test "a thick rod radiates all the power that it's fed, in any segment" {
  rod = dipole(480.0, "diameter {each(1, 12)} segments 5")
  solution = solved(rod.replace("feed rod", "feed rod segment {each(1..=3)}"))
  expect mean_gain(solution).is_near(1.0, 0.002)
}

test "the gain after the loss is less by the share that the feed reflects" {
  (length, cable_ohms) = (each(200.0, 480.0, 900.0), each(50.0, 300.0))
  solution = solved(dipole(length, "diameter 2") + element("back", -200.0, 510.0, "diameter 2"))
  cable = Complex { re: cable_ohms }
  reflected = ((solution.impedance - cable) / (solution.impedance + cable)).abs()
  toward = direction(0, each(0, 50, 180))
  expected = gain(solution, toward) * (1.0 - reflected * reflected)
  expect net_gain(solution, cable_ohms, toward).is_near(expected, 1e-9 * expected)
}

// A small loop has a gain of 1.5, and next to no impedance beside the cable's.
test "a loop that radiates too little for an SWR still has the textbook's gain after the loss" {
  model =
    moments.Model.new(antenna.lay_out(parser.parse(square_loop(250.0, "diameter 2")), [250.0]))
  megahertz = each(1.0, 0.1, 0.01)
  expect model.solve(megahertz) fails moments.NoSolution { .. }
  resistance = 31_171.0 * (250.0 / antenna.wavelength(megahertz)).powi(4)
  expected = 1.5 * 4.0 * resistance / 600.0
  expect net_gain(model.drive(megahertz), 600.0, left).is_near(expected, 0.01 * expected)
}

test "bearings run clockwise from the aim, so 90 more is to the right" {
  aim = each(0, 150, 359)
  (more, expected) = each((0, forward), (90, -left), (180, -forward), (270, left))
  expect (direction(aim, (aim + more) % 360) - expected).length() < 1e-15
}

// Twice the power is 3.01029996 dB more, and three times is 4.77121255.
test rejection {
  2.0, 1.0            => 3.0103
  1.0, 2.0            => -3.0103
  3.0, 1.0            => 4.771213
  7.0, 1.0            => 8.45098
  1.0, 1.000000000001 => 0.0
  10.0, 0.0           => 109.0
  1e-12, 10.0         => -109.0
  1e-12, 1e-30        => 0.0
}
