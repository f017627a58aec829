// Compares the solver with the second one, in hallen.tests.
import random
import ../antenna
import ../complex { Complex }
import ../description { Description }
import ../design { Design, assess }
import ../models { described_yagi, dipole, six_rods, solved, three_rods }
import ../parser
import ../trim
import ./hallen { Rod, Yagi }

test "a half-wave dipole agrees with Hallén's equation, however it's divided" {
  // The current isn't free to curve within the feed's gap, so a long gap is a little further off.
  (count, margin) = each((7, 2.0), (21, 1.0), (41, 1.0))
  diameter = each(0.01, 0.5, 2.0, 6.0)
  tube = Yagi { rods: [Rod { x: 0.0, length: 500.0 }], diameter, gap: 500.0 / F64(count) }
  found = solved(dipole(500.0, "diameter {diameter} segments {count}")).impedance
  expect (found - tube.solve(299.792458).impedance).abs() < margin
}

test "thin Yagis in fine segments agree with Hallén's equation" {
  var rng = random.new(each(0..12)), rods = List<Rod>()
  for x in [0.0, -100.0 - 200.0 * rng.float(), 100.0 + 200.0 * rng.float()] {
    rods.push(Rod { x, length: 420.0 + 120.0 * rng.float() })
  }

  yagi = Yagi { rods, diameter: 0.1, gap: rods[0].length / 161.0 }
  places = rods.map(rod => (rod.x, rod.length))
  described = described_yagi("band 300 to 300 MHz", "diameter 0.1 segments 161", places)
  found = assess(described, []).swept.readings[0]
  expected = yagi.solve(300.0)
  expect (found.impedance - expected.impedance).abs() < 0.01 * expected.impedance.abs()
  expect found.forward_gain.is_near(expected.forward_gain, 0.015 * expected.forward_gain)
}

// Solves the design's rods by Hallén's equation, with the same gap, at the same frequencies.
fn expect_true_match(described: Description, told: Design, steps: Int = 24) {
  rods = told.built.rods
  yagi = Yagi {
    rods: rods.map(rod => Rod { x: rod.ends()[0].x, length: rod.length }),
    diameter: rods[0].diameter,
    gap: rods[0].length / F64(rods[0].segments.size),
    steps,
  }

  cable = Complex { re: described.cable_ohms }
  var worst = 1.0
  for reading in told.swept.readings {
    impedance = yagi.solve(reading.megahertz).impedance
    reflected = ((impedance - cable) / (impedance + cable)).abs()
    worst = max(worst, (1.0 + reflected) / (1.0 - reflected))
  }

  expect told.swr().is_near(worst, 0.1 * worst)
}

// A Yagi of 3 to 6 rods, 3 to 12 mm thick, for a band between 88 and 460 MHz. The first 16 seeds
// give each count of rods at each corner of those limits. Its first three lengths can be trimmed.
fn drawn_yagi(seed: Int, options: Str) -> Description {
  var rng = random.new(seed)
  (diameter, middle) = if seed < 16 {
    ([3, 12][seed / 4 % 2], [89.0, 455.0][seed / 8])
  } else {
    (3 + rng.below(10), 89.0 + 366.0 * rng.float())
  }

  wavelength = antenna.wavelength(middle)
  var text = "band {middle * 0.99} to {middle * 1.01} MHz checks 2\nfeed rod0\n", ahead = 0.0
  for at in 0..3 + seed % 4 {
    spacing = wavelength * (0.1 + 0.2 * rng.float())
    if at >= 2 { ahead += spacing }
    x = if at == 1 { -spacing } else { ahead }
    length = wavelength * ([0.45, 0.48, 0.41][min(at, 2)] + 0.03 * rng.float())
    range = if at < 3 { "from {length * 0.9} to {length * 1.1}" } else { "" }
    text += """
      dimension length{at} {length} {range}
      point left{at} at {x}, -length{at}/2, 0
      point right{at} at {x}, length{at}/2, 0
      wire rod{at} from left{at} to right{at} diameter {diameter} {options}

      """
  }

  parser.parse(text)
}

test "a Yagi's worst SWR is within 10% of the second solver's" {
  described = drawn_yagi(each(0..32), "")
  expect_true_match(described, assess(described, described.values()))
}

test "a Yagi's worst SWR is within 10% of the second solver's, in long segments too" {
  described = drawn_yagi(each(0..16), "segments 7")
  expect_true_match(described, assess(described, described.values()))
}

// Trimming seeks the very edge of the match, where a small error counts for most.
test "a trimmed Yagi's worst SWR is within 10% of the second solver's" {
  set_time_limit(120s)
  described = drawn_yagi(each(4, 13, 15), "")
  expect_true_match(described, trim.improve(described, assess(described, described.values())).best)
}

const packed_uhf = [
  (0.0, 292.9),
  (-40.3, 324.9),
  (26.6, 306.2),
  (220.1, 295.4),
  (474.9, 288.6),
  (726.6, 290.4),
]

const packed_fm = [
  (0.0, 1532.2),
  (-171.7, 1671.3),
  (136.7, 1593.0),
  (1157.0, 1536.8),
  (2467.3, 1505.5),
  (3746.0, 1516.2),
]

// `trim` found these for one frequency, with a director 0.04 wavelengths from the fed rod. In its
// usual steps, the second solver is over 10% from its own answer in finer ones.
test "tightly packed Yagis agree with the second solver once its steps are fine enough" {
  set_time_limit(120s)
  (megahertz, diameter, rods) = each((450, 3, packed_uhf), (88, 8, packed_fm))
  described =
    described_yagi("band {megahertz} to {megahertz} MHz checks 1", "diameter {diameter}", rods)
  expect_true_match(described, assess(described, []), steps: 64)
}

// The second solver only gives the gain forward, so its Yagi is turned around for the gain behind.
test "a Yagi's rejection from behind agrees with the second solver's" {
  places = each(three_rods[..], six_rods[..])
  gains = [1.0, -1.0].map(facing => {
    rods = places.map(((x, length)) => Rod { x: x * facing, length })
    Yagi { rods, diameter: 6.0, gap: rods[0].length / 19.0 }.solve(160.0).forward_gain
  })

  settings = "band 160 to 160 MHz\naim 200 degrees\nreject back from 20 to 20 degrees by 9 dB"
  told = assess(described_yagi(settings, "diameter 6", places), []).rejections[0]
  expect (F64(told.level.units) / 1e6).is_near(10.0 * (gains[0] / gains[1]).log10(), 0.3)
}

test "a Yagi's rejection of another frequency from behind agrees with the second solver's" {
  megahertz = each(91.5, 152.6, 175.0)
  gains = [(1.0, 160.0), (-1.0, megahertz)].map(((facing, solved_at)) => {
    rods = three_rods.map(((x, length)) => Rod { x: x * facing, length })
    figures = Yagi { rods, diameter: 6.0, gap: rods[0].length / 19.0 }.solve(solved_at)
    cable = Complex { re: 50.0 }
    reflected = (figures.impedance - cable) / (figures.impedance + cable)
    figures.forward_gain * (1.0 - reflected.abs_squared())
  })

  settings = "band 160 to 160 MHz\nreject back from 180 to 180 degrees by 9 dB at {megahertz} MHz"
  told = assess(described_yagi(settings, "diameter 6", three_rods), []).rejections[0]
  expect (F64(told.level.units) / 1e6).is_near(10.0 * (gains[0] / gains[1]).log10(), 0.3)
}
