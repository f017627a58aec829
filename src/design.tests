import random
import ./hallen { Rod, Yagi }
import ./models { element }
import ./parser

// A rod with a reflector behind it. Its counts are fixed, so its segments don't depend on the band.
fn pair(band: Str, cable_ohms: F64, span: F64) -> Description {
  parser.parse("""
    band {band}
    cable {cable_ohms} ohms
    dimension span {span}
    point a at 0, -span/2, 0
    point b at 0, span/2, 0
    point c at -200, -250, 0
    point d at -200, 250, 0
    wire rod from a to b diameter 2 segments 7
    wire reflector from c to d diameter 4 segments 6
    feed rod
    """)
}

test "each reading is what the antenna gives when it's described for that frequency alone" {
  (cable_ohms, span) = each((50.0, 440.0), (300.0, 520.0))
  assessed = assess(pair("280 to 310 MHz checks 4", cable_ohms, 470.0), [span])
  alone = [280, 290, 300, 310].flat_map(megahertz => {
    assess(pair("{megahertz} to {megahertz} MHz", cable_ohms, span), [span]).swept.readings
  })

  expect assessed.swept.readings == alone
  for reading in alone {
    (r, x) = (reading.impedance.re, reading.impedance.im)
    reflected = (r - cable_ohms).hypot(x) / (r + cable_ohms).hypot(x)
    expect reading.swr.is_near((1.0 + reflected) / (1.0 - reflected), 1e-9)
    expect reading.delivered.is_near(1.0 - reflected * reflected, 1e-12)
    expect reading.forward_gain > reading.backward_gain
  }
}

fn assess_yagi(yagi: Yagi, band: Str, options: Str) -> Design {
  var text = "band {band}\nfeed rod0\n"
  for at, rod in yagi.rods {
    text += element("rod{at}", rod.x, rod.length, "diameter {yagi.diameter} {options}")
  }

  assess(parser.parse(text), [])
}

// The difference halves each time that the count of segments is doubled.
test "thin Yagis in fine segments agree with Hallén's equation" {
  var rng = random.new(each(0..12)), rods = List<Rod>()
  for x in [0.0, -100.0 - 200.0 * rng.float(), 100.0 + 200.0 * rng.float()] {
    rods.push(Rod { x, length: 420.0 + 120.0 * rng.float() })
  }

  yagi = Yagi { rods, diameter: 0.1, gap: rods[0].length / 161.0 }
  found = assess_yagi(yagi, "300 to 300 MHz", "segments 161").swept.readings[0]
  expected = yagi.solve(300.0)
  expect (found.impedance - expected.impedance).abs() < 0.01 * expected.impedance.abs()
  expect found.forward_gain.is_near(expected.forward_gain, 0.015 * expected.forward_gain)
}

fn six_rods(places: [(F64, F64)]) -> Yagi {
  Yagi {
    rods: places.map(((x, length)) => Rod { x, length }),
    diameter: 6.0,
    gap: places[0].1 / 19.0,
  }
}

fn worst_swr_by_hallen(yagi: Yagi) -> F64 {
  var worst = 1.0
  for megahertz in [160.0, 161.5, 163.0] {
    impedance = yagi.solve(megahertz).impedance
    reflected =
      (impedance.re - 50.0).hypot(impedance.im) / (impedance.re + 50.0).hypot(impedance.im)
    worst = max(worst, (1.0 + reflected) / (1.0 - reflected))
  }

  worst
}

// These are the figures in README.md. Each design is what `trim` found for its band.
test "a long Yagi holds its match if it's trimmed for a band that reaches a little higher" {
  tight = six_rods([
    (0.0, 869.9),
    (-498.9, 899.3),
    (344.5, 845.8),
    (864.7, 820.2),
    (1506.6, 814.4),
    (2104.5, 820.8),
  ])
  expect assess_yagi(tight, "160 to 163 MHz", "").meets(1.5)
  expect worst_swr_by_hallen(tight).is_near(2.85, 0.05)

  wider = six_rods([
    (0.0, 864.2),
    (-499.4, 900.5),
    (367.0, 840.8),
    (878.0, 815.7),
    (1514.1, 811.8),
    (2104.4, 817.7),
  ])
  expect assess_yagi(wider, "160 to 164 MHz", "").meets(1.5)
  expect worst_swr_by_hallen(wider) < 1.4
}
