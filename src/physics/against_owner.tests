// Compares the solver with figures from the owner's own.
import ../complex { Complex }
import ../design { assess }
import ../models { described_yagi, element, six_rods, three_rods }
import ../parser

fn last_impedance(text: Str) -> Complex {
  described = parser.parse(text)
  readings = assess(described, described.values()).swept.readings
  readings[readings.size - 1].impedance
}

test "a dipole of 6 mm tube has its real impedance" {
  text = "band 161.5 to 161.5 MHz\n{element("rod", 0.0, 880.0, "diameter 6")}feed rod"
  expect (last_impedance(text) - Complex { re: 73.4, im: 6.0 }).abs() < 1.0
}

test "a ground plane has its real impedance" {
  impedance = last_impedance("""
    band 160 to 163 MHz
    dimension whip 446.5
    dimension r 280
    point hub at 0,0,0
    point top at 0,0,whip
    point a at r,0,-r
    point b at -r,0,-r
    point c at 0,r,-r
    point d at 0,-r,-r
    wire whip from hub to top diameter 3 segments 11
    wire a from hub to a diameter 3
    wire b from hub to b diameter 3
    wire c from hub to c diameter 3
    wire d from hub to d diameter 3
    feed whip segment 1
    """)
  expect (impedance - Complex { re: 52.2, im: 8.6 }).abs() < 1.5
}

const quad: Str = embed "../../examples/quad.txt"

test "the example quad, which has no free ends, keeps the impedances that the owner checked" {
  described = parser.parse(quad)
  readings = assess(described, described.values()).swept.readings
  checked = [(137.8, -11.5), (143.1, -8.3), (148.2, -5.4), (153.1, -2.8), (157.8, -0.4)]
  for at, (re, im) in checked {
    expect (readings[at].impedance - Complex { re, im }).abs() < 0.02 * re.hypot(im)
  }
}

const five_rods = [
  (0.0, 1548.3),
  (-723.0, 1620.2),
  (196.4, 1289.6),
  (796.2, 1294.2),
  (1328.0, 1256.8),
]

test "Yagis that were trimmed to the edge of their match are told the SWR that they have" {
  (settings, options, rods, swr) = each(
    ("band 160 to 163 MHz", "diameter 6", six_rods[..], 2.85),
    ("band 160 to 163 MHz", "diameter 6", three_rods[..], 1.69),
    ("band 159.5 to 161.5 MHz", "diameter 6", three_rods[..], 1.47),
    ("band 88 to 108 MHz\ncable 75 ohms", "diameter 12", five_rods[..], 5.2),
  )
  expect assess(described_yagi(settings, options, rods), []).swr().is_near(swr, 0.1 * swr)
}
