import random
import ./antenna
import ./complex { Complex }
import ./hallen { Rod, Yagi }
import ./models { element, meter_band, turned_joint }
import ./parser
import ./trim

// A rod with a reflector behind it. Its counts are fixed, so its segments don't depend on the band.
fn pair(band: Str, cable_ohms: F64, span: F64) -> Description {
  parser.parse("""
    band {band}
    cable {cable_ohms} ohms
    dimension span {span}
    point a at 0, -span/2, 0
    point b at 0, span/2, 0
    point c at -200, -250, 0
    point d at -200, 250, 0
    wire rod from a to b diameter 2 segments 7
    wire reflector from c to d diameter 4 segments 6
    feed rod
    """)
}

test "each reading is what the antenna gives when it's described for that frequency alone" {
  (cable_ohms, span) = each((50.0, 440.0), (300.0, 520.0))
  assessed = assess(pair("280 to 310 MHz checks 4", cable_ohms, 470.0), [span])
  alone = [280, 290, 300, 310].flat_map(megahertz => {
    assess(pair("{megahertz} to {megahertz} MHz", cable_ohms, span), [span]).swept.readings
  })

  expect assessed.swept.readings == alone
  for reading in alone {
    (r, x) = (reading.impedance.re, reading.impedance.im)
    reflected = (r - cable_ohms).hypot(x) / (r + cable_ohms).hypot(x)
    expect reading.swr.is_near((1.0 + reflected) / (1.0 - reflected), 1e-9)
    expect reading.delivered.is_near(1.0 - reflected * reflected, 1e-12)
    expect reading.forward_gain > reading.backward_gain
  }
}

fn refusal_of(text: Str) -> Text {
  _ = assess(parser.parse(text), []) catch refusal { return "{refusal}" }
  "accepted"
}

const inside_mast =
  "wire lead: the middle of its feed segment is inside mast, where it can't be broken"

// A lead of 5 segments leaves the end of a 40 mm mast, at a right angle or more. So the nearest
// point of the mast's axis is their joint. They're turned, moved and described at random.
test "a feed is refused just when its middle is no farther out than a wire's surface" (seed: u16) {
  var rng = random.new(seed)
  joint = turned_joint(edit rng)
  degrees = 90.0 + 30.0 * F64(rng.below(4))
  number = 1 + rng.below(3)
  from_axis = each(15.0, 19.999, 20.0, 20.001, 25.0)
  var text = "{meter_band}\n{joint.points(degrees, from_axis * 5.0 / (F64(number) - 0.5))}"
  (route, fed) = if rng.chance(0.5) { ("p0 to p2", number) } else { ("p2 to p0", 6 - number) }
  var wires: List<Text> = [
    "wire mast from {if rng.chance(0.5) { "p0 to p1" } else { "p1 to p0" }} diameter 40",
    "wire lead from {route} diameter 2 segments 5",
  ]
  rng.shuffle(edit wires)
  text += "{wires.join("\n")}\nfeed lead segment {fed}"
  expect refusal_of(text) == if from_axis > 20.0 { "accepted" } else { inside_mast }
}

test "a model that has another fault too is refused for that one" {
  buried = """
    band 160 to 163 MHz
    point hub at 0, 0, 0
    point top at 0, 0, 450
    point tip at 60, 0, 0
    wire lead from hub to tip diameter 2 segments 3
    wire mast from hub to top diameter 40
    feed lead segment 1

    """
  expect refusal_of(buried) == inside_mast
  (faulty, reason) = each(
    (buried + element("last", 500.0, 900.0, "diameter 2 segments 2"), "too long"),
    (buried + element("last", 40.0, 900.0, "diameter 2"), "it touches lead"),
    (buried.replace("160 to", "0.001 to"), "radiates too little"),
  )
  expect refusal_of(faulty).contains(reason)
}

fn last_impedance(text: Str) -> Complex {
  described = parser.parse(text)
  readings = assess(described, described.values()).swept.readings
  readings[readings.size - 1].impedance
}

// These two impedances are from the owner's own solver.
test "a dipole of 6 mm tube has its real impedance" {
  text = "band 161.5 to 161.5 MHz\n{element("rod", 0.0, 880.0, "diameter 6")}feed rod"
  expect (last_impedance(text) - Complex { re: 73.4, im: 6.0 }).abs() < 1.0
}

test "a ground plane has its real impedance" {
  impedance = last_impedance("""
    band 160 to 163 MHz
    dimension whip 446.5
    dimension r 280
    point hub at 0,0,0
    point top at 0,0,whip
    point a at r,0,-r
    point b at -r,0,-r
    point c at 0,r,-r
    point d at 0,-r,-r
    wire whip from hub to top diameter 3 segments 11
    wire a from hub to a diameter 3
    wire b from hub to b diameter 3
    wire c from hub to c diameter 3
    wire d from hub to d diameter 3
    feed whip segment 1
    """)
  expect (impedance - Complex { re: 52.2, im: 8.6 }).abs() < 1.5
}

const quad: Str = embed "../examples/quad.txt"

test "the example quad, which has no free ends, keeps the impedances that the owner checked" {
  described = parser.parse(quad)
  readings = assess(described, described.values()).swept.readings
  checked = [(137.8, -11.5), (143.1, -8.3), (148.2, -5.4), (153.1, -2.8), (157.8, -0.4)]
  for at, (re, im) in checked {
    expect (readings[at].impedance - Complex { re, im }).abs() < 0.02 * re.hypot(im)
  }
}

// The first rod is fed. Each is given as its place along x, and its length.
fn described_yagi(settings: Str, options: Str, rods: [(F64, F64)]) -> Description {
  var text = "{settings}\nfeed rod0\n"
  for at, (x, length) in rods { text += element("rod{at}", x, length, options) }
  parser.parse(text)
}

const six_rods = [
  (0.0, 869.9),
  (-498.9, 899.3),
  (344.5, 845.8),
  (864.7, 820.2),
  (1506.6, 814.4),
  (2104.5, 820.8),
]

const three_rods = [(0.0, 842.1), (-500.0, 897.4), (499.8, 809.8)]

const five_rods = [
  (0.0, 1548.3),
  (-723.0, 1620.2),
  (196.4, 1289.6),
  (796.2, 1294.2),
  (1328.0, 1256.8),
]

test "Yagis that were trimmed to the edge of their match are told the SWR that they have" {
  (settings, options, rods, swr) = each(
    ("band 160 to 163 MHz", "diameter 6", six_rods[..], 2.85),
    ("band 160 to 163 MHz", "diameter 6", three_rods[..], 1.69),
    ("band 159.5 to 161.5 MHz", "diameter 6", three_rods[..], 1.47),
    ("band 88 to 108 MHz\ncable 75 ohms", "diameter 12", five_rods[..], 5.2),
  )
  expect assess(described_yagi(settings, options, rods), []).swr().is_near(swr, 0.1 * swr)
}

// Solves the design's rods by Hallén's equation, with the same gap, at the same frequencies.
fn expect_true_match(described: Description, told: Design, steps: Int = 24) {
  rods = told.built.rods
  yagi = Yagi {
    rods: rods.map(rod => Rod { x: rod.segments[0].start.position.x, length: rod.length }),
    diameter: rods[0].diameter,
    gap: rods[0].length / F64(rods[0].segments.size),
    steps,
  }

  cable = Complex { re: described.cable_ohms }
  var worst = 1.0
  for reading in told.swept.readings {
    impedance = yagi.solve(reading.megahertz).impedance
    reflected = ((impedance - cable) / (impedance + cable)).abs()
    worst = max(worst, (1.0 + reflected) / (1.0 - reflected))
  }

  expect told.swr().is_near(worst, 0.1 * worst)
}

// A Yagi of 3 to 6 rods, 3 to 12 mm thick, for a band between 88 and 460 MHz. The first 16 seeds
// give each count of rods at each corner of those limits. Its first three lengths can be trimmed.
fn drawn_yagi(seed: Int, options: Str) -> Description {
  var rng = random.new(seed)
  (diameter, middle) = if seed < 16 {
    ([3, 12][seed / 4 % 2], [89.0, 455.0][seed / 8])
  } else {
    (3 + rng.below(10), 89.0 + 366.0 * rng.float())
  }

  wavelength = antenna.wavelength(middle)
  var text = "band {middle * 0.99} to {middle * 1.01} MHz checks 2\nfeed rod0\n", ahead = 0.0
  for at in 0..3 + seed % 4 {
    spacing = wavelength * (0.1 + 0.2 * rng.float())
    if at >= 2 { ahead += spacing }
    x = if at == 1 { -spacing } else { ahead }
    length = wavelength * ([0.45, 0.48, 0.41][min(at, 2)] + 0.03 * rng.float())
    range = if at < 3 { "from {length * 0.9} to {length * 1.1}" } else { "" }
    text += """
      dimension length{at} {length} {range}
      point left{at} at {x}, -length{at}/2, 0
      point right{at} at {x}, length{at}/2, 0
      wire rod{at} from left{at} to right{at} diameter {diameter} {options}

      """
  }

  parser.parse(text)
}

test "a Yagi's worst SWR is within 10% of the second solver's" {
  described = drawn_yagi(each(0..32), "")
  expect_true_match(described, assess(described, described.values()))
}

test "a Yagi's worst SWR is within 10% of the second solver's, in long segments too" {
  described = drawn_yagi(each(0..16), "segments 7")
  expect_true_match(described, assess(described, described.values()))
}

// Trimming seeks the very edge of the match, where a small error counts for most.
test "a trimmed Yagi's worst SWR is within 10% of the second solver's" {
  set_time_limit(120s)
  described = drawn_yagi(each(4, 13, 15), "")
  expect_true_match(described, trim.improve(described, assess(described, described.values())).best)
}

const packed_uhf = [
  (0.0, 292.9),
  (-40.3, 324.9),
  (26.6, 306.2),
  (220.1, 295.4),
  (474.9, 288.6),
  (726.6, 290.4),
]

const packed_fm = [
  (0.0, 1532.2),
  (-171.7, 1671.3),
  (136.7, 1593.0),
  (1157.0, 1536.8),
  (2467.3, 1505.5),
  (3746.0, 1516.2),
]

// `trim` found these for one frequency, with a director 0.04 wavelengths from the fed rod. In its
// usual steps, the second solver is over 10% from its own answer in finer ones.
test "tightly packed Yagis agree with the second solver once its steps are fine enough" {
  set_time_limit(120s)
  (megahertz, diameter, rods) = each((450, 3, packed_uhf), (88, 8, packed_fm))
  described =
    described_yagi("band {megahertz} to {megahertz} MHz checks 1", "diameter {diameter}", rods)
  expect_true_match(described, assess(described, []), steps: 64)
}

test "thin Yagis in fine segments agree with Hallén's equation" {
  var rng = random.new(each(0..12)), rods = List<Rod>()
  for x in [0.0, -100.0 - 200.0 * rng.float(), 100.0 + 200.0 * rng.float()] {
    rods.push(Rod { x, length: 420.0 + 120.0 * rng.float() })
  }

  yagi = Yagi { rods, diameter: 0.1, gap: rods[0].length / 161.0 }
  places = rods.map(rod => (rod.x, rod.length))
  described = described_yagi("band 300 to 300 MHz", "diameter 0.1 segments 161", places)
  found = assess(described, []).swept.readings[0]
  expected = yagi.solve(300.0)
  expect (found.impedance - expected.impedance).abs() < 0.01 * expected.impedance.abs()
  expect found.forward_gain.is_near(expected.forward_gain, 0.015 * expected.forward_gain)
}

fn rejections_in(text: Str) -> List<Rejection> { assess(parser.parse(text), []).rejections }

// The second solver only gives the gain forward, so its Yagi is turned around for the gain behind.
test "a Yagi's rejection from behind agrees with the second solver's" {
  places = each(three_rods[..], six_rods[..])
  gains = [1.0, -1.0].map(facing => {
    rods = places.map(((x, length)) => Rod { x: x * facing, length })
    Yagi { rods, diameter: 6.0, gap: rods[0].length / 19.0 }.solve(160.0).forward_gain
  })

  settings = "band 160 to 160 MHz\naim 200 degrees\nreject back from 20 to 20 degrees by 9 dB"
  told = assess(described_yagi(settings, "diameter 6", places), []).rejections[0]
  expect (F64(told.level.units) / 1e6).is_near(10.0 * (gains[0] / gains[1]).log10(), 0.3)
}

test "an upright rod hears every bearing alike, so an arc is told its start and the lowest check" {
  expect rejections_in("""
    band 160 to 163 MHz checks 3
    point low at 123.4, -56.7, -440
    point high at 123.4, -56.7, 440
    wire rod from low to high diameter 6
    feed rod
    aim 180 degrees
    reject north from 350 to 10 degrees by 10 dB
    """)
    == [Rejection { level: 0.0, bearing: 350, megahertz: 160.0 }]
}

// A rod and a reflector that's off to one side, so that no two bearings are heard alike.
fn skewed(band: Str) -> Text {
  """
    band {band}
    cable 75 ohms
    aim 30 degrees
    point a at 0, -200, -100
    point b at 0, 200, 100
    point c at -150, -180, -120
    point d at -230, 260, 110
    wire rod from a to b diameter 2 segments 13
    wire reflector from c to d diameter 4 segments 12
    feed rod

    """
}

// Describes the antenna for the arc's frequency alone, and walks along the arc.
fn plain_rejection(arc: Arc, megahertz: F64, wanted_gain: F64) -> Rejection {
  alone = assess(parser.parse(skewed("{megahertz} to {megahertz} MHz")), [])
  solution = Model.new(alone.built).solve(megahertz)
  var least = Rejection { level: 999.0, bearing: 0, megahertz }
  for step in 0..360 {
    bearing = (arc.from + step) % 360
    heard = pattern.gain(solution, pattern.direction(30, bearing)) * alone.swept.weakest.delivered
    level = pattern.rejection(wanted_gain, heard)
    if level < least.level { least = Rejection { level, bearing, megahertz } }
    if bearing == arc.to { break }
  }

  least
}

test "mixed arcs are each told what a plain walk finds, and leave the band's figures alone" (
  seed: u8,
) {
  var rng = random.new(seed)
  bare = skewed("290 to 320 MHz checks 3")
  lines = List.filled_by(1 + rng.below(5), at => {
    from = 31 + rng.below(359)
    to = from + rng.below(390 - from)
    ending = ["", "at 40 MHz", "at 270 MHz", "at 305 MHz", "at 650 MHz"][rng.below(5)]
    "reject arc{at} from {from % 360} to {to % 360} degrees by 9 dB {ending}"
  })

  described = parser.parse(bare + lines.join("\n"))
  told = assess(described, [])
  untold = assess(parser.parse(bare), [])
  expect told.swept.readings.map(reading => Reading { ..reading, rejections: [] })
    == untold.swept.readings
  for at, arc in described.arcs {
    expect told.rejections[at] == match arc.megahertz {
      none => rejections_in(bare + lines[at])[0]
      some(own) => plain_rejection(arc, own, untold.net_gain())
    }
  }
}

test "a Yagi's rejection of another frequency from behind agrees with the second solver's" {
  megahertz = each(91.5, 152.6, 175.0)
  gains = [(1.0, 160.0), (-1.0, megahertz)].map(((facing, solved_at)) => {
    rods = three_rods.map(((x, length)) => Rod { x: x * facing, length })
    figures = Yagi { rods, diameter: 6.0, gap: rods[0].length / 19.0 }.solve(solved_at)
    cable = Complex { re: 50.0 }
    reflected = (figures.impedance - cable) / (figures.impedance + cable)
    figures.forward_gain * (1.0 - reflected.abs_squared())
  })

  settings = "band 160 to 160 MHz\nreject back from 180 to 180 degrees by 9 dB at {megahertz} MHz"
  told = assess(described_yagi(settings, "diameter 6", three_rods), []).rejections[0]
  expect (F64(told.level.units) / 1e6).is_near(10.0 * (gains[0] / gains[1]).log10(), 0.3)
}
