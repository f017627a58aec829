import random
import ./models { element, meter_band, turned_joint }
import ./parser

// A rod with a reflector behind it. Its counts are fixed, so its segments don't depend on the band.
fn pair(band: Str, cable_ohms: F64, span: F64) -> Description {
  parser.parse("""
    band {band}
    cable {cable_ohms} ohms
    dimension span {span}
    point a at 0, -span/2, 0
    point b at 0, span/2, 0
    point c at -200, -250, 0
    point d at -200, 250, 0
    wire rod from a to b diameter 2 segments 7
    wire reflector from c to d diameter 4 segments 6
    feed rod
    """)
}

test "each reading is what the antenna gives when it's described for that frequency alone" {
  (cable_ohms, span) = each((50.0, 440.0), (300.0, 520.0))
  assessed = assess(pair("280 to 310 MHz checks 4", cable_ohms, 470.0), [span])
  alone = [280, 290, 300, 310].flat_map(megahertz => {
    assess(pair("{megahertz} to {megahertz} MHz", cable_ohms, span), [span]).swept.readings
  })

  expect assessed.swept.readings == alone
  for reading in alone {
    (r, x) = (reading.impedance.re, reading.impedance.im)
    reflected = (r - cable_ohms).hypot(x) / (r + cable_ohms).hypot(x)
    expect reading.swr.is_near((1.0 + reflected) / (1.0 - reflected), 1e-9)
    expect reading.delivered.is_near(1.0 - reflected * reflected, 1e-12)
    expect reading.forward_gain > reading.backward_gain
  }
}

fn refusal_of(text: Str) -> Text {
  _ = assess(parser.parse(text), []) catch refusal { return "{refusal}" }
  "accepted"
}

const inside_mast =
  "wire lead: the middle of its feed segment is inside mast, where it can't be broken"

// A lead of 5 segments leaves the end of a 40 mm mast, at a right angle or more. So the nearest
// point of the mast's axis is their joint. They're turned, moved and described at random.
test "a feed is refused just when its middle is no farther out than a wire's surface" (seed: u16) {
  var rng = random.new(seed)
  joint = turned_joint(edit rng)
  degrees = 90.0 + 30.0 * F64(rng.below(4))
  number = 1 + rng.below(3)
  from_axis = each(15.0, 19.999, 20.0, 20.001, 25.0)
  var text = "{meter_band}\n{joint.points(degrees, from_axis * 5.0 / (F64(number) - 0.5))}"
  (route, fed) = if rng.chance(0.5) { ("p0 to p2", number) } else { ("p2 to p0", 6 - number) }
  var wires: List<Text> = [
    "wire mast from {if rng.chance(0.5) { "p0 to p1" } else { "p1 to p0" }} diameter 40",
    "wire lead from {route} diameter 2 segments 5",
  ]
  rng.shuffle(edit wires)
  text += "{wires.join("\n")}\nfeed lead segment {fed}"
  expect refusal_of(text) == if from_axis > 20.0 { "accepted" } else { inside_mast }
}

test "a model that has another fault too is refused for that one" {
  buried = """
    band 160 to 163 MHz
    point hub at 0, 0, 0
    point top at 0, 0, 450
    point tip at 60, 0, 0
    wire lead from hub to tip diameter 2 segments 3
    wire mast from hub to top diameter 40
    feed lead segment 1

    """
  expect refusal_of(buried) == inside_mast
  (faulty, reason) = each(
    (buried + element("last", 500.0, 900.0, "diameter 2 segments 2"), "too long"),
    (buried + element("last", 40.0, 900.0, "diameter 2"), "it touches lead"),
    (buried.replace("160 to", "0.001 to"), "radiates too little"),
  )
  expect refusal_of(faulty).contains(reason)
}

fn rejections_in(text: Str) -> List<Rejection> { assess(parser.parse(text), []).rejections }

test "an upright rod hears every bearing alike, so an arc is told its start and the lowest check" {
  expect rejections_in("""
    band 160 to 163 MHz checks 3
    point low at 123.4, -56.7, -440
    point high at 123.4, -56.7, 440
    wire rod from low to high diameter 6
    feed rod
    aim 180 degrees
    reject north from 350 to 10 degrees by 10 dB
    """)
    == [Rejection { level: 0.0, bearing: 350, megahertz: 160.0 }]
}

// A rod and a reflector that's off to one side, so that no two bearings are heard alike.
fn skewed(band: Str) -> Text {
  """
    band {band}
    cable 75 ohms
    aim 30 degrees
    point a at 0, -200, -100
    point b at 0, 200, 100
    point c at -150, -180, -120
    point d at -230, 260, 110
    wire rod from a to b diameter 2 segments 13
    wire reflector from c to d diameter 4 segments 12
    feed rod

    """
}

// Describes the antenna for the arc's frequency alone, and walks along the arc.
fn plain_rejection(arc: Arc, megahertz: F64, wanted_gain: F64) -> Rejection {
  alone = assess(parser.parse(skewed("{megahertz} to {megahertz} MHz")), [])
  solution = Model.new(alone.built).solve(megahertz)
  var least = Rejection { level: 999.0, bearing: 0, megahertz }
  for step in 0..360 {
    bearing = (arc.from + step) % 360
    heard = pattern.gain(solution, pattern.direction(30, bearing)) * alone.swept.weakest.delivered
    level = pattern.rejection(wanted_gain, heard)
    if level < least.level { least = Rejection { level, bearing, megahertz } }
    if bearing == arc.to { break }
  }

  least
}

test "mixed arcs are each told what a plain walk finds, and leave the band's figures alone" (
  seed: u8,
) {
  var rng = random.new(seed)
  bare = skewed("290 to 320 MHz checks 3")
  lines = List.filled_by(1 + rng.below(5), at => {
    from = 31 + rng.below(359)
    to = from + rng.below(390 - from)
    ending = ["", "at 40 MHz", "at 270 MHz", "at 305 MHz", "at 650 MHz"][rng.below(5)]
    "reject arc{at} from {from % 360} to {to % 360} degrees by 9 dB {ending}"
  })

  described = parser.parse(bare + lines.join("\n"))
  told = assess(described, [])
  untold = assess(parser.parse(bare), [])
  expect told.swept.readings.map(reading => Reading { ..reading, rejections: [] })
    == untold.swept.readings
  for at, arc in described.arcs {
    expect told.rejections[at] == match arc.megahertz {
      none => rejections_in(bare + lines[at])[0]
      some(own) => plain_rejection(arc, own, untold.net_gain())
    }
  }
}
