import vectors

const dipole = """
  band 160 to 163 MHz  # the remote pickup channels
  dimension span 880 from 800 to 950

  point left at 0, -span/2, 0
  point right at 0, span / 2, 10
  wire rod from left to right diameter 6
  feed rod
  """

fn mistake_in(text: Str) -> Text {
  _ = parse(text) catch mistake { return "{mistake}" }
  "no mistake"
}

fn mistake_with(before: Str, after: Str) -> Text { mistake_in(dipole.replace(before, after)) }

test "a description is read, with defaults for what it leaves out" {
  described = parse(dipole)
  expect described.band == Band { low: 160.0, high: 163.0, checks: 9 }
  expect described.cable_ohms == 50.0 and described.swr_goal == 1.5
  expect described.dimensions == [Dimension { name: "span", value: 880.0, low: 800.0, high: 950.0 }]
  expect described.points[1].position([900.0]) == vectors.vec3(0.0, 450.0, 10.0)
  expect described.wires == [Wire { name: "rod", from: 0, to: 1, diameter: 6.0, segments: none }]
  expect described.feed == Feed { wire: 0, segment: none }
  expect described.aim == 0 and described.arcs.is_empty()
}

test "every option is read, and lines may come in any order" {
  described = parse("""
    feed second segment 2
    wire first from a to b diameter 2
    wire second from c to b diameter 1.5 segments 4
    point a at 0, 0, 0
    point b at 0, 0, mast
    point c at 1, 2, 3
    dimension mast 300
    goal swr 1.2
    cable 75 ohms
    band 450 to 456 MHz checks 4
    """)
  expect described.band == Band { low: 450.0, high: 456.0, checks: 4 }
  expect described.cable_ohms == 75.0 and described.swr_goal == 1.2
  expect described.dimensions == [Dimension { name: "mast", value: 300.0, low: 300.0, high: 300.0 }]
  expect described.wires[1] == Wire { name: "second", from: 2, to: 1, diameter: 1.5, segments: 4 }
  expect described.feed == Feed { wire: 1, segment: 2 }
}

test "a band of one frequency is checked once" {
  expect parse(dipole.replace("163", "160")).band.checks == 1
}

test "there has to be exactly one feed" {
  expect mistake_with("feed rod", "") == "there has to be a line `feed WIRE [segment NUMBER]`"
  expect mistake_in("{dipole}\nfeed rod segment 1") == "line 8: there can be only one `feed` line"
  expect mistake_with("feed rod", "feed rod rod") == "line 7: expected `feed WIRE [segment NUMBER]`"
  expect mistake_with("feed rod", "feed mast") == "line 7: no wire is named `mast`"
  expect mistake_with("feed rod", "feed rod segment 3")
    == "line 7: to feed a segment by its number, say how many segments `rod` has"
}

test "a number outside its range is refused" {
  expect mistake_with("160", "170") == "line 1: a band has to go from low to high, above 0 MHz"
  expect mistake_with("160", "0") == "line 1: a band has to go from low to high, above 0 MHz"
  expect mistake_with("163", "nan") == "line 1: `nan` isn't a number of at most a billion"
  expect mistake_with("MHz", "MHz checks 1")
    == "line 1: it takes 2 checks to cover both ends of a band"
  expect mistake_with("880", "799") == "line 2: 799 isn't from 800 to 950"
  expect mistake_with("diameter 6", "diameter 0")
    == "line 6: a diameter has to be at least 0.001 mm"
  expect mistake_with("diameter 6", "diameter 6 segments 0")
    == "line 6: `0` isn't a whole number from 1 to 100000"
  for ohms in ["-50", "0", "0.000999"] {
    expect mistake_in("cable {ohms} ohms\n{dipole}")
      == "line 1: a cable's impedance has to be at least 0.001 ohms"
  }

  expect mistake_in("goal swr 0.9\n{dipole}") == "line 1: an SWR can't be below 1"
}

test "a mistake in a name or in the wording is refused" {
  expect mistake_with("wire", "rod")
    == "line 6: `rod` isn't one of band, cable, goal, dimension, point, wire, feed, aim, reject"
  expect mistake_with("MHz", "kHz") == "line 1: expected `band LOW to HIGH MHz [checks COUNT]`"
  expect mistake_with("point right", "point left") == "line 5: `left` is defined twice"
  expect mistake_with("to right", "to tip") == "line 6: no point is named `tip`"
  expect mistake_with(", 10", "") == "line 5: expected `point NAME at X, Y, Z`"
  expect mistake_with("-span/2", "-spam/2")
    == "line 4: expected a number or a multiple of a dimension, but found `spam/2`"
  expect mistake_with("dimension span", "dimension half-span")
    == "line 2: `half-span` has to be a letter, and then letters, digits or _"
}

test "a damaged description is read or refused" (position: u16, new_byte: u8?) {
  var bytes = copy dipole.bytes
  at = Int(position) % bytes.size
  if new_byte is some(byte) { bytes[at] = byte } else { bytes.truncate(at) }
  described = parse(bytes.utf8_lossy()) catch _ { return }
  expect described.feed.wire < described.wires.size
}

test "the ends of each number's range are allowed" {
  described = parse("goal swr 1\n" + dipole.replace("diameter 6", "diameter 0.001 segments 100000"))
  expect described.swr_goal == 1.0
  expect described.wires[0].diameter == 0.001 and described.wires[0].segments == 100_000
  expect parse("cable 0.001 ohms\n{dipole}").cable_ohms == 0.001
}

test "a line that stops short is refused" {
  expect mistake_in("cable 75\n{dipole}") == "line 1: expected `cable IMPEDANCE ohms`"
  expect mistake_in("goal 2\n{dipole}") == "line 1: expected `goal swr RATIO`"
  expect mistake_with("feed rod", "feed") == "line 7: expected `feed WIRE [segment NUMBER]`"
}

test "arcs are read in their order, and may overlap, pass north or share a wire's name" {
  described = parse("""
    reject rod from 300 to 20 degrees by 18 dB
    {dipole}
    reject campus from 359 to 0 degrees by 12.5 dB
    aim 150 degrees
    """)
  expect described.aim == 150
  expect described.arcs == [
    Arc { name: "rod", from: 300, to: 20, goal: 18.0, needed: 18.0 },
    Arc { name: "campus", from: 359, to: 0, goal: 12.5, needed: 12.5 },
  ]
}

test "an arc may end with its own frequency, written as the band's are" {
  (word, megahertz) = each(("152.6", 152.6), ("161", 161.0), ("4.5e2", 450.0))
  expect parse("reject paging from 30 to 40 degrees by 18 dB at {word} MHz\n{dipole}").arcs
    == [Arc { name: "paging", from: 30, to: 40, goal: 18.0, needed: 18.0, megahertz }]
}

fn needed_for(goal: Str) -> Text {
  parse("reject a from 9 to 9 degrees by {goal} dB\n{dipole}").arcs[0].needed.text()
}

// The floats nearest to 0.1 and 8.3 are a little above them.
test needed_for {
  "0.1"        => "0.100000"
  "8.3"        => "8.300000"
  "18.0000001" => "18.000001"
  "1e-300"     => "0.000001"
  "1e9"        => "1000000000.000000"
}

const paging = "aim 150 degrees\nreject paging from 300 to 20 degrees by 18 dB\n"

test "a mistake in an aim or an arc is refused, with its line" {
  usage = "expected `reject NAME from BEARING to BEARING degrees by GOAL dB [at FREQUENCY MHz]`"
  (before, after, message) = each(
    ("150", "360", "line 1: `360` isn't a whole number from 0 to 359"),
    ("150 degrees", "150", "line 1: expected `aim BEARING degrees`"),
    ("dB", "dB\naim 150 degrees", "line 3: there can be only one `aim` line"),
    ("300", "-1", "line 2: `-1` isn't a whole number from 0 to 359"),
    ("20", "360", "line 2: `360` isn't a whole number from 0 to 359"),
    ("20", "20.5", "line 2: `20.5` isn't a whole number from 0 to 359"),
    ("18", "0", "line 2: an arc's goal has to be above 0 dB"),
    ("18", "-3", "line 2: an arc's goal has to be above 0 dB"),
    ("18", "nan", "line 2: `nan` isn't a number of at most a billion"),
    (" dB", "", "line 2: {usage}"),
    ("dB", "dB more", "line 2: {usage}"),
    ("dB", "dB at 0 MHz", "line 2: an arc's frequency has to be above 0 MHz"),
    ("dB", "dB at -0 MHz", "line 2: an arc's frequency has to be above 0 MHz"),
    ("dB", "dB at -152.6 MHz", "line 2: an arc's frequency has to be above 0 MHz"),
    ("dB", "dB at nan MHz", "line 2: `nan` isn't a number of at most a billion"),
    ("dB", "dB at 2e9 MHz", "line 2: `2e9` isn't a number of at most a billion"),
    ("dB", "dB at 152.6", "line 2: {usage}"),
    ("dB", "dB at 152.6 kHz", "line 2: {usage}"),
    ("dB", "dB on 152.6 MHz", "line 2: {usage}"),
    ("dB", "dB at 152.6 MHz more", "line 2: {usage}"),
    ("dB", "dB\nreject", "line 3: {usage}"),
    ("paging", "2way", "line 2: `2way` has to be a letter, and then letters, digits or _"),
    ("dB", "dB\nreject paging from 1 to 2 degrees by 3 dB", "line 3: `paging` is defined twice"),
  )
  expect mistake_in(paging.replace(before, after) + dipole) == message
}

test "an arc is refused just when it includes the aim" {
  (from, to) = each((300, 20), (20, 300), (90, 90), (0, 359), (181, 180), (182, 180))
  var walked: List<Int> = [from]
  while walked.last() != to { walked.push((from + walked.size) % 360) }
  for aim in 0..360 {
    text = "reject paging from {from} to {to} degrees by 18 dB\naim {aim} degrees\n{dipole}"
    refusal = "line 1: `paging` includes the aim, at {aim} degrees"
    expect mistake_in(text) == if walked.has(aim) { refusal } else { "no mistake" }
  }
}

expect mistake_in("reject north from 350 to 10 degrees by 3 dB\n{dipole}")
  == "line 1: `north` includes the aim, at 0 degrees"

expect mistake_in("{dipole}\nreject paging from 350 to 10 degrees by 10 dB at 152.6 MHz")
  == "line 8: `paging` includes the aim, at 0 degrees"
