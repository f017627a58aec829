import ./models { dipole, element, meter_band, solved, square_loop }

fn ohms(text: Str) -> Complex { solved(text).impedance }

fn is_within(percent: F64, found: F64, expected: F64) -> Bool {
  found.is_near(expected, expected.abs() * percent / 100.0)
}

test "a short dipole has the textbook's resistance, and is a capacitor" {
  impedance = ohms(dipole(20.0, "diameter 0.001 segments 41"))
  expect is_within(5.0, impedance.re, 20.0 * (pi * 0.02).powi(2))
  expect is_within(5.0, impedance.im, -120.0 * ((10.0 / 0.0005).ln() - 1.0) / (pi * 0.02).tan())
}

test "a small loop has the textbook's resistance and inductance" {
  impedance = ohms(square_loop(5.0, "diameter 0.02"))
  expect is_within(1.0, impedance.re, 31_171.0 * 0.005.powi(4))
  expect is_within(1.0, impedance.im, 4.0 * space_ohms * 0.005 * ((5.0 / 0.01).ln() - 0.774))
}

// Two wires along y that are joined at both ends, and fed in the middle of the one named `fed`.
fn hairpin(length: F64, spacing: F64, fed: Str) -> Text {
  """
    {meter_band}
    {element("near", 0.0, length, "diameter 0.2")}
    {element("far", spacing, length, "diameter 0.2")}
    wire left from near_left to far_left diameter 0.2
    wire right from near_right to far_right diameter 0.2
    feed {fed}
    """
}

test "a shorted pair of wires is a transmission line" {
  line_ohms = space_ohms / pi * (2.0 / 0.2).acosh()
  expect is_within(3.0, ohms(hairpin(125.0, 2.0, "left")).im, line_ohms * (tau * 0.125).tan())
}

test "a folded dipole has four times a dipole's resistance" {
  // A wire that's as thick as the pair, in effect, has the geometric mean of radius and spacing.
  plain = ohms(dipole(480.0, "diameter {2.0 * (0.1 * 2.0).sqrt()}"))
  expect is_within(3.0, ohms(hairpin(480.0, 2.0, "near")).re, 4.0 * plain.re)
}

test "a wire is the same when it's turned, and described in pieces that run either way" {
  pieces = """
    {meter_band}
    point a at 1000, 0, 0
    point b at 1040, 60, 120
    point c at 1080, 120, 240
    point d at 1120, 180, 360
    wire first from {each("a to b", "b to a")} diameter 2 segments 5
    wire second from {each("b to c", "c to b")} diameter 2 segments 5
    wire third from {each("c to d", "d to c")} diameter 2 segments 5
    feed second
    """
  expect (ohms(pieces) - ohms(dipole(420.0, "diameter 2 segments 15"))).abs() < 1e-3
}

test "two antennas hear each other equally" {
  pair = """
    {dipole(480.0, "diameter 2 segments 11")}
    point a at 150, -100, -80
    point b at 220, 250, 60
    wire other from a to b diameter 5 segments 7
    """
  number = each(1, 2, 7)
  heard_by_other = solved(pair).currents[10 + number].mean()
  heard_by_rod = solved(pair.replace("feed rod", "feed other segment {number}")).currents[5].mean()
  expect (heard_by_other - heard_by_rod).abs() < 1e-9 * heard_by_rod.abs()
}

test "a stub of one segment is the same whichever way it runs, and wherever it's listed" {
  arms = """
    {meter_band}
    point hub at 0, 0, 0
    point left at 0, -240, 0
    point right at 0, 240, 0
    point top at 0, 0, 90
    wire left from left to hub diameter 4 segments 5
    wire right from hub to right diameter 4 segments 5
    feed left

    """
  expected = ohms(arms + "wire stub from hub to top diameter 4 segments 1")
  stub = "wire stub from {each("hub to top", "top to hub")} diameter 4 segments 1\n"
  expect (ohms(stub + arms) - expected).abs() < 1e-4 * expected.abs()
}

test "current is shared out at a joint, and is zero at a free end" {
  currents = solved("""
    {meter_band}
    point hub at 0, 0, 0
    point top at 0, 0, 240
    point east at 200, 0, -150
    point west at -200, 0, -150
    wire east from east to hub diameter 2 segments 6
    wire whip from hub to top diameter 2 segments 6
    wire west from hub to west diameter 2 segments 6
    feed whip segment 1
    """).currents
  whip = currents[6].at_start
  expect whip.abs() > 0.01
  expect (currents[5].at_end - whip / 2.0).abs() < 1e-6
  expect (currents[12].at_start + whip / 2.0).abs() < 1e-6
  expect [currents[0].at_start, currents[11].at_end, currents[17].at_end] == [Complex {}; 3]
}

test "an antenna that's too small to radiate is refused" {
  expect solved(square_loop(0.1, "diameter 0.001")) fails NoSolution { .. }
}

test "only the named segment is driven" {
  // A wire is the same from either end, and off its middle it has a higher resistance.
  rod = dipole(480.0, "diameter 2 segments 9")
  number = each(1..5)
  near_start = solved(rod.replace("feed rod", "feed rod segment {number}"))
  near_end = solved(rod.replace("feed rod", "feed rod segment {10 - number}"))
  expect near_start.currents[number - 1].segment.is_feed
  expect (near_start.impedance - near_end.impedance).abs() < 1e-4 * near_end.impedance.abs()
  expect near_start.impedance.re > ohms(rod.replace("feed rod", "feed rod segment {number + 1}")).re
}

test "every wire of a joint takes part in it, however many meet and whichever way they run" {
  radials = each(1..6)
  inward = each(0, 0b010101, 0b101010, 0b111111)
  var text = "{meter_band}\npoint hub at 0, 0, 0\nfeed w{each(0, radials)} segment 2\n"
  for at in 0..=radials {
    angle = tau * F64(at) / F64(radials + 1)
    (x, y) = ((200.0 * angle.cos()).round(), (200.0 * angle.sin()).round())
    route = if ((inward >> at) & 1) == 1 { "p{at} to hub" } else { "hub to p{at}" }
    text += "point p{at} at {x}, {y}, {20 * at}\nwire w{at} from {route} diameter 2 segments 3\n"
  }

  var leaving = List<Complex>()
  for current in solved(text).currents {
    if current.segment.start.node == :point(0) { leaving.push(current.at_start) }
    if current.segment.end.node == :point(0) { leaving.push(-current.at_end) }
  }

  expect leaving.size == radials + 1
  expect leaving.all(amperes => amperes.abs() > 1e-5)
  expect leaving.sum(amperes => amperes.re).hypot(leaving.sum(amperes => amperes.im)) < 1e-12
}
