// The cutting list has to say where the feed is, and give the very antenna that was solved.
import random
import server/scenarios { run_command, write_file }
import ../design
import ../main { quad, with_tool }
import ../parser
import ../report
import ../sweep

const ground_plane = """
  band 160 to 163 MHz checks 3
  point hub at 0, 0, 0
  point top at 0, 0, 450
  point east at 400, 0, -300
  point west at -400, 0, -300
  wire east from east to hub diameter 2 segments 5
  wire whip from hub to top diameter 2 segments 5
  wire west from hub to west diameter 2 segments 5
  feed whip segment 1

  """

test "the break for the feed is in the named segment, from the wire's first point" with scenarios {
  with_tool(() => {
    (feed, line) = each(
      ("whip segment 1", "whip 45.0 mm from hub, in segment 1"),
      ("whip segment 4", "whip 315.0 mm from hub, in segment 4"),
      ("whip", "whip 225.0 mm from hub, in segment 3"),
      ("east segment 5", "east 450.0 mm from east, in segment 5"),
    )
    write_file("plane", ground_plane.replace("whip segment 1", feed))
    expect run_command("solve plane").stdout
      .contains("\nFeed: break {line}.\nJoin at hub: east, whip, west.\n\n")
  })
}

// A bent wire and a loose one, of any thickness and count, at whole tenths of a millimeter.
fn odd_antenna(seed: u8) -> Text {
  var rng = random.new(seed)
  options =
    List.filled_by(3, _ => "diameter {F64(1 + rng.below(40)) / 8.0} segments {4 + rng.below(3)}")
  offsets = List.filled_by(6, _ => F64(rng.below(1500)) / 10.0)
  """
    band 160 to 163 MHz checks 3
    cable 75 ohms
    dimension arm 400 from 350 to 500
    point low at {offsets[0]}, {offsets[1]}, -420
    point bend at 0, 0, 0
    point high at -{offsets[2]}, {offsets[3]}, arm
    point c at -300, {offsets[4]}, -300
    point d at -400, -{offsets[5]}, 300
    wire loose from d to c {options[0]}
    wire lower from {if rng.chance(0.5) { "low to bend" } else { "bend to low" }} {options[1]}
    wire upper from bend to high {options[2]}
    feed {if rng.chance(0.5) { "lower" } else { "upper" }} segment {1 + rng.below(4)}
    """
}

const micron = 0.001

// Describes the antenna that someone would build from just this report's cutting list, for the same
// band, cable, goal and arcs as the original. The list's lengths have to agree with its positions.
fn as_built(original: Str, printed: Str) -> Text {
  kept = original.lines()
    .filter(line => line.words().first() is some("band" | "cable" | "goal" | "aim" | "reject"))
  lines = printed.lines()
  heading = lines.find("CUTTING LIST (mm)") else panic("a report has a cutting list")
  var text = kept.join("\n") + "\n", points = Set<Text>()
  var segment_lengths = Map<Text, F64>()
  for line in lines[heading + 2..] {
    words = line.replace("(", "").replace(")", "").replace(",", "").words().map(word => copy word)
    if words is ["Feed:", "break", wire, distance, "mm", "from", _, "in", "segment", last] {
      number = last.trim_suffix(".")
      segment = segment_lengths.get(wire) else panic("the fed wire is listed")
      expect number_in(distance).is_near(segment * (number_in(number) - 0.5), micron)
      return "{text}{points.keys().join("\n")}\nfeed {wire} segment {number}"
    }

    [name, length, diameter, count, from, x1, y1, z1, to, x2, y2, z2] = words else panic("a row")
    offsets = [(x1, x2), (y1, y2), (z1, z2)].map(((a, b)) => number_in(b) - number_in(a))
    span = offsets[0].hypot(offsets[1]).hypot(offsets[2])
    expect number_in(length).is_near(span, micron)
    segment_lengths[name] = span / number_in(count)
    points.add("point {from} at {x1}, {y1}, {z1}")
    points.add("point {to} at {x2}, {y2}, {z2}")
    text += "wire {name} from {from} to {to} diameter {diameter} segments {count}\n"
  }

  panic("a cutting list has a feed")
}

fn number_in(word: Str) -> F64 { word.to_float() else panic("`{word}` is a number") }

test "an antenna that's built from the cutting list gives the same report" with scenarios {
  with_tool(() => {
    seed = each(0..12)
    command = if seed < 3 { "trim" } else { "solve" }
    write_file("odd", odd_antenna(u8(seed)))
    printed = run_command("{command} odd --currents").stdout
    write_file("built", as_built(odd_antenna(u8(seed)), printed))
    rebuilt = run_command("solve built --currents")
    expect rebuilt.exit_code == 0 and printed.ends_with(rebuilt.stdout)
  })
}

test "an antenna that's built from the cutting list has the rejection that was told"
    with scenarios {
  with_tool(() => {
    seed = u8(each(0..3))
    text = """
      {odd_antenna(seed)}
      goal swr 3
      aim 40 degrees
      reject far from 190 to 250 degrees by 4 dB
      reject near from 300 to 5 degrees by 0.5 dB
      {each("", "reject paging from 180 to 200 degrees by 6 dB at 152.6 MHz")}
      """
    write_file("odd", text)
    printed = run_command("trim odd").stdout
    write_file("built", as_built(text, printed))
    rebuilt = run_command("solve built").stdout
    expect rebuilt.contains("\nREJECTION, AIMED AT 40") and printed.ends_with(rebuilt)
  })
}

// A bent wire and a loose one, for a wavelength from 10 mm to 10 m, with points that fall anywhere.
fn unrounded_antenna(seed: u16) -> Text {
  var rng = random.new(seed)
  wavelength = 10.0.pow(1.0 + 3.0 * rng.float())
  megahertz = 299_792.458 / wavelength
  var text = "band {megahertz * 0.99} to {megahertz} MHz checks 2\n"
  for name, corner in [(0, 0, -4), (0, 0, 0), (0, 0, 4), (-3, 0, -4), (-3, 0, 4)] {
    var steps = List<Text>()
    for whole in [corner.0, corner.1, corner.2] {
      steps.push(((F64(whole) + rng.float()) * wavelength / 20.0).to_fixed(12))
    }

    text += "point p{name} at {steps.join(", ")}\n"
  }

  options = "diameter {wavelength / 500.0} segments 5"
  """
    {text}
    wire lower from p0 to p1 {options}
    wire upper from p1 to p2 {options}
    wire loose from p3 to p4 {options}
    feed upper segment {1 + rng.below(5)}
    """
}

fn readings(text: Str) -> List<sweep.Reading> {
  design.assess(parser.parse(text), []).swept.readings
}

test "at any size, the cutting list gives the antenna whose figures are printed" (seed: u16) {
  text = unrounded_antenna(seed)
  described = parser.parse(text)
  printed = report.on_design(described, design.assess(described, []), false)
  rebuilt = readings(as_built(text, printed))
  for at, told in readings(text) {
    expect (rebuilt[at].impedance - told.impedance).abs() < 1e-4 * told.impedance.abs()
    expect rebuilt[at].net_gain().is_near(told.net_gain(), 1e-4 * told.net_gain())
  }
}

test "the quad that's built from its trimmed cutting list meets the goal too" with scenarios {
  with_tool(() => {
    // These are the dimensions that `trim` finds. Each corner is half a side from the middle.
    trimmed = quad
      .replace("170 from", "169.4 from")
      .replace("185 from", "178 from")
      .replace("130 from", "103.5 from")
    write_file("quad", trimmed)
    printed = run_command("solve quad").stdout
    expect printed.contains("which meets the goal of 1.3.")
    write_file("built", as_built(trimmed, printed))
    rebuilt = run_command("solve built").stdout
    expect rebuilt.contains("which meets the goal of 1.3.")
    expect rebuilt == printed
  })
}
