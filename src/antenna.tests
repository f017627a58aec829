import random
import ./models { dipole, element, meter_band, square_loop, turned_joint }
import ./parser

fn laid_out(text: Str) -> Antenna {
  described = parser.parse(text)
  lay_out(described, described.values())
}

fn refusal_of(text: Str) -> Text {
  _ = laid_out(text) catch refusal { return "{refusal}" }
  "accepted"
}

fn counts(text: Str) -> List<Int> { laid_out(text).rods.map(rod => rod.segments.size) }

fn feeds(text: Str) -> List<Int> {
  segments = laid_out(text).segments()
  List.filled_by(segments.size, at => at).filter(at => segments[at].is_feed)
}

test "a wire gets 40 segments a wavelength, or an odd count if it's fed" {
  expect counts(dipole(490.0, "diameter 2") + element("other", 200.0, 490.0, "diameter 2"))
    == [21, 20]
  expect counts(dipole(20.0, "diameter 1")) == [3]
}

test "a thick wire gets as many segments as its thickness allows" {
  expect counts(dipole(480.0, "diameter 20") + element("other", 200.0, 480.0, "diameter 20"))
    == [11, 12]
}

test "segments may be a tenth of the shortest wavelength, and no more" {
  expect refusal_of(dipole(500.0, "diameter 2 segments 5")) == "accepted"
  expect refusal_of(dipole(500.1, "diameter 2 segments 5"))
    == "wire rod: its segments of 100.020 mm are too long: a tenth of the shortest wavelength is 100.000 mm"
  expect laid_out(
    dipole(500.0, "diameter 2 segments 5").replace(meter_band, "band 100 to 300 MHz")
  ) fails Refusal { fault: :too_long(_, _), .. }
}

// Two arcs, the second of which is at this frequency.
fn arcs_up_to(megahertz: Str) -> Text {
  """
    reject low from 90 to 270 degrees by 3 dB at 100 MHz
    reject high from 90 to 270 degrees by 3 dB at {megahertz} MHz
    """
}

test "segments may be a tenth of the wavelength at an arc's frequency, and no more" {
  pair =
    dipole(250.0, "diameter 2 segments 7") + element("other", 200.0, 250.0, "diameter 2 segments 5")
  expect refusal_of(pair + arcs_up_to("599.584916")) == "accepted"
  expect refusal_of(pair + arcs_up_to("600"))
    == "wire other: its segments of 50.000 mm are too long for the arc at 600 MHz: a tenth of that wavelength is 49.965 mm"
}

test "segments that are too long for several arcs are refused for the first at the top frequency" {
  twin = "\nreject twin from 90 to 270 degrees by 3 dB at 2000 MHz"
  lower = "reject lower from 90 to 270 degrees by 3 dB at 1500 MHz\n"
  expect laid_out(dipole(490.0, "diameter 2") + lower + arcs_up_to("2000") + twin) fails Refusal {
    fault: :too_long_for_arc(_, _, TopArc { name: "high", .. }),
    ..,
  }
}

test "an arc's frequency has no say in how a wire is divided" {
  rod = dipole(490.0, "diameter 2")
  expect laid_out(rod + arcs_up_to(each("1", "300", "1200"))).rods == laid_out(rod).rods
  expect laid_out(rod + arcs_up_to(each("1300", "1e9"))) fails Refusal {
    fault: :too_long_for_arc(_, _, _),
    ..,
  }
}

test "segments may be twice their diameter, and no less" {
  expect refusal_of(dipole(500.0, "diameter 10 segments 25")) == "accepted"
  expect refusal_of(dipole(499.9, "diameter 10 segments 25"))
    == "wire rod: its segments of 19.996 mm are too short: twice its diameter is 20.000 mm"
  expect laid_out(dipole(0.0, "diameter 2")) fails Refusal { fault: :too_short(_, _), .. }
}

test "a wire that's too thick for any count is refused" {
  expect laid_out(dipole(500.0, "diameter 60")) fails Refusal { fault: :too_long(_, _), .. }
}

test "a model with no room for its matrix is refused" {
  expect refusal_of(dipole(1e9, "diameter 2"))
    == "wire rod: it takes the model past 100000 segments"
  expect refusal_of(
    dipole(500.0, "diameter 2") + element("other", 200.0, 1e6, "diameter 2 segments 99980")
  ) == "wire other: it takes the model past 100000 segments"
}

test "a lone segment with two free ends is refused" {
  expect laid_out(dipole(50.0, "diameter 2 segments 1")) fails Refusal {
    fault: :no_path_for_current,
    ..,
  }

  expect refusal_of(square_loop(50.0, "diameter 2 segments 1")) == "accepted"
}

test "the feed is the segment that was named, or else the middle one" {
  expect feeds(dipole(500.0, "diameter 2 segments 7")) == [3]
  eight =
    element("other", 200.0, 500.0, "diameter 2 segments 6") + dipole(500.0, "diameter 2 segments 8")
  expect feeds(eight.replace("feed rod", "feed rod segment 1")) == [6]
  expect feeds(eight.replace("feed rod", "feed rod segment 8")) == [13]
  expect refusal_of(eight.replace("feed rod", "feed rod segment 9"))
    == "wire rod: the feed is past its last segment, which is number 8"
  expect refusal_of(eight)
    == "wire rod: none of its 8 segments is in the middle, so say which is the feed"
}

test "a loop stays closed at any size" (extra: u8) {
  antenna = lay_out(parser.parse(square_loop(250.0, "diameter 2")), [125.0 + F64(extra) * 1.1])
  ends = antenna.segments().flat_map(segment => [segment.start, segment.end])
  for end in ends { expect ends.count(other => other == end) == 2 }
}

test "wires that touch without a joint are refused" {
  expect refusal_of(dipole(500.0, "diameter 2") + element("other", 1.5, 400.0, "diameter 2"))
    == "wire other: it touches rod, and wires may only meet at an end point that both name"
  expect refusal_of(dipole(500.0, "diameter 2") + element("other", 2.5, 400.0, "diameter 2"))
    == "accepted"
}

test "a wire so far out that rounding would bend it is refused" {
  expect refusal_of("""
    band 160 to 160 MHz
    dimension far 1e9
    point a at 1e7 * far, 0, 0
    point b at 1e7 * far + 900, 0, 0
    wire rod from a to b diameter 2
    feed rod
    """)
    == "wire rod: it has a coordinate of more than a billion mm"
}

// The limits are tested on the segments themselves, to within what rounding can do so far out.
test "a slanted wire is refused, or has no segment too long or too short" (
  size: [u8; 3],
  diameter: u8,
  count: u8?,
  is_far: Bool,
) {
  start = if is_far { 999_000_000.1 } else { 0.0 }
  thickness = F64(diameter) / 10.0 + 0.1
  wire_options = if count is some(n) { "segments {Int(n) % 20 * 2 + 3}" } else { "" }
  built = laid_out("""
    band 100 to 299.792458 MHz
    point a at {start}, -{start}, {start}
    point b at {start} + {size[0]} * 3.3, -{start} - {size[1]} * 1.7, {start} + {size[2]}
    wire rod from a to b diameter {thickness} {wire_options}
    feed rod
    """) catch Refusal(_) {
    return
  }

  for segment in built.segments() {
    expect segment.radius * 2.0 == thickness
    expect 2.0 * thickness - 1e-6 <= segment.axis().length() <= 100.0 + 1e-6
  }
}

// Two wires from one point: 400 mm along x in `count` segments, and 100 mm out to `tip` in 5.
fn fork(count: Int, tip: Str) -> Text {
  wires = [
    "wire long from {each("hub to far", "far to hub")} diameter 2 segments {count}",
    "wire short from {each("hub to tip", "tip to hub")} diameter 2 segments 5",
  ]
  first = each(0, 1)
  """
    {meter_band}
    point hub at 0, 0, 0
    point far at 400, 0, 0
    point tip at {tip}, 0
    {wires[first]}
    {wires[1 - first]}
    feed short
    """
}

// In each refused fork, just one wire's first segment ends within 2 mm of the other's axis.
test "a fork is refused if either wire's first segment is still touching the other" {
  (count, tip, is_apart) =
    each((5, "100, 9", false), (5, "100, 11", true), (40, "100, 19", false), (40, "100, 21", true))
  text = fork(count, tip)
  if is_apart {
    expect refusal_of(text) == "accepted"
  } else {
    expect laid_out(text) fails Refusal { fault: :touches(_), .. }
  }
}

test "a wire is checked against every earlier one, each at its own thickness" {
  others =
    element("thick", 100.0, 400.0, "diameter 10") + element("far", 300.0, 400.0, "diameter 2")
  start = dipole(500.0, "diameter 2") + others
  expect refusal_of(start + element("last", 106.1, 400.0, "diameter 2")) == "accepted"
  (x, touched) = each((-1.9, "rod"), (105.9, "thick"), (301.9, "far"))
  expect refusal_of(start + element("last", x, 400.0, "diameter 2"))
    == "wire last: it touches {touched}, and wires may only meet at an end point that both name"
}

fn samples(rod: Rod) -> List<Position> {
  rod.segments.flat_map(segment => List.filled_by(9, at => segment.at(F64(at) / 8.0)))
}

// Thick wires among a few points on a small grid, so that many cross, overlap or fold.
test "in a tangle that's accepted, two wires only overlap next to a joint of theirs" (seed: u8) {
  var rng = random.new(seed), text = "{meter_band}\nfeed w0 segment 1\n"
  for at in 0..5 {
    text += "point p{at} at {40 * rng.below(4)}, {40 * rng.below(4)}, {5 * rng.below(3)}\n"
  }

  for at in 0..3 {
    options = "diameter {1 + rng.below(8)} segments {2 + rng.below(4)}"
    text += "wire w{at} from p{at} to p{(at + 1 + rng.below(4)) % 5} {options}\n"
  }

  rods = (laid_out(text) catch Refusal(_) { return }).rods
  for at, rod in rods {
    for other_at, other in rods {
      if at == other_at { continue }
      reach = (rod.diameter + other.diameter) / 2.0
      nodes = other.segments.flat_map(segment => [segment.start.node, segment.end.node])
      joints = [rod.segments[0].start, rod.segments[rod.segments.size - 1].end].filter(
        end => nodes.has(end.node)
      )
      allowed = max(reach, rod.segments[0].axis().length())
      others = samples(other)
      for point in samples(rod) {
        if others.any(on_other => (on_other - point).length() < reach) {
          expect joints.any(joint => (joint.position - point).length() <= allowed)
        }
      }
    }
  }
}

test "the usual count follows the top of a wide band" {
  expect counts(dipole(490.0, "diameter 2").replace(meter_band, "band 30 to 299.792458 MHz"))
    == [21]
}

test "a single segment may be joined at either end" {
  stub = "point tip at 50, 250, 0\nwire stub from {each("rod_right to tip", "tip to rod_right")}"
  expect counts("{dipole(500.0, "diameter 2")}{stub} diameter 2 segments 1") == [21, 1]
  expect refusal_of(dipole(50.0, "diameter 2 segments 1"))
    == "wire rod: it's joined to nothing, so it needs at least 2 segments to carry current"
}

test "a model may have 100,000 segments, and reach a billion mm at either end of a wire" {
  expect counts(
    dipole(500.0, "diameter 2") + element("other", 200.0, 1e6, "diameter 2 segments 99979")
  ) == [21, 99_979]
  edge = """
    {meter_band}
    point a at 999999500, 0, 0
    point b at 1000000000, 0, 0
    wire rod from {each("a to b", "b to a")} diameter 2
    feed rod
    """
  expect refusal_of(edge) == "accepted"
  expect laid_out(edge.replace("1000000000", "1000000000 + 1")) fails Refusal {
    fault: :too_far,
    ..,
  }
}

test "a thin wire may leave a slanted mast at a right angle" {
  expect refusal_of("""
    band 450 to 456 MHz
    point hub at 0, 0, 0
    point top at 0, -0.5 * 325, 0.866 * 325
    point tip at 0, 0.866 * 155, 0.5 * 155
    wire mast from hub to top diameter 32
    wire whip from hub to tip diameter 2
    feed whip
    """)
    == "accepted"
}

// A thick mast and a thin whip from one point, turned and moved at random. The whip's first segment
// ends well within the mast's radius.
test "whether a joint is accepted follows from its angle, however it's turned" (seed: u16) {
  var rng = random.new(seed)
  joint = turned_joint(edit rng)
  degrees = each(45.0, 89.999, 90.0, 90.001, 180.0)
  var text = "{meter_band}\nfeed whip\n{joint.points(degrees, 150.0)}"
  text += "wire mast from p0 to p1 diameter 40\nwire whip from p2 to p0 diameter 2 segments 15"
  if degrees >= 90.0 {
    expect refusal_of(text) == "accepted"
  } else {
    expect laid_out(text) fails Refusal { fault: :touches(_), .. }
  }
}
