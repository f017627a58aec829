// Descriptions that tests share.
import random
import vectors { vec3 }
import ./antenna
import ./description { Description, Position }
import ./moments { Model, Solution }
import ./parser

// At this band's one frequency, a wavelength is exactly 1,000 mm.
pub const meter_band = "band 299.792458 to 299.792458 MHz"

// A straight wire along y, with its middle at `x`. `options` has its diameter, and any count.
pub fn element(name: Str, x: F64, length: F64, options: Str) -> Text {
  """
    point {name}_left at {x}, {-length / 2.0}, 0
    point {name}_right at {x}, {length / 2.0}, 0
    wire {name} from {name}_left to {name}_right {options}

    """
}

// A fed rod through the origin, along y or upright. `settings` has the band and any cable, and
// `span` has the rod's length and any range.
pub fn fed_rod(settings: Str, span: Str, options: Str, is_upright: Bool = false) -> Text {
  (left, right) = if is_upright { ("0, -span/2", "0, span/2") } else { ("-span/2, 0", "span/2, 0") }
  """
    {settings}
    dimension span {span}
    point rod_left at 0, {left}
    point rod_right at 0, {right}
    wire rod from rod_left to rod_right {options}
    feed rod

    """
}

pub fn dipole(length: F64, options: Str) -> Text { fed_rod(meter_band, "{length}", options) }

// A 6 mm rod for the station's own band, which matches best at about 880 mm. It takes seven lines.
pub fn station_rod(
  span: Str,
  segments: Int? = none,
  checks: Int = 3,
  is_upright: Bool = false,
) -> Text {
  options = if segments is some(count) { "diameter 6 segments {count}" } else { "diameter 6" }
  fed_rod("band 160 to 163 MHz checks {checks}\ncable 75 ohms", span, options, is_upright)
}

// A square loop in the y-z plane, fed in the middle of its bottom side.
pub fn square_loop(side: F64, options: Str) -> Text {
  """
    {meter_band}
    dimension side {side} from {side / 2.0} to {side * 2.0}
    point a at 0, -side/2, -side/2
    point b at 0, side/2, -side/2
    point c at 0, side/2, side/2
    point d at 0, -side/2, side/2
    wire bottom from a to b {options}
    wire right from b to c {options}
    wire top from d to c {options}
    wire left from d to a {options}
    feed bottom

    """
}

// Where two wires meet, turned and moved at random. `along` and `across` are unit vectors at a
// right angle.
pub type Joint { hub: Position, along: Position, across: Position }

pub fn turned_joint(edit rng: random.Rng) -> Joint {
  directions = List.filled_by(3, _ => {
    vec3(rng.float() - 0.5, rng.float() - 0.5, rng.float() - 0.5)
  })

  along = directions[0] / directions[0].length()
  across = along.cross(directions[1]) / along.cross(directions[1]).length()
  Joint { hub: directions[2] * 10.0.pow(8.0 * rng.float()), along, across }
}

// Describes the joint as p0, the top of a 450 mm mast as p1, and as p2, the tip of a wire that
// leaves the mast at this angle.
pub fn Joint.points(self, degrees: F64, length: F64) -> Text {
  angle = degrees.to_radians()
  tip = @hub + (@along * angle.cos() + @across * angle.sin()) * length
  var text = ""
  for at, point in [@hub, @hub + @along * 450.0, tip] {
    text += "point p{at} at {point.x.to_fixed(9)}, {point.y.to_fixed(9)}, {point.z.to_fixed(9)}\n"
  }

  text
}

// The first rod is fed. Each is given as its place along x, and its length.
pub fn described_yagi(settings: Str, options: Str, rods: [(F64, F64)]) -> Description {
  var text = "{settings}\nfeed rod0\n"
  for at, (x, length) in rods { text += element("rod{at}", x, length, options) }
  parser.parse(text)
}

pub const six_rods = [
  (0.0, 869.9),
  (-498.9, 899.3),
  (344.5, 845.8),
  (864.7, 820.2),
  (1506.6, 814.4),
  (2104.5, 820.8),
]

pub const three_rods = [(0.0, 842.1), (-500.0, 897.4), (499.8, 809.8)]

// Solves a description as it stands, at the top of its band.
pub fn solved(text: Str) -> Solution {
  described = parser.parse(text)
  Model.new(antenna.lay_out(described, described.values())).solve(described.band.high)
}
