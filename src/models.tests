// Descriptions for tests. At this band's one frequency, a wavelength is exactly 1,000 mm.

pub const meter_band = "band 299.792458 to 299.792458 MHz"

// A straight wire along y, with its middle at `x`. `options` has its diameter, and any count.
pub fn element(name: Str, x: F64, length: F64, options: Str) -> Text {
  """
    point {name}_left at {x}, {-length / 2.0}, 0
    point {name}_right at {x}, {length / 2.0}, 0
    wire {name} from {name}_left to {name}_right {options}

    """
}

pub fn dipole(length: F64, options: Str) -> Text {
  "{meter_band}\n{element("rod", 0.0, length, options)}feed rod\n"
}

// A square loop in the y-z plane, fed in the middle of its bottom side.
pub fn square_loop(side: F64, options: Str) -> Text {
  """
    {meter_band}
    dimension side {side} from {side / 2.0} to {side * 2.0}
    point a at 0, -side/2, -side/2
    point b at 0, side/2, -side/2
    point c at 0, side/2, side/2
    point d at 0, -side/2, side/2
    wire bottom from a to b {options}
    wire right from b to c {options}
    wire top from d to c {options}
    wire left from d to a {options}
    feed bottom

    """
}
