// One choice of dimensions, with the antenna that they give and how it does. Only `assess` makes a
// Design, so its figures are always its own antenna's.
import ./antenna { Antenna }
import ./description { Decibels, Description }
import ./pattern
import ./rejection { Rejection }
import ./sweep { Sweep }

pub type Design {
  pub readonly values: List<F64>,
  pub readonly built: Antenna,
  pub readonly swept: Sweep,
  pub readonly rejections: List<Rejection>,  // The least in each arc.
  pub readonly shortfall: Decibels,
}
  claim @built.has_clear_feed(0.0)

fn measure(described: Description, built: Antenna) -> (Sweep, List<Rejection>) {
  bearings = rejection.bearings_in(described.arcs)
  unwanted = bearings.map(bearing => pattern.direction(described.aim, bearing))
  swept = sweep.across_band(built, described.cable_ohms, unwanted)
  rejections = rejection.of_arcs(described.arcs, bearings, swept.readings)
  (swept, rejections)
}

// Only claims call this. To them it's also none if measuring would panic.
fn fresh_figures(described: Description, built: Antenna) -> (Sweep, List<Rejection>)? {
  measure(described, built) catch _ { none }
}

// Whether the antenna is the described one at these dimensions, and the figures are what it gives
// with the described cable, aim and arcs.
pub spec fn Design.follows(self, described: Description) -> Bool {
  opaque
  @built.follows(described, @values)
    and @swept.covers(described.band)
    and fresh_figures(described, @built) is some((swept, rejections))
    and identical(@swept, swept)
    and identical(@rejections, rejections)
    and @shortfall == rejection.shortfall(described.arcs, rejections)
}

pub fn assess(described: Description, values: [F64]) -> Design {
  claim if succeeds {
    identical(result.values, values) and result.follows(described)
  }

  built = antenna.lay_out(described, values)
  (swept, rejections) = measure(described, built)

  // This comes last, so that a model with any other fault is refused for that.
  built.check_feed(described.wires)
  shortfall = rejection.shortfall(described.arcs, rejections)
  Design { values, built, swept, rejections, shortfall }
}

pub fn Design.swr(self) -> F64 { @swept.worst_match.swr }

pub fn Design.net_gain(self) -> F64 { @swept.weakest.net_gain() }

pub fn Design.meets(self, swr_goal: F64) -> Bool { @swr() <= swr_goal }
