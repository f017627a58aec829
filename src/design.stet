// One choice of dimensions, with the antenna that they give and how it does. Only `assess` makes a
// Design, so its figures are always its own antenna's.
import ./antenna { Antenna }
import ./description { Description }
import ./sweep { Sweep }

pub type Design {
  pub readonly values: List<F64>,
  pub readonly built: Antenna,
  pub readonly swept: Sweep,
}
  claim @built.has_clear_feed(0.0)

// Only claims call this. To them it's also none if the sweep would panic.
fn fresh_sweep(built: Antenna, cable_ohms: F64) -> Sweep? {
  sweep.across_band(built, cable_ohms) catch _ { none }
}

// Whether the antenna is the described one at these dimensions, and the figures are what it gives
// with the described cable.
pub spec fn Design.follows(self, described: Description) -> Bool {
  opaque
  @built.follows(described, @values)
    and @swept.covers(described.band)
    and fresh_sweep(@built, described.cable_ohms) is some(fresh)
    and identical(@swept, fresh)
}

pub fn assess(described: Description, values: [F64]) -> Design {
  claim if succeeds {
    identical(result.values, values) and result.follows(described)
  }

  built = antenna.lay_out(described, values)
  swept = sweep.across_band(built, described.cable_ohms)

  // This comes last, so that a model with any other fault is refused for that.
  built.check_feed(described.wires)
  Design { values, built, swept }
}

pub fn Design.swr(self) -> F64 { @swept.worst_match.swr }

pub fn Design.net_gain(self) -> F64 { @swept.weakest.net_gain() }

pub fn Design.meets(self, swr_goal: F64) -> Bool { @swr() <= swr_goal }
