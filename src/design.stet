// One choice of dimensions, with the antenna that they give and how it does. Only `assess` makes a
// Design, so its figures are always its own antenna's.
import ./antenna { Antenna }
import ./description { Description }
import ./sweep { Sweep }

pub type Design {
  pub readonly values: List<F64>,
  pub readonly built: Antenna,
  pub readonly swept: Sweep,
}

pub spec fn Design.follows(self, described: Description) -> Bool {
  @built.follows(described, @values) and @swept.covers(described.band)
}

pub fn assess(described: Description, values: [F64]) -> Design {
  claim if succeeds {
    identical(result.values, values) and result.follows(described)
  }

  built = antenna.lay_out(described, values)
  swept = sweep.across_band(built, described.cable_ohms)
  Design { values, built, swept }
}

pub fn Design.swr(self) -> F64 { @swept.worst_match.swr }

pub fn Design.net_gain(self) -> F64 { @swept.weakest.net_gain() }

pub fn Design.meets(self, swr_goal: F64) -> Bool { @swr() <= swr_goal }
