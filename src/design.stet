// One choice of dimensions, with the antenna that they give and how it does. Only `assess` makes a
// Design, so its figures are always its own antenna's.
part specs/design

import ./antenna { Antenna }
import ./description { Arc, Bearing, Decibels, Description }
import ./moments { Model }
import ./pattern
import ./rejection { Rejection }
import ./station
import ./sweep { Reading, Sweep }

pub type Design {
  pub readonly values: List<F64>,
  pub readonly built: Antenna,
  pub readonly swept: Sweep,
  pub readonly rejections: List<Rejection>,  // The least in each arc.
  pub readonly shortfall: Decibels,
}
  claim @built.has_clear_feed(0.0)

pub fn assess(described: Description, values: [F64]) -> Design {
  claim if succeeds {
    identical(result.values, values) and result.follows(described)
  }

  built = antenna.lay_out(described, values)
  (swept, rejections) = measure(described, built)

  // This comes last, so that a model with any other fault is refused for that.
  built.check_feed(described.wires)
  shortfall = rejection.shortfall(described.arcs, rejections)
  Design { values, built, swept, rejections, shortfall }
}

pub fn Design.swr(self) -> F64 { @swept.worst_match.swr }

pub fn Design.net_gain(self) -> F64 { @swept.weakest.net_gain() }

pub fn Design.meets(self, swr_goal: F64) -> Bool { @swr() <= swr_goal }

// Solves the antenna across the band and at each arc's own frequency, and judges each arc.
fn measure(described: Description, built: Antenna) -> (Sweep, List<Rejection>) {
  claim if succeeds {
    result.0.covers(built.band) and are_least(result.1, described, built, result.0)
  }

  bearings = rejection.bearings_in(described.arcs_at(none))
  prove every arc in described.arcs {
    every bearing: Bearing {
      if arc.megahertz is none and arc.spans(bearing) { bearings.has(bearing) }
    }
  }

  swept = sweep_toward(bearings, described, built)
  stations = station.hear_all(described, built, swept.weakest.net_gain())
  rejections = rejection.of_arcs(described.arcs, bearings, swept.readings, stations)
  prove every at, arc in described.arcs {
    if arc.megahertz is none {
      rejects_across_band(built, described.aim, arc, rejections[at].level)
    }
  }

  prove every at, arc in described.arcs {
    if arc.megahertz is some(own) {
      rejections[at].megahertz == own
        and is_least_at_own_frequency(
          described,
          built,
          swept.weakest.net_gain(),
          arc,
          rejections[at],
        )
    }
  }

  (swept, rejections)
}

fn sweep_toward(bearings: [Bearing], described: Description, built: Antenna) -> Sweep {
  claim if succeeds { result.covers(built.band) }
  claim if succeeds { are_read(result.readings, built, described.aim, bearings) }

  unwanted = bearings.map(bearing => pattern.direction(described.aim, bearing))
  sweep.across_band(built, described.cable_ohms, unwanted)
}
