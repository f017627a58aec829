// The terms that the claims in design.stet are written in. Nothing here runs.
part of design

// Whether the antenna is the described one at these dimensions, and the figures are what it gives
// with the described cable, aim and arcs.
//
// The sweep is compared twice, and neither comparison says all that the other does.
// - `fresh_sweep` doesn't go through `measure`, whose claim says nothing of the SWR or the loss.
//   Without it, `measure` could sweep with the wrong cable, and still agree with itself.
// - `fresh_figures` brings in that claim, that each arc is told its least rejection. An arc with
//   its own frequency is judged against the gain in `measure`'s sweep, so that has to be this one.
pub spec fn Design.follows(self, described: Description) -> Bool {
  opaque
  @built.follows(described, @values)
    and @swept.covers(described.band)
    and fresh_sweep(described, @built) is some(fresh)
    and identical(@swept, fresh)
    and fresh_figures(described, @built) is some((measured, rejections))
    and identical(@swept, measured)
    and identical(@rejections, rejections)
    and @rejections.size == described.arcs.size
    and @shortfall == rejection.shortfall(described.arcs, rejections)
}

// Only claims call this. To them it's also none if the sweep would panic. It repeats the steps of
// `sweep_toward` on purpose, so that a slip there can't change both.
fn fresh_sweep(described: Description, built: Antenna) -> Sweep? {
  bearings = rejection.bearings_in(described.arcs_at(none))
  unwanted = bearings.map(bearing => pattern.direction(described.aim, bearing))
  sweep.across_band(built, described.cable_ohms, unwanted) catch _ { none }
}

// Only claims call this too. What it returns is pinned down by `measure`'s own claim.
fn fresh_figures(described: Description, built: Antenna) -> (Sweep, List<Rejection>)? {
  measure(described, built) catch _ { none }
}

// Whether each arc has the least rejection that the antenna gives in it, and a place that has it.
// An arc with its own frequency is told that one, and is compared with the band's weakest gain.
spec fn are_least(
  rejections: [Rejection],
  described: Description,
  built: Antenna,
  swept: Sweep,
) -> Bool {
  rejections.size == described.arcs.size and every at, arc in described.arcs {
    told = rejections[at]
    arc.spans(told.bearing) and match arc.megahertz {
      none => rejects_across_band(built, described.aim, arc, told.level)
        and is_found_in_band(built, described.aim, told)
      some(own) => told.megahertz == own
        and is_least_at_own_frequency(described, built, swept.weakest.net_gain(), arc, told)
    }
  }
}

// For an arc with no frequency of its own: whether the antenna gives at least this much rejection
// at every whole degree of it, at every frequency to check.
spec fn rejects_across_band(built: Antenna, aim: Bearing, arc: Arc, level: Decibels) -> Bool {
  every megahertz in sweep.frequencies(built.band) {
    every bearing: Bearing {
      if arc.spans(bearing) {
        sweep.fresh_rejection_before_loss(
          Model.new(built),
          megahertz,
          pattern.direction(aim, bearing),
        ) is some(fresh) and fresh >= level
      }
    }
  }
}

// Whether the antenna has just this rejection, at its bearing and at a frequency to check.
spec fn is_found_in_band(built: Antenna, aim: Bearing, told: Rejection) -> Bool {
  sweep.frequencies(built.band).any(checked => identical(checked, told.megahertz))
    and sweep.fresh_rejection_before_loss(
      Model.new(built),
      told.megahertz,
      pattern.direction(aim, told.bearing),
    ) == told.level
}

// For an arc with its own frequency: whether the antenna gives just this rejection at its bearing
// and frequency, and at least as much there at every whole degree of the arc.
spec fn is_least_at_own_frequency(
  described: Description,
  built: Antenna,
  wanted_gain: F64,
  arc: Arc,
  told: Rejection,
) -> Bool {
  model = Model.new(built)
  station.fresh_rejection_after_loss(described, model, wanted_gain, told.megahertz, told.bearing)
      == told.level
    and every bearing: Bearing {
      if arc.spans(bearing) {
        station.fresh_rejection_after_loss(described, model, wanted_gain, told.megahertz, bearing)
            is some(fresh)
          and fresh >= told.level
      }
    }
}

// Whether each reading has the antenna's rejection toward each of these bearings.
spec fn are_read(readings: [Reading], built: Antenna, aim: Bearing, bearings: [Bearing]) -> Bool {
  checked = sweep.frequencies(built.band)
  readings.size == checked.size and every check, reading in readings {
    identical(reading.megahertz, checked[check])
      and reading.rejections.size == bearings.size
      and every at, bearing in bearings {
        sweep.fresh_rejection_before_loss(
          Model.new(built),
          checked[check],
          pattern.direction(aim, bearing),
        ) == reading.rejections[at]
      }
  }
}
