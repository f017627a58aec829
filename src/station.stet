// Listens at each unwanted station's own frequency, and compares it with the wanted signal as the
// two reach the cable. Nothing here has a say in the band's figures.
import parallel
import ./antenna { Antenna }
import ./description { Bearing, Decibels, Description, Megahertz }
import ./moments { Model }
import ./pattern
import ./rejection { Rejection }

// A frequency that some arcs give as their own, with the rejection there toward each of their
// bearings.
pub type Station { pub readonly megahertz: Megahertz, pub readonly by_bearing: List<Rejection> }

// The rejection that an arc with its own frequency is judged by. Only claims call this, and to them
// it's also none if solving would panic.
pub fn fresh_rejection_after_loss(
  described: Description,
  model: Model,
  wanted_gain: F64,
  megahertz: F64,
  bearing: Bearing,
) -> Decibels? {
  solution = model.drive(megahertz) catch _ { return none }
  toward = pattern.direction(described.aim, bearing)
  pattern.rejection(wanted_gain, pattern.net_gain(solution, described.cable_ohms, toward))
}

// Whether the station has every bearing of the arcs that give its frequency, and each level is what
// solving the model there gives.
pub spec fn is_heard(
  station: Station,
  described: Description,
  model: Model,
  wanted_gain: F64,
) -> Bool {
  every found in station.by_bearing {
    identical(found.megahertz, station.megahertz)
      and fresh_rejection_after_loss(
        described, model, wanted_gain, station.megahertz, found.bearing,
      ) == found.level
  }
    and every arc in described.arcs {
      every bearing: Bearing {
        if arc.megahertz == station.megahertz and arc.spans(bearing) {
          any found in station.by_bearing { found.bearing == bearing }
        }
      }
    }
}

fn own_frequencies(described: Description) -> List<Megahertz> {
  var frequencies = List<Megahertz>()
  for arc in described.arcs {
    if arc.megahertz is some(own) { frequencies.push_unique(own) }
  }

  frequencies
}

fn hear(described: Description, model: Model, wanted_gain: F64, megahertz: Megahertz) -> Station {
  claim if succeeds { is_heard(result, described, model, wanted_gain) }

  solution = model.drive(megahertz)
  by_bearing = rejection.bearings_in(described.arcs_at(megahertz)).map(bearing => {
    toward = pattern.direction(described.aim, bearing)
    level = pattern.rejection(wanted_gain, pattern.net_gain(solution, described.cable_ohms, toward))
    Rejection { level, bearing, megahertz }
  })

  Station { megahertz, by_bearing }
}

// Solves the antenna once at each frequency that an arc gives. `wanted_gain` is after the loss.
pub fn hear_all(described: Description, built: Antenna, wanted_gain: F64) -> List<Station> {
  claim if succeeds {
    every station in result { is_heard(station, described, Model.new(built), wanted_gain) }
  }

  frequencies = own_frequencies(described)
  if frequencies.is_empty() { return [] }  // A Model takes a while to make.
  model = Model.new(built)
  parallel.map(frequencies, megahertz => hear(described, model, wanted_gain, megahertz))
}
