// Listens at each unwanted station's own frequency, and compares it with the wanted signal as the
// two reach the cable. Nothing here has a say in the band's figures.
import parallel
import ./antenna { Antenna }
import ./description { Bearing, Description, Megahertz }
import ./moments { Model }
import ./pattern
import ./rejection { Rejection, Station }

fn own_frequencies(described: Description) -> List<Megahertz> {
  var frequencies = List<Megahertz>()
  for arc in described.arcs {
    if arc.megahertz is some(own) { frequencies.push_unique(own) }
  }

  frequencies
}

fn hear(described: Description, model: Model, wanted_gain: F64, megahertz: Megahertz) -> Station {
  solution = model.drive(megahertz)
  by_bearing = rejection.bearings_in(described.arcs_at(megahertz)).map(bearing => {
    toward = pattern.direction(described.aim, bearing)
    level = pattern.rejection(wanted_gain, pattern.net_gain(solution, described.cable_ohms, toward))
    Rejection { level, bearing, megahertz }
  })

  Station { megahertz, by_bearing }
}

// Solves the antenna once at each frequency that an arc gives. `wanted_gain` is after the loss.
pub fn hear_all(described: Description, built: Antenna, wanted_gain: F64) -> List<Station> {
  frequencies = own_frequencies(described)
  if frequencies.is_empty() { return [] }  // A Model takes a while to make.
  model = Model.new(built)
  parallel.map(frequencies, megahertz => hear(described, model, wanted_gain, megahertz))
}
