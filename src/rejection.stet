// Judges each arc that's to be kept out by the bearing and the frequency where it does worst.
import ./description { Arc, Bearing, Decibels, degrees_clockwise }
import ./sweep { Reading }

pub data Rejection { level: Decibels, bearing: Bearing, megahertz: F64 }

pub fn Rejection.meets(self, arc: Arc) -> Bool { @level >= arc.needed }

// Lists each bearing once, so that overlapping arcs take no more time or memory than a full circle.
pub fn bearings_in(arcs: [Arc]) -> List<Bearing> {
  var bearings = List<Bearing>()
  for bearing in 0..360 {
    if arcs.any(arc => arc.includes(bearing)) { bearings.push(bearing) }
  }

  bearings
}

// Returns the least rejection toward each bearing, at the lowest frequency that has it.
fn least_by_bearing(bearings: [Bearing], readings: [Reading]) -> List<Rejection> {
  List.filled_by(bearings.size, at => {
    worst = readings.min_by(reading => reading.rejections[at]) else panic("a band has a check")
    Rejection { level: worst.rejections[at], bearing: bearings[at], megahertz: worst.megahertz }
  })
}

// Among equals, it takes the lowest frequency, and then the first bearing along the arc.
fn least_in(arc: Arc, by_bearing: [Rejection]) -> Rejection {
  inside = by_bearing.filter(found => arc.includes(found.bearing))
  inside.min_by(found => (found.level, found.megahertz, degrees_clockwise(arc.from, found.bearing)))
    else panic("an arc includes its first bearing")
}

// Returns each arc's least rejection. The readings go up the band, and each has a rejection for
// each of `bearings`.
pub fn of_arcs(arcs: [Arc], bearings: [Bearing], readings: [Reading]) -> List<Rejection> {
  by_bearing = least_by_bearing(bearings, readings)
  arcs.map(arc => least_in(arc, by_bearing))
}

// Returns the most by which any arc misses its goal, or 0 if none does.
pub fn shortfall(arcs: [Arc], rejections: [Rejection]) -> Decibels {
  var most: Decibels = 0.0
  for at, arc in arcs { most = max(most, arc.needed - rejections[at].level) }
  most
}
