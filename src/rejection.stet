// Judges each arc that's to be kept out by the bearing and the frequency where it does worst.
import ./description { Arc, Bearing, Decibels, degrees_clockwise }
import ./station { Station }
import ./sweep { Reading }

pub data Rejection { level: Decibels, bearing: Bearing, megahertz: F64 } where megahertz > 0.0

pub fn Rejection.meets(self, arc: Arc) -> Bool { @level >= arc.needed }

// Lists each bearing once, so that overlapping arcs take no more time or memory than a full circle.
pub fn bearings_in(arcs: [Arc]) -> List<Bearing> {
  claim every arc in arcs {
    every bearing: Bearing {
      if arc.spans(bearing) { result.has(bearing) }
    }
  }

  var bearings = List<Bearing>()
  for bearing in 0..360 {
    invariant every arc in arcs {
      every earlier: Bearing {
        if earlier < bearing and arc.spans(earlier) { bearings.has(earlier) }
      }
    }

    if arcs.any(arc => arc.includes(bearing)) { bearings.push(bearing) }
  }

  bearings
}

// Whether one of the readings has this level, at this bearing and frequency.
pub spec fn Rejection.is_among(self, bearings: [Bearing], readings: [Reading]) -> Bool {
  any reading in readings {
    identical(reading.megahertz, @megahertz) and any at, bearing in bearings {
      bearing == @bearing and reading.rejections.get(at) == @level
    }
  }
}

// Whether no reading has less than this level at any of these bearings that's in the arc.
pub spec fn Rejection.is_least(self, arc: Arc, bearings: [Bearing], readings: [Reading]) -> Bool {
  every reading in readings {
    every at, bearing in bearings {
      if arc.spans(bearing) {
        at < reading.rejections.size and @level <= reading.rejections[at]
      }
    }
  }
}

// Returns the least rejection toward one of the bearings, at the lowest frequency that has it.
fn least_toward(at: Size, bearings: [Bearing], readings: [Reading]) -> Rejection {
  proved require at < bearings.size
  proved require every reading in readings { reading.rejections.size == bearings.size }
  claim result.bearing == bearings[at] and result.is_among(bearings, readings)
  claim every reading in readings { result.level <= reading.rejections[at] }

  worst = readings.min_by(reading => reading.rejections[at]) else panic("a band has a check")
  Rejection { level: worst.rejections[at], bearing: bearings[at], megahertz: worst.megahertz }
}

// Whether this is one of those that were found, and none of them that's in the arc has less.
pub spec fn Rejection.is_least_of(self, arc: Arc, by_bearing: [Rejection]) -> Bool {
  any found in by_bearing { identical(found, self) } and every found in by_bearing {
    if arc.spans(found.bearing) { @level <= found.level }
  }
}

// Among equals, it takes the lowest frequency, and then the first bearing along the arc.
fn least_in(arc: Arc, by_bearing: [Rejection]) -> Rejection {
  claim arc.spans(result.bearing) and result.is_least_of(arc, by_bearing)

  inside = by_bearing.filter(found => arc.includes(found.bearing))
  inside.min_by(found => (found.level, found.megahertz, degrees_clockwise(arc.from, found.bearing)))
    else panic("an arc includes its first bearing")
}

// Returns each arc's least rejection, from its station if it gives a frequency, or else from the
// readings. Those have to go up the band.
pub fn of_arcs(
  arcs: [Arc],
  bearings: [Bearing],
  readings: [Reading],
  stations: [Station],
) -> List<Rejection> {
  proved require every reading in readings { reading.rejections.size == bearings.size }
  claim result.size == arcs.size
  claim every at, arc in arcs { arc.spans(result[at].bearing) }
  claim every at, arc in arcs {
    if arc.megahertz is none {
      result[at].is_least(arc, bearings, readings) and result[at].is_among(bearings, readings)
    }
  }

  claim every at, arc in arcs {
    if arc.megahertz is some(own) {
      any station in stations {
        station.megahertz == own and result[at].is_least_of(arc, station.by_bearing)
      }
    }
  }

  by_bearing = List.filled_by(bearings.size, at => least_toward(at, bearings, readings))
  arcs.map(arc => {
    own = arc.megahertz else return least_in(arc, by_bearing)
    station = stations.first_where(heard => heard.megahertz == own) else panic("each one was heard")
    least_in(arc, station.by_bearing)
  })
}

// Returns the most by which any arc misses its goal, or 0 if none does.
pub fn shortfall(arcs: [Arc], rejections: [Rejection]) -> Decibels {
  proved require rejections.size == arcs.size
  claim result >= 0.0 and every at, arc in arcs { arc.needed - rejections[at].level <= result }
  claim result == 0.0 or any at, arc in arcs { arc.needed - rejections[at].level == result }

  var most: Decibels = 0.0
  for at, arc in arcs { most = max(most, arc.needed - rejections[at].level) }
  most
}
