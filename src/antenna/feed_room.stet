// Refuses an antenna whose fed wire would have to be broken inside another wire.
part of antenna

// Rounding may leave a point that's exactly on a rod's surface this far outside it.
const surface_rounding = 1e-6

pub fn Antenna.check_feed(self, wires: [Wire]) {
  require wires.size == @rods.size
  claim if succeeds { @has_clear_feed(0.0) } else { not @has_clear_feed(1e-6) }

  for index, rod in @rods {
    for segment in rod.segments {
      if not segment.is_feed { continue }
      for other_index, other in @rods {
        if other_index != index and other.encloses(segment.at(0.5)) {
          fail Refusal { wire: wires[index].name, fault: :feed_inside(wires[other_index].name) }
        }
      }
    }
  }
}

fn Rod.encloses(self, point: Position) -> Bool {
  claim if result { not @is_clear_of(point, 1e-6) } else { @is_clear_of(point, 0.0) }

  not (clearance.distance_to_axis(point, @ends()) > @diameter / 2.0 + surface_rounding)
}
