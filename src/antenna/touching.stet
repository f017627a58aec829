// Refuses an antenna whose wires touch. clearance.stet has the geometry for each pair.
part of antenna

fn check_clearance(wires: [Wire], rods: [Rod], positions: [Position]) {
  proved require rods.size == wires.size
  proved require every at, rod in rods {
    rod.links(at, wires[at], positions) and rod.is_evenly_divided()
  }

  claim succeeds == are_apart(wires, rods)

  tubes = List.filled_by(wires.size, at => Tube {
    ends: [positions[wires[at].from], positions[wires[at].to]],
    joints: [wires[at].from, wires[at].to],
    radius: rods[at].diameter / 2.0,
    segment_length: rods[at].length / F64(rods[at].segments.size),
  })

  for at, tube in tubes {
    if tubes[..at].find_where(earlier => tube.touches(earlier)) is some(other) {
      fail Refusal { wire: wires[at].name, fault: :touches(wires[other].name) }
    }
  }
}
