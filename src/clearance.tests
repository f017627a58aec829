import vectors { vec3 }

type Coordinate = Int where -3 <= it <= 3
type Corner { x: Coordinate, y: Coordinate, z: Coordinate }

fn Corner.position(self) -> Position { vec3(F64(@x), F64(@y), F64(@z)) }

test "the distance between axes is the least between their points" (
  a: [Corner; 2],
  b: [Corner; 2],
) {
  if a[0] == a[1] or b[0] == b[1] { return }
  var least = F64.infinity()
  for i in 0..=60 {
    on_a = a[0].position().mix(a[1].position(), F64(i) / 60.0)
    for j in 0..=60 {
      least = min(least, (b[0].position().mix(b[1].position(), F64(j) / 60.0) - on_a).length())
    }
  }

  // An axis is at most 10.4 long, so each of its points is within 0.087 of a sample.
  distance =
    distance_between([a[0].position(), a[1].position()], [b[0].position(), b[1].position()])
  expect least - 0.174 <= distance <= least + 1e-12
}

fn tube(from: Position, to: Position, joints: [Size; 2]) -> Tube {
  Tube { ends: [from, to], joints, radius: 1.0, segment_length: 10.0 }
}

const origin = vec3(0.0, 0.0, 0.0)
const base = tube(origin, vec3(100.0, 0.0, 0.0), [0, 1])

test "wires that aren't joined touch when their surfaces do" {
  expect base.touches(tube(vec3(50.0, -50.0, 2.0), vec3(50.0, 50.0, 2.0), [2, 3]))
  expect not base.touches(tube(vec3(50.0, -50.0, 2.1), vec3(50.0, 50.0, 2.1), [2, 3]))
  expect base.touches(tube(vec3(20.0, 1.9, 0.0), vec3(70.0, 1.9, 0.0), [2, 3]))
  expect base.touches(tube(origin, vec3(-100.0, 0.0, 0.0), [2, 3]))
}

test "joined wires touch only if they fold onto each other" {
  expect not base.touches(tube(origin, vec3(-100.0, 0.0, 0.0), [0, 2]))
  expect not base.touches(tube(vec3(100.0, 25.0, 0.0), origin, [2, 0]))
  expect base.touches(tube(vec3(100.0, 15.0, 0.0), origin, [2, 0]))
  expect base.touches(tube(vec3(100.0, 0.0, 0.0), origin, [1, 0]))
}

test "a thin wire may leave a thick one at a right angle, but not lean over it" {
  thick = Tube { ..base, radius: 20.0, segment_length: 100.0 }
  expect not thick.touches(tube(origin, vec3(0.0, 100.0, 0.0), [0, 2]))
  expect thick.touches(tube(origin, vec3(1.0, 100.0, 0.0), [0, 2]))
}
