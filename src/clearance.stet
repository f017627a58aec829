// Finds wires that touch anywhere but at a joint. The solver would treat them as insulated from
// each other, and its figures would be those of an antenna that can't be built.
import ./description { Position }

// A wire's axis and thickness. `joints` are the indexes of the points at its two ends.
pub data Tube { ends: [Position; 2], joints: [Size; 2], radius: F64, segment_length: F64 }

pub fn distance_to_axis(point: Position, ends: [Position; 2]) -> F64 {
  axis = ends[1] - ends[0]
  nearest = ((point - ends[0]).dot(axis) / axis.length_squared()).clamp(0.0, 1.0)
  (ends[0] + axis * nearest - point).length()
}

// Two axes are nearest either at an end of one, or where their lines are.
pub fn distance_between(a: [Position; 2], b: [Position; 2]) -> F64 {
  at_ends = min(
    min(distance_to_axis(a[0], b), distance_to_axis(a[1], b)),
    min(distance_to_axis(b[0], a), distance_to_axis(b[1], a)),
  )
  normal = (a[1] - a[0]).cross(b[1] - b[0])
  along_a = (b[0] - a[0]).cross(b[1] - b[0]).dot(normal) / normal.length_squared()

  // This is NaN for parallel axes, which are as near at an end as anywhere.
  if not (0.0 < along_a < 1.0) { return at_ends }
  min(at_ends, distance_to_axis(a[0].mix(a[1], along_a), b))
}

fn Tube.direction_from(self, end: Int) -> Position {
  axis = @ends[1 - end] - @ends[end]
  axis / axis.length()
}

// Rounding leaves a right angle's cosine a little to either side of 0.
const right_angle_cosine = 1e-6

// Wires always overlap a little at a joint. If they leave it at an acute angle, they have to be
// apart by the end of each one's first segment.
fn Tube.folds_onto(self, end: Int, other: Tube, other_end: Int) -> Bool {
  direction = @direction_from(end)
  if direction.dot(other.direction_from(other_end)) <= right_angle_cosine { return false }
  distance_to_axis(@ends[end] + direction * @segment_length, other.ends) <= @radius + other.radius
}

// Joined wires are apart if neither folds onto the other, and any others if their surfaces are.
pub spec fn Tube.is_apart_from(self, other: Tube) -> Bool {
  if not @joints.any(joint => other.joints.has(joint)) {
    return not (distance_between(@ends, other.ends) <= @radius + other.radius)
  }

  every end in 0..2 {
    every other_end in 0..2 {
      if @joints[end] == other.joints[other_end] {
        not @folds_onto(end, other, other_end) and not other.folds_onto(other_end, self, end)
      }
    }
  }
}

pub fn Tube.touches(self, other: Tube) -> Bool {
  claim result == not @is_apart_from(other)

  var is_joined = false
  for end in 0..2 {
    for other_end in 0..2 {
      if @joints[end] != other.joints[other_end] { continue }
      if @folds_onto(end, other, other_end) or other.folds_onto(other_end, self, end) {
        return true
      }

      is_joined = true
    }
  }

  not is_joined and distance_between(@ends, other.ends) <= @radius + other.radius
}
