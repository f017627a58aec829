import random
import vectors { vec3 }
import ./description { Position }
import ./design
import ./models { meter_band }
import ./parser
import ./report

type Stick { from: Position, to: Position, diameter: F64 }

fn Stick.degrees_to(self, other: Stick) -> F64 {
  (a, b) = (@to - @from, other.to - other.from)
  degrees = a.cross(b).length().atan2(a.dot(b)).to_degrees()
  min(degrees, 180.0 - degrees)
}

// Finds where a function that falls and then rises is least, from 0 to 1, and returns its value.
fn least_of(height: fn(F64) -> F64) -> F64 {
  var low = 0.0, high = 1.0
  for _ in 0..30 {
    third = (high - low) / 3.0
    if height(low + third) < height(high - third) { high -= third } else { low += third }
  }

  height(low)
}

fn Stick.distance_to(self, other: Stick) -> F64 {
  least_of(s => least_of(t => (@from.mix(@to, s) - other.from.mix(other.to, t)).length()))
}

// The rule in NOTES.md, worked out another way. It's empty if there's to be no caution.
fn expected_start(sticks: [Stick]) -> Text {
  for at, thin in sticks {
    for other_at, thick in sticks {
      if thick.diameter > thin.diameter
          and thin.degrees_to(thick) > 60.0
          and thin.distance_to(thick) <= 2.0 * thick.diameter {
        return "Caution: wire w{at} is on or near the thicker wire w{other_at}"
      }
    }
  }

  ""
}

// Four wires among eight points, so that some are joined, and some are equally thick.
test "a tangle's report names its first wire that's near a thicker one, if it has any" (seed: u16) {
  var rng = random.new(seed), text = "{meter_band}\nfeed w0\n"
  points = List.filled_by(8, _ => vec3(rng.float(), rng.float(), rng.float()) * 200.0)
  for at, point in points { text += "point p{at} at {point.x}, {point.y}, {point.z}\n" }
  var sticks = List<Stick>()
  for at in 0..4 {
    (to, diameter) = ((at + 1 + rng.below(7)) % 8, F64(2 + 5 * rng.below(4)))
    sticks.push(Stick { from: points[at], to: points[to], diameter })
    text += "wire w{at} from p{at} to p{to} diameter {diameter} segments 3\n"
  }

  described = parser.parse(text)
  assessed = design.assess(described, []) catch _ { return }
  cautions =
    report.on_design(described, assessed, false).lines().filter(line => line.contains("Caution"))
  expect cautions.map(line => line.cut('.').0).join("\n") == expected_start(sticks)
}
