import random
import ./complex { Complex }

fn reading_of(megahertz: F64, take rejections: List<Decibels>) -> Reading {
  Reading {
    megahertz,
    impedance: Complex { re: 50.0 },
    swr: 1.0,
    delivered: 1.0,
    forward_gain: 1.0,
    backward_gain: 1.0,
    rejections,
  }
}

// The least levels are rare, and there are few others, so there are ties of every kind.
test "an arc is told the first least rejection that a walk along it finds, going up the band" (
  seed: u16,
) {
  var rng = random.new(seed)
  circles = List.filled_by(1 + rng.below(4), _ => {
    List.filled_by(360, _ => Decibels.units(rng.below(40).isqrt() - 2))
  })

  arcs = List.filled_by(rng.below(5), _ => {
    from = rng.below(360)
    to = (from + rng.below([1, 20, 360][rng.below(3)])) % 360
    Arc { name: "arc", from, to, goal: 1.0, needed: 1.0 }
  })

  bearings = bearings_in(arcs)
  readings = List.filled_by(circles.size, check => {
    reading_of(F64(160 + check), bearings.map(bearing => circles[check][bearing]))
  })

  walked = arcs.map(arc => {
    var least = Rejection { level: 999.0, bearing: 0, megahertz: 1.0 }
    for check, circle in circles {
      for step in 0..360 {
        bearing = (arc.from + step) % 360
        if circle[bearing] < least.level {
          least = Rejection { level: circle[bearing], bearing, megahertz: F64(160 + check) }
        }

        if bearing == arc.to { break }
      }
    }

    least
  })

  expect of_arcs(arcs, bearings, readings, []) == walked
}

test "only the bearings in an arc are worked out, and each just once" {
  north = Arc { name: "north", from: 358, to: 1, goal: 1.0, needed: 1.0 }
  expect bearings_in([north, Arc { ..north, from: 1, to: 2 }]) == [0, 1, 2, 358, 359]
  expect bearings_in([]).is_empty()
}

test "the shortfall is the worst arc's alone, and rejection beyond a goal earns nothing" {
  (first, second, expected) =
    each((7.0, 18.0, 3.0), (9.0, 15.5, 4.5), (50.0, 19.0, 1.0), (11.0, 25.0, 0.0))
  arcs = [10, 20].map(goal => Arc {
    name: "arc",
    from: 9,
    to: 9,
    goal: F64(goal),
    needed: exact(F64(goal)),
  })

  levels =
    [first, second].map(level => Rejection { level: exact(level), bearing: 9, megahertz: 160.0 })
  expect shortfall(arcs, levels) == exact(expected)
}

fn exact(level: F64) -> Decibels {
  Decibels.from_float(level, :half_up) else panic("it's small")
}

expect shortfall([], []) == 0.0
