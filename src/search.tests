fn least_short(ranges: [Range], cost: fn([F64]) -> Cost) -> List<F64> {
  var search = Search.new(ranges)
  while not search.is_done() {
    points = search.propose()
    search.learn(points, points.map(point => cost(point)))
  }

  search.members[0].point
}

fn cheapest(ranges: [Range], amount: fn([F64]) -> F64) -> List<F64> {
  least_short(ranges, point => Cost { amount: amount(point) })
}

const square = [Range { start: -1.5, low: -2.0, high: 2.0 }; 2]

test "it follows a curved valley to its bottom" {
  found = cheapest(square, p => 1.0 + (1.0 - p[0]).powi(2) + 100.0 * (p[1] - p[0] * p[0]).powi(2))
  expect found[0].is_near(1.0, 0.01) and found[1].is_near(1.0, 0.01)
}

test "it leaves the dip that it starts in for a deeper one" {
  found =
    cheapest(square, p => min(2.0 + (p[0] + 1.5).hypot(p[1] + 1.5), 1.0 + (p[0] - 1.0).hypot(p[1])))
  expect found[0].is_near(1.0, 0.01) and found[1].is_near(0.0, 0.01)
}

test "it stops at the box's wall, and at the edge of what's ruled out" {
  found = cheapest(square, p => if p[1] > 0.5 { F64.infinity() } else { -p[0] - p[1] })
  expect 1.999 < found[0] <= 2.0 and 0.499 < found[1] <= 0.5
}

test "it ends when nothing makes a difference" {
  cost = each(0.0, -1.0, F64.infinity())
  expect cheapest(square, _ => cost).size == 2
}

test "it follows a shortfall to its bottom, however large it stays and whatever the amount" {
  floor = each(0.0, 20.0, 1e9)
  found = least_short(square, p => {
    valley = (1.0 - p[0]).powi(2) + 100.0 * (p[1] - p[0] * p[0]).powi(2)
    Cost { shortfall: floor + 100.0 * valley, amount: 1e12 * (3.0 + p[0]) }
  })

  expect found[0].is_near(1.0, 0.01) and found[1].is_near(1.0, 0.01)
}

test "the amount decides between equal shortfalls, even above 0" {
  floor = each(0.0, 10.0)
  found =
    least_short(square, p => Cost { shortfall: floor + max(p[1] - 0.5, 0.0), amount: -p[0] - p[1] })
  expect 1.999 < found[0] <= 2.0 and 0.499 < found[1] <= 0.5
}

test "it ends when every point is ruled out" {
  expect least_short(square, _ => ruled_out).size == 2
}
