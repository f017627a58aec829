// Looks for the cheapest point in a box, by differential evolution. It only compares costs, so they
// may jump, or be infinite where a point is ruled out. The same costs always give the same search.
import random

// The search ends when neither part of the cost has fallen by this share for this many generations.
const patience = 40
const least_progress = 0.001

// The chance that a trial moves along each axis.
const crossover = 0.9

pub data Range { start: F64, low: F64, high: F64 }

pub fn Range.is_fixed(self) -> Bool { @low == @high }

// The lower `shortfall` is cheaper, whatever the `amount`, which only decides between equal ones.
pub data Cost { shortfall: F64 = 0.0, amount: F64 }

pub const ruled_out = Cost { shortfall: F64.infinity(), amount: F64.infinity() }

fn Cost.key(self) -> (F64, F64) { (@shortfall, @amount) }

type Member { point: List<F64>, cost: Cost }

pub type Search {
  ranges: List<Range>,
  rng: random.Rng,
  members: List<Member> = [],  // Cheapest first.
  cost_to_beat: Cost = ruled_out,
  stalled_for: Int = 0,
}

pub fn Search.new(take ranges: List<Range>) -> Search { Search { ranges, rng: random.new(1) } }

pub fn Search.is_done(self) -> Bool { @stalled_for >= patience }

// Returns the start, and then points that stray further and further from it, up to the whole box.
fn Search.first_points(edit self) -> List<List<F64>> {
  count = 12 + 4 * @ranges.count(range => not range.is_fixed())
  var points = List<List<F64>>()
  for at in 0..count {
    reach = F64(at) / F64(count - 1)
    var point = List<F64>()
    for range in @ranges {
      anywhere = range.low + (range.high - range.low) * @rng.float()
      point.push(range.start + (anywhere - range.start) * reach)
    }

    points.push(point)
  }

  points
}

// Moves a member toward one of the best, and by the difference between two others, so that steps
// take on the size and direction of the valley that the members lie in.
fn Search.trial(edit self, member: Size) -> List<F64> {
  leader = @rng.below(@members.size / 4)
  first = @rng.below(@members.size)
  second = (first + 1 + @rng.below(@members.size - 1)) % @members.size
  stride = 0.4 + 0.6 * @rng.float()
  var point = @members[member].point
  for axis, range in @ranges {
    if not @rng.chance(crossover) { continue }
    pull = @members[leader].point[axis] - point[axis]
    spread = @members[first].point[axis] - @members[second].point[axis]

    // A step that would leave the box stops at its wall, where the best point often is.
    point[axis] = (point[axis] + stride * (pull + spread)).clamp(range.low, range.high)
  }

  point
}

// Returns the next generation's points, whose costs are then passed to `learn`.
pub fn Search.propose(edit self) -> List<List<F64>> {
  if @members.is_empty() { return @first_points() }
  List.filled_by(@members.size, member => @trial(member))
}

pub fn Search.learn(edit self, points: [List<F64>], costs: [Cost]) {
  require points.size == costs.size

  for at, point in points {
    trial = Member { point, cost: costs[at] }
    if at == @members.size {
      @members.push(trial)
    } else if trial.cost.key() <= @members[at].cost.key() {
      @members[at] = trial
    }
  }

  @members.sort_by(member => member.cost.key())
  least = @members[0].cost
  @stalled_for += 1
  if least.shortfall < @cost_to_beat.shortfall or least.amount < @cost_to_beat.amount {
    @cost_to_beat = Cost {
      // The step stops growing at 1, or a goal that's far out of reach would end the search early.
      shortfall: least.shortfall - min(least.shortfall, 1.0) * least_progress,
      amount: least.amount - least.amount.abs() * least_progress,
    }

    @stalled_for = 0
  }
}
