// Adjusts the dimensions for the best design. The search only proposes them: each is laid out and
// checked just as the engineer's own are, and is kept only if it does better.
import parallel
import ./description { Description, Dimension }
import ./design { Design }
import ./search { Range, Search }

pub data NothingToTrim {}

NothingToTrim is Shown {
  fn text(self) -> Text {
    "there's nothing to trim: place a point by a `dimension NAME LENGTH from LOW to HIGH`"
  }
}

// The match comes first. Every design that meets the goal costs at most 0, and less with more gain,
// and every other costs its SWR.
fn cost(candidate: Design, swr_goal: F64) -> F64 {
  if candidate.meets(swr_goal) { -candidate.net_gain() } else { candidate.swr() }
}

// A dimension that moves no wire is left as it is.
fn search_range(described: Description, index: Size) -> Range {
  dimension = described.dimensions[index]
  moves_a_wire = described.wires.any(wire => {
    described.points[wire.from].mentions(index) or described.points[wire.to].mentions(index)
  })

  if moves_a_wire {
    Range { start: dimension.value, low: dimension.low, high: dimension.high }
  } else {
    Range { start: dimension.value, low: dimension.value, high: dimension.value }
  }
}

// Nobody cuts finer than a tenth of a millimeter, so that's the antenna to solve.
fn as_cut(length: F64, range: Range) -> F64 {
  rounded = length.round_to(1)
  if rounded > range.high { range.high } else if rounded >= range.low { rounded } else { range.low }
}

pub spec fn is_in_range(values: [F64], dimensions: [Dimension]) -> Bool {
  values.size == dimensions.size
    and every at, dimension in dimensions { dimension.low <= values[at] <= dimension.high }
}

// A design that met the goal still does, with no less gain, and any other is matched no worse.
pub spec fn is_no_worse(after: Design, before: Design, swr_goal: F64) -> Bool {
  if before.swept.worst_match.swr <= swr_goal {
    after.swept.worst_match.swr <= swr_goal and after.net_gain() >= before.net_gain()
  } else {
    after.swept.worst_match.swr <= before.swept.worst_match.swr
  }
}

// Returns none for dimensions whose model is refused, which the search steers away from.
fn try_proposal(described: Description, ranges: [Range], proposal: [F64]) -> Design? {
  claim if result is some(candidate) { candidate.follows(described) }

  values = List.filled_by(ranges.size, at => as_cut(proposal[at], ranges[at]))
  design.assess(described, values) catch _ { none }
}

pub fn improve(described: Description, start: Design) -> Design {
  claim if succeeds { is_no_worse(result, start, described.swr_goal) }
  claim if succeeds and is_in_range(start.values, described.dimensions) {
    is_in_range(result.values, described.dimensions)
  }

  claim if succeeds and start.follows(described) { result.follows(described) }

  ranges = List.filled_by(described.dimensions.size, index => search_range(described, index))
  if ranges.all(range => range.low == range.high) { fail NothingToTrim {} }

  goal = described.swr_goal
  var best = start, seeker = Search.new(ranges)
  while not seeker.is_done() {
    invariant if start.follows(described) { best.follows(described) }

    proposals = seeker.propose()
    outcomes = parallel.map(proposals, proposal => try_proposal(described, ranges, proposal))
    var costs = List<F64>()
    for outcome in outcomes {
      invariant if start.follows(described) { best.follows(described) }

      candidate = outcome else {
        costs.push(F64.infinity())
        continue
      }

      costs.push(cost(candidate, goal))
      if cost(candidate, goal) < cost(best, goal) { best = candidate }
    }

    seeker.learn(proposals, costs)
  }

  best
}
