// Adjusts the dimensions for the best design. The search only proposes them: each is laid out and
// checked just as the engineer's own are, and is kept only if it does better.
import parallel
import ./antenna { Refusal }
import ./description { Description, Dimension, TopArc }
import ./design { Design }
import ./search { Cost, Range, Search }

pub data NothingToTrim {}

NothingToTrim is Shown {
  fn text(self) -> Text {
    "there's nothing to trim: place a point by a `dimension NAME LENGTH from LOW to HIGH`"
  }
}

// The match comes first, rejection second and gain last.
fn outranks(candidate: Design, other: Design, swr_goal: F64) -> Bool {
  if not (candidate.meets(swr_goal) and other.meets(swr_goal)) {
    candidate.swr() < other.swr()
  } else if candidate.shortfall != other.shortfall {
    candidate.shortfall < other.shortfall
  } else {
    candidate.net_gain() > other.net_gain()
  }
}

// Steers the search by the same order.
fn cost(candidate: Design, swr_goal: F64) -> Cost {
  if candidate.meets(swr_goal) {
    Cost { shortfall: F64(candidate.shortfall.units) / 1e6, amount: -candidate.net_gain() }
  } else {
    Cost { shortfall: F64.infinity(), amount: candidate.swr() }
  }
}

// A dimension that moves no wire is left as it is.
fn search_range(described: Description, index: Size) -> Range {
  dimension = described.dimensions[index]
  moves_a_wire = described.wires.any(wire => {
    described.points[wire.from].mentions(index) or described.points[wire.to].mentions(index)
  })

  if moves_a_wire {
    Range { start: dimension.value, low: dimension.low, high: dimension.high }
  } else {
    Range { start: dimension.value, low: dimension.value, high: dimension.value }
  }
}

// Nobody cuts finer than a tenth of a millimeter, so that's the antenna to solve.
fn as_cut(length: F64, range: Range) -> F64 {
  rounded = length.round_to(1)
  if rounded > range.high { range.high } else if rounded >= range.low { rounded } else { range.low }
}

// The bits of the lengths that aren't fixed, as they're cut. Proposals that share them are one
// design.
type Cut = List<u64>

fn cut_of(proposal: [F64], ranges: [Range]) -> Cut {
  var cut = Cut()
  for at, range in ranges {
    if not range.is_fixed() { cut.push(as_cut(proposal[at], range).bits()) }
  }

  cut
}

pub spec fn is_in_range(values: [F64], dimensions: [Dimension]) -> Bool {
  values.size == dimensions.size
    and every at, dimension in dimensions { dimension.low <= values[at] <= dimension.high }
}

spec fn lie_within(ranges: [Range], dimensions: [Dimension]) -> Bool {
  ranges.size == dimensions.size and every at, range in ranges {
    dimensions[at].low <= range.low <= range.high <= dimensions[at].high
  }
}

// A design that met the SWR goal still does, with no more shortfall, and only gives up gain for
// less shortfall. Any other is matched no worse.
pub spec fn is_no_worse(after: Design, before: Design, swr_goal: F64) -> Bool {
  if before.swept.worst_match.swr <= swr_goal {
    after.swept.worst_match.swr <= swr_goal
      and after.shortfall <= before.shortfall
      and (after.shortfall < before.shortfall
        or after.swept.weakest.net_gain() >= before.swept.weakest.net_gain())
  } else {
    after.swept.worst_match.swr <= before.swept.worst_match.swr
  }
}

// The search steers away from a model that's refused. One is `too_coarse` if its segments suit the
// band, but are too long at an arc's own frequency.
type Outcome = solved(Design) | too_coarse(TopArc) | refused

fn try_proposal(described: Description, ranges: [Range], proposal: [F64]) -> Outcome {
  claim if result is :solved(candidate) { candidate.follows(described) }
  claim if result is :solved(candidate) and lie_within(ranges, described.dimensions) {
    is_in_range(candidate.values, described.dimensions)
  }

  values = List.filled_by(ranges.size, at => as_cut(proposal[at], ranges[at]))
  candidate = design.assess(described, values) catch e {
    return match e {
      Refusal { fault: :too_long_for_arc(_, _, arc), .. } => :too_coarse(arc)
      else => :refused
    }
  }

  :solved(candidate)
}

fn keep_best(edit best: Design, outcomes: [Outcome], swr_goal: F64) {
  // No design that was tried is passed over for a worse one.
  claim is_no_worse(best, old best, swr_goal)
  claim every outcome in outcomes {
    if outcome is :solved(candidate) { is_no_worse(best, candidate, swr_goal) }
  }

  claim identical(best, old best) or any outcome in outcomes { identical(outcome, :solved(best)) }

  for outcome in outcomes {
    :solved(candidate) = outcome else continue
    if outranks(candidate, best, swr_goal) { best = candidate }
  }
}

// What trimming has found.
pub type Progress {
  pub readonly best: Design,
  pub readonly too_coarse_for: TopArc? = none,  // An arc whose frequency ruled out some dimensions.
  costs: Map<Cut, Cost> = Map(),                // For every design that has been tried.
}

// Whether the design is no worse than the start, and keeps each rule that the start does.
spec fn may_replace(best: Design, start: Design, described: Description) -> Bool {
  is_no_worse(best, start, described.swr_goal)
    and (not start.follows(described) or best.follows(described))
    and (not is_in_range(start.values, described.dimensions)
      or is_in_range(best.values, described.dimensions))
}

// Returns each proposal's cost, and only solves the designs that haven't been tried.
fn Progress.try_all(
  edit self,
  described: Description,
  ranges: [Range],
  proposals: [List<F64>],
) -> List<Cost> {
  proved require lie_within(ranges, described.dimensions)
  claim may_replace(@best, old @best, described)

  cuts = proposals.map(proposal => cut_of(proposal, ranges))
  var untried = Map<Cut, Size>()
  for at, cut in cuts {
    if not @costs.has(cut) { untried[cut] = at }
  }

  goal = described.swr_goal
  outcomes = parallel.map(untried.values(), at => try_proposal(described, ranges, proposals[at]))
  keep_best(edit @best, outcomes, goal)
  for at, cut in untried.keys() {
    @costs[cut] = if outcomes[at] is :solved(tried) { cost(tried, goal) } else { search.ruled_out }
    if outcomes[at] is :too_coarse(arc) { @too_coarse_for = arc }
  }

  cuts.map(cut => @costs.get(cut) else panic("each one has been tried"))
}

fn Progress.search(edit self, described: Description, ranges: [Range]) {
  proved require lie_within(ranges, described.dimensions)
  claim may_replace(@best, old @best, described)

  var seeker = Search.new(ranges)
  while not seeker.is_done() {
    proposals = seeker.propose()
    seeker.learn(proposals, @try_all(described, ranges, proposals))
  }
}

pub fn improve(described: Description, start: Design) -> Progress {
  claim if succeeds { is_no_worse(result.best, start, described.swr_goal) }
  claim if succeeds and is_in_range(start.values, described.dimensions) {
    is_in_range(result.best.values, described.dimensions)
  }

  claim if succeeds and start.follows(described) { result.best.follows(described) }

  // There's only a second search if the first one misses the SWR goal.
  claim Progress.search.calls.size <= 2
  claim before Progress.search(_, _, _) {
    every Progress.search(first, _, _) returned _ { not first.best.meets(described.swr_goal) }
  }

  ranges = List.filled_by(described.dimensions.size, index => search_range(described, index))
  if ranges.all(range => range.is_fixed()) { fail NothingToTrim {} }

  // Saying this once spares the prover a long search.
  prove lie_within(ranges, described.dimensions)
  var progress = Progress { best: start }
  progress.search(described, ranges)
  if progress.best.meets(described.swr_goal) { return progress }

  // A search can stay in the valley that it starts in.
  centered = ranges.map(range => Range { ..range, start: (range.low + range.high) / 2.0 })
  middle = centered.map(range => range.start)
  if progress.try_all(described, centered, [middle]) != [search.ruled_out] {
    progress.search(described, centered)
  }

  progress
}
