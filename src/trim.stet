// Adjusts the dimensions for the best design. The search only proposes them: each is laid out and
// checked just as the engineer's own are, and is kept only if it does better.
part specs/trim

import parallel
import ./description { Description, Dimension, TopArc }
import ./design { Design }
import ./refusal { Refusal }
import ./search { Cost, Range, Search }

pub data Trimmed {
  best: Design,
  too_coarse_for: TopArc? = none,  // An arc whose frequency ruled out some dimensions.
}

pub data NothingToTrim {}

NothingToTrim is Shown {
  fn text(self) -> Text {
    "there's nothing to trim: place a point by a `dimension NAME LENGTH from LOW to HIGH`"
  }
}

pub fn improve(described: Description, start: Design) -> Trimmed {
  claim if succeeds { is_no_worse(result.best, start, described.swr_goal) }
  claim if succeeds and is_in_range(start.values, described.dimensions) {
    is_in_range(result.best.values, described.dimensions)
  }

  claim if succeeds and start.follows(described) { result.best.follows(described) }

  // There's only a second search if the first one misses the SWR goal.
  claim Trimmer.search.calls.size <= 2
  claim before Trimmer.search(_, _, _) {
    every Trimmer.search(first, _, _) returned _ { not first.found.best.meets(described.swr_goal) }
  }

  ranges = List.filled_by(described.dimensions.size, index => search_range(described, index))
  if ranges.all(range => range.is_fixed()) { fail NothingToTrim {} }

  // Saying this once spares the prover a long search.
  prove lie_within(ranges, described.dimensions)
  var trimmer = Trimmer { found: Trimmed { best: start } }
  trimmer.search(described, ranges)
  if trimmer.found.best.meets(described.swr_goal) { return trimmer.found }

  // A search can stay in the valley that it starts in, so try the middle too, unless it's refused.
  centered = ranges.map(range => Range { ..range, start: (range.low + range.high) / 2.0 })
  middle = cut_of(centered.map(range => range.start), centered)
  trimmer.try_all(described, centered, [middle])
  if trimmer.verdict_on(middle) is :accepted(_) { trimmer.search(described, centered) }
  trimmer.found
}

// A dimension that's fixed, or that moves no wire, is left as it is. It still stays in the search,
// as an axis with no room. That adds no design to solve, but every axis draws random numbers, so
// taking it out would change the design that's found for a description that has one.
fn search_range(described: Description, index: Size) -> Range {
  dimension = described.dimensions[index]
  moves_a_wire = described.wires.any(wire => {
    described.points[wire.from].mentions(index) or described.points[wire.to].mentions(index)
  })

  if moves_a_wire {
    Range { start: dimension.value, low: dimension.low, high: dimension.high }
  } else {
    Range { start: dimension.value, low: dimension.value, high: dimension.value }
  }
}

// What's remembered of a design that was tried.
type Verdict = accepted(Cost) | refused

// Both searches share one, so that no design is solved twice.
type Trimmer { found: Trimmed, verdicts: Map<Cut, Verdict> = Map() }

fn Trimmer.search(edit self, described: Description, ranges: [Range]) {
  proved require lie_within(ranges, described.dimensions)
  claim may_replace(@found.best, old @found.best, described)

  var seeker = Search.new(ranges)
  while not seeker.is_done() {
    proposals = seeker.propose()
    cuts = proposals.map(proposal => cut_of(proposal, ranges))
    @try_all(described, ranges, cuts)
    costs = cuts.map(cut => match @verdict_on(cut) {
      :accepted(known) => known
      :refused => search.ruled_out
    })

    seeker.learn(proposals, costs)
  }
}

// Leaves a verdict on each of the cuts.
fn Trimmer.try_all(edit self, described: Description, ranges: [Range], cuts: [Cut]) {
  proved require lie_within(ranges, described.dimensions)
  proved require every cut in cuts { stays_in(cut, ranges) }
  claim may_replace(@found.best, old @found.best, described)

  untried = @untried_among(cuts)
  outcomes = parallel.map(untried, cut => solve(described, lengths_of(cut, ranges)))
  keep_best(edit @found.best, outcomes, described.swr_goal)
  for at, cut in untried { @remember(cut, outcomes[at], described.swr_goal) }
}

// Lists each one once.
fn Trimmer.untried_among(self, cuts: [Cut]) -> List<Cut> {
  claim every cut in result { cuts.has(cut) }

  Set.of(cuts.filter(cut => not @verdicts.has(cut))).keys()
}

fn Trimmer.remember(edit self, cut: Cut, outcome: Outcome, swr_goal: F64) {
  if outcome is :too_coarse(arc) { @found.too_coarse_for = arc }
  @verdicts[cut] = match outcome {
    :solved(candidate) => :accepted(cost(candidate, swr_goal))
    :too_coarse(_) | :refused => :refused
  }
}

fn Trimmer.verdict_on(self, cut: Cut) -> Verdict {
  @verdicts.get(cut) else panic("it has been tried")
}

// A proposal as it's cut, with each dimension that isn't fixed. Proposals that share one are one
// design. A length is kept as its bits, since a float can't be in a map's key.
type Cut = List<(Size, u64)>

fn cut_of(proposal: [F64], ranges: [Range]) -> Cut {
  claim if ranges.all(range => range.low <= range.high) { stays_in(result, ranges) }

  var cut = Cut()
  for at, range in ranges {
    if not range.is_fixed() { cut.push((at, as_cut(proposal[at], range).bits())) }
  }

  cut
}

// Returns a length for every dimension, fixed or not.
fn lengths_of(cut: Cut, ranges: [Range]) -> List<F64> {
  claim result.size == ranges.size
  claim if stays_in(cut, ranges) {
    every at, range in ranges {
      if range.low <= range.high { range.low <= result[at] <= range.high }
    }
  }

  var lengths = ranges.map(range => range.low)
  for (at, bits) in cut { lengths[at] = F64.from_bits(bits) }
  lengths
}

// Nobody cuts finer than a tenth of a millimeter, so that's the antenna to solve.
fn as_cut(length: F64, range: Range) -> F64 {
  rounded = length.round_to(1)
  if rounded > range.high { range.high } else if rounded >= range.low { rounded } else { range.low }
}

// The search steers away from a model that's refused. One is `too_coarse` if its segments suit the
// band, but are too long at an arc's own frequency.
type Outcome = solved(Design) | too_coarse(TopArc) | refused

fn solve(described: Description, lengths: [F64]) -> Outcome {
  claim if result is :solved(candidate) { candidate.follows(described) }
  claim if result is :solved(candidate) { identical(candidate.values, lengths) }

  candidate = design.assess(described, lengths) catch e {
    return match e {
      Refusal { fault: :too_long_for_arc(_, _, arc), .. } => :too_coarse(arc)
      else => :refused
    }
  }

  :solved(candidate)
}

fn keep_best(edit best: Design, outcomes: [Outcome], swr_goal: F64) {
  // No design that was tried is passed over for a worse one.
  claim is_no_worse(best, old best, swr_goal)
  claim every outcome in outcomes {
    if outcome is :solved(candidate) { is_no_worse(best, candidate, swr_goal) }
  }

  claim identical(best, old best) or any outcome in outcomes { identical(outcome, :solved(best)) }

  for outcome in outcomes {
    :solved(candidate) = outcome else continue
    if outranks(candidate, best, swr_goal) { best = candidate }
  }
}

// The match comes first, rejection second and gain last.
fn outranks(candidate: Design, other: Design, swr_goal: F64) -> Bool {
  if not (candidate.meets(swr_goal) and other.meets(swr_goal)) {
    candidate.swr() < other.swr()
  } else if candidate.shortfall != other.shortfall {
    candidate.shortfall < other.shortfall
  } else {
    candidate.net_gain() > other.net_gain()
  }
}

// Steers the search by the same order.
fn cost(candidate: Design, swr_goal: F64) -> Cost {
  if candidate.meets(swr_goal) {
    Cost { shortfall: F64(candidate.shortfall.units) / 1e6, amount: -candidate.net_gain() }
  } else {
    Cost { shortfall: F64.infinity(), amount: candidate.swr() }
  }
}
