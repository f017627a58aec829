// The terms that the claims in trim.stet are written in. Nothing here runs.
part of trim

pub spec fn is_in_range(values: [F64], dimensions: [Dimension]) -> Bool {
  values.size == dimensions.size
    and every at, dimension in dimensions { dimension.low <= values[at] <= dimension.high }
}

spec fn lie_within(ranges: [Range], dimensions: [Dimension]) -> Bool {
  ranges.size == dimensions.size and every at, range in ranges {
    dimensions[at].low <= range.low <= range.high <= dimensions[at].high
  }
}

spec fn stays_in(cut: Cut, ranges: [Range]) -> Bool {
  every (at, bits) in cut {
    at < ranges.size and ranges[at].low <= F64.from_bits(bits) <= ranges[at].high
  }
}

// A design that met the SWR goal still does, with no more shortfall, and only gives up gain for
// less shortfall. Any other is matched no worse.
pub spec fn is_no_worse(after: Design, before: Design, swr_goal: F64) -> Bool {
  if before.swept.worst_match.swr <= swr_goal {
    after.swept.worst_match.swr <= swr_goal
      and after.shortfall <= before.shortfall
      and (after.shortfall < before.shortfall
        or after.swept.weakest.net_gain() >= before.swept.weakest.net_gain())
  } else {
    after.swept.worst_match.swr <= before.swept.worst_match.swr
  }
}

// Whether the design is no worse than the start, and keeps each rule that the start does.
spec fn may_replace(best: Design, start: Design, described: Description) -> Bool {
  is_no_worse(best, start, described.swr_goal)
    and (not start.follows(described) or best.follows(described))
    and (not is_in_range(start.values, described.dimensions)
      or is_in_range(best.values, described.dimensions))
}
