// Words what `trim` says on standard error, after its report.
import ./description { Description, TopArc }
import ./design { Design }

// Says what a trimmed design misses, if anything. A missed match comes first, and is told alone.
pub fn missed_goals(described: Description, best: Design) -> Text? {
  proved require best.rejections.size == described.arcs.size
  claim (result is none)
    == (best.meets(described.swr_goal)
      and every at, arc in described.arcs { best.rejections[at].level >= arc.needed })

  if not best.meets(described.swr_goal) { return "no design was found that meets the SWR goal" }
  var names = List<Text>()
  for at, arc in described.arcs {
    if not best.rejections[at].meets(arc) { names.push(arc.name) }
  }

  if names.is_empty() { return none }
  "the best design that was found has too little rejection of {names.join(", ")}"
}

// Says what to do about dimensions that were passed over for this arc.
pub fn segment_advice(arc: TopArc) -> Text {
  "some dimensions were passed over, as their segments are too long for the arc {arc.name} "
    + "at {arc.megahertz} MHz: give the wires more `segments`"
}
