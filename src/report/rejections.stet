// The REJECTION section, which has a line for each arc.
part of report

fn arc_rejections(described: Description, rejections: [Rejection]) -> Text {
  proved require rejections.size == described.arcs.size
  claim every at, arc in described.arcs { result.contains(arc_line(arc, rejections[at])) }

  var lines = ""
  for at, arc in described.arcs { lines += arc_line(arc, rejections[at]) }

  "REJECTION, AIMED AT {described.aim} DEGREES\n{lines}"
}

fn arc_line(arc: Arc, least: Rejection) -> Text {
  // The goal is said to be met just when the least rejection is enough.
  spec word = if least.level >= arc.needed { "meets" } else { "misses" }
  claim result
    == "{arc.name}: {in_tenths(least.level)} dB at {least.bearing} degrees "
      + "and {fixed(least.megahertz, 3)} MHz, which {word} the goal of {in_full(arc.goal)}.\n"

  where_least = "{least.bearing} degrees and {fixed(least.megahertz, 3)} MHz"
  judged = verdict(least.meets(arc), arc.goal)
  "{arc.name}: {in_tenths(least.level)} dB at {where_least}, which {judged}.\n"
}
