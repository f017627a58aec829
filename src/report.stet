// Puts the printed report together. Each part lays out one section, which is a heading and some
// lines, and ends with a newline. A caution may follow the last section.
part report/trimming, report/cutting_list, report/currents
part report/patterns, report/rejections, report/mismatch

import unicode
import ./antenna { Antenna }
import ./boom
import ./description { Arc, Description, Position }
import ./design { Design }
import ./moments { Solution }
import ./numerals { decibels, fixed, in_full, in_tenths, ohms, swr, up_to }
import ./pattern
import ./polar
import ./rejection { Rejection }
import ./sweep { Sweep }

// All the sections that are about one design.
pub fn on_design(described: Description, shown: Design, lists_currents: Bool) -> Text {
  proved require shown.follows(described)
  claim if succeeds { result.starts_with(cutting_list(described, shown.built)) }

  spec ending = mismatch(described, shown.swept) + caution(described, shown.built)
  claim if succeeds { result.ends_with(ending) }
  claim if succeeds and not described.arcs.is_empty() {
    result.ends_with(arc_rejections(described, shown.rejections) + "\n" + ending)
  }

  // There are never figures for a rod on or near a thicker one without the warning.
  claim every rod in shown.built.rods {
    every other in shown.built.rods {
      if succeeds and boom.is_near(rod, other) { result.ends_with(boom_warning) }
    }
  }

  mid_band = moments.Model.new(shown.built).solve(described.band.middle())
  var sections: List<Text> = [cutting_list(described, shown.built)]
  if lists_currents { sections.push(currents(described, shown.built, mid_band)) }
  sections.push(patterns(mid_band))
  if not described.arcs.is_empty() { sections.push(arc_rejections(described, shown.rejections)) }
  sections.push(mismatch(described, shown.swept))
  sections.join("\n") + caution(described, shown.built)
}

// Returns the line that ends the report if a rod is on or near a boom, or else no text.
fn caution(described: Description, built: Antenna) -> Text {
  claim (result == "") == (boom.first_pair(built.rods) is none)

  (rod, thicker) = boom.first_pair(built.rods) else return ""
  "Caution: wire {described.wires[rod].name} is on or near "
    + "the thicker wire {described.wires[thicker].name}. {boom_warning}"
}

const boom_warning =
  "These figures leave out a boom's effect, so a goal that they meet may be missed.\n"

// Says how a figure stands against its goal, whether that's the SWR's or an arc's.
fn verdict(is_met: Bool, goal: F64) -> Text {
  "{if is_met { "meets" } else { "misses" }} the goal of {in_full(goal)}"
}
