// The sections of the printed report. Each is a heading and some lines, and ends with a newline.
import unicode
import ./antenna { Antenna }
import ./boom
import ./description { Arc, Description, Position }
import ./design { Design }
import ./moments { Solution }
import ./numerals { decibels, fixed, in_full, in_tenths, ohms, swr, up_to }
import ./pattern
import ./polar
import ./rejection { Rejection }
import ./sweep { Sweep }

fn cut_length(millimeters: F64) -> Text { up_to(3, millimeters) }

// A trimmed design only just meets its goal, so its points are given too finely to change that.
fn place(name: Str, position: Position) -> Text {
  "{name} ({up_to(6, position.x)}, {up_to(6, position.y)}, {up_to(6, position.z)})"
}

fn feed_line(described: Description, built: Antenna) -> Text {
  proved require built.is_fed_as(described.feed)

  // The break is in the middle of the segment that the description names.
  spec named = described.wires[described.feed.wire]
  spec fed = built.rods[described.feed.wire]
  spec number = fed.named_segment(described.feed)
  spec middle = fed.length * (F64(number - 1) + 0.5) / F64(fed.segments.size)
  claim result
    == "Feed: break {named.name} {cut_length(middle)} mm "
      + "from {described.points[named.from].name}, in segment {number}.\n"

  wire = described.wires[described.feed.wire]
  rod = built.rods[described.feed.wire]
  index = rod.segments.find_where(segment => segment.is_feed) else panic("an Antenna has a feed")
  distance = rod.length * (F64(index) + 0.5) / F64(rod.segments.size)
  start = described.points[wire.from].name
  "Feed: break {wire.name} {cut_length(distance)} mm from {start}, in segment {index + 1}.\n"
}

fn joint_lines(described: Description) -> Text {
  var lines = ""
  for index, point in described.points {
    names =
      described.wires.filter(wire => wire.from == index or wire.to == index).map(wire => wire.name)
    if names.size > 1 { lines += "Join at {point.name}: {names.join(", ")}.\n" }
  }

  lines
}

fn cutting_list(described: Description, built: Antenna) -> Text {
  proved require built.is_fed_as(described.feed)
  claim result.ends_with(feed_line(described, built) + joint_lines(described))

  var rows: List<List<Text>> = [["Wire", "Length", "Diameter", "Segments", "From", "To"]]
  for index, wire in described.wires {
    rod = built.rods[index]
    ends = rod.ends()
    rows.push([
      wire.name,
      cut_length(rod.length),
      "{rod.diameter}",
      "{rod.segments.size}",
      place(described.points[wire.from].name, ends[0]),
      place(described.points[wire.to].name, ends[1]),
    ])
  }

  table = unicode.format_table(rows, [:left, :right, :right, :right])
  "CUTTING LIST (mm)\n{table}{feed_line(described, built)}{joint_lines(described)}"
}

fn verdict(swept: Sweep, swr_goal: F64) -> Text {
  // The goal is only said to be met if it's met at every frequency.
  spec is_met = every reading in swept.readings { reading.swr <= swr_goal }
  claim if is_met { result == "meets the goal of {in_full(swr_goal)}" }
  claim if not is_met { result == "misses the goal of {in_full(swr_goal)}" }

  word = if swept.worst_match.swr <= swr_goal { "meets" } else { "misses" }
  "{word} the goal of {in_full(swr_goal)}"
}

fn worst_match_line(swept: Sweep, swr_goal: F64) -> Text {
  // It gives the SWR and the frequency of a reading that no other is worse than.
  claim any told in swept.readings {
    at = fixed(told.megahertz, 3)
    swept.readings.all(reading => reading.swr <= told.swr)
      and result == "Worst SWR: {swr(told.swr)} at {at} MHz, which {verdict(swept, swr_goal)}.\n"
  }

  worst = swept.worst_match
  worst_swr = "{swr(worst.swr)} at {fixed(worst.megahertz, 3)} MHz"
  "Worst SWR: {worst_swr}, which {verdict(swept, swr_goal)}.\n"
}

fn least_gain_line(swept: Sweep) -> Text {
  claim any told in swept.readings {
    at = fixed(told.megahertz, 3)
    swept.readings.all(reading => reading.net_gain() >= told.net_gain())
      and result
        == "Least forward gain, after the loss: {decibels(told.net_gain())} dBi at {at} MHz.\n"
  }

  weakest = swept.weakest
  least_gain = "{decibels(weakest.net_gain())} dBi at {fixed(weakest.megahertz, 3)} MHz"
  "Least forward gain, after the loss: {least_gain}.\n"
}

fn mismatch(described: Description, swept: Sweep) -> Text {
  claim result.ends_with(worst_match_line(swept, described.swr_goal) + least_gain_line(swept))

  var rows: List<List<Text>> = [["MHz", "Impedance", "SWR", "Loss dB", "Forward dBi", "Back dBi"]]
  for reading in swept.readings {
    rows.push([
      fixed(reading.megahertz, 3),
      ohms(reading.impedance),
      swr(reading.swr),
      decibels(1.0 / reading.delivered),
      decibels(reading.forward_gain),
      decibels(reading.backward_gain),
    ])
  }

  table = unicode.format_table(rows, [unicode.Align.right; 6])
  summary = worst_match_line(swept, described.swr_goal) + least_gain_line(swept)
  "MISMATCH TO {described.cable_ohms} OHM CABLE\n{table}{summary}"
}

// Lists the mean current on each segment, flowing from its wire's first point to its second.
fn currents(described: Description, built: Antenna, solution: Solution) -> Text {
  var rows: List<List<Text>> = [["Wire", "Segment", "mA", "Phase"]], listed = 0
  for index, rod in built.rods {
    for at, current in solution.currents[listed..listed + rod.segments.size] {
      amperes = current.mean()
      var row: List<Text> = [
        described.wires[index].name,
        "{at + 1}",
        fixed(amperes.abs() * 1000.0, 3),
        fixed(amperes.phase().to_degrees(), 1),
      ]
      if current.segment.is_feed { row.push("feed") }
      rows.push(row)
    }

    listed += rod.segments.size
  }

  table = unicode.format_table(rows, [:left, :right, :right, :right])
  "CURRENTS AT {fixed(solution.megahertz, 3)} MHz, FOR 1 VOLT AT THE FEED\n{table}"
}

// Two polar plots side by side, to one scale.
fn pattern_plots(horizontal: [F64], vertical: [F64]) -> Text {
  var peak = 1.0  // The outer ring is never below 0 dBi.
  for gain in horizontal + vertical { peak = max(peak, gain) }
  top = pattern.decibels(peak).ceil()
  from_above = polar.plot(horizontal.map(pattern.decibels), top)
  from_side = polar.plot(vertical.map(pattern.decibels), top)
  var rows: List<List<Text>> = [["Horizontal (+y is at the top)", "Vertical (+z is at the top)"]]
  for at, line in from_above { rows.push([line, from_side[at].trim_end()]) }
  scale = "The outer ring is {top} dBi, and rings are {polar.decibels_per_ring} dB apart."
  "{unicode.format_table(rows, [])}Forward (+x) is to the right. {scale}\n"
}

// Each row has an angle on one side of forward, and the same angle on the other.
fn pattern_table(horizontal: [F64], vertical: [F64]) -> Text {
  var rows: List<List<Text>> = [["Degrees", "Left dBi", "Right dBi", "Up dBi", "Down dBi"]]
  for degrees in 0..=180 by 15 {
    mirrored = (360 - degrees) % 360
    gains = [horizontal[degrees], horizontal[mirrored], vertical[degrees], vertical[mirrored]]
    rows.push(["{degrees}"] + gains.map(decibels))
  }

  unicode.format_table(rows, [unicode.Align.right; 5])
}

fn patterns(solution: Solution) -> Text {
  horizontal = pattern.around(solution, pattern.left)
  vertical = pattern.around(solution, pattern.up)
  """
    RECEPTION PATTERNS AT {fixed(solution.megahertz, 3)} MHz
    {pattern_plots(horizontal, vertical)}
    {pattern_table(horizontal, vertical)}
    """
}

fn arc_line(arc: Arc, least: Rejection) -> Text {
  // The goal is said to be met just when the least rejection is enough.
  spec word = if least.level >= arc.needed { "meets" } else { "misses" }
  claim result
    == "{arc.name}: {in_tenths(least.level)} dB at {least.bearing} degrees "
      + "and {fixed(least.megahertz, 3)} MHz, which {word} the goal of {in_full(arc.goal)}.\n"

  where_least = "{least.bearing} degrees and {fixed(least.megahertz, 3)} MHz"
  judged = "{if least.meets(arc) { "meets" } else { "misses" }} the goal of {in_full(arc.goal)}"
  "{arc.name}: {in_tenths(least.level)} dB at {where_least}, which {judged}.\n"
}

fn arc_rejections(described: Description, rejections: [Rejection]) -> Text {
  proved require rejections.size == described.arcs.size
  claim every at, arc in described.arcs { result.contains(arc_line(arc, rejections[at])) }

  var lines = ""
  for at, arc in described.arcs { lines += arc_line(arc, rejections[at]) }

  "REJECTION, AIMED AT {described.aim} DEGREES\n{lines}"
}

pub fn trimming(described: Description, before: Design, after: Design) -> Text {
  var rows: List<List<Text>> = [["", "Before", "After"]]
  for at, dimension in described.dimensions {
    value = after.values[at]
    var row: List<Text> = ["{dimension.name} (mm)", "{before.values[at]}", "{value}"]
    if dimension.low < dimension.high and (value == dimension.low or value == dimension.high) {
      row.push("at the end of its range")
    }

    rows.push(row)
  }

  rows.push(["Worst SWR", swr(before.swr()), swr(after.swr())])
  rows.push(["Least forward gain (dBi)", decibels(before.net_gain()), decibels(after.net_gain())])
  for at, arc in described.arcs {
    (was, now) = (before.rejections[at].level, after.rejections[at].level)
    rows.push(["Rejection of {arc.name} (dB)", in_tenths(was), in_tenths(now)])
  }

  "TRIMMING\n{unicode.format_table(rows, [:left, :right, :right])}"
}

const boom_warning =
  "These figures leave out a boom's effect, so a goal that they meet may be missed.\n"

// Returns the line that ends the report if a rod is on or near a boom, or else no text.
fn caution(described: Description, built: Antenna) -> Text {
  claim (result == "") == (boom.first_pair(built.rods) is none)

  (rod, thicker) = boom.first_pair(built.rods) else return ""
  "Caution: wire {described.wires[rod].name} is on or near "
    + "the thicker wire {described.wires[thicker].name}. {boom_warning}"
}

// All the sections that are about one design.
pub fn on_design(described: Description, shown: Design, lists_currents: Bool) -> Text {
  proved require shown.follows(described)
  claim if succeeds { result.starts_with(cutting_list(described, shown.built)) }

  spec ending = mismatch(described, shown.swept) + caution(described, shown.built)
  claim if succeeds { result.ends_with(ending) }
  claim if succeeds and not described.arcs.is_empty() {
    result.ends_with(arc_rejections(described, shown.rejections) + "\n" + ending)
  }

  // There are never figures for a rod on or near a thicker one without the warning.
  claim every rod in shown.built.rods {
    every other in shown.built.rods {
      if succeeds and boom.is_near(rod, other) { result.ends_with(boom_warning) }
    }
  }

  mid_band = moments.Model.new(shown.built).solve(described.band.middle())
  var sections: List<Text> = [cutting_list(described, shown.built)]
  if lists_currents { sections.push(currents(described, shown.built, mid_band)) }
  sections.push(patterns(mid_band))
  if not described.arcs.is_empty() { sections.push(arc_rejections(described, shown.rejections)) }
  sections.push(mismatch(described, shown.swept))
  sections.join("\n") + caution(described, shown.built)
}
