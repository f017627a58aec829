// The sections of the printed report. Each is a heading and some lines, and ends with a newline.
import unicode
import ./antenna { Antenna }
import ./boom
import ./complex { Complex }
import ./description { Arc, Decibels, Description, Position, TopArc }
import ./design { Design }
import ./moments { Solution }
import ./pattern
import ./polar
import ./rejection { Rejection }
import ./sweep { Sweep }

// Never gives "-0.0".
fn fixed(number: F64, places: u8) -> Text {
  text = number.to_fixed(places)
  if text.trim_chars(zero_chars).is_empty() { text.trim_prefix("-") } else { text }
}

const zero_chars = ascii_set("-0.")

// Gives every digit. It's a function so that a claim can name the text.
fn in_full(number: F64) -> Text { "{number}" }

fn decibels(power_ratio: F64) -> Text {
  level = pattern.decibels(power_ratio)
  if level < pattern.faintest_decibels { "null" } else { fixed(level, 2) }
}

// Rounds up, so that an SWR that just misses the goal isn't printed as if it were the goal.
fn swr(ratio: F64) -> Text {
  nearest = ratio.round_to(2)
  fixed(if nearest < ratio { nearest + 0.01 } else { nearest }, 2)
}

type Tenths = Decimal(1)

// Rounds down, so that a rejection that just misses its goal isn't printed as if it were the goal.
fn in_tenths(level: Decibels) -> Text { Tenths.units(level.units.floor_div(100_000)).text() }

fn ohms(impedance: Complex) -> Text {
  sign = if impedance.im < 0.0 { "-" } else { "+" }
  "{fixed(impedance.re, 1)} {sign} j{fixed(impedance.im.abs(), 1)}"
}

// Gives one place, and more if they aren't zeros.
fn up_to(places: u8, number: F64) -> Text {
  text = fixed(number, places).without_trailing_zeros()
  if text.contains(".") { text } else { "{text}.0" }
}

fn cut_length(millimeters: F64) -> Text { up_to(3, millimeters) }

// A trimmed design only just meets its goal, so its points are given too finely to change that.
fn place(name: Str, position: Position) -> Text {
  "{name} ({up_to(6, position.x)}, {up_to(6, position.y)}, {up_to(6, position.z)})"
}

fn feed_line(described: Description, built: Antenna) -> Text {
  proved require built.is_fed_as(described.feed)

  // The break is in the middle of the segment that the description names.
  spec named = described.wires[described.feed.wire]
  spec fed = built.rods[described.feed.wire]
  spec number = fed.named_segment(described.feed)
  spec middle = fed.length * (F64(number - 1) + 0.5) / F64(fed.segments.size)
  claim result
    == "Feed: break {named.name} {cut_length(middle)} mm "
      + "from {described.points[named.from].name}, in segment {number}.\n"

  wire = described.wires[described.feed.wire]
  rod = built.rods[described.feed.wire]
  index = rod.segments.find_where(segment => segment.is_feed) else panic("an Antenna has a feed")
  distance = rod.length * (F64(index) + 0.5) / F64(rod.segments.size)
  start = described.points[wire.from].name
  "Feed: break {wire.name} {cut_length(distance)} mm from {start}, in segment {index + 1}.\n"
}

fn joint_lines(described: Description) -> Text {
  var lines = ""
  for index, point in described.points {
    names =
      described.wires.filter(wire => wire.from == index or wire.to == index).map(wire => wire.name)
    if names.size > 1 { lines += "Join at {point.name}: {names.join(", ")}.\n" }
  }

  lines
}

fn cutting_list(described: Description, built: Antenna) -> Text {
  proved require built.is_fed_as(described.feed)
  claim result.ends_with(feed_line(described, built) + joint_lines(described))

  var rows: List<List<Text>> = [["Wire", "Length", "Diameter", "Segments", "From", "To"]]
  for index, wire in described.wires {
    rod = built.rods[index]
    ends = rod.ends()
    rows.push([
      wire.name,
      cut_length(rod.length),
      "{rod.diameter}",
      "{rod.segments.size}",
      place(described.points[wire.from].name, ends[0]),
      place(described.points[wire.to].name, ends[1]),
    ])
  }

  table = unicode.format_table(rows, [:left, :right, :right, :right])
  "CUTTING LIST (mm)\n{table}{feed_line(described, built)}{joint_lines(described)}"
}

fn verdict(swept: Sweep, swr_goal: F64) -> Text {
  // The goal is only said to be met if it's met at every frequency.
  spec is_met = every reading in swept.readings { reading.swr <= swr_goal }
  claim if is_met { result == "meets the goal of {in_full(swr_goal)}" }
  claim if not is_met { result == "misses the goal of {in_full(swr_goal)}" }

  word = if swept.worst_match.swr <= swr_goal { "meets" } else { "misses" }
  "{word} the goal of {in_full(swr_goal)}"
}

fn worst_match_line(swept: Sweep, swr_goal: F64) -> Text {
  // It gives the SWR and the frequency of a reading that no other is worse than.
  claim any told in swept.readings {
    at = fixed(told.megahertz, 3)
    swept.readings.all(reading => reading.swr <= told.swr)
      and result == "Worst SWR: {swr(told.swr)} at {at} MHz, which {verdict(swept, swr_goal)}.\n"
  }

  worst = swept.worst_match
  worst_swr = "{swr(worst.swr)} at {fixed(worst.megahertz, 3)} MHz"
  "Worst SWR: {worst_swr}, which {verdict(swept, swr_goal)}.\n"
}

fn least_gain_line(swept: Sweep) -> Text {
  claim any told in swept.readings {
    at = fixed(told.megahertz, 3)
    swept.readings.all(reading => reading.net_gain() >= told.net_gain())
      and result
        == "Least forward gain, after the loss: {decibels(told.net_gain())} dBi at {at} MHz.\n"
  }

  weakest = swept.weakest
  least_gain = "{decibels(weakest.net_gain())} dBi at {fixed(weakest.megahertz, 3)} MHz"
  "Least forward gain, after the loss: {least_gain}.\n"
}

fn mismatch(described: Description, swept: Sweep) -> Text {
  claim result.ends_with(worst_match_line(swept, described.swr_goal) + least_gain_line(swept))

  var rows: List<List<Text>> = [["MHz", "Impedance", "SWR", "Loss dB", "Forward dBi", "Back dBi"]]
  for reading in swept.readings {
    rows.push([
      fixed(reading.megahertz, 3),
      ohms(reading.impedance),
      swr(reading.swr),
      decibels(1.0 / reading.delivered),
      decibels(reading.forward_gain),
      decibels(reading.backward_gain),
    ])
  }

  table = unicode.format_table(rows, [unicode.Align.right; 6])
  summary = worst_match_line(swept, described.swr_goal) + least_gain_line(swept)
  "MISMATCH TO {described.cable_ohms} OHM CABLE\n{table}{summary}"
}

// Lists the mean current on each segment, flowing from its wire's first point to its second.
fn currents(described: Description, built: Antenna, solution: Solution) -> Text {
  var rows: List<List<Text>> = [["Wire", "Segment", "mA", "Phase"]], listed = 0
  for index, rod in built.rods {
    for at, current in solution.currents[listed..listed + rod.segments.size] {
      amperes = current.mean()
      var row: List<Text> = [
        described.wires[index].name,
        "{at + 1}",
        fixed(amperes.abs() * 1000.0, 3),
        fixed(amperes.phase().to_degrees(), 1),
      ]
      if current.segment.is_feed { row.push("feed") }
      rows.push(row)
    }

    listed += rod.segments.size
  }

  table = unicode.format_table(rows, [:left, :right, :right, :right])
  "CURRENTS AT {fixed(solution.megahertz, 3)} MHz, FOR 1 VOLT AT THE FEED\n{table}"
}

// Two polar plots side by side, to one scale.
fn pattern_plots(horizontal: [F64], vertical: [F64]) -> Text {
  var peak = 1.0  // The outer ring is never below 0 dBi.
  for gain in horizontal + vertical { peak = max(peak, gain) }
  top = pattern.decibels(peak).ceil()
  from_above = polar.plot(horizontal.map(pattern.decibels), top)
  from_side = polar.plot(vertical.map(pattern.decibels), top)
  var rows: List<List<Text>> = [["Horizontal (+y is at the top)", "Vertical (+z is at the top)"]]
  for at, line in from_above { rows.push([line, from_side[at].trim_end()]) }
  scale = "The outer ring is {top} dBi, and rings are {polar.decibels_per_ring} dB apart."
  "{unicode.format_table(rows, [])}Forward (+x) is to the right. {scale}\n"
}

// Each row has an angle on one side of forward, and the same angle on the other.
fn pattern_table(horizontal: [F64], vertical: [F64]) -> Text {
  var rows: List<List<Text>> = [["Degrees", "Left dBi", "Right dBi", "Up dBi", "Down dBi"]]
  for degrees in 0..=180 by 15 {
    mirrored = (360 - degrees) % 360
    gains = [horizontal[degrees], horizontal[mirrored], vertical[degrees], vertical[mirrored]]
    rows.push(["{degrees}"] + gains.map(decibels))
  }

  unicode.format_table(rows, [unicode.Align.right; 5])
}

fn patterns(solution: Solution) -> Text {
  horizontal = pattern.around(solution, pattern.left)
  vertical = pattern.around(solution, pattern.up)
  """
    RECEPTION PATTERNS AT {fixed(solution.megahertz, 3)} MHz
    {pattern_plots(horizontal, vertical)}
    {pattern_table(horizontal, vertical)}
    """
}

fn arc_line(arc: Arc, least: Rejection) -> Text {
  // The goal is said to be met just when the least rejection is enough.
  spec word = if least.level >= arc.needed { "meets" } else { "misses" }
  claim result
    == "{arc.name}: {in_tenths(least.level)} dB at {least.bearing} degrees "
      + "and {fixed(least.megahertz, 3)} MHz, which {word} the goal of {in_full(arc.goal)}.\n"

  where_least = "{least.bearing} degrees and {fixed(least.megahertz, 3)} MHz"
  judged = "{if least.meets(arc) { "meets" } else { "misses" }} the goal of {in_full(arc.goal)}"
  "{arc.name}: {in_tenths(least.level)} dB at {where_least}, which {judged}.\n"
}

fn arc_rejections(described: Description, rejections: [Rejection]) -> Text {
  proved require rejections.size == described.arcs.size
  claim every at, arc in described.arcs { result.contains(arc_line(arc, rejections[at])) }

  var lines = ""
  for at, arc in described.arcs { lines += arc_line(arc, rejections[at]) }

  "REJECTION, AIMED AT {described.aim} DEGREES\n{lines}"
}

pub fn trimming(described: Description, before: Design, after: Design) -> Text {
  var rows: List<List<Text>> = [["", "Before", "After"]]
  for at, dimension in described.dimensions {
    value = after.values[at]
    var row: List<Text> = ["{dimension.name} (mm)", "{before.values[at]}", "{value}"]
    if dimension.low < dimension.high and (value == dimension.low or value == dimension.high) {
      row.push("at the end of its range")
    }

    rows.push(row)
  }

  rows.push(["Worst SWR", swr(before.swr()), swr(after.swr())])
  rows.push(["Least forward gain (dBi)", decibels(before.net_gain()), decibels(after.net_gain())])
  for at, arc in described.arcs {
    (was, now) = (before.rejections[at].level, after.rejections[at].level)
    rows.push(["Rejection of {arc.name} (dB)", in_tenths(was), in_tenths(now)])
  }

  "TRIMMING\n{unicode.format_table(rows, [:left, :right, :right])}"
}

// Says what a trimmed design misses, if anything. A missed match comes first, and is told alone.
pub fn missed_goals(described: Description, best: Design) -> Text? {
  proved require best.rejections.size == described.arcs.size
  claim (result is none)
    == (best.meets(described.swr_goal)
      and every at, arc in described.arcs { best.rejections[at].level >= arc.needed })

  if not best.meets(described.swr_goal) { return "no design was found that meets the SWR goal" }
  var names = List<Text>()
  for at, arc in described.arcs {
    if not best.rejections[at].meets(arc) { names.push(arc.name) }
  }

  if names.is_empty() { return none }
  "the best design that was found has too little rejection of {names.join(", ")}"
}

// Says what to do about dimensions that were passed over for this arc.
pub fn segment_advice(arc: TopArc) -> Text {
  "some dimensions were passed over, as their segments are too long for the arc {arc.name} "
    + "at {arc.megahertz} MHz: give the wires more `segments`"
}

const boom_warning =
  "These figures leave out a boom's effect, so a goal that they meet may be missed.\n"

// Returns the line that ends the report if a rod is on or near a boom, or else no text.
fn caution(described: Description, built: Antenna) -> Text {
  claim (result == "") == (boom.first_pair(built.rods) is none)

  (rod, thicker) = boom.first_pair(built.rods) else return ""
  "Caution: wire {described.wires[rod].name} is on or near "
    + "the thicker wire {described.wires[thicker].name}. {boom_warning}"
}

// All the sections that are about one design.
pub fn on_design(described: Description, shown: Design, lists_currents: Bool) -> Text {
  proved require shown.follows(described)
  claim if succeeds { result.starts_with(cutting_list(described, shown.built)) }

  spec ending = mismatch(described, shown.swept) + caution(described, shown.built)
  claim if succeeds { result.ends_with(ending) }
  claim if succeeds and not described.arcs.is_empty() {
    result.ends_with(arc_rejections(described, shown.rejections) + "\n" + ending)
  }

  // There are never figures for a rod on or near a thicker one without the warning.
  claim every rod in shown.built.rods {
    every other in shown.built.rods {
      if succeeds and boom.is_near(rod, other) { result.ends_with(boom_warning) }
    }
  }

  mid_band = moments.Model.new(shown.built).solve(described.band.middle())
  var sections: List<Text> = [cutting_list(described, shown.built)]
  if lists_currents { sections.push(currents(described, shown.built, mid_band)) }
  sections.push(patterns(mid_band))
  if not described.arcs.is_empty() { sections.push(arc_rejections(described, shown.rejections)) }
  sections.push(mismatch(described, shown.swept))
  sections.join("\n") + caution(described, shown.built)
}

expect fixed(-0.004, 2) == "0.00" and fixed(-0.006, 2) == "-0.01" and fixed(-10.0, 1) == "-10.0"
expect up_to(3, 440.0) == "440.0" and up_to(3, 84.65) == "84.65" and up_to(3, -0.0004) == "0.0"
expect swr(1.503) == "1.51" and swr(1.499) == "1.50" and swr(1.1) == "1.10"
expect ohms(Complex { re: 50.0, im: -3.26 }) == "50.0 - j3.3"
expect decibels(100.0) == "20.00" and decibels(0.0) == "null"

test in_tenths {
  17.999999 => "17.9"
  18.0      => "18.0"
  0.3       => "0.3"
  0.0       => "0.0"
  -0.000001 => "-0.1"
  -0.6      => "-0.6"
}

test "an arc meets a goal that it just reaches, and misses it by a millionth less" {
  arc = Arc { name: "campus", from: 216, to: 228, goal: 12.55, needed: 12.55 }
  least = Rejection { level: 12.55, bearing: 220, megahertz: 161.5 }
  told = "campus: 12.5 dB at 220 degrees and 161.500 MHz, which"
  expect arc_line(arc, least) == "{told} meets the goal of 12.55.\n"
  expect arc_line(arc, Rejection { ..least, level: 12.549999 })
    == "{told} misses the goal of 12.55.\n"
}

test "each side of a pattern has its own column" {
  horizontal = List.filled_by(360, degrees => if degrees < 180 { 10.0 } else { 100.0 })
  vertical = horizontal.map(gain => 1.0 / gain)
  row = pattern_table(horizontal, vertical).lines()[2].words().list()
  expect row == ["15", "10.00", "20.00", "-10.00", "-20.00"]
}

test "a printed SWR is the least hundredth that's no better than the real one" (excess: u32) {
  ratio = 1.0 + F64(excess) / 7000.0
  printed = swr(ratio).to_float() else panic("an SWR is a number")
  hundredth_below = ((printed * 100.0).round() - 1.0) / 100.0
  expect hundredth_below < ratio <= printed
}

// This is the float just above 4.31.
expect swr(1.0 + 23_170.0 / 7000.0) == "4.32" and swr(4.31) == "4.31"

test "the outer ring is above the peak of both plots" {
  flat = List.filled(360, 1.0)
  strong = List.filled_by(360, degrees => if degrees == 90 { 11.0 } else { 1.0 })
  expect pattern_plots(flat, strong).contains("The outer ring is 11 dBi")
  expect pattern_plots(strong, flat).contains("The outer ring is 11 dBi")
}
