// The RECEPTION PATTERNS section, as plots and as a table.
part of report

fn patterns(solution: Solution) -> Text {
  horizontal = pattern.around(solution, pattern.left)
  vertical = pattern.around(solution, pattern.up)
  """
    RECEPTION PATTERNS AT {fixed(solution.megahertz, 3)} MHz
    {pattern_plots(horizontal, vertical)}
    {pattern_table(horizontal, vertical)}
    """
}

// Two polar plots side by side, to one scale.
fn pattern_plots(horizontal: [F64], vertical: [F64]) -> Text {
  var peak = 1.0  // The outer ring is never below 0 dBi.
  for gain in horizontal + vertical { peak = max(peak, gain) }
  top = pattern.decibels(peak).ceil()
  from_above = polar.plot(horizontal.map(pattern.decibels), top)
  from_side = polar.plot(vertical.map(pattern.decibels), top)
  var rows: List<List<Text>> = [["Horizontal (+y is at the top)", "Vertical (+z is at the top)"]]
  for at, line in from_above { rows.push([line, from_side[at].trim_end()]) }
  scale = "The outer ring is {top} dBi, and rings are {polar.decibels_per_ring} dB apart."
  "{unicode.format_table(rows, [])}Forward (+x) is to the right. {scale}\n"
}

// Each row has an angle on one side of forward, and the same angle on the other.
fn pattern_table(horizontal: [F64], vertical: [F64]) -> Text {
  var rows: List<List<Text>> = [["Degrees", "Left dBi", "Right dBi", "Up dBi", "Down dBi"]]
  for degrees in 0..=180 by 15 {
    mirrored = (360 - degrees) % 360
    gains = [horizontal[degrees], horizontal[mirrored], vertical[degrees], vertical[mirrored]]
    rows.push(["{degrees}"] + gains.map(decibels))
  }

  unicode.format_table(rows, [unicode.Align.right; 5])
}
