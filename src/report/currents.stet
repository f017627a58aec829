// The CURRENTS section, which is only printed on request.
part of report

// Lists the mean current on each segment, flowing from its wire's first point to its second.
fn currents(described: Description, built: Antenna, solution: Solution) -> Text {
  var rows: List<List<Text>> = [["Wire", "Segment", "mA", "Phase"]], listed = 0
  for index, rod in built.rods {
    for at, current in solution.currents[listed..listed + rod.segments.size] {
      amperes = current.mean()
      var row: List<Text> = [
        described.wires[index].name,
        "{at + 1}",
        fixed(amperes.abs() * 1000.0, 3),
        fixed(amperes.phase().to_degrees(), 1),
      ]
      if current.segment.is_feed { row.push("feed") }
      rows.push(row)
    }

    listed += rod.segments.size
  }

  table = unicode.format_table(rows, [:left, :right, :right, :right])
  "CURRENTS AT {fixed(solution.megahertz, 3)} MHz, FOR 1 VOLT AT THE FEED\n{table}"
}
