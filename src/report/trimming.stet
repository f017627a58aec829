// The TRIMMING section, which compares the engineer's own design with the trimmed one.
part of report

pub fn trimming(described: Description, before: Design, after: Design) -> Text {
  var rows: List<List<Text>> = [["", "Before", "After"]]
  for at, dimension in described.dimensions {
    value = after.values[at]
    var row: List<Text> = ["{dimension.name} (mm)", "{before.values[at]}", "{value}"]
    if dimension.low < dimension.high and (value == dimension.low or value == dimension.high) {
      row.push("at the end of its range")
    }

    rows.push(row)
  }

  rows.push(["Worst SWR", swr(before.swr()), swr(after.swr())])
  rows.push(["Least forward gain (dBi)", decibels(before.net_gain()), decibels(after.net_gain())])
  for at, arc in described.arcs {
    (was, now) = (before.rejections[at].level, after.rejections[at].level)
    rows.push(["Rejection of {arc.name} (dB)", in_tenths(was), in_tenths(now)])
  }

  "TRIMMING\n{unicode.format_table(rows, [:left, :right, :right])}"
}
