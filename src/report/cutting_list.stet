// The CUTTING LIST section: each wire, where to break one for the feed, and which to join.
part of report

fn cutting_list(described: Description, built: Antenna) -> Text {
  proved require built.is_fed_as(described.feed)
  claim result.ends_with(feed_line(described, built) + joint_lines(described))

  var rows: List<List<Text>> = [["Wire", "Length", "Diameter", "Segments", "From", "To"]]
  for index, wire in described.wires {
    rod = built.rods[index]
    ends = rod.ends()
    rows.push([
      wire.name,
      cut_length(rod.length),
      "{rod.diameter}",
      "{rod.segments.size}",
      place(described.points[wire.from].name, ends[0]),
      place(described.points[wire.to].name, ends[1]),
    ])
  }

  table = unicode.format_table(rows, [:left, :right, :right, :right])
  "CUTTING LIST (mm)\n{table}{feed_line(described, built)}{joint_lines(described)}"
}

fn feed_line(described: Description, built: Antenna) -> Text {
  proved require built.is_fed_as(described.feed)

  // The break is in the middle of the segment that the description names.
  spec named = described.wires[described.feed.wire]
  spec fed = built.rods[described.feed.wire]
  spec number = fed.named_segment(described.feed)
  spec middle = fed.length * (F64(number - 1) + 0.5) / F64(fed.segments.size)
  claim result
    == "Feed: break {named.name} {cut_length(middle)} mm "
      + "from {described.points[named.from].name}, in segment {number}.\n"

  wire = described.wires[described.feed.wire]
  rod = built.rods[described.feed.wire]
  index = rod.segments.find_where(segment => segment.is_feed) else panic("an Antenna has a feed")
  distance = rod.length * (F64(index) + 0.5) / F64(rod.segments.size)
  start = described.points[wire.from].name
  "Feed: break {wire.name} {cut_length(distance)} mm from {start}, in segment {index + 1}.\n"
}

fn joint_lines(described: Description) -> Text {
  var lines = ""
  for index, point in described.points {
    names =
      described.wires.filter(wire => wire.from == index or wire.to == index).map(wire => wire.name)
    if names.size > 1 { lines += "Join at {point.name}: {names.join(", ")}.\n" }
  }

  lines
}

fn cut_length(millimeters: F64) -> Text { up_to(3, millimeters) }

// A trimmed design only just meets its goal, so its points are given too finely to change that.
fn place(name: Str, position: Position) -> Text {
  "{name} ({up_to(6, position.x)}, {up_to(6, position.y)}, {up_to(6, position.z)})"
}
