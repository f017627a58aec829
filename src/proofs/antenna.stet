// Lemmas for the claims about an Antenna.
part of antenna

proof fn share_is_near(first: Position, last: Position, part: Segment, at: Size, count: Count) {
  require is_within(first, 1e9), is_within(last, 1e9), at < count

  spec start = if at == 0 { first } else { first.mix(last, F64(at) / F64(count)) }
  spec end = if at + 1 == count { last } else { first.mix(last, F64(at + 1) / F64(count)) }

  require identical(part.start.position, start), identical(part.end.position, end)

  claim is_within(part.axis() - (last - first) / F64(count), 1e-5)
}

proof fn one_mark_counts_once(segments: [Segment], fed: Int) {
  require every at, segment in segments { segment.is_feed == (at == fed) }
  claim segments.count(segment => segment.is_feed) == Int(0 <= fed < segments.size)

  if segments.size > 0 { one_mark_counts_once(segments[..segments.size - 1], fed) }
}

proof fn feeds_add_up(rods: [Rod]) {
  claim rods.flat_map(rod => rod.segments).count(segment => segment.is_feed)
    == rods.sum(rod => rod.feeds())

  if rods.size > 0 { feeds_add_up(rods[..rods.size - 1]) }
}
