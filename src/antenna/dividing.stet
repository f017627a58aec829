// Divides a wire into segments that are neither too long nor too short, and marks the feed.
part of antenna

// A wire that doesn't give its own count is divided this finely, if it's thin enough.
const usual_segments_per_wavelength = 40.0
const usual_min_segments = 3

fn cut_rod(described: Description, index: Size, positions: [Position]) -> Rod {
  claim if succeeds { result.keeps_limits(described.band) }
  claim if succeeds { result.is_evenly_divided() and result.is_within_reach() }
  claim if succeeds { result.links(index, described.wires[index], positions) }
  claim if succeeds { result.has_count_of(described.wires[index]) }
  claim if succeeds { result.is_fed_as(index, described.feed) }
  claim if succeeds {
    result.feeds() == if index == described.feed.wire { 1 } else { 0 }
  }

  wire = described.wires[index]
  from = End { node: :point(wire.from), position: positions[wire.from] }
  to = End { node: :point(wire.to), position: positions[wire.to] }
  if not [from, to].all(end => end.position.max_abs_component() <= max_number) {
    fail Refusal { wire: wire.name, fault: :too_far }
  }

  prove from.position.max_abs_component() <= 1e9 and to.position.max_abs_component() <= 1e9
  prove is_within(from.position, 1e9) and is_within(to.position, 1e9)
  length = (to.position - from.position).length()
  is_fed = described.feed.wire == index
  count = wire.segments
    else usual_count(length, wire.diameter, described.band, is_fed)
    else fail Refusal { wire: wire.name, fault: :too_many_segments }
  if length_fault(length / F64(count), wire.diameter, described.band) is some(fault) {
    fail Refusal { wire: wire.name, fault }
  }

  if count == 1 and not is_joined(described, index) {
    fail Refusal { wire: wire.name, fault: :no_path_for_current }
  }

  fed: Size? = if is_fed { feed_index(described.feed, wire, count) } else { none }
  segments = List.filled_by(count, at => Segment {
    start: boundary(from, to, index, at, count),
    end: boundary(from, to, index, at + 1, count),
    radius: wire.diameter / 2.0,
    is_feed: fed == at,
  })

  proof one_mark_counts_once(segments, fed else -1)
  Rod { length, diameter: wire.diameter, segments }
}

// Returns none if the wire is too many wavelengths long.
fn usual_count(length: F64, diameter: F64, band: Band, needs_middle: Bool) -> Count? {
  wanted = try (length / wavelength(band.high) * usual_segments_per_wavelength).ceil()
    .to_int(0, max_count - 1)
  var count = max(wanted, usual_min_segments)
  if needs_middle and count % 2 == 0 { count += 1 }
  step = if needs_middle { 2 } else { 1 }
  while count > step
      and length_fault(length / F64(count), diameter, band) is some(:too_short(_, _)) {
    count -= step
  }

  count
}

fn longest_segment(megahertz: F64) -> F64 { wavelength(megahertz) / 10.0 }

fn length_fault(length: F64, diameter: F64, band: Band) -> Fault? {
  claim (result is none) == is_allowed(length, diameter, band)

  longest = longest_segment(band.high)
  shortest = 2.0 * diameter
  if not (length <= longest) { return :too_long(length, longest) }
  if not (length >= shortest) { return :too_short(length, shortest) }
  none
}

// An arc's frequency may be above the band. It has no say in how the wires are divided, or it would
// change the band's figures, so the segments that the band was given have to do there too.
fn check_fine_enough(wires: [Wire], rods: [Rod], arc: TopArc) {
  proved require rods.size == wires.size
  proved require every rod in rods { 1 <= rod.segments.size <= max_count }
  claim succeeds == every rod in rods { rod.is_fine_enough(arc.megahertz) }

  longest = longest_segment(arc.megahertz)
  for at, rod in rods {
    length = rod.length / F64(rod.segments.size)
    if not (length <= longest) {
      fail Refusal { wire: wires[at].name, fault: :too_long_for_arc(length, longest, arc) }
    }
  }
}

// Returns the index of the fed segment, among a wire's `count`.
fn feed_index(feed: Feed, wire: Wire, count: Count) -> Size {
  if feed.segment is some(number) {
    if number > count {
      fail Refusal { wire: wire.name, fault: :no_such_segment(count) }
    }

    return number - 1
  }

  if count % 2 == 0 {
    fail Refusal { wire: wire.name, fault: :no_middle_segment(count) }
  }

  count / 2
}

fn is_joined(described: Description, index: Size) -> Bool {
  wire = described.wires[index]
  ends = [wire.from, wire.to]
  described.wires.count(other => ends.has(other.from) or ends.has(other.to)) > 1
}

// Returns the boundary that comes after `done` of a wire's `count` segments.
fn boundary(from: End, to: End, wire: Size, done: Size, count: Count) -> End {
  if done == 0 { return from }
  if done == count { return to }
  End { node: :along(wire, done), position: from.position.mix(to.position, F64(done) / F64(count)) }
}
