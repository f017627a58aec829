// Why a wire can't be laid out or fed, and how that's worded.
import ./description { Count, TopArc, max_count }

pub type Fault =
  | too_long(length: F64, limit: F64)
  | too_long_for_arc(length: F64, limit: F64, arc: TopArc)
  | too_short(length: F64, limit: F64)
  | too_many_segments
  | too_far
  | no_middle_segment(count: Count)
  | no_such_segment(count: Count)
  | no_path_for_current
  | touches(other: Text)
  | feed_inside(other: Text)

pub data Refusal { wire: Text, fault: Fault }

Refusal is Shown {
  fn text(self) -> Text {
    reason = match @fault {
      :too_long(length, limit) => "its segments of {length.to_fixed(3)} mm are too long: a tenth of the shortest wavelength is {limit.to_fixed(3)} mm"
      :too_long_for_arc(length, limit, arc) => "its segments of {length.to_fixed(3)} mm are too long for the arc at {arc.megahertz} MHz: a tenth of that wavelength is {limit.to_fixed(3)} mm"
      :too_short(length, limit) => "its segments of {length.to_fixed(3)} mm are too short: twice its diameter is {limit.to_fixed(3)} mm"
      :too_many_segments => "it takes the model past {max_count} segments"
      :too_far => "it has a coordinate of more than a billion mm"
      :no_middle_segment(count) =>
        "none of its {count} segments is in the middle, so say which is the feed"
      :no_such_segment(count) => "the feed is past its last segment, which is number {count}"
      :no_path_for_current =>
        "it's joined to nothing, so it needs at least 2 segments to carry current"
      :touches(other) =>
        "it touches {other}, and wires may only meet at an end point that both name"
      :feed_inside(other) =>
        "the middle of its feed segment is inside {other}, where it can't be broken"
    }

    "wire {@wire}: {reason}"
  }
}
