import random
import ./models { element, fed_rod, square_loop }
import ./parser

// A wavelength is about 1,000 mm here.
const settings = "band 295 to 305 MHz checks 3\ncable 72 ohms"

fn trimmed(text: Str) -> Design {
  described = parser.parse(text)
  improve(described, design.assess(described, described.values())).best
}

const coarse = "diameter 2 segments 7"

test "it finds the length that trying every one finds, whether the goal can be met or not" {
  goal = each(1.5, 1.1)
  text = fed_rod(settings, "520 from 400 to 600", coarse) + "goal swr {goal}"
  described = parser.parse(text)
  all = List.filled_by(2001, tenths => design.assess(described, [F64(4000 + tenths) / 10.0]))
  matched = all.filter(candidate => candidate.swr() <= goal)
  expect matched.is_empty() == (goal == 1.1)
  expected =
    matched.max_by(candidate => candidate.net_gain()) else all.min_by(candidate => candidate.swr())
  expect trimmed(text).values == expected?.values
}

test "a dimension stays in its range, even between tenths of a millimeter" {
  expect trimmed(fed_rod(settings, "420 from 400 to 450.06", coarse)).values == [450.06]
  expect trimmed(fed_rod(settings, "520 from 500.04 to 600", coarse)).values == [500.04]
}

test "it stops where segments would get too short or too long" {
  expect trimmed(fed_rod(settings, "520 from 300 to 600", "diameter 35 segments 7")).values
    == [490.0]
  expect trimmed(fed_rod(settings, "250 from 200 to 600", "diameter 2 segments 3")).values
    == [294.8]
}

test "it stops where segments would get too long for an arc's frequency" {
  arc = "reject paging from 180 to 180 degrees by 1 dB at 470 MHz"
  expect trimmed(fed_rod(settings, "420 from 400 to 600", coarse) + "goal swr 1\n{arc}").values
    == [446.4]
}

test "a dimension that's fixed, or that moves no wire, is left alone" {
  spares =
    "dimension fixed 12.34\ndimension spare 50.05 from 0 to 90\npoint unused at spare, 0, 0\n"
  expect trimmed(spares + fed_rod(settings, "520 from 400 to 600", coarse)).values[..2]
    == [12.34, 50.05]
  expect trimmed(spares + fed_rod(settings, "520", coarse)) fails NothingToTrim {}
}

test "a trimmed loop is resonant, and still closed" {
  best = trimmed(square_loop(240.0, "diameter 2 segments 3") + "cable 130 ohms\ngoal swr 1.1")
  expect best.swr() <= 1.1
  ends = best.built.segments().flat_map(segment => [segment.start, segment.end])
  for end in ends { expect ends.count(other => other == end) == 2 }
}

// This is the luck of the search, and no rule. With 470 written in place of `span`, the random
// steps differ, and the reflector is left in front.
test "a reflector that starts in front gets behind, with the steps that a fixed span brings" {
  best = trimmed(
    fed_rod(settings, "470", coarse) + """
      goal swr 3
      dimension x 150 from -300 to 300
      point a at x, -260, 0
      point b at x, 260, 0
      wire reflector from a to b {coarse}
      """
  )
  expect best.values[1] < -50.0
  expect best.net_gain() > 3.0
}

test "it stops before a wire touches one that it isn't joined to" {
  // The rod would match at about 475 mm, but a short bar crosses its line 220 mm from its middle.
  best = trimmed(
    fed_rod(settings, "400 from 300 to 600", coarse) + """
      point a at -10, 220, 0
      point b at 10, 220, 0
      wire bar from a to b diameter 2 segments 2
      """
  )
  expect best.values == [435.9]
}

test "it stops before the feed is inside another wire" {
  // A shorter lead would match better, but the feed is a sixth of the way along it.
  best = trimmed("""
    band 295 to 305 MHz checks 3
    goal swr 1
    dimension lead 150 from 60 to 200
    point top at 0, 0, 270
    point hub at 0, 0, 0
    point elbow at 0, 0, -lead
    point tip at 0, 200, -lead
    wire tube from top to hub diameter 40
    wire lead from hub to elbow diameter 2 segments 3
    wire tail from elbow to tip diameter 2 segments 3
    feed lead segment 1
    """)
  expect best.values == [120.1]
}

test "a dimension is trimmed whichever coordinate it's in, and whichever end of a wire it moves" {
  best = trimmed("""
    band 295 to 305 MHz checks 3
    cable 72 ohms
    goal swr 1
    dimension span 520 from 400 to 600
    point base at 0, 0, 0
    point tip at {each("span, 0, 0", "0, span, 0", "0, 0, span")}
    wire rod from {each("base to tip", "tip to base")} {coarse}
    feed rod
    """)
  expect best.values
    == trimmed(fed_rod(settings, "520 from 400 to 600", coarse) + "goal swr 1").values
}

test "a design that's better than any in whole tenths is left as it was described" {
  text = fed_rod(settings, "520 from 400 to 600", coarse) + "goal swr 1"
  in_tenths = trimmed(text)
  described = parser.parse(text)
  nearby =
    List.filled_by(19, at => design.assess(described, [in_tenths.values[0] + F64(at - 9) / 100.0]))
  finer = nearby.min_by(candidate => candidate.swr()) else panic("there are 19")
  expect finer.swr() < in_tenths.swr()
  expect trimmed(text.replace("520", "{finer.values[0]}")).values == finer.values
}

// The order in NOTES.md, as a key that's least for the best design.
fn rank(candidate: Design, described: Description) -> (Bool, F64, F64) {
  if candidate.swr() > described.swr_goal { return (true, candidate.swr(), 0.0) }
  var shortfall = 0.0
  for at, arc in described.arcs {
    shortfall = max(shortfall, arc.goal - F64(candidate.rejections[at].level.units) / 1e6)
  }

  (false, shortfall, -candidate.net_gain())
}

fn with_reflector(range: Str) -> Text {
  fed_rod(settings, "460", coarse) + """
    dimension back {range}
    point a at -150, -back/2, 0
    point b at -150, back/2, 0
    wire reflector from a to b {coarse}

    """
}

test "with arcs too, it finds the length that trying every one finds" {
  (swr_goal, behind, aside, is_matched, is_kept_out) = each(
    (3.0, 1.0, 1.0, true, true),   // The most gain meets every goal.
    (3.0, 10.0, 1.0, true, true),  // Gain gives way to rejection.
    (3.0, 30.0, 1.0, true, false),
    (3.0, 14.0, 12.0, true, false),  // The two arcs pull against each other.
    (1.6, 30.0, 1.0, true, false),   // Rejection gives way to the match.
    (1.0, 10.0, 1.0, false, false),
  )
  text = with_reflector("560 from 470 to 570") + """
    goal swr {swr_goal}
    reject behind from 175 to 185 degrees by {behind} dB
    reject aside from 50 to 50 degrees by {aside} dB
    """
  described = parser.parse(text)
  all = List.filled_by(1001, tenths => design.assess(described, [460.0, F64(4700 + tenths) / 10.0]))
  best = trimmed(text)
  expect best.values == all.min_by(candidate => rank(candidate, described))?.values
  expect best.meets(swr_goal) == is_matched and (best.shortfall == 0.0) == is_kept_out
}

test "with an arc's own frequency too, it finds the length that trying every one finds" {
  (station, behind, is_kept_out) = each(
    (1.0, 1.0, true),  // The most gain meets every goal.
    (9.0, 1.0, true),  // Gain gives way to the station.
    (30.0, 1.0, false),
    (12.0, 12.0, false),  // The two kinds of arc pull against each other.
  )
  text = with_reflector("560 from 470 to 570") + """
    goal swr 3
    reject station from 170 to 190 degrees by {station} dB at 275 MHz
    reject behind from 180 to 180 degrees by {behind} dB
    """
  described = parser.parse(text)
  all = List.filled_by(1001, tenths => design.assess(described, [460.0, F64(4700 + tenths) / 10.0]))
  best = trimmed(text)
  expect best.values == all.min_by(candidate => rank(candidate, described))?.values
  expect best.meets(3.0) and (best.shortfall == 0.0) == is_kept_out
}

test "an arc that every design misses alike leaves the choice to gain" {
  text = fed_rod(settings, "520 from 400 to 600", coarse)
  best = trimmed(text + "reject back from 180 to 180 degrees by 10.1 dB")
  expect best.shortfall == 10.1 and best.values == trimmed(text).values
}

// The match gets better as the reflector moves away from the rod, to either side.
fn sliding_reflector(range: Str, swr_goal: F64) -> Text {
  """
    {settings}
    goal swr {swr_goal}
    {element("rod", 0.0, 470.0, coarse)}
    feed rod
    dimension x {range}
    point a at x, -260, 0
    point b at x, 260, 0
    wire reflector from a to b {coarse}

    """
}

test "a poor design that meets the SWR goal gets no second search" {
  best = trimmed(sliding_reflector("150 from -300 to 300", 3.0))
  expect best.meets(3.0) and best.values[0] > 0.0 and best.net_gain() < 0.5
}

test "a match that's missed from my start is found from the middle, unless that model is refused" {
  text = sliding_reflector("150 from -300 to 200", 1.4)
  expect trimmed(text).values == [-284.3]

  // The reflector would touch this bar at -50, and nowhere else.
  bar = "point c at -50, 250, -10\npoint d at -50, 250, 10\nwire bar from c to d diameter 2"
  expect trimmed(text + bar).values == [200.0]
}

test "from any start, trim meets the SWR goal or does as well as from the middle" (seed: u8) {
  var rng = random.new(seed)
  (near, far) = (F64(150 + rng.below(60)), F64(290 + rng.below(100)))
  (low, high) = if rng.chance(0.5) { (-far, near) } else { (-near, far) }
  (start, swr_goal) = (low + (high - low) * rng.float(), 1.2 + 0.3 * rng.float())
  if start.abs() <= 2.0 { return }  // The reflector would touch the rod.
  range = "from {low} to {high}"
  best = trimmed(sliding_reflector("{start} {range}", swr_goal))
  from_middle = trimmed(sliding_reflector("{(low + high) / 2.0} {range}", swr_goal))
  expect best.swr() <= max(swr_goal, from_middle.swr())
}
