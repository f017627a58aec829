// Reads a description, which has one statement on each line, in any order.
import ./description {
  Arc, Band, Bearing, Count, Decibels, Description, Dimension, Feed, Megahertz, Point, Wire,
  max_count,
}
import ./formula

const default_checks = 9
const default_cable_ohms = 50.0
const default_swr_goal = 1.5
const default_aim = 0
const min_diameter = 0.001
const min_cable_ohms = 0.001

table Keyword | usage: Str {
  band        | "band LOW to HIGH MHz [checks COUNT]"
  cable       | "cable IMPEDANCE ohms"
  goal        | "goal swr RATIO"
  dimension   | "dimension NAME LENGTH [from LOW to HIGH]"
  point       | "point NAME at X, Y, Z"
  wire        | "wire NAME from POINT to POINT diameter LENGTH [segments COUNT]"
  feed        | "feed WIRE [segment NUMBER]"
  aim         | "aim BEARING degrees"
  reject      | "reject NAME from BEARING to BEARING degrees by GOAL dB [at FREQUENCY MHz]"
}

// `line` is none if the mistake is a statement that's missing.
pub data Mistake { line: Int?, message: Text }

Mistake is Shown {
  fn text(self) -> Text {
    if @line is some(line) { "line {line}: {@message}" } else { @message }
  }
}

type Statement { line: Int, keyword: Keyword, words: List<Text> }

fn Statement.mistake(self, message: Str) -> Mistake { Mistake { line: @line, message } }

fn Statement.misworded(self) -> Mistake { @mistake("expected `{@keyword.usage}`") }

fn Statement.number(self, word: Str) -> F64 {
  formula.parse_number(word) else fail @mistake("`{word}` isn't a number of at most a billion")
}

fn Statement.count(self, word: Str) -> Count {
  if word.to_int() is some(count) and 1 <= count <= max_count { return count }
  fail @mistake("`{word}` isn't a whole number from 1 to {max_count}")
}

fn Statement.bearing(self, word: Str) -> Bearing {
  if word.to_int() is some(degrees) and 0 <= degrees <= 359 { return degrees }
  fail @mistake("`{word}` isn't a whole number from 0 to 359")
}

// Reads the words that may end a statement, such as `segments 11`.
fn Statement.optional_count(self, label: Str, words: [Text]) -> Count? {
  match words {
    [] => none
    [first, count] if first == label => @count(count)
    else => fail @misworded()
  }
}

fn Statement.index_of(self, kind: Keyword, name: Str, names: [Text]) -> Size {
  claim if succeeds { result < names.size and names[result] == name }

  names.find_where(known => known == name) else fail @mistake("no {kind.name} is named `{name}`")
}

fn split_statements(text: Str) -> List<Statement> {
  var statements = List<Statement>()
  for index, line in text.lines() {
    words = line.cut('#').0.words().map(word => copy word)
    first = words.first() else continue
    keyword = Keyword.from_name(first) else {
      known = Keyword.all.map(keyword => keyword.name).join(", ")
      fail Mistake { line: index + 1, message: "`{first}` isn't one of {known}" }
    }

    statements.push(Statement { line: index + 1, keyword, words: words[1..] })
  }

  statements
}

fn all_of(statements: [Statement], keyword: Keyword) -> List<Statement> {
  statements.filter(statement => statement.keyword == keyword)
}

fn at_most_one(statements: [Statement], keyword: Keyword) -> Statement? {
  found = all_of(statements, keyword)
  if found.size > 1 {
    fail found[1].mistake("there can be only one `{keyword.name}` line")
  }

  found.first()
}

fn exactly_one(statements: [Statement], keyword: Keyword) -> Statement {
  claim succeeds == (statements.count(statement => statement.keyword == keyword) == 1)
  claim if succeeds {
    every statement in statements {
      if statement.keyword == keyword { identical(statement, result) }
    }
  }

  at_most_one(statements, keyword)
    else fail Mistake { line: none, message: "there has to be a line `{keyword.usage}`" }
}

const name_chars = ascii_set_where(c => c is 'a'..='z' | 'A'..='Z' | '0'..='9' | '_')

spec fn are_defined_by(names: [Text], statements: [Statement]) -> Bool {
  names.size == statements.size and every at, statement in statements {
    statement.words.size > 0 and statement.words[0] == names[at]
  }
}

// Returns the name that each of these statements defines.
fn defined_names(statements: [Statement]) -> List<Text> {
  claim if succeeds { are_defined_by(result, statements) }
  claim if succeeds {
    every at, name in result {
      every earlier in 0..at { result[earlier] != name }
    }
  }

  var names = Set<Text>()
  for at, statement in statements {
    invariant are_defined_by(names.keys(), statements[..at])

    name = statement.words.first() else fail statement.misworded()
    if not name[0].is_letter() or name.skip(0, name_chars) < name.size {
      fail statement.mistake("`{name}` has to be a letter, and then letters, digits or _")
    }

    if names.has(name) { fail statement.mistake("`{name}` is defined twice") }
    names.add(name)
  }

  names.keys()
}

fn Statement.band(self) -> Band {
  [low_word, "to", high_word, "MHz", ..] = @words else fail @misworded()
  low = @number(low_word)
  high = @number(high_word)
  checks = @optional_count("checks", @words[4..]) else if low == high { 1 } else { default_checks }
  if not (0.0 < low <= high) {
    fail @mistake("a band has to go from low to high, above 0 MHz")
  }

  if low < high and checks < 2 {
    fail @mistake("it takes 2 checks to cover both ends of a band")
  }

  Band { low, high, checks }
}

fn Statement.cable_ohms(self) -> F64 {
  [word, "ohms"] = @words else fail @misworded()
  ohms = @number(word)
  if ohms < min_cable_ohms {
    fail @mistake("a cable's impedance has to be at least {min_cable_ohms} ohms")
  }

  ohms
}

fn Statement.swr_goal(self) -> F64 {
  ["swr", word] = @words else fail @misworded()
  swr = @number(word)
  if swr < 1.0 { fail @mistake("an SWR can't be below 1") }
  swr
}

fn Statement.dimension(self) -> Dimension {
  (name, value, low, high) = match @words {
    [label, fixed] => (label, @number(fixed), @number(fixed), @number(fixed))
    [label, start, "from", from, "to", to] => (label, @number(start), @number(from), @number(to))
    else => fail @misworded()
  }

  if not (low <= value <= high) { fail @mistake("{value} isn't from {low} to {high}") }
  Dimension { name, value, low, high }
}

fn Statement.point(self, dimension_names: [Text]) -> Point {
  claim if succeeds { @words.size > 0 and result.name == @words[0] }

  [name, "at", ..] = @words else fail @misworded()
  coordinates = @words[2..].join(" ")
  formulas = coordinates.split(',').map(text => formula.parse(text, dimension_names)) catch term {
    fail @mistake("expected a number or a multiple of a dimension, but found `{term.text}`")
  }

  [x, y, z] = formulas else fail @misworded()
  Point { name, x, y, z }
}

// Whether the wire has the name and any count that the statement gives it, and ends at the points
// that it names.
spec fn Statement.describes_wire(self, wire: Wire, point_names: [Text]) -> Bool {
  @words.size >= 5
    and wire.name == @words[0]
    and wire.from < point_names.size
    and point_names[wire.from] == @words[2]
    and wire.to < point_names.size
    and point_names[wire.to] == @words[4]
    and match wire.segments {
      none => @words.size == 7
      some(count) => @words.size == 9 and parsed_int(@words[8]) == count
    }
}

fn Statement.wire(self, point_names: [Text]) -> Wire {
  claim if succeeds { @describes_wire(result, point_names) }

  [name, "from", from, "to", to, "diameter", thickness, ..] = @words else fail @misworded()
  diameter = @number(thickness)
  if diameter < min_diameter {
    fail @mistake("a diameter has to be at least {min_diameter} mm")
  }

  Wire {
    name,
    from: @index_of(:point, from, point_names),
    to: @index_of(:point, to, point_names),
    diameter,
    segments: @optional_count("segments", @words[7..]),
  }
}

// Whether the feed is on the wire that the statement names, and has its segment's number, if any.
spec fn Statement.describes_feed(self, feed: Feed, wire_names: [Text]) -> Bool {
  if feed.wire >= wire_names.size { return false }
  match feed.segment {
    none => @words.size == 1 and @words[0] == wire_names[feed.wire]
    some(number) =>
      @words.size == 3 and @words[0] == wire_names[feed.wire] and parsed_int(@words[2]) == number
  }
}

fn Statement.feed(self, wire_names: [Text], wires: [Wire]) -> Feed {
  claim if succeeds { @describes_feed(result, wire_names) }

  [name, ..] = @words else fail @misworded()
  segment = @optional_count("segment", @words[1..])
  wire = @index_of(:wire, name, wire_names)

  // Otherwise the count would follow the wire's length, and trimming could move the feed.
  if segment is not none and wires[wire].segments is none {
    fail @mistake("to feed a segment by its number, say how many segments `{name}` has")
  }

  Feed { wire, segment }
}

fn Statement.aim(self) -> Bearing {
  [word, "degrees"] = @words else fail @misworded()
  @bearing(word)
}

// Reads the words that may end an arc, such as `at 152.6 MHz`.
fn Statement.optional_frequency(self, words: [Text]) -> Megahertz? {
  if words.is_empty() { return none }
  ["at", word, "MHz"] = words else fail @misworded()
  megahertz = @number(word)
  if megahertz <= 0.0 { fail @mistake("an arc's frequency has to be above 0 MHz") }
  megahertz
}

// Whether the arc has the name, the bearings and any frequency that the statement gives it.
spec fn Statement.describes_arc(self, arc: Arc) -> Bool {
  @words.size >= 9
    and arc.name == @words[0]
    and parsed_int(@words[2]) == arc.from
    and parsed_int(@words[4]) == arc.to
    and match arc.megahertz {
      none => @words.size == 9
      some(megahertz) => @words.size == 12 and formula.parse_number(@words[10]) == megahertz
    }
}

fn Statement.arc(self, aim: Bearing) -> Arc {
  claim if succeeds { @describes_arc(result) and not result.spans(aim) }

  [name, "from", from, "to", to, "degrees", "by", word, "dB", ..] = @words else fail @misworded()
  megahertz = @optional_frequency(@words[9..])
  goal = @number(word)
  if goal <= 0.0 { fail @mistake("an arc's goal has to be above 0 dB") }
  needed = Decibels.from_float(goal, :ceiling) else panic("a goal is at most a billion")
  arc = Arc { name, from: @bearing(from), to: @bearing(to), goal, needed, megahertz }
  if arc.includes(aim) { fail @mistake("`{name}` includes the aim, at {aim} degrees") }
  arc
}

pub fn parse(text: Str) -> Description {
  claim if succeeds {
    split_statements(text).count(statement => statement.keyword == :feed) == 1
  }

  claim if succeeds {
    every statement in split_statements(text) {
      if statement.keyword == :feed {
        statement.describes_feed(result.feed, result.wires.map(wire => wire.name))
      }
    }
  }

  claim if succeeds {
    wire_lines = all_of(split_statements(text), :wire)
    result.wires.size == wire_lines.size and every at, wire in result.wires {
      wire_lines[at].describes_wire(wire, result.points.map(point => point.name))
    }
  }

  // No two points share a name, so wires that name the same one are joined.
  claim if succeeds {
    every at, point in result.points {
      every earlier in 0..at { result.points[earlier].name != point.name }
    }
  }

  // Each `reject` line gives an arc, in order, and none includes the aim.
  claim if succeeds {
    arc_lines = all_of(split_statements(text), :reject)
    result.arcs.size == arc_lines.size and every at, arc in result.arcs {
      arc_lines[at].describes_arc(arc) and not arc.spans(result.aim)
    }
  }

  statements = split_statements(text)
  dimension_names = defined_names(all_of(statements, :dimension))
  point_names = defined_names(all_of(statements, :point))
  wire_names = defined_names(all_of(statements, :wire))
  wires = all_of(statements, :wire).map(statement => statement.wire(point_names))
  _ = defined_names(all_of(statements, :reject))  // Nothing refers to an arc by its name.
  aim = at_most_one(statements, :aim)?.aim() else default_aim
  Description {
    band: exactly_one(statements, :band).band(),
    cable_ohms: at_most_one(statements, :cable)?.cable_ohms() else default_cable_ohms,
    swr_goal: at_most_one(statements, :goal)?.swr_goal() else default_swr_goal,
    dimensions: all_of(statements, :dimension).map(statement => statement.dimension()),
    points: all_of(statements, :point).map(statement => statement.point(dimension_names)),
    feed: exactly_one(statements, :feed).feed(wire_names, wires),
    wires,
    aim,
    arcs: all_of(statements, :reject).map(statement => statement.arc(aim)),
  }
}
