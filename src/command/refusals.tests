// Models that the command refuses, with a reason and no figures.
import server/scenarios { run_command, write_file }
import ../design
import ../main { failure, two_elements, vee, with_tool }
import ../models { element, station_rod }
import ../parser
import ../report

fn expect_refusal(text: Str, reason: Str) {
  with_tool(() => {
    write_file("model", text)
    expect run_command("{each("solve", "trim")} model") == failure(1, "model: {reason}")
  })
}

test "a model that's refused gets a reason, and no figures" with scenarios {
  with_tool(() => {
    write_file("two", "{vee}feed east")
    expect run_command("solve two") == failure(1, "two: line 12: there can be only one `feed` line")
    write_file("fat", vee.replace("diameter 2 segments 1", "diameter 16 segments 1"))
    expect run_command("solve fat") == failure(
      1,
      "fat: wire middle: its segments of 30.000 mm are too short: twice its diameter is 32.000 mm",
    )
    write_file("low", vee.replace("160 to", "0.001 to"))
    expect run_command("solve low")
      == failure(1, "low: at 0.001 MHz, the antenna radiates too little to be solved")
  })
}

test "a second feed is refused, with its line" with scenarios {
  rods =
    element("rod", 0.0, 880.0, "diameter 6") + element("reflector", -300.0, 940.0, "diameter 6")
  expect_refusal(
    "band 160 to 163 MHz\n{rods}feed rod\nfeed reflector\n",
    "line 9: there can be only one `feed` line",
  )
}

test "a cable of next to no ohms is refused, with its line" with scenarios {
  with_tool(() => {
    write_file("cable", station_rod("940", segments: 21).replace("cable 75", "cable 1e-320"))
    expect run_command("{each("solve", "trim")} cable")
      == failure(1, "cable: line 2: a cable's impedance has to be at least 0.001 ohms")
  })
}

test "an arc that includes the aim, or a bearing of 360, gets no figures" with scenarios {
  with_tool(() => {
    command = each("solve", "trim")
    upright = station_rod("950 from 800 to 1000", is_upright: true)
    write_file("ahead", "{upright}reject paging from 300 to 20 degrees by 18 dB\naim 20 degrees")
    expect run_command("{command} ahead")
      == failure(1, "ahead: line 8: `paging` includes the aim, at 20 degrees")
    write_file("past", "{upright}aim 90 degrees\nreject paging from 300 to 360 degrees by 18 dB")
    expect run_command("{command} past")
      == failure(1, "past: line 9: `360` isn't a whole number from 0 to 359")
  })
}

test "an arc's frequency gets no figures if it's 0, or too high for the segments" with scenarios {
  with_tool(() => {
    (arc, message) = each(
      ("170 to 190 degrees by 10 dB at 0", "line 8: an arc's frequency has to be above 0 MHz"),
      ("350 to 10 degrees by 10 dB at 152.6", "line 8: `paging` includes the aim, at 0 degrees"),
      (
        "170 to 190 degrees by 10 dB at 929",
        "wire rod: its segments of 45.238 mm are too long for the arc at 929 MHz: a tenth of that wavelength is 32.270 mm",
      ),
    )
    upright = station_rod("950 from 800 to 1000", is_upright: true)
    write_file("rod", "{upright}reject paging from {arc} MHz")
    expect run_command("{each("solve", "trim")} rod") == failure(1, "rod: {message}")
  })
}

test "a brace that crosses a rod is refused" with scenarios {
  text = """
    band 160 to 163 MHz
    {element("rod", 0.0, 880.0, "diameter 6")}
    point c at -300, 200, 5
    point d at 300, 200, 5
    wire brace from c to d diameter 6
    feed rod
    """
  expect_refusal(
    text,
    "wire brace: it touches rod, and wires may only meet at an end point that both name",
  )
}

test "no count of segments suits a mast that's over a twentieth of the wavelength thick"
    with scenarios {
  (count, reason) = each(
    (5, "60.000 mm are too short: twice its diameter is 76.000 mm"),
    (4, "75.000 mm are too long: a tenth of the shortest wavelength is 65.744 mm"),
  )
  text = """
    band 450 to 456 MHz
    {element("rod", 0.0, 300.0, "diameter 6")}
    point foot at -200, 0, -150
    point head at -200, 0, 150
    wire mast from foot to head diameter 38 segments {count}
    feed rod
    """
  expect_refusal(text, "wire mast: its segments of {reason}")
}

// A gamma match, whose thin lead leaves a 25 mm tube at a right angle.
const gamma = """
  band 160 to 163 MHz
  point l at 0, -430, 0
  point m at 0, 0, 0
  point t at 0, 120, 0
  point r at 0, 430, 0
  point g at 0, 0, -60
  point h at 0, 120, -60
  wire left from l to m diameter 25
  wire inner from m to t diameter 25
  wire right from t to r diameter 25
  wire lead from m to g diameter 2 segments 3
  wire arm from g to h diameter 6
  wire strap from h to t diameter 6
  feed lead segment 1

  """

test "a feed inside another wire is refused, and the next segment out is accepted" with scenarios {
  with_tool(() => {
    write_file("gamma", gamma)
    expect run_command("{each("solve", "trim")} gamma") == failure(
      1,
      "gamma: wire lead: the middle of its feed segment is inside left, where it can't be broken",
    )
    write_file("next", gamma.replace("segment 1", "segment 2"))
    result = run_command("solve next")
    expect result.exit_code == 0
    expect result.stdout.contains("\nFeed: break lead 30.0 mm from m, in segment 2.\n")
  })
}

test "a frequency so low that the solver overflows is refused" with scenarios {
  with_tool(() => {
    write_file("low", "{vee}reject am from 10 to 350 degrees by 60 dB at 1e-300 MHz")
    expect run_command("solve low")
      == failure(1, "low: at 1e-300 MHz, the antenna radiates too little to be solved")
  })
}

test "trim refuses a model that's refused as described, or that has nothing to trim"
    with scenarios {
  with_tool(() => {
    // A shorter arm in its range would be allowed.
    write_file("coarse", vee.replace("segments 4", "segments 2"))
    expect run_command("trim coarse") == failure(
      1,
      "coarse: wire west: its segments of 214.159 mm are too long: a tenth of the shortest wavelength is 183.922 mm",
    )
    write_file("fixed", two_elements)
    expect run_command("trim fixed") == failure(
      1,
      "fixed: there's nothing to trim: place a point by a `dimension NAME LENGTH from LOW to HIGH`",
    )
  })
}

// From the least float above 0 to the most that a description may give.
const extremes: List<Text> = ["5e-324", "1e-310", "1e-300", "1e-150", "1e-20", "0.001", "1", "1e9"]

test "whatever the size of its numbers, a model is refused or gets finite figures" {
  var numbers: List<Text> = ["160", "75", "1.5", "440", "6", "300", "18", "152.6"]
  numbers[each(0..numbers.size)] = each(extremes)
  [low, ohms, swr, arm, diameter, gap, level, station] = numbers else panic("there are eight")
  text = """
    band {low} to 163 MHz checks 2
    cable {ohms} ohms
    goal swr {swr}
    point a at 0, -{arm}, 0
    point b at 0, {arm}, 0
    point c at -{gap}, -470, 0
    point d at -{gap}, 470, 0
    wire rod from a to b diameter {diameter}
    wire reflector from c to d diameter 6 segments 6
    feed rod
    reject paging from 90 to 90 degrees by {level} dB at {station} MHz
    """
  printed = report_on(text) catch _ { return }
  expect not printed.contains("Infinity") and not printed.contains("NaN")
}

fn report_on(text: Str) -> Text {
  described = parser.parse(text)
  report.on_design(described, design.assess(described, described.values()), true)
}
