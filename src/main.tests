// These tests run the real main on a simulated machine.
import random
import server/scenarios { CommandResult, run_command, write_file }
import ./models { station_rod }

pub const vee: Str = embed "../test/reports/vee.txt"
const vee_report: Str = embed "../test/reports/vee.out"
pub const quad: Str = embed "../examples/quad.txt"
pub const yagi: Str = embed "../examples/yagi.txt"

pub fn with_tool(scene: fn()) {
  scenarios.run(main, autostart: false, files: [("vee", vee)], scene)
}

pub fn failure(exit_code: u8, message: Str) -> CommandResult {
  CommandResult { exit_code, stderr: "antenna: {message}\n" }
}

test "solve prints a cutting list and the mismatch across the band" with scenarios {
  with_tool(() => {
    expect run_command("solve vee") == CommandResult { stdout: vee_report }
  })
}

test "a model that's refused gets a reason, and no figures" with scenarios {
  with_tool(() => {
    write_file("two", "{vee}feed east")
    expect run_command("solve two") == failure(1, "two: line 12: there can be only one `feed` line")
    write_file("fat", vee.replace("diameter 2 segments 1", "diameter 16 segments 1"))
    expect run_command("solve fat") == failure(
      1,
      "fat: wire middle: its segments of 30.000 mm are too short: twice its diameter is 32.000 mm",
    )
    write_file("low", vee.replace("160 to", "0.001 to"))
    expect run_command("solve low")
      == failure(1, "low: at 0.001 MHz, the antenna radiates too little to be solved")
  })
}

test "a missing file or a wrong command exits with 2" with scenarios {
  with_tool(() => {
    expect run_command("solve x") == failure(2, "\"x\": no such file or folder")
    expect run_command("vee").exit_code == 2
  })
}

// The feed's current is 1 volt over the 69.7 - j0.1 ohms in the report.
test "--currents lists every segment, and marks the feed" with scenarios {
  with_tool(() => {
    expect run_command("solve vee --currents").stdout.contains("""
      CURRENTS AT 161.500 MHz, FOR 1 VOLT AT THE FEED
      Wire    Segment      mA  Phase
      west          1   3.232   -4.8
      west          2   8.206   -4.1
      west          3  11.857   -2.9
      west          4  13.897   -1.0
      middle        1  14.344    0.1  feed
      east          1  13.897   -1.0
      east          2  11.857   -2.9
      east          3   8.206   -4.1
      east          4   3.232   -4.8
      """)
  })
}

test "trim reports on the very antenna whose dimensions it prints" with scenarios {
  with_tool(() => {
    write_file("short", vee.replace("arm 420", "arm 350"))
    write_file("cut", vee.replace("arm 420", "arm 421.4"))
    changes = """
      TRIMMING
                                Before  After
      arm (mm)                     350  421.4
      Worst SWR                  11.60   1.20
      Least forward gain (dBi)   -3.35   2.08
      """
    report = run_command("solve cut").stdout
    expect run_command("trim short") == CommandResult { stdout: "{changes}\n\n{report}" }
  })
}

test "trim exits with 4 if it misses the goal, and still prints its best" with scenarios {
  with_tool(() => {
    write_file("short", vee.replace("420 from 300 to 500", "350 from 300 to 380"))
    result = run_command("trim short")
    expect result.exit_code == 4
    expect result.stderr == "antenna: no design was found that meets the SWR goal\n"
    expect result.stdout.contains(" 380  at the end of its range\n")
    expect result.stdout.contains("which misses the goal of 1.5.")
  })
}

// A reflector's pull on the gain fades up the band, while the match is worst at the bottom.
const two_elements = """
  band 160 to 163 MHz checks 3
  point r1 at -300, -465, 0
  point r2 at -300, 465, 0
  point f1 at 0, -420, 0
  point f2 at 0, 420, 0
  wire reflector from r1 to r2 diameter 6 segments 7
  wire driven from f1 to f2 diameter 6 segments 7
  feed driven

  """

test "the match is told at its worst frequency, and the gain at its own" with scenarios {
  with_tool(() => {
    (goal, verdict) = each((1.2, "misses"), (1.25, "meets"))
    write_file("pair", "{two_elements}goal swr {goal}")
    expect run_command("solve pair").stdout.ends_with("""
      160.000  42.6 - j7.0  1.25     0.05         6.34     -4.37
      161.500  46.7 + j1.3  1.08     0.01         6.17     -4.73
      163.000  50.6 + j9.1  1.20     0.04         6.01     -4.80
      Worst SWR: 1.25 at 160.000 MHz, which {verdict} the goal of {goal}.
      Least forward gain, after the loss: 5.97 dBi at 163.000 MHz.

      """)
  })
}

test "trim marks a dimension that stopped at either end of its range, unless it's fixed"
    with scenarios {
  with_tool(() => {
    write_file("long", vee.replace("420 from 300 to 500", "480 from 460 to 500\ndimension spare 7"))
    rows = run_command("trim long").stdout.lines()[2..4].map(row => row.words().list().join(" "))
    expect rows == ["arm (mm) 480 460 at the end of its range", "spare (mm) 7 7"]
  })
}

test "trim refuses a model that's refused as described, or that has nothing to trim"
    with scenarios {
  with_tool(() => {
    // A shorter arm in its range would be allowed.
    write_file("coarse", vee.replace("segments 4", "segments 2"))
    expect run_command("trim coarse") == failure(
      1,
      "coarse: wire west: its segments of 214.159 mm are too long: a tenth of the shortest wavelength is 183.922 mm",
    )
    write_file("fixed", two_elements)
    expect run_command("trim fixed") == failure(
      1,
      "fixed: there's nothing to trim: place a point by a `dimension NAME LENGTH from LOW to HIGH`",
    )
  })
}

// A gamma match, whose thin lead leaves a 25 mm tube at a right angle.
const gamma = """
  band 160 to 163 MHz
  point l at 0, -430, 0
  point m at 0, 0, 0
  point t at 0, 120, 0
  point r at 0, 430, 0
  point g at 0, 0, -60
  point h at 0, 120, -60
  wire left from l to m diameter 25
  wire inner from m to t diameter 25
  wire right from t to r diameter 25
  wire lead from m to g diameter 2 segments 3
  wire arm from g to h diameter 6
  wire strap from h to t diameter 6
  feed lead segment 1

  """

test "a feed inside another wire is refused, and the next segment out is accepted" with scenarios {
  with_tool(() => {
    write_file("gamma", gamma)
    expect run_command("{each("solve", "trim")} gamma") == failure(
      1,
      "gamma: wire lead: the middle of its feed segment is inside left, where it can't be broken",
    )
    write_file("next", gamma.replace("segment 1", "segment 2"))
    result = run_command("solve next")
    expect result.exit_code == 0
    expect result.stdout.contains("\nFeed: break lead 30.0 mm from m, in segment 2.\n")
  })
}

// The lines add just this section to the report, before the mismatch.
fn expect_section(antenna: Str, lines: Str, section: Str) {
  write_file("plain", antenna)
  write_file("arcs", "{antenna}\n{lines}")
  plain = run_command("solve plain").stdout
  expect plain.count("\nMISMATCH") == 1
  expect run_command("solve arcs")
    == CommandResult { stdout: plain.replace("\nMISMATCH", "\n{section}\n\nMISMATCH") }
}

test "solve tells each arc's least rejection, and exits with 0 even if one is missed"
    with scenarios {
  with_tool(() => {
    lines = """
      aim 150 degrees
      reject paging from 300 to 20 degrees by 18 dB
      reject campus from 216 to 228 degrees by 12.5 dB
      """
    section = """
      REJECTION, AIMED AT 150 DEGREES
      paging: 15.2 dB at 330 degrees and 163.000 MHz, which misses the goal of 18.
      campus: 14.6 dB at 216 degrees and 160.000 MHz, which meets the goal of 12.5.
      """
    expect_section(yagi.replace("163 MHz", "163 MHz checks 3"), lines, section)
  })
}

test "a reflector on the left keeps out the west, and lets in the east" with scenarios {
  with_tool(() => {
    skew = """
      band 450 to 456 MHz checks 3
      point f1 at 0, 0, -150
      point f2 at 0, 0, 150
      point r1 at -90, 100, -165
      point r2 at -90, 100, 165
      wire driven from f1 to f2 diameter 4
      wire reflector from r1 to r2 diameter 4
      feed driven
      """
    lines = """
      reject west from 270 to 270 degrees by 6 dB
      reject east from 83 to 97 degrees by 6 dB
      """
    section = """
      REJECTION, AIMED AT 0 DEGREES
      west: 10.4 dB at 270 degrees and 456.000 MHz, which meets the goal of 6.
      east: -0.6 dB at 83 degrees and 450.000 MHz, which misses the goal of 6.
      """
    expect_section(skew, lines, section)
  })
}

test "a dipole's null counts as -99 dBi, and its back as no rejection" with scenarios {
  with_tool(() => {
    lines = """
      reject end from 30 to 30 degrees by 30 dB
      reject rod from 30 to 210 degrees by 0.5 dB
      aim 300 degrees
      """
    section = """
      REJECTION, AIMED AT 300 DEGREES
      end: 101.1 dB at 30 degrees and 160.000 MHz, which meets the goal of 30.
      rod: 0.0 dB at 120 degrees and 160.000 MHz, which misses the goal of 0.5.
      """
    expect_section(station_rod("880"), lines, section)
  })
}

test "an aim with no arc changes nothing" with scenarios {
  with_tool(() => {
    write_file("aimed", "{vee}aim 150 degrees")
    command = each("solve", "trim")
    expect run_command("{command} aimed") == run_command("{command} vee")
  })
}

test "an arc that includes the aim, or a bearing of 360, gets no figures" with scenarios {
  with_tool(() => {
    command = each("solve", "trim")
    upright = station_rod("950 from 800 to 1000", is_upright: true)
    write_file("ahead", "{upright}reject paging from 300 to 20 degrees by 18 dB\naim 20 degrees")
    expect run_command("{command} ahead")
      == failure(1, "ahead: line 8: `paging` includes the aim, at 20 degrees")
    write_file("past", "{upright}aim 90 degrees\nreject paging from 300 to 360 degrees by 18 dB")
    expect run_command("{command} past")
      == failure(1, "past: line 9: `360` isn't a whole number from 0 to 359")
  })
}

const too_little = "antenna: the best design that was found has too little rejection of"

test "trim exits with 4 if an arc is missed, and still finds the most gain" with scenarios {
  with_tool(() => {
    upright = station_rod("950 from 800 to 1000", is_upright: true)
    write_file("rod", "{upright}aim 180 degrees\nreject north from 350 to 10 degrees by 10 dB")
    result = run_command("trim rod")
    expect result.exit_code == 4 and result.stderr == "{too_little} north\n"
    expect result.stdout.starts_with("""
      TRIMMING
                                Before  After
      span (mm)                    950  877.1
      Worst SWR                   2.53   1.16
      Least forward gain (dBi)    1.32   2.12
      Rejection of north (dB)      0.0    0.0

      CUTTING LIST
      """)
    expect result.stdout.contains(
      "\nnorth: 0.0 dB at 350 degrees and 160.000 MHz, which misses the goal of 10.\n"
    )
  })
}

test "trim names just the arcs that are missed, unless the match is missed too" with scenarios {
  with_tool(() => {
    (swr_goal, arc_goal, exit_code, message) = each(
      (1.5, 1, 0, ""),
      (1.5, 20, 4, "{too_little} right, left\n"),
      (1.0, 1, 4, "antenna: no design was found that meets the SWR goal\n"),
      (1.0, 20, 4, "antenna: no design was found that meets the SWR goal\n"),
    )
    write_file(
      "rod",
      station_rod("950 from 800 to 1000") + """
        goal swr {swr_goal}
        reject right from 45 to 135 degrees by {arc_goal} dB
        reject tip from 90 to 90 degrees by 50 dB
        reject left from 225 to 315 degrees by {arc_goal} dB
        """,
    )
    result = run_command("trim rod")
    expect result.exit_code == u8(exit_code) and result.stderr == message
  })
}

test "an arc with its own frequency is judged there, and may be mixed with the other kind"
    with scenarios {
  with_tool(() => {
    lines = """
      aim 150 degrees
      reject paging from 300 to 20 degrees by 18 dB at 152.6 MHz
      reject campus from 216 to 228 degrees by 12.5 dB
      reject ours from 200 to 230 degrees by 25 dB at 91.5 MHz
      """
    section = """
      REJECTION, AIMED AT 150 DEGREES
      paging: 12.3 dB at 330 degrees and 152.600 MHz, which misses the goal of 18.
      campus: 14.6 dB at 216 degrees and 160.000 MHz, which meets the goal of 12.5.
      ours: 27.9 dB at 200 degrees and 91.500 MHz, which meets the goal of 25.
      """
    counted = yagi.replace("diameter 6", "diameter 6 segments 21")
    expect_section(counted.replace("163 MHz", "163 MHz checks 3"), lines, section)
  })
}

test "an upright rod keeps out a distant frequency by its mismatch alone" with scenarios {
  with_tool(() => {
    lines = "aim 180 degrees\nreject ours from 350 to 10 degrees by 10 dB at 90.3 MHz"
    section = """
      REJECTION, AIMED AT 180 DEGREES
      ours: 16.2 dB at 350 degrees and 90.300 MHz, which meets the goal of 10.
      """
    rod = station_rod("880 from 800 to 1000", segments: 21, is_upright: true)
    expect_section(rod, lines, section)
  })
}

// The rod is too long for the band, so it's better matched below it.
test "a station may be heard better than the band, and a null counts as -99 dBi after the loss"
    with scenarios {
  with_tool(() => {
    lines = """
      reject harbor from 170 to 190 degrees by 10 dB at 155 MHz
      reject end from 90 to 90 degrees by 30 dB at 152.6 MHz
      """
    section = """
      REJECTION, AIMED AT 0 DEGREES
      harbor: -0.6 dB at 180 degrees and 155.000 MHz, which misses the goal of 10.
      end: 100.4 dB at 90 degrees and 152.600 MHz, which meets the goal of 30.
      """
    expect_section(station_rod("940", segments: 21), lines, section)
  })
}

test "a frequency in the band is compared after the loss too" with scenarios {
  with_tool(() => {
    lines = """
      reject rail from 180 to 180 degrees by 3 dB at 161.1 MHz
      reject rear from 180 to 180 degrees by 3 dB
      """
    section = """
      REJECTION, AIMED AT 0 DEGREES
      rail: -0.2 dB at 180 degrees and 161.100 MHz, which misses the goal of 3.
      rear: 0.0 dB at 180 degrees and 160.000 MHz, which misses the goal of 3.
      """
    expect_section(station_rod("940", segments: 21), lines, section)
  })
}

test "an arc's frequency gets no figures if it's 0, or too high for the segments" with scenarios {
  with_tool(() => {
    (arc, message) = each(
      ("170 to 190 degrees by 10 dB at 0", "line 8: an arc's frequency has to be above 0 MHz"),
      ("350 to 10 degrees by 10 dB at 152.6", "line 8: `paging` includes the aim, at 0 degrees"),
      (
        "170 to 190 degrees by 10 dB at 929",
        "wire rod: its segments of 45.238 mm are too long for the arc at 929 MHz: a tenth of that wavelength is 32.270 mm",
      ),
    )
    upright = station_rod("950 from 800 to 1000", is_upright: true)
    write_file("rod", "{upright}reject paging from {arc} MHz")
    expect run_command("{each("solve", "trim")} rod") == failure(1, "rod: {message}")
  })
}

test "trim gives up gain to keep out another frequency, and exits with 4 if that's not enough"
    with scenarios {
  with_tool(() => {
    arc = "reject club from 170 to 190 degrees by 10 dB at 146.52 MHz"
    write_file("rod", station_rod("880 from 800 to 1000", is_upright: true) + arc)
    result = run_command("trim rod")
    expect result.exit_code == 4 and result.stderr == "{too_little} club\n"
    expect result.stdout.starts_with("""
      TRIMMING
                                Before  After
      span (mm)                    880    852
      Worst SWR                   1.20   1.50
      Least forward gain (dBi)    2.11   1.93
      Rejection of club (dB)       1.2    1.9
      """)
    expect result.stdout.contains(
      "\nclub: 1.9 dB at 170 degrees and 146.520 MHz, which misses the goal of 10.\n"
    )
    expect result.stdout.contains("which meets the goal of 1.5.")
  })
}

// At each of these, a band would be refused for the quad's tiny resistance.
test "a station far below the band gets its figure" with scenarios {
  with_tool(() => {
    (megahertz, told) = each(
      ("1", "103.0 dB at 90 degrees and 1.000 MHz"),
      ("0.001", "105.5 dB at 10 degrees and 0.001 MHz"),
      ("1e-100", "105.5 dB at 10 degrees and 0.000 MHz"),
    )
    line = "reject am from 10 to 350 degrees by 60 dB at {megahertz} MHz"
    expect_section(
      quad,
      line,
      "REJECTION, AIMED AT 0 DEGREES\nam: {told}, which meets the goal of 60.",
    )
  })
}

test "a frequency so low that the solver overflows is refused" with scenarios {
  with_tool(() => {
    write_file("low", "{vee}reject am from 10 to 350 degrees by 60 dB at 1e-300 MHz")
    expect run_command("solve low")
      == failure(1, "low: at 1e-300 MHz, the antenna radiates too little to be solved")
  })
}

test "a cable of next to no ohms is refused, with its line" with scenarios {
  with_tool(() => {
    write_file("cable", station_rod("940", segments: 21).replace("cable 75", "cable 1e-320"))
    expect run_command("{each("solve", "trim")} cable")
      == failure(1, "cable: line 2: a cable's impedance has to be at least 0.001 ohms")
  })
}

// From the least float above 0 to the most that a description may give.
const extremes: List<Text> = ["5e-324", "1e-310", "1e-300", "1e-150", "1e-20", "0.001", "1", "1e9"]

test "whatever the size of its numbers, a model is refused or gets finite figures" {
  var numbers: List<Text> = ["160", "75", "1.5", "440", "6", "300", "18", "152.6"]
  numbers[each(0..numbers.size)] = each(extremes)
  [low, ohms, swr, arm, diameter, gap, level, station] = numbers else panic("there are eight")
  text = """
    band {low} to 163 MHz checks 2
    cable {ohms} ohms
    goal swr {swr}
    point a at 0, -{arm}, 0
    point b at 0, {arm}, 0
    point c at -{gap}, -470, 0
    point d at -{gap}, 470, 0
    wire rod from a to b diameter {diameter}
    wire reflector from c to d diameter 6 segments 6
    feed rod
    reject paging from 90 to 90 degrees by {level} dB at {station} MHz
    """
  printed = report_on(text) catch _ { return }
  expect not printed.contains("Infinity") and not printed.contains("NaN")
}

fn report_on(text: Str) -> Text {
  described = parser.parse(text)
  report.on_design(described, design.assess(described, described.values()), true)
}

fn advice(arc: Str, megahertz: Str) -> Text {
  "antenna: some dimensions were passed over, as their segments are too long for the arc {arc} "
    + "at {megahertz} MHz: give the wires more `segments`\n"
}

// Every arc off the rod's tip is met with ease.
test "trim advises more segments if an arc's frequency holds it back, and says the rest as ever"
    with scenarios {
  with_tool(() => {
    missed = "antenna: no design was found that meets the SWR goal\n"
    (count, megahertz, exit_code, stderr) = each(
      (7, "243", 0, advice("tv", "243")),
      (7, "255", 4, missed + advice("tv", "255")),
      (9, "255", 0, ""),
    )
    arc = "reject tv from 90 to 90 degrees by 10 dB at {megahertz} MHz"
    write_file("rod", station_rod("810 from 800 to 1000", segments: count, checks: 2) + arc)
    result = run_command("trim rod")
    expect result.exit_code == u8(exit_code) and result.stderr == stderr
    expect not result.stdout.contains("passed over")
    expect run_command("solve rod").stderr == ""
  })
}

fn trimmed_span(printed: Str) -> Text {
  copy (printed.lines()[2].words().get(3) else panic("the first row has a length after"))
}

test "an easy arc only changes what trim finds if there's advice, which is only given with cause" (
  seed: u8,
) with scenarios {
  with_tool(() => {
    var rng = random.new(seed)
    (count, high) = (5 + 2 * rng.below(2), 810 + rng.below(600))
    rod = station_rod("800 from 700 to {high}", segments: count, checks: 2)
      + "goal swr {1 + rng.below(2)}\n"

    // The longest rod that the segments allow is from 801 to 1,400 mm at the higher arc.
    longest = 801.0 + 599.0 * rng.float()
    megahertz = 29_979.2458 * F64(count) / longest
    var arcs: List<Text> = [
      "reject low from 90 to 90 degrees by 1 dB at {megahertz / 2.0} MHz",
      "reject top from 270 to 270 degrees by 1 dB at {megahertz} MHz",
      "reject band from 90 to 90 degrees by 1 dB",
    ]
    rng.shuffle(edit arcs)
    write_file("plain", rod)
    write_file("arcs", rod + arcs.join("\n"))
    (plain, result) = (run_command("trim plain"), run_command("trim arcs"))
    if result.stderr.ends_with(advice("top", "{megahertz}")) {
      expect longest < F64(high) and megahertz > 163.0
    } else {
      expect trimmed_span(result.stdout) == trimmed_span(plain.stdout)
      expect result.stderr == plain.stderr
    }
  })
}
