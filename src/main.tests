// These tests run the real main on a simulated machine.
import random
import server/scenarios { CommandResult, run_command, write_file }
import ./models { station_rod }

pub const vee: Str = embed "../test/reports/vee.txt"
const vee_report: Str = embed "../test/reports/vee.out"
pub const quad: Str = embed "../examples/quad.txt"
pub const yagi: Str = embed "../examples/yagi.txt"

pub fn with_tool(scene: fn()) {
  scenarios.run(main, autostart: false, files: [("vee", vee)], scene)
}

pub fn failure(exit_code: u8, message: Str) -> CommandResult {
  CommandResult { exit_code, stderr: "antenna: {message}\n" }
}

test "solve prints a cutting list and the mismatch across the band" with scenarios {
  with_tool(() => {
    expect run_command("solve vee") == CommandResult { stdout: vee_report }
  })
}

test "a missing file or a wrong command exits with 2" with scenarios {
  with_tool(() => {
    expect run_command("solve x") == failure(2, "\"x\": no such file or folder")
    expect run_command("vee").exit_code == 2
  })
}

// The feed's current is 1 volt over the 69.7 - j0.1 ohms in the report.
test "--currents lists every segment, and marks the feed" with scenarios {
  with_tool(() => {
    expect run_command("solve vee --currents").stdout.contains("""
      CURRENTS AT 161.500 MHz, FOR 1 VOLT AT THE FEED
      Wire    Segment      mA  Phase
      west          1   3.232   -4.8
      west          2   8.206   -4.1
      west          3  11.857   -2.9
      west          4  13.897   -1.0
      middle        1  14.344    0.1  feed
      east          1  13.897   -1.0
      east          2  11.857   -2.9
      east          3   8.206   -4.1
      east          4   3.232   -4.8
      """)
  })
}

test "trim reports on the very antenna whose dimensions it prints" with scenarios {
  with_tool(() => {
    write_file("short", vee.replace("arm 420", "arm 350"))
    write_file("cut", vee.replace("arm 420", "arm 421.4"))
    changes = """
      TRIMMING
                                Before  After
      arm (mm)                     350  421.4
      Worst SWR                  11.60   1.20
      Least forward gain (dBi)   -3.35   2.08
      """
    report = run_command("solve cut").stdout
    expect run_command("trim short") == CommandResult { stdout: "{changes}\n\n{report}" }
  })
}

test "trim exits with 4 if it misses the goal, and still prints its best" with scenarios {
  with_tool(() => {
    write_file("short", vee.replace("420 from 300 to 500", "350 from 300 to 380"))
    result = run_command("trim short")
    expect result.exit_code == 4
    expect result.stderr == "antenna: no design was found that meets the SWR goal\n"
    expect result.stdout.contains(" 380  at the end of its range\n")
    expect result.stdout.contains("which misses the goal of 1.5.")
  })
}

// A reflector's pull on the gain fades up the band, while the match is worst at the bottom.
pub const two_elements = """
  band 160 to 163 MHz checks 3
  point r1 at -300, -465, 0
  point r2 at -300, 465, 0
  point f1 at 0, -420, 0
  point f2 at 0, 420, 0
  wire reflector from r1 to r2 diameter 6 segments 7
  wire driven from f1 to f2 diameter 6 segments 7
  feed driven

  """

test "the match is told at its worst frequency, and the gain at its own" with scenarios {
  with_tool(() => {
    (goal, verdict) = each((1.2, "misses"), (1.25, "meets"))
    write_file("pair", "{two_elements}goal swr {goal}")
    expect run_command("solve pair").stdout.ends_with("""
      160.000  42.6 - j7.0  1.25     0.05         6.34     -4.37
      161.500  46.7 + j1.3  1.08     0.01         6.17     -4.73
      163.000  50.6 + j9.1  1.20     0.04         6.01     -4.80
      Worst SWR: 1.25 at 160.000 MHz, which {verdict} the goal of {goal}.
      Least forward gain, after the loss: 5.97 dBi at 163.000 MHz.

      """)
  })
}

test "trim marks a dimension that stopped at either end of its range, unless it's fixed"
    with scenarios {
  with_tool(() => {
    write_file("long", vee.replace("420 from 300 to 500", "480 from 460 to 500\ndimension spare 7"))
    rows = run_command("trim long").stdout.lines()[2..4].map(row => row.words().list().join(" "))
    expect rows == ["arm (mm) 480 460 at the end of its range", "spare (mm) 7 7"]
  })
}

const too_little = "antenna: the best design that was found has too little rejection of"

test "trim exits with 4 if an arc is missed, and still finds the most gain" with scenarios {
  with_tool(() => {
    upright = station_rod("950 from 800 to 1000", is_upright: true)
    write_file("rod", "{upright}aim 180 degrees\nreject north from 350 to 10 degrees by 10 dB")
    result = run_command("trim rod")
    expect result.exit_code == 4 and result.stderr == "{too_little} north\n"
    expect result.stdout.starts_with("""
      TRIMMING
                                Before  After
      span (mm)                    950  877.1
      Worst SWR                   2.53   1.16
      Least forward gain (dBi)    1.32   2.12
      Rejection of north (dB)      0.0    0.0

      CUTTING LIST
      """)
    expect result.stdout.contains(
      "\nnorth: 0.0 dB at 350 degrees and 160.000 MHz, which misses the goal of 10.\n"
    )
  })
}

test "trim names just the arcs that are missed, unless the match is missed too" with scenarios {
  with_tool(() => {
    (swr_goal, arc_goal, exit_code, message) = each(
      (1.5, 1, 0, ""),
      (1.5, 20, 4, "{too_little} right, left\n"),
      (1.0, 1, 4, "antenna: no design was found that meets the SWR goal\n"),
      (1.0, 20, 4, "antenna: no design was found that meets the SWR goal\n"),
    )
    write_file(
      "rod",
      station_rod("950 from 800 to 1000") + """
        goal swr {swr_goal}
        reject right from 45 to 135 degrees by {arc_goal} dB
        reject tip from 90 to 90 degrees by 50 dB
        reject left from 225 to 315 degrees by {arc_goal} dB
        """,
    )
    result = run_command("trim rod")
    expect result.exit_code == u8(exit_code) and result.stderr == message
  })
}

test "trim gives up gain to keep out another frequency, and exits with 4 if that's not enough"
    with scenarios {
  with_tool(() => {
    arc = "reject club from 170 to 190 degrees by 10 dB at 146.52 MHz"
    write_file("rod", station_rod("880 from 800 to 1000", is_upright: true) + arc)
    result = run_command("trim rod")
    expect result.exit_code == 4 and result.stderr == "{too_little} club\n"
    expect result.stdout.starts_with("""
      TRIMMING
                                Before  After
      span (mm)                    880    852
      Worst SWR                   1.20   1.50
      Least forward gain (dBi)    2.11   1.93
      Rejection of club (dB)       1.2    1.9
      """)
    expect result.stdout.contains(
      "\nclub: 1.9 dB at 170 degrees and 146.520 MHz, which misses the goal of 10.\n"
    )
    expect result.stdout.contains("which meets the goal of 1.5.")
  })
}

fn advice(arc: Str, megahertz: Str) -> Text {
  "antenna: some dimensions were passed over, as their segments are too long for the arc {arc} "
    + "at {megahertz} MHz: give the wires more `segments`\n"
}

// Every arc off the rod's tip is met with ease.
test "trim advises more segments if an arc's frequency holds it back, and says the rest as ever"
    with scenarios {
  with_tool(() => {
    missed = "antenna: no design was found that meets the SWR goal\n"
    (count, megahertz, exit_code, stderr) = each(
      (7, "243", 0, advice("tv", "243")),
      (7, "255", 4, missed + advice("tv", "255")),
      (9, "255", 0, ""),
    )
    arc = "reject tv from 90 to 90 degrees by 10 dB at {megahertz} MHz"
    write_file("rod", station_rod("810 from 800 to 1000", segments: count, checks: 2) + arc)
    result = run_command("trim rod")
    expect result.exit_code == u8(exit_code) and result.stderr == stderr
    expect not result.stdout.contains("passed over")
    expect run_command("solve rod").stderr == ""
  })
}

fn trimmed_span(printed: Str) -> Text {
  copy (printed.lines()[2].words().get(3) else panic("the first row has a length after"))
}

test "an easy arc only changes what trim finds if there's advice, which is only given with cause" (
  seed: u8,
) with scenarios {
  with_tool(() => {
    var rng = random.new(seed)
    (count, high) = (5 + 2 * rng.below(2), 810 + rng.below(600))
    rod = station_rod("800 from 700 to {high}", segments: count, checks: 2)
      + "goal swr {1 + rng.below(2)}\n"

    // The longest rod that the segments allow is from 801 to 1,400 mm at the higher arc.
    longest = 801.0 + 599.0 * rng.float()
    megahertz = 29_979.2458 * F64(count) / longest
    var arcs: List<Text> = [
      "reject low from 90 to 90 degrees by 1 dB at {megahertz / 2.0} MHz",
      "reject top from 270 to 270 degrees by 1 dB at {megahertz} MHz",
      "reject band from 90 to 90 degrees by 1 dB",
    ]
    rng.shuffle(edit arcs)
    write_file("plain", rod)
    write_file("arcs", rod + arcs.join("\n"))
    (plain, result) = (run_command("trim plain"), run_command("trim arcs"))
    if result.stderr.ends_with(advice("top", "{megahertz}")) {
      expect longest < F64(high) and megahertz > 163.0
    } else {
      expect trimmed_span(result.stdout) == trimmed_span(plain.stdout)
      expect result.stderr == plain.stderr
    }
  })
}
