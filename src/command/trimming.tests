// What `trim` prints, what it says on standard error, and how it exits.
import random
import server/scenarios { CommandResult, run_command, write_file }
import ../main { advice, swr_missed, too_little, vee, with_tool }
import ../models { station_rod }

test "trim reports on the very antenna whose dimensions it prints" with scenarios {
  with_tool(() => {
    write_file("short", vee.replace("arm 420", "arm 350"))
    write_file("cut", vee.replace("arm 420", "arm 421.4"))
    changes = """
      TRIMMING
                                Before  After
      arm (mm)                     350  421.4
      Worst SWR                  11.60   1.20
      Least forward gain (dBi)   -3.35   2.08
      """
    report = run_command("solve cut").stdout
    expect run_command("trim short") == CommandResult { stdout: "{changes}\n\n{report}" }
  })
}

test "trim marks a dimension that stopped at either end of its range, unless it's fixed"
    with scenarios {
  with_tool(() => {
    write_file("long", vee.replace("420 from 300 to 500", "480 from 460 to 500\ndimension spare 7"))
    rows = run_command("trim long").stdout.lines()[2..4].map(row => row.words().list().join(" "))
    expect rows == ["arm (mm) 480 460 at the end of its range", "spare (mm) 7 7"]
  })
}

test "trim exits with 4 if it misses the goal, and still prints its best" with scenarios {
  with_tool(() => {
    write_file("short", vee.replace("420 from 300 to 500", "350 from 300 to 380"))
    result = run_command("trim short")
    expect result.exit_code == 4
    expect result.stderr == swr_missed
    expect result.stdout.contains(" 380  at the end of its range\n")
    expect result.stdout.contains("which misses the goal of 1.5.")
  })
}

test "trim exits with 4 if an arc is missed, and still finds the most gain" with scenarios {
  with_tool(() => {
    upright = station_rod("950 from 800 to 1000", is_upright: true)
    write_file("rod", "{upright}aim 180 degrees\nreject north from 350 to 10 degrees by 10 dB")
    result = run_command("trim rod")
    expect result.exit_code == 4 and result.stderr == "{too_little} north\n"
    expect result.stdout.starts_with("""
      TRIMMING
                                Before  After
      span (mm)                    950  877.1
      Worst SWR                   2.53   1.16
      Least forward gain (dBi)    1.32   2.12
      Rejection of north (dB)      0.0    0.0

      CUTTING LIST
      """)
    expect result.stdout.contains(
      "\nnorth: 0.0 dB at 350 degrees and 160.000 MHz, which misses the goal of 10.\n"
    )
  })
}

test "trim names just the arcs that are missed, unless the match is missed too" with scenarios {
  with_tool(() => {
    (swr_goal, arc_goal, exit_code, message) = each(
      (1.5, 1, 0, ""),
      (1.5, 20, 4, "{too_little} right, left\n"),
      (1.0, 1, 4, copy swr_missed),
      (1.0, 20, 4, copy swr_missed),
    )
    write_file(
      "rod",
      station_rod("950 from 800 to 1000") + """
        goal swr {swr_goal}
        reject right from 45 to 135 degrees by {arc_goal} dB
        reject tip from 90 to 90 degrees by 50 dB
        reject left from 225 to 315 degrees by {arc_goal} dB
        """,
    )
    result = run_command("trim rod")
    expect result.exit_code == u8(exit_code) and result.stderr == message
  })
}

test "trim gives up gain to keep out another frequency, and exits with 4 if that's not enough"
    with scenarios {
  with_tool(() => {
    arc = "reject club from 170 to 190 degrees by 10 dB at 146.52 MHz"
    write_file("rod", station_rod("880 from 800 to 1000", is_upright: true) + arc)
    result = run_command("trim rod")
    expect result.exit_code == 4 and result.stderr == "{too_little} club\n"
    expect result.stdout.starts_with("""
      TRIMMING
                                Before  After
      span (mm)                    880    852
      Worst SWR                   1.20   1.50
      Least forward gain (dBi)    2.11   1.93
      Rejection of club (dB)       1.2    1.9
      """)
    expect result.stdout.contains(
      "\nclub: 1.9 dB at 170 degrees and 146.520 MHz, which misses the goal of 10.\n"
    )
    expect result.stdout.contains("which meets the goal of 1.5.")
  })
}

// Every arc off the rod's tip is met with ease.
test "trim advises more segments if an arc's frequency holds it back, and says the rest as ever"
    with scenarios {
  with_tool(() => {
    (count, megahertz, exit_code, stderr) = each(
      (7, "243", 0, advice("tv", "243")),
      (7, "255", 4, swr_missed + advice("tv", "255")),
      (9, "255", 0, ""),
    )
    arc = "reject tv from 90 to 90 degrees by 10 dB at {megahertz} MHz"
    write_file("rod", station_rod("810 from 800 to 1000", segments: count, checks: 2) + arc)
    result = run_command("trim rod")
    expect result.exit_code == u8(exit_code) and result.stderr == stderr
    expect not result.stdout.contains("passed over")
    expect run_command("solve rod").stderr == ""
  })
}

fn trimmed_span(printed: Str) -> Text {
  copy (printed.lines()[2].words().get(3) else panic("the first row has a length after"))
}

test "an easy arc only changes what trim finds if there's advice, which is only given with cause" (
  seed: u8,
) with scenarios {
  with_tool(() => {
    var rng = random.new(seed)
    (count, high) = (5 + 2 * rng.below(2), 810 + rng.below(600))
    rod = station_rod("800 from 700 to {high}", segments: count, checks: 2)
      + "goal swr {1 + rng.below(2)}\n"

    // The longest rod that the segments allow is from 801 to 1,400 mm at the higher arc.
    longest = 801.0 + 599.0 * rng.float()
    megahertz = 29_979.2458 * F64(count) / longest
    var arcs: List<Text> = [
      "reject low from 90 to 90 degrees by 1 dB at {megahertz / 2.0} MHz",
      "reject top from 270 to 270 degrees by 1 dB at {megahertz} MHz",
      "reject band from 90 to 90 degrees by 1 dB",
    ]
    rng.shuffle(edit arcs)
    write_file("plain", rod)
    write_file("arcs", rod + arcs.join("\n"))
    (plain, result) = (run_command("trim plain"), run_command("trim arcs"))
    if result.stderr.ends_with(advice("top", "{megahertz}")) {
      expect longest < F64(high) and megahertz > 163.0
    } else {
      expect trimmed_span(result.stdout) == trimmed_span(plain.stdout)
      expect result.stderr == plain.stderr
    }
  })
}
