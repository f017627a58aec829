// Whole reports and whole sections, to the byte. Each description in test/reports has its report
// beside it.
import server/scenarios { CommandResult, run_command, write_file }
import ../main { advice, swr_missed, two_elements, with_tool }

const samples = embed "../../test/reports/"

fn sample(name: Str) -> Text {
  (_, contents) = samples.first_where(((file, _)) => file == name) else panic("{name} is there")
  contents.utf8_lossy()
}

fn expect_report(command: Str, name: Str, exit_code: u8 = 0, stderr: Str = "") {
  with_tool(() => {
    write_file(name, sample("{name}.txt"))
    expect run_command("{command} {name}")
      == CommandResult { exit_code, stdout: sample("{name}.out"), stderr }
  })
}

test "solve prints a cutting list and the mismatch across the band" with scenarios {
  expect_report("solve", "vee")
}

test "the match is told at its worst frequency, and the gain at its own" with scenarios {
  with_tool(() => {
    (goal, verdict) = each((1.2, "misses"), (1.25, "meets"))
    write_file("pair", "{two_elements}goal swr {goal}")
    expect run_command("solve pair").stdout.ends_with("""
      160.000  42.6 - j7.0  1.25     0.05         6.34     -4.37
      161.500  46.7 + j1.3  1.08     0.01         6.17     -4.73
      163.000  50.6 + j9.1  1.20     0.04         6.01     -4.80
      Worst SWR: 1.25 at 160.000 MHz, which {verdict} the goal of {goal}.
      Least forward gain, after the loss: 5.97 dBi at 163.000 MHz.

      """)
  })
}

// The feed's current is 1 volt over the 69.7 - j0.1 ohms in the report.
test "--currents lists every segment, and marks the feed" with scenarios {
  with_tool(() => {
    expect run_command("solve vee --currents").stdout.contains("""
      CURRENTS AT 161.500 MHz, FOR 1 VOLT AT THE FEED
      Wire    Segment      mA  Phase
      west          1   3.232   -4.8
      west          2   8.206   -4.1
      west          3  11.857   -2.9
      west          4  13.897   -1.0
      middle        1  14.344    0.1  feed
      east          1  13.897   -1.0
      east          2  11.857   -2.9
      east          3   8.206   -4.1
      east          4   3.232   -4.8
      """)
  })
}

test "the currents are listed for a feed that's off center, and a wire that runs the other way"
    with scenarios {
  expect_report("solve --currents", "off_center")
}

test "a Yagi is trimmed around a fixed spacing" with scenarios {
  set_time_limit(120s)
  expect_report("trim", "fixed_spacing")
}

test "a Yagi that's too coarse for an arc misses its match, and then gets advice" with scenarios {
  expect_report("trim", "coarse_for_arc", 4, swr_missed + advice("tv", "683"))
}

test "a rod that's trimmed toward a mast gets the caution" with scenarios {
  expect_report("trim", "beside_mast")
}

test "a reflector stays in front if the middle of its range is on the rod" with scenarios {
  expect_report("trim", "middle_refused", 4, swr_missed)
}
