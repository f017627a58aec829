// Whole reports, to the byte. Each description in test/reports has its report beside it.
import server/scenarios { CommandResult, run_command, write_file }
import ../main { with_tool }

const samples = embed "../../test/reports/"

fn sample(name: Str) -> Text {
  (_, contents) = samples.first_where(((file, _)) => file == name) else panic("{name} is there")
  contents.utf8_lossy()
}

fn expect_report(command: Str, name: Str, exit_code: u8 = 0, stderr: Str = "") {
  with_tool(() => {
    write_file(name, sample("{name}.txt"))
    expect run_command("{command} {name}")
      == CommandResult { exit_code, stdout: sample("{name}.out"), stderr }
  })
}

const swr_missed = "antenna: no design was found that meets the SWR goal\n"

test "the currents are listed for a feed that's off center, and a wire that runs the other way"
    with scenarios {
  expect_report("solve --currents", "off_center")
}

test "a Yagi is trimmed around a fixed spacing" with scenarios {
  set_time_limit(120s)
  expect_report("trim", "fixed_spacing")
}

test "a Yagi that's too coarse for an arc misses its match, and then gets advice" with scenarios {
  advice = "antenna: some dimensions were passed over, as their segments are too long for the arc "
    + "tv at 683 MHz: give the wires more `segments`\n"
  expect_report("trim", "coarse_for_arc", 4, swr_missed + advice)
}

test "a rod that's trimmed toward a mast gets the caution" with scenarios {
  expect_report("trim", "beside_mast")
}

test "a reflector stays in front if the middle of its range is on the rod" with scenarios {
  expect_report("trim", "middle_refused", 4, swr_missed)
}
