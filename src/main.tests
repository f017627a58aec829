// Runs the real main on a simulated machine. The tests in command/ share these helpers, and are
// filed by what they check.
import server/scenarios { CommandResult, run_command }

pub const vee: Str = embed "../test/reports/vee.txt"
pub const quad: Str = embed "../examples/quad.txt"
pub const yagi: Str = embed "../examples/yagi.txt"

// A reflector's pull on the gain fades up the band, while the match is worst at the bottom.
pub const two_elements = """
  band 160 to 163 MHz checks 3
  point r1 at -300, -465, 0
  point r2 at -300, 465, 0
  point f1 at 0, -420, 0
  point f2 at 0, 420, 0
  wire reflector from r1 to r2 diameter 6 segments 7
  wire driven from f1 to f2 diameter 6 segments 7
  feed driven

  """

pub fn with_tool(scene: fn()) {
  scenarios.run(main, autostart: false, files: [("vee", vee)], scene)
}

pub fn failure(exit_code: u8, message: Str) -> CommandResult {
  CommandResult { exit_code, stderr: "antenna: {message}\n" }
}

pub const swr_missed = "antenna: no design was found that meets the SWR goal\n"

pub const too_little = "antenna: the best design that was found has too little rejection of"

pub fn advice(arc: Str, megahertz: Str) -> Text {
  "antenna: some dimensions were passed over, as their segments are too long for the arc {arc} "
    + "at {megahertz} MHz: give the wires more `segments`\n"
}

test "a missing file or a wrong command exits with 2" with scenarios {
  with_tool(() => {
    expect run_command("solve x") == failure(2, "\"x\": no such file or folder")
    expect run_command("vee").exit_code == 2
  })
}
