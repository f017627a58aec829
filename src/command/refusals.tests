// Models that the command refuses, with a reason and no figures.
import server/scenarios { run_command, write_file }
import ../main { failure, with_tool }
import ../models { element }

fn expect_refusal(text: Str, reason: Str) {
  with_tool(() => {
    write_file("model", text)
    expect run_command("{each("solve", "trim")} model") == failure(1, "model: {reason}")
  })
}

test "a brace that crosses a rod is refused" with scenarios {
  text = """
    band 160 to 163 MHz
    {element("rod", 0.0, 880.0, "diameter 6")}
    point c at -300, 200, 5
    point d at 300, 200, 5
    wire brace from c to d diameter 6
    feed rod
    """
  expect_refusal(
    text,
    "wire brace: it touches rod, and wires may only meet at an end point that both name",
  )
}

test "no count of segments suits a mast that's over a twentieth of the wavelength thick"
    with scenarios {
  (count, reason) = each(
    (5, "60.000 mm are too short: twice its diameter is 76.000 mm"),
    (4, "75.000 mm are too long: a tenth of the shortest wavelength is 65.744 mm"),
  )
  text = """
    band 450 to 456 MHz
    {element("rod", 0.0, 300.0, "diameter 6")}
    point foot at -200, 0, -150
    point head at -200, 0, 150
    wire mast from foot to head diameter 38 segments {count}
    feed rod
    """
  expect_refusal(text, "wire mast: its segments of {reason}")
}

test "a second feed is refused, with its line" with scenarios {
  rods =
    element("rod", 0.0, 880.0, "diameter 6") + element("reflector", -300.0, 940.0, "diameter 6")
  expect_refusal(
    "band 160 to 163 MHz\n{rods}feed rod\nfeed reflector\n",
    "line 9: there can be only one `feed` line",
  )
}
