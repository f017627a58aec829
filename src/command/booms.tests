// The caution for a rod that's on or near a thicker wire.
import server/scenarios { run_command, write_file }
import ../main { with_tool }
import ../models { station_rod }

// The reflector and the director pass through the boom, and the fed rod sits above it.
const on_boom = """
  band 450 to 456 MHz checks 3
  point f1 at 0, -152.25, 20
  point f2 at 0,  152.25, 20
  point r1 at -160, -159.45, 0
  point r  at -160, 0, 0
  point r2 at -160,  159.45, 0
  point d1 at 120, -135.25, 0
  point d  at 120, 0, 0
  point d2 at 120,  135.25, 0
  wire driven from f1 to f2 diameter 6
  wire ra from r to r1 diameter 6
  wire rb from r to r2 diameter 6
  wire da from d to d1 diameter 6
  wire db from d to d2 diameter 6
  wire boom from r to d diameter 25
  feed driven
  reject paging from 150 to 230 degrees by 18 dB

  """

// The same rods, with a tube's axis this far below the reflector's.
fn above_tube(depth: Str) -> Text {
  """
    band 450 to 456 MHz checks 3
    point f1 at 0, -152.25, 20
    point f2 at 0,  152.25, 20
    point r1 at -160, -159.45, 0
    point r2 at -160,  159.45, 0
    point d1 at 120, -135.25, 0
    point d2 at 120,  135.25, 0
    point tail at -180, 0, -{depth}
    point nose at 140, 0, -{depth}
    wire tube from tail to nose diameter 25
    wire driven from f1 to f2 diameter 6
    wire director from d1 to d2 diameter 6
    wire reflector from r1 to r2 diameter 6
    feed driven

    """
}

fn caution(rod: Str, boom: Str) -> Text {
  "Caution: wire {rod} is on or near the thicker wire {boom}. These figures leave out a boom's "
    + "effect, so a goal that they meet may be missed.\n"
}

test "a rod on or near a thicker boom gets the same figures, and then a caution" with scenarios {
  with_tool(() => {
    (text, last_line) = each(
      (copy on_boom, caution("driven", "boom")),
      (above_tube("49"), caution("director", "tube")),
      (above_tube("51"), ""),
    )
    write_file("yagi", text)
    result = run_command("solve yagi{each("", " --currents")}")
    expect result.exit_code == 0 and result.stderr == ""
    expect result.stdout.ends_with("""
      450.000   40.1 + j2.4  1.26     0.06         7.99    -10.02
      453.000   39.6 + j7.0  1.33     0.08         8.08    -10.24
      456.000  39.0 + j11.8  1.44     0.14         8.16     -9.84
      Worst SWR: 1.44 at 456.000 MHz, which meets the goal of 1.5.
      Least forward gain, after the loss: 7.94 dBi at 450.000 MHz.
      {last_line}
      """)
  })
}

test "a ground plane on a mast gets no caution, if its radials slope enough" with scenarios {
  with_tool(() => {
    write_file(
      "mast",
      """
        band 160 to 163 MHz checks 3
        point hub at 0, 0, 0
        point top at 0, 0, 425
        point a at 330, 0, -330
        point b at -330, 0, -330
        point c at 0, 330, -330
        point d at 0, -330, -330
        point foot at 0, 0, -1000
        wire whip from hub to top diameter 3 segments 11
        wire a from hub to a diameter 3
        wire b from hub to b diameter 3
        wire c from hub to c diameter 3
        wire d from hub to d diameter 3
        wire mast from hub to foot diameter 20
        feed whip segment 1
        """,
    )
    expect run_command("solve mast").stdout.ends_with("after the loss: 1.05 dBi at 160.000 MHz.\n")
  })
}

// The rod matches best at about 880 mm, where its tip is within 40 mm of the mast's axis.
test "trim's caution is for the design that it found, and not for my own" with scenarios {
  with_tool(() => {
    (range, mast, is_near_before) =
      each(("800 from 800 to 900", 470, false), ("990 from 800 to 1000", 520, true))
    write_file(
      "rod",
      station_rod(range, segments: 7, checks: 2) + """
        point foot at 0, {mast}, -100
        point head at 0, {mast}, 100
        wire mast from foot to head diameter 20 segments 2
        """,
    )
    (own, trimmed) = (run_command("solve rod"), run_command("trim rod"))
    expect own.stdout.ends_with(caution("rod", "mast")) == is_near_before
    expect trimmed.stdout.ends_with(caution("rod", "mast")) == not is_near_before
    expect trimmed.exit_code == 0 and trimmed.stderr == ""
  })
}
