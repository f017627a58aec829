// What the report says of each arc, across the band or at the arc's own frequency.
import server/scenarios { CommandResult, run_command, write_file }
import ../main { quad, vee, with_tool, yagi }
import ../models { station_rod }

// The lines add just this section to the report, before the mismatch.
fn expect_section(antenna: Str, lines: Str, section: Str) {
  write_file("plain", antenna)
  write_file("arcs", "{antenna}\n{lines}")
  plain = run_command("solve plain").stdout
  expect plain.count("\nMISMATCH") == 1
  expect run_command("solve arcs")
    == CommandResult { stdout: plain.replace("\nMISMATCH", "\n{section}\n\nMISMATCH") }
}

test "solve tells each arc's least rejection, and exits with 0 even if one is missed"
    with scenarios {
  with_tool(() => {
    lines = """
      aim 150 degrees
      reject paging from 300 to 20 degrees by 18 dB
      reject campus from 216 to 228 degrees by 12.5 dB
      """
    section = """
      REJECTION, AIMED AT 150 DEGREES
      paging: 15.2 dB at 330 degrees and 163.000 MHz, which misses the goal of 18.
      campus: 14.6 dB at 216 degrees and 160.000 MHz, which meets the goal of 12.5.
      """
    expect_section(yagi.replace("163 MHz", "163 MHz checks 3"), lines, section)
  })
}

test "a reflector on the left keeps out the west, and lets in the east" with scenarios {
  with_tool(() => {
    skew = """
      band 450 to 456 MHz checks 3
      point f1 at 0, 0, -150
      point f2 at 0, 0, 150
      point r1 at -90, 100, -165
      point r2 at -90, 100, 165
      wire driven from f1 to f2 diameter 4
      wire reflector from r1 to r2 diameter 4
      feed driven
      """
    lines = """
      reject west from 270 to 270 degrees by 6 dB
      reject east from 83 to 97 degrees by 6 dB
      """
    section = """
      REJECTION, AIMED AT 0 DEGREES
      west: 10.4 dB at 270 degrees and 456.000 MHz, which meets the goal of 6.
      east: -0.6 dB at 83 degrees and 450.000 MHz, which misses the goal of 6.
      """
    expect_section(skew, lines, section)
  })
}

test "a dipole's null counts as -99 dBi, and its back as no rejection" with scenarios {
  with_tool(() => {
    lines = """
      reject end from 30 to 30 degrees by 30 dB
      reject rod from 30 to 210 degrees by 0.5 dB
      aim 300 degrees
      """
    section = """
      REJECTION, AIMED AT 300 DEGREES
      end: 101.1 dB at 30 degrees and 160.000 MHz, which meets the goal of 30.
      rod: 0.0 dB at 120 degrees and 160.000 MHz, which misses the goal of 0.5.
      """
    expect_section(station_rod("880"), lines, section)
  })
}

test "an aim with no arc changes nothing" with scenarios {
  with_tool(() => {
    write_file("aimed", "{vee}aim 150 degrees")
    command = each("solve", "trim")
    expect run_command("{command} aimed") == run_command("{command} vee")
  })
}

test "an arc with its own frequency is judged there, and may be mixed with the other kind"
    with scenarios {
  with_tool(() => {
    lines = """
      aim 150 degrees
      reject paging from 300 to 20 degrees by 18 dB at 152.6 MHz
      reject campus from 216 to 228 degrees by 12.5 dB
      reject ours from 200 to 230 degrees by 25 dB at 91.5 MHz
      """
    section = """
      REJECTION, AIMED AT 150 DEGREES
      paging: 12.3 dB at 330 degrees and 152.600 MHz, which misses the goal of 18.
      campus: 14.6 dB at 216 degrees and 160.000 MHz, which meets the goal of 12.5.
      ours: 27.9 dB at 200 degrees and 91.500 MHz, which meets the goal of 25.
      """
    counted = yagi.replace("diameter 6", "diameter 6 segments 21")
    expect_section(counted.replace("163 MHz", "163 MHz checks 3"), lines, section)
  })
}

test "an upright rod keeps out a distant frequency by its mismatch alone" with scenarios {
  with_tool(() => {
    lines = "aim 180 degrees\nreject ours from 350 to 10 degrees by 10 dB at 90.3 MHz"
    section = """
      REJECTION, AIMED AT 180 DEGREES
      ours: 16.2 dB at 350 degrees and 90.300 MHz, which meets the goal of 10.
      """
    rod = station_rod("880 from 800 to 1000", segments: 21, is_upright: true)
    expect_section(rod, lines, section)
  })
}

// The rod is too long for the band, so it's better matched below it.
test "a station may be heard better than the band, and a null counts as -99 dBi after the loss"
    with scenarios {
  with_tool(() => {
    lines = """
      reject harbor from 170 to 190 degrees by 10 dB at 155 MHz
      reject end from 90 to 90 degrees by 30 dB at 152.6 MHz
      """
    section = """
      REJECTION, AIMED AT 0 DEGREES
      harbor: -0.6 dB at 180 degrees and 155.000 MHz, which misses the goal of 10.
      end: 100.4 dB at 90 degrees and 152.600 MHz, which meets the goal of 30.
      """
    expect_section(station_rod("940", segments: 21), lines, section)
  })
}

test "a frequency in the band is compared after the loss too" with scenarios {
  with_tool(() => {
    lines = """
      reject rail from 180 to 180 degrees by 3 dB at 161.1 MHz
      reject rear from 180 to 180 degrees by 3 dB
      """
    section = """
      REJECTION, AIMED AT 0 DEGREES
      rail: -0.2 dB at 180 degrees and 161.100 MHz, which misses the goal of 3.
      rear: 0.0 dB at 180 degrees and 160.000 MHz, which misses the goal of 3.
      """
    expect_section(station_rod("940", segments: 21), lines, section)
  })
}

// At each of these, a band would be refused for the quad's tiny resistance.
test "a station far below the band gets its figure" with scenarios {
  with_tool(() => {
    (megahertz, told) = each(
      ("1", "103.0 dB at 90 degrees and 1.000 MHz"),
      ("0.001", "105.5 dB at 10 degrees and 0.001 MHz"),
      ("1e-100", "105.5 dB at 10 degrees and 0.000 MHz"),
    )
    line = "reject am from 10 to 350 degrees by 60 dB at {megahertz} MHz"
    expect_section(
      quad,
      line,
      "REJECTION, AIMED AT 0 DEGREES\nam: {told}, which meets the goal of 60.",
    )
  })
}
