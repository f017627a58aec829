import ./antenna
import ./models { fed_rod }
import ./parser

test "frequencies are evenly spaced, and include both ends of the band" {
  expect frequencies(Band { low: 160.0, high: 163.0, checks: 4 }) == [160.0, 161.0, 162.0, 163.0]
  expect frequencies(Band { low: 0.1, high: 0.3, checks: 2 }) == [0.1, 0.3]
  expect frequencies(Band { low: 450.0, high: 450.0, checks: 1 }) == [450.0]
}

// The solver panics above the band, so rounding mustn't take a frequency past its end.
test "frequencies never go down or leave the band, however narrow it is" (
  start: u32,
  floats_wide: u8,
  scale: u8,
  extra_checks: u8,
) {
  low = (F64(start) + 1.0) / 7.0
  high = F64.from_bits(low.bits() + (u64(floats_wide) << (scale % 48)))
  band = Band { low, high, checks: Int(extra_checks) + 2 }
  checked = frequencies(band)
  expect checked[0] == low and checked.last() == high
  for at in 1..checked.size { expect checked[at - 1] <= checked[at] }
  expect low <= band.middle() <= high
}

test "a resistor's SWR is its ratio to the cable" {
  expect standing_wave_ratio(Complex { re: 50.0 }, 50.0) == 1.0
  expect standing_wave_ratio(Complex { re: 100.0 }, 50.0) == 2.0
  expect standing_wave_ratio(Complex { re: 25.0 }, 75.0) == 3.0
}

test "SWR and loss follow from the reflection" (resistance: u8, reactance: i8) {
  impedance = Complex { re: F64(resistance) + 1.0, im: F64(reactance) }
  cable = Complex { re: 75.0 }
  reflected = ((impedance - cable) / (impedance + cable)).abs()
  expect standing_wave_ratio(impedance, 75.0).is_near((1.0 + reflected) / (1.0 - reflected), 1e-9)
  expect delivered_share(impedance, 75.0).is_near(1.0 - reflected * reflected, 1e-12)
}

fn swept(band: Str) -> Sweep {
  described = parser.parse(fed_rod(band, "480", "diameter 2 segments 15"))
  across_band(antenna.lay_out(described, described.values()), 72.0, [])
}

test "the worst match may be at either end of the band, or inside it" {
  expect swept("band 270 to 300 MHz").worst_match.megahertz == 270.0
  expect swept("band 295 to 320 MHz").worst_match.megahertz == 320.0

  // A dipole is resonant at both ends of this band, and nowhere near it in the middle.
  wide = swept("band 300 to 910 MHz checks 3")
  expect wide.worst_match.megahertz == 605.0
  expect wide.readings.map(reading => reading.swr < 2.0) == [true, false, true]
}

test "the weakest frequency is judged after the loss to mismatch" {
  sweep = swept("band 295 to 340 MHz checks 2")
  expect sweep.readings[1].forward_gain > sweep.readings[0].forward_gain
  expect sweep.weakest.megahertz == 340.0
}
