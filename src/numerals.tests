expect fixed(-0.004, 2) == "0.00" and fixed(-0.006, 2) == "-0.01" and fixed(-10.0, 1) == "-10.0"
expect up_to(3, 440.0) == "440.0" and up_to(3, 84.65) == "84.65" and up_to(3, -0.0004) == "0.0"
expect swr(1.503) == "1.51" and swr(1.499) == "1.50" and swr(1.1) == "1.10"
expect ohms(Complex { re: 50.0, im: -3.26 }) == "50.0 - j3.3"
expect decibels(100.0) == "20.00" and decibels(0.0) == "null"

test in_tenths {
  17.999999 => "17.9"
  18.0      => "18.0"
  0.3       => "0.3"
  0.0       => "0.0"
  -0.000001 => "-0.1"
  -0.6      => "-0.6"
}

test "a printed SWR is the least hundredth that's no better than the real one" (excess: u32) {
  ratio = 1.0 + F64(excess) / 7000.0
  printed = swr(ratio).to_float() else panic("an SWR is a number")
  hundredth_below = ((printed * 100.0).round() - 1.0) / 100.0
  expect hundredth_below < ratio <= printed
}

// This is the float just above 4.31.
expect swr(1.0 + 23_170.0 / 7000.0) == "4.32" and swr(4.31) == "4.31"
