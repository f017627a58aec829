test "an arc meets a goal that it just reaches, and misses it by a millionth less" {
  arc = Arc { name: "campus", from: 216, to: 228, goal: 12.55, needed: 12.55 }
  least = Rejection { level: 12.55, bearing: 220, megahertz: 161.5 }
  told = "campus: 12.5 dB at 220 degrees and 161.500 MHz, which"
  expect arc_line(arc, least) == "{told} meets the goal of 12.55.\n"
  expect arc_line(arc, Rejection { ..least, level: 12.549999 })
    == "{told} misses the goal of 12.55.\n"
}

test "each side of a pattern has its own column" {
  horizontal = List.filled_by(360, degrees => if degrees < 180 { 10.0 } else { 100.0 })
  vertical = horizontal.map(gain => 1.0 / gain)
  row = pattern_table(horizontal, vertical).lines()[2].words().list()
  expect row == ["15", "10.00", "20.00", "-10.00", "-20.00"]
}

test "the outer ring is above the peak of both plots" {
  flat = List.filled(360, 1.0)
  strong = List.filled_by(360, degrees => if degrees == 90 { 11.0 } else { 1.0 })
  expect pattern_plots(flat, strong).contains("The outer ring is 11 dBi")
  expect pattern_plots(strong, flat).contains("The outer ring is 11 dBi")
}
