// The MISMATCH section: a row for each frequency checked, and then the worst of them.
part of report

fn mismatch(described: Description, swept: Sweep) -> Text {
  claim result.ends_with(worst_match_line(swept, described.swr_goal) + least_gain_line(swept))

  var rows: List<List<Text>> = [["MHz", "Impedance", "SWR", "Loss dB", "Forward dBi", "Back dBi"]]
  for reading in swept.readings {
    rows.push([
      fixed(reading.megahertz, 3),
      ohms(reading.impedance),
      swr(reading.swr),
      decibels(1.0 / reading.delivered),
      decibels(reading.forward_gain),
      decibels(reading.backward_gain),
    ])
  }

  table = unicode.format_table(rows, [unicode.Align.right; 6])
  summary = worst_match_line(swept, described.swr_goal) + least_gain_line(swept)
  "MISMATCH TO {described.cable_ohms} OHM CABLE\n{table}{summary}"
}

fn worst_match_line(swept: Sweep, swr_goal: F64) -> Text {
  // It gives the SWR and the frequency of a reading that no other is worse than.
  claim any told in swept.readings {
    at = fixed(told.megahertz, 3)
    swept.readings.all(reading => reading.swr <= told.swr)
      and result
        == "Worst SWR: {swr(told.swr)} at {at} MHz, which {swr_verdict(swept, swr_goal)}.\n"
  }

  worst = swept.worst_match
  worst_swr = "{swr(worst.swr)} at {fixed(worst.megahertz, 3)} MHz"
  "Worst SWR: {worst_swr}, which {swr_verdict(swept, swr_goal)}.\n"
}

fn swr_verdict(swept: Sweep, swr_goal: F64) -> Text {
  // The goal is only said to be met if it's met at every frequency.
  spec is_met = every reading in swept.readings { reading.swr <= swr_goal }
  claim if is_met { result == "meets the goal of {in_full(swr_goal)}" }
  claim if not is_met { result == "misses the goal of {in_full(swr_goal)}" }

  verdict(swept.worst_match.swr <= swr_goal, swr_goal)
}

fn least_gain_line(swept: Sweep) -> Text {
  claim any told in swept.readings {
    at = fixed(told.megahertz, 3)
    swept.readings.all(reading => reading.net_gain() >= told.net_gain())
      and result
        == "Least forward gain, after the loss: {decibels(told.net_gain())} dBi at {at} MHz.\n"
  }

  weakest = swept.weakest
  least_gain = "{decibels(weakest.net_gain())} dBi at {fixed(weakest.megahertz, 3)} MHz"
  "Least forward gain, after the loss: {least_gain}.\n"
}
