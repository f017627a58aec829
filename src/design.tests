import ./parser

// A rod with a reflector behind it. Its counts are fixed, so its segments don't depend on the band.
fn pair(band: Str, cable_ohms: F64, span: F64) -> Description {
  parser.parse("""
    band {band}
    cable {cable_ohms} ohms
    dimension span {span}
    point a at 0, -span/2, 0
    point b at 0, span/2, 0
    point c at -200, -250, 0
    point d at -200, 250, 0
    wire rod from a to b diameter 2 segments 7
    wire reflector from c to d diameter 4 segments 6
    feed rod
    """)
}

test "each reading is what the antenna gives when it's described for that frequency alone" {
  (cable_ohms, span) = each((50.0, 440.0), (300.0, 520.0))
  assessed = assess(pair("280 to 310 MHz checks 4", cable_ohms, 470.0), [span])
  alone = [280, 290, 300, 310].flat_map(megahertz => {
    assess(pair("{megahertz} to {megahertz} MHz", cable_ohms, span), [span]).swept.readings
  })

  expect assessed.swept.readings == alone
  for reading in alone {
    (r, x) = (reading.impedance.re, reading.impedance.im)
    reflected = (r - cable_ohms).hypot(x) / (r + cable_ohms).hypot(x)
    expect reading.swr.is_near((1.0 + reflected) / (1.0 - reflected), 1e-9)
    expect reading.delivered.is_near(1.0 - reflected * reflected, 1e-12)
    expect reading.forward_gain > reading.backward_gain
  }
}
