// How the report writes each kind of number.
import ./complex { Complex }
import ./description { Decibels }
import ./pattern

// Never gives "-0.0".
pub fn fixed(number: F64, places: u8) -> Text {
  text = number.to_fixed(places)
  if text.trim_chars(zero_chars).is_empty() { text.trim_prefix("-") } else { text }
}

const zero_chars = ascii_set("-0.")

// Gives every digit. It's a function so that a claim can name the text.
pub fn in_full(number: F64) -> Text { "{number}" }

pub fn decibels(power_ratio: F64) -> Text {
  level = pattern.decibels(power_ratio)
  if level < pattern.faintest_decibels { "null" } else { fixed(level, 2) }
}

// Rounds up, so that an SWR that just misses the goal isn't printed as if it were the goal.
pub fn swr(ratio: F64) -> Text {
  nearest = ratio.round_to(2)
  fixed(if nearest < ratio { nearest + 0.01 } else { nearest }, 2)
}

type Tenths = Decimal(1)

// Rounds down, so that a rejection that just misses its goal isn't printed as if it were the goal.
pub fn in_tenths(level: Decibels) -> Text { Tenths.units(level.units.floor_div(100_000)).text() }

pub fn ohms(impedance: Complex) -> Text {
  sign = if impedance.im < 0.0 { "-" } else { "+" }
  "{fixed(impedance.re, 1)} {sign} j{fixed(impedance.im.abs(), 1)}"
}

// Gives one place, and more if they aren't zeros.
pub fn up_to(places: u8, number: F64) -> Text {
  text = fixed(number, places).without_trailing_zeros()
  if text.contains(".") { text } else { "{text}.0" }
}
