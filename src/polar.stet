// Draws a pattern as a polar plot in characters, with 0 degrees to the right and 90 at the top.
import math { tau }

// A character is about twice as tall as it's wide.
const half_height = 9
const half_width = 2 * half_height

pub const decibels_per_ring = 10.0
const rings = 3

type Canvas { rows: List<List<u8>> }

// `radius` is 0 at the center and 1 at the outer ring.
fn Canvas.mark(edit self, angle: F64, radius: F64, symbol: u8) {
  column = (F64(half_width) * radius * angle.cos()).round().to_int_clamped(-half_width, half_width)
  row = (F64(half_height) * radius * angle.sin()).round().to_int_clamped(-half_height, half_height)
  @rows[half_height - row][half_width + column] = symbol
}

// `levels` are in decibels, at even steps around the circle, and `top` is the outer ring's level.
// Every line that's returned is equally long.
pub fn plot(levels: [F64], top: F64) -> List<Text> {
  var canvas = Canvas {
    rows: List.filled(2 * half_height + 1, List.filled(2 * half_width + 1, u8(' '))),
  }

  for ring in 1..=rings {
    dots = 12 * ring
    for dot in 0..dots {
      canvas.mark(tau * F64(dot) / F64(dots), F64(ring) / F64(rings), '.')
    }
  }

  for step, level in levels {
    radius = 1.0 - (top - level) / (decibels_per_ring * F64(rings))
    if radius > 0.0 { canvas.mark(tau * F64(step) / F64(levels.size), radius, '*') }
  }

  canvas.mark(0.0, 0.0, '+')
  canvas.rows.map(row => row.utf8_lossy())
}

test "levels are drawn counterclockwise from the right, a ring for each 10 dB" {
  lines = plot([5.0, -5.0, -15.0, -F64.infinity()], 5.0)
  expect lines[9] == ".     .     *     +     .     .     *"
  expect lines[3][18] == '*'
  expect lines.sum(line => line.count("*")) == 3
}
