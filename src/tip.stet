// Charge crowds toward a wire's free end, far more tightly than its last segment can show. Left
// out, that makes every rod act shorter than it is. It happens over too short a way to depend on
// the frequency, so it's worked out once, for a thin-walled tube that's open at its end.

// How the last segment differs from any other. Its charge slopes from 1 + `bulge` times its mean at
// the tip to 1 - `bulge` times at its other end, which centers it where it really is. A slope still
// can't hold as much as the real peak, so `relief` is taken off the mean of 1 / R within that
// charge.
pub data Tip { bulge: F64 = 0.0, relief: F64 = 0.0 }

Tip is vector

// The tips of segments that are 1 mm and this many radii long. The tests work these out again.
const tips = [
  (4.0, Tip { bulge: 0.7037, relief: -0.0231 }),
  (5.0, Tip { bulge: 0.6553, relief: 0.0077 }),
  (6.0, Tip { bulge: 0.6164, relief: 0.0307 }),
  (8.0, Tip { bulge: 0.5574, relief: 0.0615 }),
  (11.0, Tip { bulge: 0.4971, relief: 0.0870 }),
  (16.0, Tip { bulge: 0.4339, relief: 0.1057 }),
  (23.0, Tip { bulge: 0.3808, relief: 0.1141 }),
  (35.0, Tip { bulge: 0.3289, relief: 0.1151 }),
  (60.0, Tip { bulge: 0.2751, relief: 0.1079 }),
  (150.0, Tip { bulge: 0.2095, relief: 0.0873 }),
  (1e3, Tip { bulge: 0.1349, relief: 0.0499 }),
  (1e4, Tip { bulge: 0.0934, relief: 0.0274 }),
  (1e6, Tip { bulge: 0.0583, relief: 0.0132 }),
  (F64.infinity(), Tip {}),
]

// A tip changes with this smoothly enough to be read off between the table's rows.
fn stoutness(radii: F64) -> F64 { 1.0 / radii.ln() }

pub fn of_segment(length: F64, radius: F64) -> Tip {
  radii = length / radius
  var row = 0
  while tips[row + 1].0 < radii { row += 1 }
  ((low, below), (high, above)) = (tips[row], tips[row + 1])
  share = (stoutness(radii) - stoutness(low)) / (stoutness(high) - stoutness(low))
  tip = below + (above - below) * share
  Tip { bulge: tip.bulge, relief: tip.relief / length }
}
