// Finds where a falling curve meets a target.

import extra/dual { Dual }

// Newton's method seldom needs more than a handful of steps. If it has stalled, the remaining ones
// halve the bracket, and there are enough to narrow 1e-50 to 1e50 down to the last digit.
const newton_steps = 30
const halving_steps = 64

const relative_tolerance = 1e-10

// Returns an x from `start` to `end` where `curve` meets the target, or the nearer end if there's
// none. The ends, the curve and the target must be positive, and the curve must never rise.
pub fn crossing(curve: fn(Dual<F64, 1>) -> Dual<F64, 1>, target: F64, start: F64, end: F64) -> F64 {
  claim if 0.0 < start <= end { start <= result <= end }

  var low = start, high = end, x = geometric_mean(start, end)
  for step in 0..newton_steps + halving_steps {
    invariant if 0.0 < start <= end { start <= low <= x <= high <= end }

    y = curve(Dual { v: x, d: [1.0] })
    excess = (y.v / target).ln()
    if excess.abs() <= relative_tolerance { break }
    if excess > 0.0 { low = x } else { high = x }

    // The step is taken on log-log axes, where impedance against width is nearly straight. If it's
    // NaN or leaves the bracket, it isn't used.
    log_slope = y.d[0] * x / y.v
    newton = x * (-excess / log_slope).exp()
    x = if step < newton_steps and low < newton < high { newton } else { geometric_mean(low, high) }
  }

  x
}

// The clamp keeps it between the two, whatever their product rounds or overflows to.
fn geometric_mean(low: F64, high: F64) -> F64 { (low * high).sqrt().clamp(low, high) }
