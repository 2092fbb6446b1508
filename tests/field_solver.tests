// A slow reference that shares nothing with the formulas. It cuts the trace's outline into panels,
// and finds the charge on each that puts them all at one volt (the method of moments).
//
// Lengths are in heights. The lower plane is at y = 0, and the trace's underside at y = 1.

import math { pi }
import /impedance { Line, Stackup }
import /formulas

const vacuum_ohms = 376.7303

data Point { x: F64, y: F64 }
data Panel { start: Point, end: Point }

fn Panel.at(self, share: F64) -> Point {
  Point { x: @start.x + share * (@end.x - @start.x), y: @start.y + share * (@end.y - @start.y) }
}

// Returns the mean, along the panel, of the logarithm of the distance to a point.
fn Panel.mean_log_distance(self, x: F64, y: F64) -> F64 {
  (dx, dy) = (@end.x - @start.x, @end.y - @start.y)
  length = dx.hypot(dy)
  along = ((x - @start.x) * dx + (y - @start.y) * dy) / length
  across = ((y - @start.y) * dx - (x - @start.x) * dy).abs() / length
  (log_integral(length - along, across) - log_integral(-along, across)) / length
}

fn log_integral(along: F64, across: F64) -> F64 {
  along * along.hypot(across).ln() - along + across * along.atan2(across)
}

fn even_angles(count: Size) -> List<F64> {
  List.filled_by(count, i => pi / 2.0 * F64(i) / F64(count))
}

// Returns the right half of the outline, with smaller panels near the corners, where charge crowds.
// `angles` run from 0 toward a right angle, with one for each panel on a side.
fn half_outline(width: F64, thickness: F64, angles: [F64]) -> List<Panel> {
  corners = angles.map(a => Point { x: width / 2.0 * a.sin(), y: 1.0 })
    + angles.map(a => Point { x: width / 2.0, y: 1.0 + thickness * a.sin().powi(2) })
    + angles.map(a => Point { x: width / 2.0 * a.cos(), y: 1.0 + thickness })
    + [Point { x: 0.0, y: 1.0 + thickness }]
  List.filled_by(corners.size - 1, i => Panel { start: corners[i], end: corners[i + 1] })
}

// The copper to the right of x = 0. Its mirror image is at `mirror_volts`.
data Copper { panels: List<Panel>, mirror_volts: F64, thickness: F64 }

fn one_trace(width: F64, thickness: F64) -> Copper {
  Copper { panels: half_outline(width, thickness, even_angles(12)), mirror_volts: 1.0, thickness }
}

// In the odd mode, a pair's traces are at opposite voltages.
fn two_traces(width: F64, gap: F64, thickness: F64) -> Copper {
  // Beside a narrow gap, charge crowds still closer to the corners. With a single trace's panels,
  // the impedance would be up to 0.8% too high.
  angles = even_angles(24).map(a => pi / 2.0 * a.sin().powi(2))
  center = (gap + width) / 2.0
  var panels = List<Panel>()
  for Panel { start, end } in half_outline(width, thickness, angles) {
    for side in [-1.0, 1.0] {
      panels.push(Panel {
        start: Point { ..start, x: center + side * start.x },
        end: Point { ..end, x: center + side * end.x },
      })
    }
  }

  Copper { panels, mirror_volts: -1.0, thickness }
}

// Solves linear equations, each given as its coefficients and then its right side.
fn solve(take equations: List<List<F64>>) -> List<F64> {
  size = equations.size
  for column in 0..size {
    pivot = equations[column..].find_max_by(row => row[column].abs()) else panic("no rows")
    equations.swap(column, column + pivot)
    for row in 0..size {
      if row == column { continue }
      factor = equations[row][column] / equations[column][column]
      for i in column..=size { equations[row][i] -= factor * equations[column][i] }
    }
  }

  List.filled_by(size, i => equations[i][size] / equations[i][i])
}

// Returns the capacitance per length, in units of the vacuum's permittivity: a single trace's to
// the planes, or that between a pair's traces. `potential` is 2 pi times what a unit of charge on a
// panel causes at a point.
fn Copper.capacitance(self, potential: fn(Panel, F64, F64) -> F64) -> F64 {
  equations = @panels.map(observer => {
    Point { x, y } = observer.at(0.5)
    @panels.map(source => potential(source, x, y) + @mirror_volts * potential(source, -x, y))
      + [1.0]
  })

  // A single trace has this charge on each half. A pair has it on one trace, with two volts across.
  charge = 2.0 * pi * solve(equations).sum()
  if @mirror_volts > 0.0 { 2.0 * charge } else { charge / 2.0 }
}

// The dielectric's face and the plane reflect a charge in an endless row of images.
fn potential_over_dielectric(source: Panel, x: F64, y: F64, permittivity: F64) -> F64 {
  reflection = (permittivity - 1.0) / (permittivity + 1.0)
  var sum = reflection * source.mean_log_distance(x, 2.0 - y) - source.mean_log_distance(x, y)
  if reflection == 0.0 { return sum + source.mean_log_distance(x, -y) }

  var weight = 1.0 - reflection * reflection, sums = List<F64>()
  for image in 1..=10 {
    sum += weight * source.mean_log_distance(x, 2.0 - y - 2.0 * F64(image))
    weight *= -reflection
    if image > 3 { sums.push(sum) }
  }

  // The series alternates and converges slowly, so its partial sums are averaged over and over.
  while sums.size > 1 {
    sums = List.filled_by(sums.size - 1, i => (sums[i] + sums[i + 1]) / 2.0)
  }

  sums[0]
}

// The charge's own logarithm is integrated exactly, and the planes' smooth part by Gauss's rule.
fn potential_between_planes(source: Panel, x: F64, y: F64, gap: F64) -> F64 {
  scale = pi / (2.0 * gap)
  var sum = -source.mean_log_distance(x, y)
  for share in [0.2113249, 0.7886751] {
    charge = source.at(share)
    sideways = (scale * (x - charge.x)).sinh()
    to_image = sideways.hypot((scale * (y + charge.y)).sin())
    to_charge = sideways.hypot((scale * (y - charge.y)).sin())
    sum += (to_image / to_charge * (x - charge.x).hypot(y - charge.y)).ln() / 2.0
  }

  sum
}

fn Copper.microstrip_ohms(self, permittivity: F64) -> F64 {
  in_air = @capacitance((p, x, y) => potential_over_dielectric(p, x, y, 1.0))
  on_board = @capacitance((p, x, y) => potential_over_dielectric(p, x, y, permittivity))
  vacuum_ohms / (in_air * on_board).sqrt()
}

fn Copper.stripline_ohms(self, permittivity: F64) -> F64 {
  in_air = @capacitance((p, x, y) => potential_between_planes(p, x, y, 2.0 + @thickness))
  vacuum_ohms / (in_air * permittivity.sqrt())
}

fn solved_microstrip(width: F64, thickness: F64, permittivity: F64) -> F64 {
  one_trace(width, thickness).microstrip_ohms(permittivity)
}

fn solved_stripline(width: F64, thickness: F64, permittivity: F64) -> F64 {
  one_trace(width, thickness).stripline_ohms(permittivity)
}

// This takes lengths in the stackup's own unit.
fn solved_pair(stackup: Stackup, width: F64, gap: F64) -> F64 {
  Stackup { line, height, thickness, permittivity } = stackup
  copper = two_traces(width / height, gap / height, thickness / height)
  match line {
    :microstrip => copper.microstrip_ohms(permittivity)
    :stripline => copper.stripline_ohms(permittivity)
  }
}

// The solver itself is checked against the exact solutions for traces of no thickness in air.
expect solved_microstrip(1.0, 1e-6, 1.0).is_near(126.424, 0.15)
expect solved_stripline(2.0, 1e-6, 1.0).is_near(65.354, 0.1)

// These figures came from the owner's field solver.
test "the field solver agrees with another on pairs" {
  set_time_limit(120s)
  (line, height, permittivity, width, gap, ohms) = each(
    (Line.microstrip, 0.2, 4.3, 0.25, 0.2, 100.0),
    (Line.microstrip, 0.2, 4.3, 0.25, 2.0, 120.0),
    (Line.microstrip, 0.2, 4.3, 0.25, 0.0175, 48.7),
    (Line.microstrip, 0.2, 4.3, 2.0, 0.15, 26.8),
    (Line.microstrip, 0.2, 4.3, 0.02, 0.15, 186.4),
    (Line.microstrip, 1.6, 4.3, 0.8, 0.15, 85.5),
    (Line.microstrip, 0.025, 3.4, 0.04, 0.05, 84.7),
    (Line.stripline, 0.2, 4.3, 0.12, 0.2, 93.9),
    (Line.stripline, 0.2, 4.3, 0.12, 0.15, 87.6),
  )
  stackup = Stackup { line, height, thickness: 0.035, permittivity }
  expect solved_pair(stackup, width, gap).is_near(ohms, ohms * 0.002)
}

// Microstrip is furthest off at a width of 1, and stripline near 2.
test "a single trace agrees with the field solver across its range" {
  set_time_limit(120s)
  (line, permittivity, thin_error, thick_error) = each(
    (Line.microstrip, 1.0, 0.015, 0.023),
    (Line.microstrip, 4.3, 0.015, 0.023),
    (Line.microstrip, 10.0, 0.015, 0.023),
    (Line.microstrip, 128.0, 0.035, 0.047),
    (Line.stripline, 1.0, 0.015, 0.023),
    (Line.stripline, 128.0, 0.015, 0.023),
  )
  width = each(0.01, 0.1, 0.5, 1.0, 2.0, 3.0, 10.0, line.ratios.high)

  // Copper is thin if it's no thicker than the trace is wide or the dielectric is high. Twice that
  // is the thickest that's accepted.
  copper = each(0.001, 0.2, 1.0, 1.5, 2.0)
  error = if copper <= 1.0 { thin_error } else { thick_error }
  thickness = copper * min(width, 1.0)

  solved = match line {
    :microstrip => solved_microstrip(width, thickness, permittivity)
    :stripline => solved_stripline(width, thickness, permittivity)
  }

  stackup = Stackup { line, height: 1.0, thickness, permittivity }
  expect stackup.impedance(width).ohms.is_near(solved, solved * error)
}

// These cross the width of 1e-4, below which the effective permittivity is held.
test "below its range, microstrip stays within 1% of the field solver" {
  set_time_limit(120s)
  width = each(1e-3, 1e-4, 1e-5, 1e-7)
  thickness = width * each(0.001, 1.0)
  permittivity = each(1.0, 4.3, 10.0)
  solved = solved_microstrip(width, thickness, permittivity)
  expect formulas.microstrip(width, thickness, permittivity).is_near(solved, solved * 0.01)
}

// `copper` is a share of the thickest that's accepted.
fn expect_pair_agrees(line: Line, permittivity: F64, width: F64, gap: F64, copper: F64) {
  thickness = copper * 2.0 * min(1.0, min(width, gap))
  stackup = Stackup { line, height: 1.0, thickness, permittivity }
  solved = solved_pair(stackup, width, gap)
  expect stackup.pair_impedance(width, gap).ohms.is_near(solved, solved * 0.031)
}

// These take in the range's corners, and the places between where the fit is furthest off.
test "a microstrip pair agrees with the field solver across its range" {
  set_time_limit(120s)
  width = each(0.1, 0.4, 1.0, 2.5, 6.3, 10.0)
  gap = each(0.05, 0.26, 1.0, 3.0, 10.0)
  expect_pair_agrees(:microstrip, each(1.0, 4.3, 18.0), width, gap, each(1e-5, 0.3, 1.0))
}

test "a stripline pair agrees with the field solver across its range" {
  set_time_limit(120s)
  width = each(0.1, 0.4, 1.0, 2.5, 10.0)
  gap = each(0.05, 0.12, 0.4, 1.2, 3.0, 10.0)
  expect_pair_agrees(:stripline, each(1.0, 18.0), width, gap, each(1e-5, 0.3, 1.0))
}
