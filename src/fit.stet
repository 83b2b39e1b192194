// Adjusts a Grid to fit some measurements, by least squares that pays little heed to outliers.

import math { pi }
import sorted
import vectors { Vec3, vec3 }
import ./grid { Grid, Pose, Vector }

// The first five move and tilt the scanner along and about its own axes.
pub type Parameter =
  | shift_x
  | shift_y
  | shift_z
  | tilt_x
  | tilt_y
  | first_sweep
  | sweep_step
  | first_beam
  | beam_step

const parameters = Parameter.all.size

// A number, and how fast it changes with each parameter.
pub data Dual { value: F64, slopes: [F64; parameters] = [0.0; parameters] }

pub fn Dual.of(parameter: Parameter, value: F64) -> Dual {
  var dual = Dual { value }
  dual.slopes[Int(parameter)] = 1.0
  dual
}

// Returns `value`, which changes `a_rate` times as fast as a, plus `b_rate` times as fast as b.
inline fn chained(value: F64, a_rate: F64, a: Dual, b_rate: F64, b: Dual) -> Dual {
  var dual = Dual { value }
  for i in 0..parameters { dual.slopes[i] = a_rate * a.slopes[i] + b_rate * b.slopes[i] }
  dual
}

pub inline fn Dual.plus(self, factor: F64, other: Dual) -> Dual {
  chained(@value + factor * other.value, 1.0, self, factor, other)
}

pub inline fn Dual.times(self, other: Dual) -> Dual {
  chained(@value * other.value, other.value, self, @value, other)
}

// One angle of a bearing. Its radius is how far the point moves for each radian.
pub data Arc { angle: Dual, radius: Dual }
pub data Sighting { beam: Arc, sweep: Arc }

// This is `Pose.bearing`, with its slopes.
pub fn sight(pose: Pose, point: Vector, near: F64) -> Sighting {
  bearing = pose.bearing(point, near)
  local = pose.local(point)
  Vec3 { x, y, z } = local
  level = (x * x + y * y).sqrt()
  range = local.length()
  around = vec3(-y, x, 0.0).scale(1.0 / (level * level))
  upward = vec3(-x * z, -y * z, level * level).scale(1.0 / (level * range * range))

  (azimuth, elevation) = if pose.shape is :fan {
    (bearing.sweep, bearing.beam)
  } else {
    (bearing.beam, bearing.sweep)
  }

  horizontal = Arc {
    angle: from_gradient(azimuth, around, local),
    radius: from_gradient(level, vec3(x, y, 0.0).scale(1.0 / level), local),
  }

  vertical = Arc {
    angle: from_gradient(elevation, if elevation > pi / 2.0 { -upward } else { upward }, local),
    radius: from_gradient(range, local.scale(1.0 / range), local),
  }

  if pose.shape is :fan {
    Sighting { beam: vertical, sweep: horizontal }
  } else {
    Sighting { beam: horizontal, sweep: vertical }
  }
}

// Moving the scanner one way is the same as moving the point the other.
inline fn from_gradient(value: F64, gradient: Vector, local: Vector) -> Dual {
  torque = gradient.cross(local)
  Dual {
    value,
    slopes: [-gradient.x, -gradient.y, -gradient.z, torque.x, torque.y, 0.0, 0.0, 0.0, 0.0],
  }
}

// Returns the shorter turn from one arc to another. Its radius allows for the rounding of both
// ends.
pub fn Arc.to(self, end: Arc) -> Arc {
  var angle = end.angle.plus(-1.0, @angle)
  angle.value = grid.shorter_way(angle.value)

  (a, b) = (@radius.value, end.radius.value)
  radius = a * b / (a * a + b * b).sqrt()
  Arc {
    angle,
    radius: chained(radius, (radius / a).powi(3), @radius, (radius / b).powi(3), end.radius),
  }
}

// Returns the length by which the arc overshoots an angle.
pub inline fn Arc.past(self, angle: Dual) -> Dual { @angle.plus(-1.0, angle).times(@radius) }

// How far a measurement is from where the grid puts it, along its sweep and across it.
pub data Residual { along: Dual, across: Dual }

// A point on the scanner's axis has no azimuth, and so it counts as an outlier.
pub fn Residual.length(self) -> F64 {
  length = (@along.value * @along.value + @across.value * @across.value).sqrt()
  if length.is_finite() { length } else { F64.max_value() }
}

// The misfit that rounding alone gives.
pub const rounding_misfit = 0.38

// `misfit` is the median residual, in units.
pub data Fit { grid: Grid, misfit: F64 }

// Takes Gauss-Newton steps until what's left to gain is lost in the noise. `reach` is a typical
// distance from the scanner.
pub fn improve<T>(
  start: Grid,
  samples: [T],
  reach: F64,
  max_steps: Int,
  residual: fn(Grid, T) -> Residual,
) -> Fit {
  require samples.size > 0

  var current = Fit { grid: start, misfit: 0.0 }
  for step in 0..=max_steps {
    residuals = samples.map(sample => residual(current.grid, sample))
    current.misfit = median(residuals.map(each => each.length()))
    scale = max(current.misfit, rounding_misfit)
    (change, gain) = best_change(residuals, scale, reach)
    if step == max_steps or not (gain > 0.1 * scale * scale) { break }
    current.grid = adjusted(current.grid, change, reach)
  }

  current
}

pub fn median(take values: List<F64>) -> F64 {
  require values.size > 0

  middle = values.size / 2
  sorted.select_nth(edit values, middle, (a, b) => a < b)
  values[middle]
}

// Solves the normal equations, where a residual far above `scale` has almost no weight. Also
// returns how much the change should take off the sum of squares.
fn best_change(residuals: [Residual], scale: F64, reach: F64) -> ([F64; parameters], F64) {
  var rows = [[0.0; parameters + 1]; parameters]
  for each in residuals {
    ratio = each.length() / (4.0 * scale)
    if ratio > 30.0 { continue }

    weight = 1.0 / (1.0 + ratio * ratio).powi(2)
    for Dual { value, slopes } in [each.along, each.across] {
      for i in 0..parameters {
        for j in 0..parameters { rows[i][j] += weight * slopes[i] * slopes[j] }
        rows[i][parameters] -= weight * slopes[i] * value
      }
    }
  }

  // This holds still whatever the samples say little about, such as the lean of a single sweep.
  for i, parameter in Parameter.all {
    easy_change = if parameter is :shift_x | :shift_y | :shift_z { 0.2 * reach } else { 0.2 }
    rows[i][i] = rows[i][i] * (1.0 + 1e-9) + (scale / easy_change).powi(2)
  }

  pulls = rows.map(row => row[parameters])

  // The matrix is positive definite, so elimination needs no pivoting.
  for pivot in 0..parameters {
    for i in 0..parameters {
      factor = if i == pivot { 0.0 } else { rows[i][pivot] / rows[pivot][pivot] }
      for j in 0..=parameters { rows[i][j] -= factor * rows[pivot][j] }
    }
  }

  var change = [0.0; parameters], gain = 0.0
  for i in 0..parameters {
    change[i] = rows[i][parameters] / rows[i][i]
    gain += change[i] * pulls[i]
  }

  (change, gain)
}

// The slopes only hold nearby, so a long step is cut short.
fn adjusted(start: Grid, change: [F64; parameters], reach: F64) -> Grid {
  [shift_x, shift_y, shift_z, tilt_x, tilt_y, first_sweep, sweep_step, first_beam, beam_step] =
    change
  [ahead, left, up] = start.pose.axes
  shift = ahead.scale(shift_x) + left.scale(shift_y) + up.scale(shift_z)
  tilt = ahead.scale(tilt_x) + left.scale(tilt_y)
  stretch = max(max(shift.length() / reach, tilt.length()), beam_step.abs() / start.beam_step)
  share = 1.0 / max(2.0 * stretch, 1.0)

  new_up = (up + tilt.cross(up).scale(share)).normalize_or_zero()
  new_ahead = (ahead - new_up.scale(ahead.dot(new_up))).normalize_or_zero()
  Grid {
    pose: Pose {
      origin: start.pose.origin + shift.scale(share),
      axes: [new_ahead, new_up.cross(new_ahead), new_up],
      shape: start.pose.shape,
    },
    first_sweep: start.first_sweep + share * first_sweep,
    sweep_step: start.sweep_step + share * sweep_step,
    first_beam: start.first_beam + share * first_beam,
    beam_step: start.beam_step + share * beam_step,
  }
}
