// Finds where a scanner stood, how it leaned and its step from beam to beam, from its points alone.
//
// Seen from the true origin, and from nowhere else, two points of one sweep have the same sweep
// angle and are a whole number of beam steps apart. Fitting pairs of points to that needs no idea
// of where sweeps begin. Neighbors give a rough answer from almost any start. Pairs that are
// further and further apart then sharpen it, each round being good enough to count the next one's
// steps.

import math { tau }
import vectors { vec3 }
import ./fit { Dual, Fit, Residual, median, sight }
import ./grid { Grid, Pose, Vector, vector_of }
import ./lines { Point }
import ./sampling { spread }
import ./scanner { Shape }

// Rounding makes patterns of its own, which swamp pairs that are closer than this many units.
const least_spacing = 20.0

const compass: [Vector; 3] = [vec3(1.0, 0.0, 0.0), vec3(0.0, 1.0, 0.0), vec3(0.0, 0.0, 1.0)]

const fewest_pairs = 16
const rough_pairs = 200
const sharp_pairs = 1000
const counted_pairs = 300

// Fewer points than this could line up by chance.
const shortest_run = 16

pub data Pair { from: Vector, to: Vector }

fn pairs_of(points: [Point], stride: Int, count: u16) -> List<Pair> {
  require stride >= 0
  claim result.size == 0 or stride < points.size

  spread(max(points.size - stride, 0), count)
    .filter(at => points[at] != points[at + stride])
    .map(at => Pair { from: vector_of(points[at]), to: vector_of(points[at + stride]) })
}

// Compares a pair with the nearest number of beam steps from 1 to `max_steps`, in either direction.
pub fn pair_residual(guess: Grid, pair: Pair, max_steps: F64) -> Residual {
  residual_between(guess, pair, 1.0, max_steps)
}

fn residual_between(guess: Grid, pair: Pair, min_steps: F64, max_steps: F64) -> Residual {
  from = sight(guess.pose, pair.from, 0.0)
  to = sight(guess.pose, pair.to, from.sweep.angle.value)
  along = from.beam.to(to.beam)
  steps = (along.angle.value.abs() / guess.beam_step).round().clamp(min_steps, max_steps)
  Residual {
    along: along.past(
      Dual { value: 0.0 }.plus(
        steps.copysign(along.angle.value),
        Dual.of(:beam_step, guess.beam_step),
      )
    ),
    across: from.sweep.to(to.sweep).past(Dual { value: 0.0 }),
  }
}

// What's known of a scanner so far. Only its grid's pose and beam step mean anything.
pub data Resection {
  grid: Grid,
  misfit: F64,
  reach: F64,    // A typical distance.
  spacing: F64,  // The typical gap between the beams of a rough pair, where they land.
  stride: Size,  // Points that are this far apart in the scan are usually in the same sweep.
}

// Returns a few rough answers that could be right, the best first. The fits start with the scanner
// standing along the given axis.
pub fn rough_answers(points: [Point], upright: scanner.Axis) -> List<Resection> {
  claim if points.size == 0 { result.size == 0 }

  var stride = 1, pairs = pairs_of(points, stride, rough_pairs)
  while pairs.size >= fewest_pairs and spacing_of(pairs) < least_spacing and stride < 64 {
    stride *= 2
    pairs = pairs_of(points, stride, rough_pairs)
  }

  if pairs.size < fewest_pairs { return [] }

  axes = [compass[(upright + 1) % 3], compass[(upright + 2) % 3], compass[upright]]
  answers = starting_origins(pairs).flat_map(origin => {
    Shape.all.filter_map(shape => rough_answer(Pose { origin, axes, shape }, pairs, stride))
  })

  // While the origin was far off, a few sweeps may have let the axis swing around in their plane.
  restarted = best_few(answers)
    .filter_map(answer => rough_answer(Pose { ..answer.grid.pose, axes }, pairs, stride))
  best_few(answers + restarted)
}

// A wrong origin that sees the wall at a slant shrinks the misfit and the spacing alike. So answers
// are ranked by the ratio of the two.
fn best_few(answers: [Resection]) -> List<Resection> {
  var different = List<Resection>()
  for answer in answers.sorted_by(answer => answer.misfit / answer.spacing) {
    if different.size < 4 and not different.any(other => other.is_like(answer)) {
      different.push(answer)
    }
  }

  different
}

fn Resection.is_like(self, other: Resection) -> Bool {
  @grid.pose.shape == other.grid.pose.shape
    and (@grid.pose.origin - other.grid.pose.origin).length() < 0.2 * @reach
}

// A scanner that looked all around is near the middle of its points. If they're a slice of a
// tunnel, it's somewhere on the inside of their curve, and if they're a flat patch, it's far off to
// one side.
fn starting_origins(pairs: [Pair]) -> List<Vector> {
  require pairs.size > 0

  middle = middle_of(pairs.map(pair => pair.from))
  extent = reach_of(pairs, middle)
  inward = toward_center(pairs, middle)
  [0.0, 0.5, 1.0, 1.6, 2.5].map(far => middle + inward.scale(far * extent))
    + compass.flat_map(way => [-5.0, -0.8, 0.8, 5.0].map(far => middle + way.scale(far * extent)))
}

// Returns the direction in which the points' curve bends, or zero if they're in a line.
fn toward_center(pairs: [Pair], middle: Vector) -> Vector {
  third = pairs.size / 3
  var centers = List<Vector>()
  for at in 0..third {
    center = circumcenter(pairs[at].from, pairs[third + at].from, pairs[2 * third + at].from)
    if center.is_finite() { centers.push(center) }
  }

  if centers.is_empty() { Vector.zero() } else { (middle_of(centers) - middle).normalize_or_zero() }
}

fn middle_of(points: [Vector]) -> Vector {
  require points.size > 0

  vec3(
    median(points.map(point => point.x)),
    median(points.map(point => point.y)),
    median(points.map(point => point.z)),
  )
}

// The center of the circle through three points. It isn't finite if they're in a line.
fn circumcenter(a: Vector, b: Vector, c: Vector) -> Vector {
  (u, v) = (b - a, c - a)
  normal = u.cross(v)
  a + (v.scale(u.length_squared()) - u.scale(v.length_squared())).cross(normal)
    .scale(0.5 / normal.length_squared())
}

fn spacing_of(pairs: [Pair]) -> F64 {
  require pairs.size > 0

  median(pairs.map(pair => (pair.to - pair.from).length()))
}

fn reach_of(pairs: [Pair], origin: Vector) -> F64 {
  require pairs.size > 0

  median(pairs.map(pair => (pair.from - origin).length()))
}

// Supposes that no beams were missed between the points of a pair. `recounted` makes up for that.
fn rough_answer(pose: Pose, pairs: [Pair], stride: Size) -> Resection? {
  require pairs.size > 0

  angle = median(pairs.map(pair => arc_of(pose, pair).angle.value.abs()))
  if not (angle > 0.0) { return none }

  start = Grid { pose, first_sweep: 0.0, sweep_step: 0.0, first_beam: 0.0, beam_step: angle }
  Fit { grid: found, misfit } = fit.improve(
    start,
    pairs,
    reach_of(pairs, pose.origin),
    30,
    (guess, pair) => pair_residual(guess, pair, 1.0),
  )

  // From the level of a flat floor, all its points fit in one direction, with hardly any step.
  step = found.beam_step * median(pairs.map(pair => arc_of(found.pose, pair).radius.value))
  if not (misfit < 0.25 * step) { return none }

  Resection {
    grid: Grid { ..found, beam_step: found.beam_step / F64(stride) },
    misfit,
    reach: reach_of(pairs, found.pose.origin),
    spacing: step,
    stride,
  }
}

fn arc_of(pose: Pose, pair: Pair) -> fit.Arc {
  from = sight(pose, pair.from, 0.0)
  from.beam.to(sight(pose, pair.to, from.sweep.angle.value).beam)
}

// A pair, and how many beam steps lead from one of its points to the other.
data CountedPair { pair: Pair, steps: F64 }

// Where points are close together, a rough answer's pairs are several points apart, and so they
// take in missed beams. That blurs its pose and stretches its step. This fits it again, to pairs
// whose steps have been counted.
fn recounted(rough: Resection, points: [Point]) -> Resection {
  if rough.stride < 2 or rough.misfit < 1.5 * fit.rounding_misfit { return rough }

  pose = rough.grid.pose
  stride = max(rough.stride, shortest_run)
  counted = spread(max(points.size - stride, 0), counted_pairs)
    .map(at => count_steps(pose, points[at..at + stride + 1]))
  if counted.size < fewest_pairs { return rough }

  beam_step = median(counted.map(each => arc_of(pose, each.pair).angle.value.abs() / each.steps))
  if not (beam_step > 0.0) { return rough }

  Fit { grid: found, misfit } = fit.improve(
    Grid { ..rough.grid, beam_step },
    counted,
    rough.reach,
    30,
    (guess, each) => residual_between(guess, each.pair, each.steps, each.steps),
  )
  if misfit < 0.7 * rough.misfit { Resection { ..rough, grid: found, misfit } } else { rough }
}

// Counts the steps from a run's first point to its last. The right count makes a comb that all its
// points line up with, even if the pose is some way off. Twice that count would too, so this only
// tries those that have under half of the beams missed.
fn count_steps(pose: Pose, run: [Point]) -> CountedPair {
  require run.size > 0

  last = run.size - 1
  pair = Pair { from: vector_of(run[0]), to: vector_of(run[last]) }
  first = pose.bearing(pair.from, 0.0)
  turns = run.map(
    point => grid.shorter_way(pose.bearing(vector_of(point), first.sweep).beam - first.beam)
  )

  var best = last, best_score = 0.0
  for steps in last..2 * last {
    rate = tau * F64(steps) / turns[last]
    score = turns.sum(turn => (rate * turn).cos()).hypot(turns.sum(turn => (rate * turn).sin()))
    if score > best_score { (best, best_score) = (steps, score) }
  }

  CountedPair { pair, steps: F64(best) }
}

// Doubles the stride until many pairs straddle two sweeps, which shows as a worse fit.
pub fn sharpened(answer: Resection, points: [Point]) -> Resection {
  rough = recounted(answer, points)
  var sharp = Resection { ..rough, misfit: F64.max_value() }, stride = rough.stride
  while stride == rough.stride or F64(stride) * sharp.grid.beam_step < 0.8 {
    pairs = pairs_of(points, stride, sharp_pairs)
    if pairs.size < fewest_pairs { break }

    max_steps = F64(2 * stride + 8)
    found = fit.improve(
      sharp.grid,
      pairs,
      sharp.reach,
      8,
      (guess, pair) => pair_residual(guess, pair, max_steps),
    )
    if found.misfit / 1.3 > max(sharp.misfit, fit.rounding_misfit) { break }

    sharp = Resection { ..sharp, grid: found.grid, misfit: min(found.misfit, sharp.misfit), stride }
    stride *= 2
  }

  sharp
}
