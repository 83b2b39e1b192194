// Finds where a scanner stood, how it leaned and its step from beam to beam, from its points alone.
//
// Seen from the true origin, and from nowhere else, two points of one sweep have the same sweep
// angle and are a whole number of beam steps apart. Fitting pairs of points to that needs no idea
// of where sweeps begin. Neighbors give a rough answer from almost any start. Pairs that are
// further and further apart then sharpen it, each round being good enough to count the next one's
// steps.

import vectors { vec3 }
import ./fit { Dual, Fit, Residual, median, sight }
import ./grid { Grid, Pose, Vector, vector_of }
import ./lines { Point }
import ./scanner { Shape }

const rough_pairs = 200
const sharp_pairs = 1000

pub data Pair { from: Vector, to: Vector }

// Returns up to `count` different positions below `size`, in order. They're spread by the golden
// ratio, since even spacing could fall in step with the sweeps.
pub fn spread(size: Size, count: Size) -> List<Int> {
  if size <= count { return List.filled_by(size, at => at) }
  List.filled_by(count, nth => nth * size / count + size / count * (nth * 40503 % 65536) / 65536)
}

fn pairs_of(points: [Point], stride: Int, count: Size) -> List<Pair> {
  spread(max(points.size - stride, 0), count)
    .filter(at => points[at] != points[at + stride])
    .map(at => Pair { from: vector_of(points[at]), to: vector_of(points[at + stride]) })
}

// Compares a pair with the nearest number of beam steps from 1 to `max_steps`, in either direction.
pub fn pair_residual(guess: Grid, pair: Pair, max_steps: F64) -> Residual {
  from = sight(guess.pose, pair.from, 0.0)
  to = sight(guess.pose, pair.to, from.sweep.angle.value)
  along = from.beam.to(to.beam)
  steps = (along.angle.value.abs() / guess.beam_step).round().clamp(1.0, max_steps)
  Residual {
    along: along.past(
      Dual { value: 0.0 }.plus(
        steps.copysign(along.angle.value),
        Dual.of(:beam_step, guess.beam_step),
      )
    ),
    across: from.sweep.to(to.sweep).past(Dual { value: 0.0 }),
  }
}

// What's known of a scanner so far. Only its grid's pose and beam step mean anything.
pub data Resection {
  grid: Grid,
  misfit: F64,
  reach: F64,       // A typical distance.
  stride: Int = 1,  // Points that are this far apart in the scan are usually in the same sweep.
}

// Returns a rough answer for each shape of sweep that could be right, the best first. The scanner
// is supposed to stand roughly along the given axis.
pub fn rough_answers(points: [Point], upright: scanner.Axis) -> List<Resection> {
  pairs = pairs_of(points, 1, rough_pairs)
  if pairs.size < 16 { return [] }

  middle = vec3(
    median(pairs.map(pair => pair.from.x)),
    median(pairs.map(pair => pair.from.y)),
    median(pairs.map(pair => pair.from.z)),
  )
  extent = median(pairs.map(pair => (pair.from - middle).length()))
  spacing = median(pairs.map(pair => (pair.to - pair.from).length()))

  // A scanner is usually in the middle of its points, but not if it only looked one way.
  compass = [vec3(1.0, 0.0, 0.0), vec3(0.0, 1.0, 0.0), vec3(0.0, 0.0, 1.0)]
  origins = [middle]
    + compass.flat_map(way => [middle + way.scale(3.0 * extent), middle - way.scale(3.0 * extent)])
  axes = [compass[(upright + 1) % 3], compass[(upright + 2) % 3], compass[upright]]

  var answers = List<Resection>()
  for shape in Shape.all {
    var best: Resection? = none
    for origin in origins {
      answer = rough_answer(Pose { origin, axes, shape }, pairs) else continue
      if answer.misfit < (best?.misfit else max(0.1 * spacing, 0.5)) { best = answer }
    }

    if best is some(answer) { answers.push(answer) }
  }

  answers.sorted_by(answer => answer.misfit)
}

fn rough_answer(pose: Pose, pairs: [Pair]) -> Resection? {
  reach = median(pairs.map(pair => (pair.from - pose.origin).length()))
  beam_step = median(pairs.map(pair => {
    from = pose.bearing(pair.from, 0.0)
    (pose.bearing(pair.to, from.sweep).beam - from.beam).abs()
  }))

  if not (reach > 0.0 and beam_step > 0.0) { return none }
  start = Grid { pose, first_sweep: 0.0, sweep_step: 0.0, first_beam: 0.0, beam_step }
  found = fit.improve(start, pairs, reach, 30, (guess, pair) => pair_residual(guess, pair, 1.0))
  Resection { grid: found.grid, misfit: found.misfit, reach }
}

// Doubles the stride until many pairs straddle two sweeps, which shows as a worse fit.
pub fn sharpened(rough: Resection, points: [Point]) -> Resection {
  var sharp = Resection { ..rough, misfit: F64.max_value() }, stride = 1
  while stride == 1 or F64(stride) * sharp.grid.beam_step < 0.8 {
    pairs = pairs_of(points, stride, sharp_pairs)
    if pairs.size < 16 { break }

    max_steps = F64(2 * stride + 8)
    found = fit.improve(
      sharp.grid,
      pairs,
      sharp.reach,
      8,
      (guess, pair) => pair_residual(guess, pair, max_steps),
    )
    if found.misfit / 1.3 > sharp.misfit { break }

    sharp = Resection { ..sharp, grid: found.grid, misfit: min(found.misfit, sharp.misfit), stride }
    stride *= 2
  }

  sharp
}
