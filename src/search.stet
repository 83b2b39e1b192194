// Works out a whole scanner from its points.
//
// Resection gives its pose and its beam step. Following one beam through the scan then gives the
// sweep step. With both, every point can be counted to its beam, and a last fit adjusts everything.

import math { tau }
import ./fit { Dual, Fit, Residual, median, rounding_misfit, sight }
import ./grid { Grid, Vector, vector_of }
import ./lines { Point }
import ./resection { Pair, Resection, pair_residual }
import ./sampling { spread }

const sample_count = 4000

// With this much evidence, there's no need to look further. The lower limit is below zero because
// beams that are closer than the rounding leave no evidence, and yet they still predict well.
pub const ample_evidence = 1.0
const least_evidence = -0.1

pub data Estimate {
  grid: Grid,
  jitter: F64,    // How far points are from their beams besides rounding, as a standard deviation.
  reach: F64,     // The typical distance, at which that was measured.
  evidence: F64,  // The bits that a point is closer to its beam than chance would put it.
}

// Returns the scanner that measured most of the points, if there seems to be one. Each round of
// rough fits is an attempt, and so is each that's completed. Either takes some 30 ms. When the
// attempts run out, it returns the best so far.
pub fn find_scanner(points: [Point], edit attempts: Size) -> Estimate? {
  // No points can crash it, whatever the floating point comes to.
  claim never panics
  claim attempts_made() == old attempts - attempts

  var best: Estimate? = none
  for upright in [2, 0, 1] {
    if attempts < 2 { break }

    attempts -= 1
    for rough in resection.rough_answers(points, upright) {
      if attempts == 0 { break }

      attempts -= 1
      found = complete(resection.sharpened(rough, points), points) else continue
      if found.jitter == 0.0 and found.evidence > ample_evidence { return found }
      if found.evidence > (best?.evidence else least_evidence) { best = found }
    }
  }

  best
}

pub spec fn attempts_made() -> Int { resection.rough_answers.calls.size + complete.calls.size }

// A point, and its position in the scan.
data Sample { at: Size, point: Vector }

fn complete(known: Resection, points: [Point]) -> Estimate? {
  require points.size > 0

  samples = spread(points.size - 1, sample_count)
    .filter(at => is_steady(known, points, at))
    .map(at => Sample { at, point: vector_of(points[at]) })
  if samples.size < 16 { return none }

  visits = try gates(known.grid, samples)
    .map(gate => visits_to(gate, known, points))
    .max_by(each => each.size)
  (start, drift) = try with_sweeps(known.grid, visits)
  var found = Fit { grid: start, misfit: F64.max_value() }
  for _ in 0..2 {
    found = fit.improve(
      with_seam(found.grid, start.first_beam, samples, drift),
      samples,
      known.reach,
      8,
      (guess, sample) => beam_residual(guess, sample, drift),
    )
  }

  // The median length of an error in two dimensions is 1.18 standard deviations.
  Fit { grid: fitted, misfit } = found
  deviation = max(misfit, rounding_misfit) / 1.18
  is_exact = misfit < 1.15 * rounding_misfit
  Estimate {
    // Number the sweeps from where the points begin.
    grid: Grid { ..fitted, first_sweep: fitted.sweep_angle(fitted.sweeps_to(drift.start).round()) },
    jitter: if is_exact { 0.0 } else { (misfit.powi(2) - rounding_misfit.powi(2)).sqrt() / 1.18 },
    reach: known.reach,
    evidence: samples.sum(sample => evidence_of(fitted, sample, drift, deviation))
      / F64(min(points.size, sample_count)),
  }
}

// A small misfit isn't enough, since a grid that's finer than the rounding fits any points at all.
fn evidence_of(found: Grid, sample: Sample, drift: Drift, deviation: F64) -> F64 {
  seen = sight(found.pose, sample.point, drift.angle_at(sample.at))
  residual = beam_residual(found, sample, drift)
  along =
    surprise(residual.along.value / deviation, found.beam_step * seen.beam.radius.value / deviation)
  across = surprise(
    residual.across.value / deviation,
    found.sweep_step.abs() * seen.sweep.radius.value / deviation,
  )
  along + across
}

// How many bits likelier a residual is if points lie on beams than if they lie anywhere between
// them. Both arguments are in standard deviations.
fn surprise(residual: F64, spacing: F64) -> F64 {
  if not (spacing > 3.0 and residual.is_finite()) { return 0.0 }

  density = bell(residual) + bell(spacing - residual.abs())
  (0.1 + 0.9 * spacing * density).log2()
}

fn bell(deviations: F64) -> F64 { (-0.5 * deviations * deviations).exp() / tau.sqrt() }

// Whether the next point is a few beams on in the same sweep, which is hardly ever so of a stray.
fn is_steady(known: Resection, points: [Point], at: Int) -> Bool {
  require 0 <= at < points.size - 1

  pair = Pair { from: vector_of(points[at]), to: vector_of(points[at + 1]) }
  pair_residual(known.grid, pair, 4.0).length() < max(3.0 * known.misfit, 1.0)
}

// Chooses a few early points whose beams could be followed. The further one is from the scanner's
// axis, the better it tells sweeps apart, but the furthest are at the edge of the scanner's range.
fn gates(known: Grid, samples: [Sample]) -> List<Sample> {
  require samples.size >= 4

  early = samples[..samples.size / 4].sorted_by(
    sample => sight(known.pose, sample.point, 0.0).sweep.radius.value
  )
  [50, 70, 90].map(percent => early[early.size * percent / 100])
}

data Visit { at: Size, bearing: grid.Bearing }

// Lists the times that the scanner passed the gate's beam, starting with the gate itself.
fn visits_to(gate: Sample, known: Resection, points: [Point]) -> List<Visit> {
  pose = known.grid.pose
  first = Visit { at: gate.at, bearing: pose.bearing(gate.point, 0.0) }

  // A wider gate is harder to miss, so only some of the points need looking at.
  skip = max(known.stride / 16, 1)
  width = F64(skip + 2) * known.grid.beam_step
  var visits: List<Visit> = [first], last = first
  for at in gate.at..points.size - 1 by skip {
    if at - last.at <= 4 * skip + 4 { continue }

    bearing = pose.bearing(vector_of(points[at]), last.bearing.sweep)
    apart = grid.shorter_way(bearing.beam - first.bearing.beam)
    if apart.abs() < width and is_steady(known, points, at) {
      last = Visit { at, bearing }
      visits.push(last)
    }
  }

  visits
}

// Roughly how the sweep angle grows from point to point. It tells a fan's two sides apart.
data Drift { start: F64, per_point: F64 }

fn Drift.angle_at(self, at: Int) -> F64 { @start + F64(at) * @per_point }

// Completes the grid, with the first visit as its first beam and its first sweep.
fn with_sweeps(known: Grid, visits: [Visit]) -> (Grid, Drift)? {
  if visits.size < 2 { return none }

  (first, last) = (visits[0], visits[visits.size - 1])
  steps = List.filled_by(
    visits.size - 1,
    nth => visits[nth + 1].bearing.sweep - visits[nth].bearing.sweep,
  )
  usual_step = median(steps)

  // A step is usually one sweep. It's more if the beam was missed, and less if the gate was seen
  // twice.
  sweeps = steps.sum(step => {
    ratio = step / usual_step
    if 0.25 < ratio < 1.75 { 1.0 } else { ratio.round() }
  })

  turned = last.bearing.sweep - first.bearing.sweep
  if not (sweeps >= 1.0 and turned != 0.0 and sweeps.is_finite()) { return none }

  per_point = turned / F64(last.at - first.at)
  (
    Grid {
      ..known,
      first_sweep: first.bearing.sweep,
      sweep_step: turned / sweeps,
      first_beam: first.bearing.beam,
    },
    Drift { start: first.bearing.sweep - F64(first.at) * per_point, per_point },
  )
}

// Unless the beam step divides the circle, it matters which way around a beam is counted from a
// known one. This finds the seam between the beams that fit going forward and those that fit going
// back, and makes it the first beam.
fn with_seam(known: Grid, gate: F64, samples: [Sample], drift: Drift) -> Grid {
  step = known.beam_step
  middle = known.first_beam + step * known.beams_to(gate).round()

  // Each has its angle past the middle beam, and how much worse it fits going forward than back.
  ballots = samples
    .map(sample => {
      beam = sight(known.pose, sample.point, drift.angle_at(sample.at)).beam
      forward = (beam.angle.value - middle).floor_mod(tau)
      (
        forward,
        miss(forward, step, beam.radius.value) - miss(forward - tau, step, beam.radius.value),
      )
    })
    .sorted_by(((forward, _)) => forward)

  var seam = 0.0, least = F64.max_value(), cost = 0.0, before = 0.0
  for (forward, extra) in ballots + [(tau, 0.0)] {
    // If the fits don't say, the seam is best put where the scanner doesn't look.
    gap = forward - before
    if cost - 4.0 * gap < least { (least, seam) = (cost - 4.0 * gap, before + gap / 2.0) }
    cost += extra
    before = forward
  }

  Grid { ..known, first_beam: middle + step * ((seam - tau) / step).round() }
}

// Scores how far an angle is from a whole number of steps, from 0 to 1.
fn miss(angle: F64, step: F64, radius: F64) -> F64 {
  length = (angle - step * (angle / step).round()) * radius
  length * length / (1.0 + length * length)
}

// Compares a point with the nearest beam.
fn beam_residual(guess: Grid, sample: Sample, drift: Drift) -> Residual {
  var seen = sight(guess.pose, sample.point, drift.angle_at(sample.at))
  beams = guess.beams_to(seen.beam.angle.value)
  sweeps = guess.sweeps_to(seen.sweep.angle.value)

  // Take off any whole turns, so that the angle is counted from the first beam.
  seen.beam.angle.value = guess.first_beam + beams * guess.beam_step

  beam =
    Dual.of(:first_beam, guess.first_beam).plus(beams.round(), Dual.of(:beam_step, guess.beam_step))
  sweep = Dual.of(:first_sweep, guess.first_sweep)
    .plus(sweeps.round(), Dual.of(:sweep_step, guess.sweep_step))
  Residual { along: seen.beam.past(beam), across: seen.sweep.past(sweep) }
}
