import random
import vectors { vec3 }
import ./tunnel { Rig }

// Returns how many scanners were used, and how many points were left plain.
fn plan_all(points: [Point]) -> (Int, Int) {
  var planner = Planner.new(), at = 0, scanners = 0, plain = 0
  while at < points.size {
    plan = planner.plan(points[at..])
    scanners += Int(plan.new_scanner is not none)
    plain += plan.beams.count(beam => beam is none)
    at += plan.beams.size
  }

  (scanners, plain)
}

test "one scanner serves a whole scan" { expect plan_all(Rig {}.points()) == (1, 0) }

test "each station gets its own scanner, even one that the next outnumbers" {
  second = Rig { origin: vec3(20_000.0, 0.0, 0.0), sweeps: 120, beam_step: 0.6 }
  (scanners, plain) = plan_all(Rig {}.points() + second.points())
  expect scanners == 2 and plain <= stretch_size
}

test "a scan is picked up again after a burst of junk" {
  rig = Rig {}
  points = rig.points()
  var junk = copy points[..5000], rng = random.new(1)
  for edit point in junk { point[2] += rng.between(100_000, 200_000) }
  expect plan_all(points[..4000] + junk + points[4000..]) == (1, 5000)
}

test "a few points aren't worth a scanner" { expect plan_all(Rig {}.points()[..40]) == (0, 40) }

test "two short scans in a row are both found" {
  first = Rig { sweeps: 15, sweep_step: 3.0 }
  second = Rig {
    ..first,
    origin: vec3(0.0, 0.0, 0.0),
    shape: :cone,
    first_sweep: -30.0,
    beam_step: 2.0,
  }

  (scanners, plain) = plan_all(first.points() + second.points())
  expect scanners == 2 and plain <= first.points().size - stretch_size
}

fn beams_of(points: [Point]) -> List<Beam?> {
  var planner = Planner.new(), beams = List<Beam?>()
  while beams.size < points.size { beams.extend(planner.plan(points[beams.size..]).beams) }
  beams
}

// These are the hard strays. Each is next to the beam that's expected, so no witness is asked for.
test "a point between the beams is stored plainly, even if the beams wander" {
  rig = each(Rig {}, Rig { wobble: 8.0 }, Rig { wobble: 60.0 }, Rig { jitter: 1.0 })
  between = Rig {
    first_sweep: rig.first_sweep + rig.sweep_step / 2.0,
    first_beam: rig.first_beam + rig.beam_step / 2.0,
    missed: 0.0,
  }.points()

  var points = Rig { ..rig, missed: 0.0 }.points()
  for at in 0..points.size by 50 { points[at] = between[at] }
  for at, beam in beams_of(points) { expect (beam is none) == (at % 50 == 0) }
}

test "strays leave the other points their beams, even if the beams wander" {
  rig = each(Rig { wobble: 60.0 }, Rig { wobble: 120.0 }, Rig { jitter: 1.0 })
  beams = beams_of(rig.with_strays(rig.points(), 20))
  for at in 0..beams.size - 1 { expect (beams[at] is none) == (at % 21 == 20) }
}

test "refining a scanner that wanders doesn't hold up the search for the next station" {
  first = Rig { wobble: 20.0, sweeps: 250 }
  second = Rig { ..first, origin: vec3(20_000.0, 0.0, 0.0), sweeps: 60 }
  (scanners, plain) = plan_all(first.points() + second.points())
  expect scanners == 2 and plain <= stretch_size
}

test "with no credits there's no search, but a scan is found once some have been earned" {
  points = Rig {}.points()
  var planner = Planner { finding: Pacer { credits: 0 } }, stretches = 1
  while planner.plan(points).new_scanner is none {
    stretches += 1
    expect stretches <= 32
  }

  expect stretches >= 2 * attempt_price / steady_earnings
}

// The filler is zero, or the scanner's own origin once a scan has been moved to the site's grid.
test "fillers for missed beams cost the other points nothing, wherever they fall" {
  rig = Rig { missed: 0.0, sweeps: 100 }
  filler: Point = each([0, 0, 0], [512_345_678, 5_412_345_679, 431_500])
  layout = each("scattered", "in each sweep", "in long runs", "at the start")
  var points = List<Point>(), rng = random.new(1)
  for at, point in rig.points() {
    run = match layout {
      "scattered" => Int(rng.chance(0.6))
      "in each sweep" => if at % rig.beams == 0 { 2 * rig.beams } else { 0 }
      "in long runs" => if at % 3000 == 2999 { 3 * stretch_size } else { 0 }
      else => if at == 0 { 20 * stretch_size } else { 0 }
    }

    points.grow_by(run, filler)
    points.push(point)
  }

  var planner = Planner.new(), beams = List<Beam?>()
  while beams.size < points.size {
    beams.extend(planner.plan(points[beams.size..]).beams)
    expect planner.finding.wait == shortest_wait  // No search for a station has failed.
  }

  // The first point of a sweep is a jump, and fillers may crowd out its witnesses.
  var lost = 0
  for at, point in points {
    if point == filler { expect beams[at] is none } else { lost += Int(beams[at] is none) }
  }

  expect lost <= rig.sweeps / 10
}

// The strip's beams are 1 to 3 mm apart, so nearly any point is close to one of them. Refining its
// scanner has used up the credits for that, as it does when the estimate is poor.
test "a station with other steps gets its own scanner at once, however near the last it stands" {
  (fine, step) = each((0.018, 0.06), (0.018, 0.4), (0.036, 0.2), (0.05, 0.08), (0.05, 0.4))
  strip = Rig { sweeps: 6, first_sweep: 80.0, sweep_step: fine, beams: 5000, beam_step: fine }
  origin = strip.origin + vec3(each(0.0, 100.0), 0.0, 0.0)
  beams = (150.0 / step).round().to_int() else panic("the step isn't zero")
  next = Rig { origin, sweeps: 20_000 / beams, sweep_step: 2.0, beams, beam_step: step }
  first = strip.points()
  points = first + next.points()

  var planner = Planner {
    tracker: Tracker.new(tunnel.true_grid(strip), 0.0, 3000.0),
    refining: Pacer { credits: 0 },
  }

  var at = 0
  while at < first.size + 3 * stretch_size { at += planner.plan(points[at..]).beams.size }

  found = planner.tracker.map(follower => follower.scanner()) else panic("the scanner was lost")
  expect (360.0 * F64(found.beam_step).ldexp(-64) / step - 1.0).abs() < 1e-3
  expect (F64(found.origin[0]) / F64(unit) - origin.x).abs() < 1.0
}
