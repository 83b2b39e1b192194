import ./scanner { Shape }
import ./tunnel { Rig, Shot, true_grid }

test "a sighting's slopes match what a small adjustment does" {
  start = true_grid(Rig { shape: each(Shape.all), tilt: 20.0, origin: vec3(1.0, 2.0, 3.0) })
  point = vec3(each(-30.0, 40.0), 25.0, -17.0)
  before = sight(start.pose, point, 0.0)
  for parameter in 0..5 {
    var change = [0.0; parameters]
    change[parameter] = 1e-7
    after = sight(adjusted(start, change, 100.0).pose, point, 0.0)
    for (from, to) in [(before.beam, after.beam), (before.sweep, after.sweep)] {
      expect from.angle.slopes[parameter].is_near((to.angle.value - from.angle.value) / 1e-7, 1e-4)
      expect from.radius.slopes[parameter].is_near(
        (to.radius.value - from.radius.value) / 1e-7,
        1e-4,
      )
    }
  }
}

fn known_beam_residual(guess: Grid, shot: Shot) -> Residual {
  seen = sight(guess.pose, grid.vector_of(shot.point), guess.sweep_angle(F64(shot.sweep)))
  beam = Dual.of(:first_beam, guess.first_beam)
    .plus(F64(shot.beam), Dual.of(:beam_step, guess.beam_step))
  sweep = Dual.of(:first_sweep, guess.first_sweep)
    .plus(F64(shot.sweep), Dual.of(:sweep_step, guess.sweep_step))
  Residual { along: seen.beam.past(beam), across: seen.sweep.past(sweep) }
}

test "a poor guess is mended, even if a tenth of the samples are wrong" {
  rig = Rig { sweeps: 12, sweep_step: 5.0 }
  var shots = rig.shots()
  for at in 0..shots.size by 10 { shots[at].beam += 7 }
  guess = true_grid(Rig {
    ..rig,
    origin: rig.origin + vec3(300.0, -200.0, 500.0),
    tilt: 3.0,
    beam_step: 0.75,
  })

  found = improve(guess, shots, 3000.0, 20, known_beam_residual)
  expect found.misfit < 0.42
  expect (found.grid.pose.origin - rig.origin).length() < 0.2
}
