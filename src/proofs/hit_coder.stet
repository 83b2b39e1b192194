part of hit_coder

spec data Hit { beam: Beam, point: Point }

// The format of a hit, which both `put` and `get` are proved to follow.
pub spec fn HitCoder.coded(self, beam: Beam, point: Point) -> Coded<HitCoder> {
  opaque

  require @scanner().can_hit(beam, point)
  claim result.coder.scanner() == @scanner()

  ray = @scanner().ray(beam) else never
  distance = ray.distance_to(point[ray.main.axis]) else never
  aimed = @coded_ray(beam)
  rest = aimed.coder.coded_point(ray, distance, point)
  Coded { decisions: aimed.decisions + rest.decisions, coder: rest.coder }
}

spec fn HitCoder.coded_ray(self, beam: Beam) -> Coded<HitCoder> {
  opaque

  require beam.index < @scanner().beam_count
  claim result.coder.scanner() == @scanner()

  aimed = @coded_beam(beam)
  Coded { ..aimed, coder: HitCoder { ..aimed.coder, head: @head.turned_to(beam.sweep) } }
}

spec fn HitCoder.coded_point(self, ray: Ray, distance: Distance, point: Point) -> Coded<HitCoder> {
  opaque

  claim result.coder.head == @head

  ranged = @coded_distance(ray, point[ray.main.axis], distance)
  first = ranged.coder.coded_side(ray, ray.sides[0], distance, 0, point[ray.sides[0].axis])
  pull = pull_after(ray.sides[0], distance, point[ray.sides[0].axis])
  second = first.coder.coded_side(ray, ray.sides[1], distance, pull, point[ray.sides[1].axis])
  Coded { decisions: ranged.decisions + first.decisions + second.decisions, coder: second.coder }
}

spec fn HitCoder.coded_beam(self, beam: Beam) -> Coded<HitCoder> {
  opaque

  require beam.index < @sweeps.beam_count()
  claim result.coder.head == @head

  is_next = beam == Beam { sweep: @sweep, index: @sweeps.next_index() }
  var coder = self
  coder.is_next_beam = @is_next_beam.after(is_next)
  if is_next {
    return Coded { decisions: [@is_next_beam.decision(true)], coder: coder.moved_to(beam) }
  }

  jump = coder.coded_jump(beam)
  Coded {
    decisions: [@is_next_beam.decision(false)] + jump.decisions,
    coder: jump.coder.moved_to(beam),
  }
}

spec fn HitCoder.moved_to(self, beam: Beam) -> HitCoder {
  opaque

  require beam.index < @sweeps.beam_count()
  claim result.head == @head

  HitCoder { ..self, sweep: beam.sweep, sweeps: @sweeps.moved_to(beam.index) }
}

spec fn HitCoder.coded_jump(self, beam: Beam) -> Coded<HitCoder> {
  opaque

  require beam.index < @sweeps.beam_count()
  claim result.coder.head == @head

  turn = @sweep_steps.coded(Int(beam.sweep) - @sweep)
  jump = HitCoder { ..self, sweep_steps: turn.coder }.coded_index(beam.sweep != @sweep, beam.index)
  Coded { decisions: turn.decisions + jump.decisions, coder: jump.coder }
}

spec fn HitCoder.coded_index(self, is_new_sweep: Bool, index: BeamIndex) -> Coded<HitCoder> {
  opaque

  require index < @sweeps.beam_count()
  claim result.coder.head == @head

  step = beams_between(@sweeps.index, index, @sweeps.beam_count())
  odds = @is_long_jump[Int(is_new_sweep)]
  var coder = self
  coder.is_long_jump[Int(is_new_sweep)] = odds.after(step.abs() > near_beams)
  if step.abs() > near_beams {
    jump = @long_jumps.coded(beams_between(@landing, index, @sweeps.beam_count()))
    Coded {
      decisions: [odds.decision(true)] + jump.decisions,
      coder: HitCoder { ..coder, long_jumps: jump.coder, landing: index },
    }
  } else {
    jump = @short_jumps.coded(step * @sweeps.heading)
    Coded {
      decisions: [odds.decision(false)] + jump.decisions,
      coder: HitCoder { ..coder, short_jumps: jump.coder },
    }
  }
}

spec fn HitCoder.coded_distance(
  self,
  ray: Ray,
  main: Coordinate,
  distance: Distance,
) -> Coded<HitCoder> {
  opaque

  claim result.coder.head == @head

  forecast = @sweeps.forecast()
  error = @distance_errors[forecast.doubt].coded(ray.main.guess(forecast.distance).error(main))
  var coder = HitCoder { ..self, sweeps: @sweeps.having_learned(distance) }
  coder.distance_errors[forecast.doubt] = error.coder
  Coded { decisions: error.decisions, coder }
}

spec fn HitCoder.coded_side(
  self,
  ray: Ray,
  side: Course,
  distance: Distance,
  other_pull: Int,
  actual: Coordinate,
) -> Coded<HitCoder> {
  opaque

  claim result.coder.head == @head

  guess = side.guess(distance)
  correction = guess.error(actual)
  odds = @needs_correction[situation(ray, side, guess, other_pull)]
  var coder = self
  coder.needs_correction[situation(ray, side, guess, other_pull)] = odds.after(correction != 0)
  if correction == 0 { return Coded { decisions: [odds.decision(false)], coder } }

  stored = @corrections.coded(if correction > 0 { correction - 1 } else { correction })
  Coded {
    decisions: [odds.decision(true)] + stored.decisions,
    coder: HitCoder { ..coder, corrections: stored.coder },
  }
}

spec fn pull_after(side: Course, distance: Distance, actual: Coordinate) -> Int {
  opaque

  claim -1 <= result <= 1

  guess = side.guess(distance)
  if guess.error(actual) == 0 { 0 } else { pull_of(side, guess) }
}
