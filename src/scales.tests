import random

fn sample_of(text_of: fn(Int) -> Text) -> List<Figure> {
  List.filled_by(sample_size, at => figures.read_figure(text_of(at)) else panic("it's a number"))
}

fn hundredths() -> List<Figure> {
  var rng = random.new(1)
  sample_of(at => (rng.float() + F64(at)).to_fixed(if at % 50 == 0 { 9 } else { 2 }))
}

test "a scale has the places that nearly all of the numbers need" {
  expect choose(none, hundredths()) == Scale { places: 2 }
  expect choose(none, sample_of(at => "{at}.000")) == Scale { places: 0 }
}

test "a scale is only changed if that saves bytes" {
  expect choose(Scale { places: each(0, 6) }, hundredths()) == Scale { places: 2 }
  expect choose(Scale { places: 6 }, sample_of(_ => "0.500000")) == Scale { places: 6 }
}

// A level that wanders over a tenth of its range, with a wild one now and then.
fn divided_sample(seed: Int, top: Int, text_of: fn(F64) -> Text) -> List<Figure> {
  var rng = random.new(u64(seed))
  sample_of(at => {
    level = (F64(top) * (0.6 + F64(at) / 5000.0 + 0.006 * rng.normal())).round()
    text_of(if at % 100 == 99 { rng.float() } else { level / F64(top) })
  })
}

test "levels that were divided and rounded are found again" {
  top = each(255, 2047, 4095, 65_535)
  scale = choose(none, divided_sample(each(0..10), top, share => share.to_fixed(6)))
  expect scale.places == 6 and scale.level_near(1_000_000) == top
  expect scale.units_at(top) == 1_000_000
}

test "so are levels that were multiplied, or are negative" {
  factor = each(257.0, -16.0)
  scale =
    choose(none, divided_sample(each(0..10), 255, share => (255.0 * factor * share).to_fixed(0)))
  expect F64(scale.step) == factor.abs() * F64(whole_step)
}

test "and those on both sides of zero" {
  sample = divided_sample(each(0..10), 2000, share => ((share - 0.65) / 2.047 * 2.0).to_fixed(6))
  expect choose(none, sample).level_near(100_000) == 205
}

test "numbers that were rounded to significant digits get a precision, and others don't" {
  significant = divided_sample(
    each(0..10),
    4095,
    share => (share / 6.5).to_fixed(if share < 0.65 { 7 } else { 6 }),
  )
  expect choose(none, significant).precision == 6
  trimmed =
    divided_sample(0, 4095, share => copy (share / 6.5).to_fixed(6).without_trailing_zeros())
  expect choose(none, trimmed).precision is none
}

test "a few values that are far apart are taken for codes, but not a few that are close" {
  var rng = random.new(1)
  codes = sample_of(_ => ["2", "17", "64"][rng.below(3)])
  noise = sample_of(_ => (100.0 + 2.0 * rng.normal()).to_fixed(0))
  expect choose(Scale {}, codes) == Scale { has_codes: true }
  expect choose(Scale { has_codes: true }, noise) == Scale {}
}

test "any sample gets a scale" (current: Scale?, sample: Sample) { _ = choose(current, sample) }
