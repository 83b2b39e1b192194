import random

fn sample_of(text_of: fn(Int) -> Text) -> List<Figure> {
  List.filled_by(sample_size, at => lines.read_figure(text_of(at)) else panic("it's a number"))
}

fn hundredths() -> List<Figure> {
  var rng = random.new(1)
  sample_of(at => (rng.float() + F64(at)).to_fixed(if at % 50 == 0 { 9 } else { 2 }))
}

test "a scale has the places that nearly all of the numbers need" {
  expect choose(none, hundredths()) == Scale { places: 2 }
  expect choose(none, sample_of(at => "{at}.000")) == Scale { places: 0 }
}

test "a scale is only changed if that saves bytes" {
  expect choose(Scale { places: each(0, 6) }, hundredths()) == Scale { places: 2 }
  expect choose(Scale { places: 6 }, sample_of(_ => "0.500000")) == Scale { places: 6 }
}
