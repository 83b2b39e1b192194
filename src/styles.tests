pub fn figure_of(text: Str) -> Figure { figures.read_figure(text) else panic("{text} is a number") }

// Returns the fields that weren't written as expected. They're parted by commas.
fn surprises(scale: Scale, column: Str) -> Text {
  var style = Style.new(scale), found = List<Text>()
  for text in column.split(',') {
    field = Field {
      gap: 0,
      padding: u16(text.size - text.trim().size),
      figure: figure_of(text.trim()),
    }

    expected = style.field_at(style.level_of(field.figure) else 0)
    if field != expected { found.push(text) }
    style.learn(field, expected)
  }

  found.join(",")
}

test "a level counts in the scale's last place" {
  style = Style.new(Scale { places: 3 })
  expect style.level_of(figure_of("-1.5")) == -1500 and style.level_of(figure_of("0.2500")) == 250
  expect style.level_of(figure_of(each("0.0001", "999999999999999"))) is none
}

test "it learns whether trailing zeros are kept or dropped" {
  expect surprises(Scale { places: 3 }, "0.123,0.500,0.120,-1.000,0.000") == "0.500"
  expect surprises(Scale { places: 3 }, "0.123,0.5,0.12,-1,0") == ""
  expect surprises(Scale { places: 3 }, "0.123,2.0,0.12,-1.0,0.5") == "2.0"
}

test "a level is rounded once to the scale's precision, and a tie goes to the even digit" {
  scale = Scale { places: 8, step: 390_625 * whole_step, precision: 6 }
  expect [1, 3, 26, -30, 256].map(level => scale.units_at(level))
    == [390_625, 1_171_880, 10_156_200, -11_718_800, 100_000_000]
  expect Scale { step: 149 * whole_step / 10, precision: 1 }.units_at(1) == 10
}

test "with a precision, kept zeros end at the last significant digit" {
  scale = Scale { places: 5, precision: 3 }
  expect surprises(scale, "0.0120,0.120,0.0500,1.00,0.00,0.0990") == "0.0120"
  expect surprises(scale, "0.012,0.12,0.05,1,0,0.099") == ""
}

test "it learns whether numbers line up on the right" {
  expect surprises(Scale {}, "  100,   99,-1204,    0,  255") == "  100,   99"
  expect surprises(Scale {}, " 100, 99, -1204, 0, 255") == " 100"
}

test "it learns codes, and gives them the lowest levels" {
  expect surprises(Scale { has_codes: true }, "64,2,0,64,17,2,2,17,64") == "64,2,17"
  expect Style.new(Scale { has_codes: true }).level_of(figure_of("64")) == 1
}
