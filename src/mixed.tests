test "a field is mixed if it often changes between a number and text" {
  var text = ""
  for n in 0..200 {
    (often, once) = (if n % 5 == 0 { "nan" } else { "{n}" }, if n < 100 { "peg" } else { "7" })
    text.add("{often}, 1 2 3 {n} {once}  {often}\r\n# {once} {often} is no point\n")
    text.add("{often} 0 0 0\n")
  }

  expect fields_in(text, 0, 1) == 0b100_0001
  expect fields_in("+1 2 3\n-1 2 +3\n".repeat(100), 0, 0) == 0
}

test "a sample is whole lines, from all through the text" {
  text = List.filled_by(200_000, n => "<{n}>\n").join("")
  numbers = sample_of(text).utf8_lossy().lines().map(line => {
    expect line.starts_with("<") and line.ends_with(">")
    line.trim_chars(ascii_set("<>")).to_int() else panic("it's a number")
  })

  expect numbers.is_sorted() and numbers[0] < 20_000 and numbers[numbers.size - 1] > 180_000
}

test "each mixed field is judged by itself" {
  wanted: FieldSet = each(0, 0b01000, 0b10000, 0b11000, 0b111000)
  expect best_as_text(0b111000, as_text => (as_text ^ wanted).count_ones()) == wanted
}
