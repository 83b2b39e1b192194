fn kept_from(pieces: [Text], line_count: LineCount) -> Text {
  var first = FirstLines.new(line_count), kept = List<u8>()
  for piece in pieces { kept.extend(first.keep(piece)) }
  kept.utf8_lossy()
}

expect kept_from(["a\n\nb\n"], 2) == "a\n\n"
expect kept_from(["a\n"], 0) == ""
expect kept_from([], 1) == ""
expect kept_from(["a\rb\r", "", "\n", "c\n"], 1) == "a\rb\r\n"
expect kept_from(["a\n", "b"], 2) == "a\nb"
expect kept_from(["a\n", "b"], 1_000_000_000_000) == "a\nb"

table Symbol      | spelling: Str {
  letter          | "a"
  line_feed       | "\n"
  carriage_return | "\r"
}

type FewLines = Int where 0 <= it <= 12

test "the first lines are the same however the text is cut" (
  drawn: List<List<Symbol>>,
  line_count: FewLines,
) {
  pieces = drawn.map(symbols => symbols.map(symbol => symbol.spelling).join(""))
  var lines: List<Text> = [""]
  for byte in pieces.join("").bytes {
    lines[lines.size - 1].push(byte)
    if byte == '\n' { lines.push("") }
  }

  expect kept_from(pieces, line_count) == lines.first_items(line_count).join("")
}
