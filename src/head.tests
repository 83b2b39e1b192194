fn first_lines(pieces: [Text], line_count: LineCount) -> Text {
  var head = Head.new(line_count), kept = List<u8>()
  for piece in pieces { kept.extend(head.keep(piece)) }
  kept.utf8_lossy()
}

expect first_lines(["a\n\nb\n"], 2) == "a\n\n"
expect first_lines(["a\n"], 0) == ""
expect first_lines([], 1) == ""
expect first_lines(["a\rb\r", "", "\n", "c\n"], 1) == "a\rb\r\n"
expect first_lines(["a\n", "b"], 2) == "a\nb"
expect first_lines(["a\n", "b"], 1_000_000_000_000) == "a\nb"

table Symbol      | spelling: Str {
  letter          | "a"
  line_feed       | "\n"
  carriage_return | "\r"
}

type FewLines = Int where 0 <= it <= 12

test "the first lines are the same however the text is cut" (
  drawn: List<List<Symbol>>,
  line_count: FewLines,
) {
  pieces = drawn.map(symbols => symbols.map(symbol => symbol.spelling).join(""))
  var lines: List<Text> = [""]
  for byte in pieces.join("").bytes {
    lines[lines.size - 1].push(byte)
    if byte == '\n' { lines.push("") }
  }

  expect first_lines(pieces, line_count) == lines.first_items(line_count).join("")
}
