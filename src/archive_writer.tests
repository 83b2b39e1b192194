// That a frame fits its limit isn't proved. This is the reckoning above `full_payload_size`.
test "a full frame has room for the dearest line that there could be" {
  usual = each(false, true)
  var odds = range_coder.Odds.new(), training = Encoder.new(), encoder = Encoder.new()
  for _ in 0..20_000 { training.put(edit odds, usual) }

  // Each byte takes up to nine decisions. Twelve numbers take under 3,000, new scales for all of
  // the columns under 5,000, and the rest of a line's records under 3,000.
  for _ in 0..9 * lines.max_line_size + 3000 + 5000 + 3000 {
    var surprised = copy odds
    encoder.put(edit surprised, not usual)
  }

  expect full_payload_size + encoder.finish().size <= frames.max_payload_size
}
