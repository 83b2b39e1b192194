fn printed_again(field: Str) -> Text? {
  var output = List<u8>()
  (try read_figure(field)).print(edit output)
  output.utf8_lossy()
}

test "a figure is printed as it was written" {
  field = each("0", "-0", "-1204", "0.500000", "-0.000", "0.0000000001", "-999999999999999")
  expect printed_again(field) == field
}

test "a name or an odd spelling isn't a figure" {
  expect read_figure(each("", "-", "bolt", "ST1", "1st", "007", "1e5", "12.", ".5", "+4")) is none
  expect read_figure(each("1.2.3", " 1", "1000000000000000", "0.{"0".repeat(26)}")) is none
}

test "a figure's size is that of its text" (figure: Figure) {
  var text = List<u8>()
  figure.print(edit text)
  if read_figure(text) is some(read) { expect read.printed_size() == text.size }
}
