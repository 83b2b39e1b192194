fn write_all(payloads: [Str]) -> List<u8> {
  var writer = Writer.new(), archive = List<u8>()
  for payload in payloads {
    writer.write(Frame { payload, text_checksum: 7 }, edit archive)
  }

  archive
}

fn read_all(archive: [u8]) -> Text {
  var reader = Reader.new(), at = 0, payloads = ""
  loop {
    (frame, size) = reader.read(archive[at..min(at + lookahead, archive.size)])
    expect frame.text_checksum == 7
    if frame.payload.is_empty() { return payloads }
    payloads.add("{frame.payload.utf8_lossy()};")
    at += size
  }
}

fn sample() -> List<u8> { write_all(["one", "two", ""]) }

test "frames come back" {
  expect read_all(sample()) == "one;two;"
  expect sample().starts_with("SWP1\u{3}\0\0\0\u{7}\0\0\0one")

  largest = "x".repeat(max_payload_size)
  expect read_all(write_all([largest, ""])) == "{largest};"
}

test "every flipped bit is noticed" {
  for bit in 0..8 * sample().size {
    var archive = sample()
    archive[bit / 8] ^= u8(1) << (bit % 8)
    expect read_all(archive) fails :not_an_archive | :cut_short | :bad_frame
  }
}

test "an archive that's cut short anywhere is refused" {
  archive = sample()
  for size in 0..4 { expect read_all(archive[..size]) fails :not_an_archive }
  for size in 4..archive.size { expect read_all(archive[..size]) fails :cut_short }
}

test "a lost frame and extra bytes are noticed" {
  archive = sample()
  expect read_all(concat([archive[..19], archive[34..]])) fails :bad_frame
  expect read_all(concat([archive, "x"])) fails :trailing_bytes
}
