import ./archives { unpack_all }
import ./frames { Frame }
import ./range_coder { Encoder }

// Anyone can work out the checksums, so the records have to be safe without them.
fn forge(payload: [u8], text: Str) -> List<u8> {
  text_checksum = crc.crc32(0, text)
  var writer = frames.Writer.new(), archive = List<u8>()
  writer.write(Frame { payload, text_checksum }, edit archive)
  writer.write(Frame { payload: [], text_checksum }, edit archive)
  archive
}

fn one_point() -> List<u8> {
  var coder = RecordCoder.new(), encoder = Encoder.new()
  coder.put_places(edit encoder, 1)
  coder.put_plain(edit encoder, [15, -2, 0], "b b b\n")
  coder.put_end_of_frame(edit encoder)
  encoder.finish()
}

test "the text has to match its checksum" {
  expect unpack_all(forge(one_point(), "1.5 -0.2 0.0\n")) == "1.5 -0.2 0.0\n".bytes
  expect unpack_all(forge(one_point(), "1.5 -0.2 0.1\n")) fails :wrong_text
}

test "a payload has to end where its records do" {
  payload = one_point()
  expect unpack_all(forge(payload + [0], "1.5 -0.2 0.0\n")) fails :bad_record
  expect unpack_all(forge(payload[..payload.size - 1], "1.5 -0.2 0.0\n")) fails :bad_record
}

test "a made-up payload is refused" (payload: List<u8>) {
  expect unpack_all(forge(payload + [0], "something else")) fails :bad_record | :wrong_text
}
