import ./archives { unpack_all }
import ./frames { Frame }
import ./range_coder { Encoder }

// Anyone can work out the checksums, so the records have to be safe without them.
fn forge(payload: [u8], text: Str) -> List<u8> {
  text_checksum = crc.crc32(0, text)
  var writer = frames.Writer.new(), archive = List<u8>()
  writer.write(Frame { payload, text_checksum }, edit archive)
  writer.write(Frame { payload: [], text_checksum }, edit archive)
  archive
}

fn one_point() -> List<u8> {
  var coder = RecordCoder.new(), encoder = Encoder.new()
  coder.put_places(edit encoder, 1)
  coder.put_plain(edit encoder, [15, -2, 0], "b b b\n")
  coder.put_end_of_frame(edit encoder)
  encoder.finish()
}

test "the text has to match its checksum" {
  expect unpack_all(forge(one_point(), "1.5 -0.2 0.0\n")) == "1.5 -0.2 0.0\n".bytes
  expect unpack_all(forge(one_point(), "1.5 -0.2 0.1\n")) fails :wrong_text
}

test "a payload has to end where its records do" {
  payload = one_point()
  expect unpack_all(forge(payload + [0], "1.5 -0.2 0.0\n")) fails :bad_record
  expect unpack_all(forge(payload[..payload.size - 1], "1.5 -0.2 0.0\n")) fails :bad_record
}

test "a made-up payload is refused" (payload: List<u8>) {
  expect unpack_all(forge(payload + [0], "something else")) fails :bad_record | :wrong_text
}

// A fan and a tilted cone, with strays, missed beams, a header and two kinds of line. If this
// fails, archives that people already have can't be read. Don't make the file again to mend it.
const two_stations: [u8] = embed "../test/two_stations.swp"

test "an archive from the first release unpacks to the same bytes" {
  text = unpack_all(two_stations)
  expect text.starts_with("X Y Z\n2042.129 5311.191 411.008\n")
  expect text.ends_with("\n14.640,-2.905,3.498\r\n")
  expect text.size == 105_679 and crc.crc32(0, text) == 0x9af1c16d
}

test "damaged records are refused, even if their frame's checksum was mended" {
  var reader = frames.Reader.new()
  var payload = copy reader.read(two_stations).0.payload
  text = unpack_all(two_stations).utf8_lossy()
  expect unpack_all(forge(payload, text)) == text.bytes

  // The last few bytes are slack, and may change without changing the text.
  payload[each(0..120) * (payload.size - 8) / 120] ^= 0x10
  expect unpack_all(forge(payload, text)) fails :bad_record | :wrong_text
}
