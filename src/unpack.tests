import ./archives { forge, pack_all, unpack_all }
import ./figures
import ./range_coder { Encoder }

fn one_point() -> List<u8> {
  var coder = RecordCoder.new(), encoder = Encoder.new()
  coder.put_places(edit encoder, 1)
  coder.put_plain(edit encoder, [15, -2, 0], "b b b\n")
  coder.put_end_of_frame(edit encoder)
  encoder.finish()
}

test "the text has to match its checksum" {
  expect unpack_all(forge(one_point(), "1.5 -0.2 0.0\n")) == "1.5 -0.2 0.0\n".bytes
  expect unpack_all(forge(one_point(), "1.5 -0.2 0.1\n")) fails :wrong_text
}

test "a payload has to end where its records do" {
  payload = one_point()
  expect unpack_all(forge(payload + [0], "1.5 -0.2 0.0\n")) fails :bad_record
  expect unpack_all(forge(payload[..payload.size - 1], "1.5 -0.2 0.0\n")) fails :bad_record
}

test "a number is put back into its line, unless its place is past the end" {
  var coder = RecordCoder.new(), encoder = Encoder.new()
  figure = figures.Figure { is_negative: true, digits: 25, needed: 2, shown: 3 }
  gap = each(u16(1), 3)
  coder.put_rows(edit encoder)
  coder.put_plain(edit encoder, [1, 2, 3], "a,a,a,\n", rows.Row {
    cells: [rows.Field { gap, padding: 2, figure }],
  })

  coder.put_end_of_frame(edit encoder)

  text = "1,2,3,  -0.250\n"
  archive = forge(encoder.finish(), text)
  if gap == 1 {
    expect unpack_all(archive) == text.bytes
  } else {
    expect unpack_all(archive) fails :bad_record
  }
}

// Anyone can work out the checksums, so the records have to be safe without them.
test "a made-up payload is refused" (payload: List<u8>) {
  expect unpack_all(forge(payload + [0], "something else")) fails :bad_record | :wrong_text
}

// A fan and a tilted cone, with strays, missed beams, a header and two kinds of line. If this
// fails, archives that people already have can't be read. Don't make the file again to mend it.
const two_stations: [u8] = embed "../test/two_stations.swp"

test "an archive from the first release unpacks to the same bytes" {
  text = unpack_all(two_stations)
  expect text.starts_with("X Y Z\n2042.129 5311.191 411.008\n")
  expect text.ends_with("\n14.640,-2.905,3.498\r\n")
  expect text.size == 105_679 and crc.crc32(0, text) == 0x9af1c16d
}

test "damaged records are refused, even if their frame's checksum was mended" {
  var reader = frames.Reader.new()
  var payload = copy reader.read(two_stations).0.payload
  text = unpack_all(two_stations).utf8_lossy()
  expect unpack_all(forge(payload, text)) == text.bytes

  // The last few bytes are slack, and may change without changing the text.
  payload[each(0..120) * (payload.size - 8) / 120] ^= 0x10
  expect unpack_all(forge(payload, text)) fails :bad_record | :wrong_text
}

// Returns the archive's frames. The first has the signature too.
fn frames_of(archive: [u8]) -> List<List<u8>> {
  var reader = frames.Reader.new(), parts = List<List<u8>>(), at = 0
  while at < archive.size {
    size = reader.read(archive[at..]).1
    parts.push(archive[at..at + size])
    at += size
  }

  parts
}

// Returns the pieces of text that came out, and whether the archive was accepted.
fn pieces_of(archive: [u8]) -> (List<List<u8>>, Bool) {
  var unpacker = Unpacker.new(), pieces = List<List<u8>>(), at = 0
  while not unpacker.is_finished {
    at += unpacker.read_frame(archive[at..], piece => pieces.push(piece)) catch _ {
      return (pieces, false)
    }
  }

  (pieces, true)
}

test "with a frame damaged, lost, repeated or moved, only the text before it comes out" {
  batches = ["1 2 3\n", "4 5 6\n", "7 8 9\n", ""]
  var parts = frames_of(pack_all(batches.join(""), 6))
  expect parts.size == batches.size
  at = each(0..3)
  match each("flip", "lose", "repeat", "move") {
    "flip" => parts[at][parts[at].size - 13] ^= 1
    "lose" => _ = parts.remove(at)
    "repeat" => parts.insert(at, parts[if at == 0 { 1 } else { at - 1 }])
    else => parts.swap(at, at + 1)
  }

  (pieces, is_accepted) = pieces_of(parts.flat_map(part => part))
  expect not is_accepted and pieces.flat_map(piece => piece) == batches[..at].join("").bytes
}

test "a frame that stands for a great deal of text comes out a little at a time" {
  text = "{"x".repeat(999)}\n".repeat(1000)
  archive = pack_all(text)
  expect frames_of(archive).size == 2
  (pieces, is_accepted) = pieces_of(archive)
  expect is_accepted and pieces.flat_map(piece => piece) == text.bytes
  expect pieces.all(piece => piece.size < (1 << 16) + 1000)
}
