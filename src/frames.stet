// The outer layer of an archive: the signature "SWP1", and then frames. A frame is:
//
//   4 bytes   the payload's size, lowest byte first. An empty payload ends the archive
//   4 bytes   the CRC-32 of the scan's text, up to the end of this frame
//   payload   range-coded records (records.stet)
//   4 bytes   the CRC-32 of all the archive so far, apart from these checksums
//
// So a frame that's damaged or out of place is refused before any of it is decoded.

import crc

pub const signature = "SWP1"
const header_size = 8
const checksum_size = 4

pub const max_payload_size = 1 << 17

// This many bytes always hold the next frame, and tell whether anything follows the last.
pub const lookahead = signature.size + header_size + max_payload_size + checksum_size

pub table Damage | message: LogLine {
  not_an_archive | "this isn't a sweep archive"
  cut_short      | "the archive is cut short"
  bad_frame      | "the archive is damaged: a frame fails its check"
  bad_record     | "the archive is damaged: it has an impossible record"
  wrong_text     | "the archive is damaged: the points don't match their checksum"
  trailing_bytes | "there are more bytes after the end of the archive"
}

pub data Frame { payload: [u8], text_checksum: u32 }

pub type Writer { has_begun: Bool = false, checksum: u32 = 0 }

pub fn Writer.new() -> Writer { Writer {} }

pub fn Writer.write(edit self, frame: Frame, edit output: List<u8>) {
  require frame.payload.size <= max_payload_size

  start = output.size
  if not @has_begun { output.extend(signature) }
  @has_begun = true
  output.put_le32(u32(frame.payload.size))
  output.put_le32(frame.text_checksum)
  output.extend(frame.payload)
  @checksum = crc.crc32(@checksum, output[start..])
  output.put_le32(@checksum)
}

pub type Reader { has_begun: Bool = false, checksum: u32 = 0 }

pub fn Reader.new() -> Reader { Reader {} }

// Returns the frame that `input` begins with, and how many bytes it took. `input` has to be all
// the rest of the archive, or at least `lookahead` bytes of it.
pub fn Reader.read(edit self, input: [u8]) -> (Frame, Size) fails Damage {
  claim if succeeds { 0 < result.1 <= input.size }

  // A frame is only accepted with the right checksum, which carries on from the frames before it.
  claim if succeeds {
    end = result.1 - checksum_size
    input.le32(end) == @checksum
      and @checksum == crc.crc32(old @checksum, input[..end])
      and result.0.payload == input[end - result.0.payload.size..end]
  }

  if not @has_begun and not input.starts_with(signature) { fail :not_an_archive }
  start = if @has_begun { 0 } else { signature.size }
  size = input.le32(start) else fail :cut_short
  if size > max_payload_size { fail :bad_frame }

  end = start + header_size + Int(size)
  stored = input.le32(end) else fail :cut_short
  if stored != crc.crc32(@checksum, input[..end]) { fail :bad_frame }
  if size == 0 and input.size > end + checksum_size { fail :trailing_bytes }

  @has_begun = true
  @checksum = stored
  payload = input[start + header_size..end]
  (Frame { payload, text_checksum: input.load_le32(start + 4) }, end + checksum_size)
}
