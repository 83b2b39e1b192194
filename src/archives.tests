// Helpers for tests that pack, forge or unpack a whole archive in memory.

import crc
import ./batches
import ./fields
import ./frames { Frame }
import ./pack
import ./unpack

pub fn pack_all(
  text: [u8],
  batch_size: Size = batches.batch_size,
  skip: fields.Skip = 0,
) -> List<u8> {
  var packer = pack.Packer.new(skip), archive = List<u8>(), at = 0
  while at < text.size {
    end = at + batches.batch_end(text[at..], batch_size)
    archive.extend(packer.pack(text[at..end]))
    at = end
  }

  archive + packer.finish()
}

// A frame's payload, and the text that its checksum says it stands for.
pub data Forged { payload: List<u8>, text: List<u8> }

// Puts an archive together without the packer, as anyone could, with checksums that fit.
pub fn forge_all(forged: [Forged]) -> List<u8> {
  var writer = frames.Writer.new(), archive = List<u8>(), text_checksum = u32(0)
  for Forged { payload, text } in forged {
    text_checksum = crc.crc32(text_checksum, text)
    writer.write(Frame { payload, text_checksum }, edit archive)
  }

  writer.write(Frame { payload: [], text_checksum }, edit archive)
  archive
}

pub fn forge(payload: [u8], text: [u8]) -> List<u8> { forge_all([Forged { payload, text }]) }

pub fn unpack_all(archive: [u8]) -> List<u8> {
  var unpacker = unpack.Unpacker.new(), text = List<u8>(), at = 0
  while not unpacker.is_finished {
    input = archive[at..].first_items(frames.lookahead)
    at += unpacker.read_frame(input, piece => text.extend(piece))
  }

  text
}

// Returns the archive's size.
pub fn expect_round_trip(
  text: [u8],
  batch_size: Size = batches.batch_size,
  skip: fields.Skip = 0,
) -> Size {
  archive = pack_all(text, batch_size, skip)
  expect unpack_all(archive) == text
  archive.size
}
