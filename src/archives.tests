// Helpers for tests that pack or unpack a whole archive in memory.

import ./batches
import ./fields
import ./frames
import ./pack
import ./unpack

pub fn pack_all(
  text: [u8],
  batch_size: Size = batches.batch_size,
  skip: fields.Skip = 0,
) -> List<u8> {
  var packer = pack.Packer.new(skip), archive = List<u8>(), at = 0
  while at < text.size {
    end = at + batches.batch_end(text[at..], batch_size)
    archive.extend(packer.pack(text[at..end]))
    at = end
  }

  archive + packer.finish()
}

pub fn unpack_all(archive: [u8]) -> List<u8> {
  var unpacker = unpack.Unpacker.new(), text = List<u8>(), at = 0
  while not unpacker.is_finished {
    input = archive[at..].first_items(frames.lookahead)
    at += unpacker.read_frame(input, piece => text.extend(piece))
  }

  text
}

// Returns the archive's size.
pub fn expect_round_trip(
  text: [u8],
  batch_size: Size = batches.batch_size,
  skip: fields.Skip = 0,
) -> Size {
  archive = pack_all(text, batch_size, skip)
  expect unpack_all(archive) == text
  archive.size
}
