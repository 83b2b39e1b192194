// Checks each part of an archive before it's written. People delete a scan once it's packed, so a
// bug has to show up now and not when it's unpacked.

import ./unpack { Unpacker }

pub fn refuse_own_archive() -> never { panic("a batch wouldn't unpack to its own text") }

// `checker` has to have read all the earlier parts of the archive.
pub fn unpacks_to(edit checker: Unpacker, archive: [u8], text: [u8]) -> Bool {
  var at = 0, matched = 0, is_same = true
  while at < archive.size {
    at += checker.read_frame(archive[at..], piece => {
      is_same = is_same and text[matched..].starts_with(piece)
      if is_same { matched += piece.size }
    }) catch _ {
      return false
    }
  }

  is_same and matched == text.size
}
