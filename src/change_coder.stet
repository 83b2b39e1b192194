// Codes a few numbers against what they were expected to be, which is usually what they are.

part proofs/change_coder

import ./number_coder { NumberCoder }
import ./range_coder { Coded, Decoder, Encoder, Odds }

pub type Part = Int where -(1 << 60) <= it <= 1 << 60

pub type ChangeCoder<n> {
  is_as_expected: Odds = Odds.new(),
  changes: [NumberCoder; n] = [NumberCoder.new(); n],
}

pub fn ChangeCoder.new() -> ChangeCoder<n> { ChangeCoder {} }

pub inline fn ChangeCoder.put(
  edit self,
  edit encoder: Encoder,
  expected: [Part; n],
  parts: [Part; n],
) {
  spec coded = (old self).coded(expected, parts)
  claim encoder.decisions == old encoder.decisions + coded.decisions and self == coded.coder

  encoder.put(edit @is_as_expected, parts == expected)
  if parts != expected { put_changes(edit @changes, edit encoder, expected, parts) }
}

// Returns none if a part is out of range.
pub inline fn ChangeCoder.get(edit self, edit decoder: Decoder, expected: [Part; n]) -> [Part; n]? {
  // It gives back what `put` took, and learns the same from it.
  claim every parts: [Part; n] {
    spec coded = (old self).coded(expected, parts)
    if (old decoder).expects(coded.decisions) {
      result == parts and self == coded.coder and decoder.has_read(coded.decisions, old decoder)
    }
  }

  if decoder.get(edit @is_as_expected) { return expected }
  get_changes(edit @changes, edit decoder, expected)
}

fn put_changes<n>(
  edit changes: [NumberCoder; n],
  edit encoder: Encoder,
  expected: [Part; n],
  parts: [Part; n],
) {
  spec whole = coded_changes(old changes, expected, parts, 0)
  claim encoder.decisions == old encoder.decisions + whole.decisions and changes == whole.coder

  for at in 0..n {
    spec rest = coded_changes(changes, expected, parts, at)

    invariant encoder.decisions + rest.decisions == old encoder.decisions + whole.decisions

    changes[at].put(edit encoder, parts[at] - expected[at])
  }
}

fn get_changes<n>(
  edit changes: [NumberCoder; n],
  edit decoder: Decoder,
  expected: [Part; n],
) -> [Part; n]? {
  claim every written: [Part; n] {
    spec whole = coded_changes(old changes, expected, written, 0)
    if (old decoder).expects(whole.decisions) {
      result == written
        and changes == whole.coder
        and decoder.has_read(whole.decisions, old decoder)
    }
  }

  var parts = expected
  for at in 0..n {
    invariant every written: [Part; n] {
      spec whole = coded_changes(old changes, expected, written, 0)
      if (old decoder).expects(whole.decisions) {
        spec rest = coded_changes(changes, expected, written, at)
        parts[..at] == written[..at]
          and rest.coder == whole.coder
          and decoder.is_partway(rest.decisions, whole.decisions, old decoder)
      }
    }

    parts[at] = try Part.of(expected[at] + changes[at].get(edit decoder))
  }

  parts
}
