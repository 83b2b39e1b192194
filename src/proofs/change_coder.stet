part of change_coder

// The format of some parts, which both `put` and `get` are proved to follow.
pub spec fn ChangeCoder.coded(
  self,
  expected: [Part; n],
  parts: [Part; n],
) -> Coded<ChangeCoder<n>> {
  opaque

  var coder = self
  coder.is_as_expected = @is_as_expected.after(parts == expected)
  if parts == expected {
    return Coded { decisions: [@is_as_expected.decision(true)], coder }
  }

  rest = coded_changes(@changes, expected, parts, 0)
  coder.changes = rest.coder
  Coded { decisions: [@is_as_expected.decision(false)] + rest.decisions, coder }
}

// The parts from this one on.
spec fn coded_changes<n>(
  changes: [NumberCoder; n],
  expected: [Part; n],
  parts: [Part; n],
  at: Int,
) -> Coded<[NumberCoder; n]> {
  decreases n - at

  if not 0 <= at < n { return Coded { decisions: [], coder: changes } }

  first = changes[at].coded(parts[at] - expected[at])
  var coder = changes
  coder[at] = first.coder
  rest = coded_changes(coder, expected, parts, at + 1)
  Coded { decisions: first.decisions + rest.decisions, coder: rest.coder }
}
