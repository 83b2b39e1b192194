// Picks out the first lines of a text that arrives in pieces.

pub type LineCount = Int where 0 <= it <= 1_000_000_000_000

spec fn line_feeds(text: [u8]) -> Int { text.count(byte => byte == '\n') }

// A last line counts, even without a line feed.
spec fn lines_in(text: [u8]) -> Int { line_feeds(text) + Int(not ends_a_line(text)) }
spec fn ends_a_line(text: [u8]) -> Bool { text.size == 0 or text[text.size - 1] == '\n' }

pub type FirstLines {
  lines_left: LineCount,
  asked: ProofOnly<LineCount>,
  seen: ProofOnly<List<u8>> = proof_only([]),
  kept: ProofOnly<List<u8>> = proof_only([]),
}
  claim @lines_left == @asked - line_feeds(@kept)
  claim if @lines_left > 0 { @kept == @seen } else { ends_a_line(@kept) }

  // What's kept is the start of the text, and never more or fewer lines than were asked for, unless
  // the text has fewer.
  claim @kept.size <= @seen.size and @kept == @seen[..@kept.size]
  claim lines_in(@kept) == min(@asked, lines_in(@seen))

pub fn FirstLines.new(line_count: LineCount) -> FirstLines {
  claim result.asked == line_count and result.seen.size == 0

  FirstLines { lines_left: line_count, asked: proof_only(line_count) }
}

// Whether the rest of the text can be left unread.
pub fn FirstLines.is_complete(self) -> Bool {
  claim result == (line_feeds(@seen) >= @asked)

  @lines_left == 0
}

// Returns as much of the text's next piece as belongs to the first lines.
pub fn FirstLines.keep(edit self, piece: [u8]) -> [u8] {
  claim @seen == old @seen + piece and @kept == old @kept + result and @asked == old @asked

  (end, line_count) = end_of_lines(piece, @lines_left)
  @lines_left -= line_count
  @seen = proof_only(@seen + piece)
  @kept = proof_only(@kept + piece[..end])
  piece[..end]
}

// Returns where the first lines end, and how many line feeds they have.
fn end_of_lines(text: [u8], limit: LineCount) -> (Size, LineCount) {
  claim result.0 <= text.size and result.1 == line_feeds(text[..result.0]) <= limit
  claim if result.1 < limit { result.0 == text.size } else { ends_a_line(text[..result.0]) }

  var end = 0
  for found in 0..limit {
    invariant 0 <= end <= text.size
      and found == line_feeds(text[..end])
      and ends_a_line(text[..end])

    end += 1 + (text[end..].find('\n') else return (text.size, found))
  }

  (end, limit)
}
