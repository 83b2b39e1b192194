// Picks out the first lines of a text that arrives in pieces.

pub type LineCount = Int where 0 <= it <= 1_000_000_000_000

pub type Head { lines_left: LineCount }

pub fn Head.new(line_count: LineCount) -> Head { Head { lines_left: line_count } }

pub fn Head.is_complete(self) -> Bool { @lines_left == 0 }

// Returns as much of the text's next piece as belongs to the first lines.
pub fn Head.keep(edit self, piece: [u8]) -> [u8] {
  var end = 0
  while @lines_left > 0 {
    end += 1 + (piece[end..].find('\n') else return piece)
    @lines_left -= 1
  }

  piece[..end]
}
