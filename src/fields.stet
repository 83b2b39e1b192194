// Finds a line's fields, which are parted by runs of separators.

pub const max_skip = 9

// How many fields come before x.
pub type Skip = Int where 0 <= it <= max_skip

// Some of a line's first fields, counting x, y and z. The lowest bit stands for the first.
pub type FieldSet = u32
pub const set_size = 32

pub const separators = ascii_set(" \t,;")

// Whether the field at this position is x, y or z, and so isn't a further field.
pub fn is_coordinate(nth: Int, skip: Skip) -> Bool { skip <= nth < skip + 3 }

pub fn field_end(text: [u8], start: Size) -> Size {
  require start <= text.size
  claim start <= result <= text.size

  start + (text[start..].find_in(separators) else text.size - start)
}

// Returns where the fields before x end.
pub fn lead_end(line: [u8], skip: Skip) -> Size {
  claim result <= line.size

  var end = 0
  for _ in 0..skip { end = field_end(line, line.skip(end, separators)) }
  end
}

pub fn without_line_end(text: [u8]) -> [u8] {
  line = text.strip_suffix("\n") else text
  line.strip_suffix("\r") else line
}
