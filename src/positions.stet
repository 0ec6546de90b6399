// Turns byte offsets into lines and columns.
import cpu/simd512
import ./blocks { block_size }

// Both count from 1. A column is a Unicode character, and a line ends with LF, CR LF or CR.
pub data Position { line: Int, column: Int }

pub Position is Shown {
  fn text(self) -> Text { "{@line}:{@column}" }
}

pub type Index { pub readonly text: [u8], blocks: List<Block> }

// The position of a block's first byte, and masks of the bytes that end a line or start a
// character.
data Block { start: Position, line_ends: u64, characters: u64 }

pub simd fn Index.new(text: [u8]) -> Index {
  claim result.text == text

  simd512.enable()
  var found = List<Block>(), start = Position { line: 1, column: 1 }
  found.reserve_exact(blocks.count(text))
  blocks.for_each(text, (_, row) => {
    block = Block { start, line_ends: line_ends(row), characters: ~blocks.between(row, 0x80, 0xbf) }
    found.push(block)
    start = block.position_after(u64.max_value())
  })

  Index { text, blocks: found }
}

pub fn locate(text: [u8], offset: Size) -> Position {
  require offset <= text.size
  tested claim is_position_of(result, text, offset)

  Index(text).locate(offset)
}

pub inline fn Index.locate(self, offset: Size) -> Position {
  require offset <= @text.size

  @blocks[offset / block_size].position_after(blocks.bits_below(offset % block_size))
}

pub simd fn count_line_ends(text: [u8]) -> Size {
  simd512.enable()
  var count: Size = 0
  blocks.for_each(text, (_, row) => { count += line_ends(row).count_ones() })
  count
}

inline fn line_ends(row: [u8]) -> u64 {
  blocks.equal_to(row, '\n') | (blocks.equal_to(row, '\r') & ~blocks.equal_to(row[1..], '\n'))
}

// `passed` marks the block's first bytes.
inline fn Block.position_after(self, passed: u64) -> Position {
  ends = @line_ends & passed
  last_line = if ends == 0 {
    passed
  } else {
    passed & ~(u64.max_value() >> (ends | 1).leading_zeros())
  }

  Position {
    line: @start.line + ends.count_ones(),
    column: (if ends == 0 { @start.column } else { 1 }) + (@characters & last_line).count_ones(),
  }
}

pub spec fn is_position_of(position: Position, text: [u8], offset: Int) -> Bool {
  position.line == line_of(text, offset) and position.column == column_of(text, offset)
}

spec fn line_of(text: [u8], offset: Int) -> Int {
  if not 0 < offset <= text.size { return 1 }
  line_of(text, offset - 1) + if follows_line_end(text, offset) { 1 } else { 0 }
}

spec fn column_of(text: [u8], offset: Int) -> Int {
  if not 0 < offset <= text.size or follows_line_end(text, offset) { return 1 }
  starts_character = text[offset - 1] < 0x80 or text[offset - 1] >= 0xc0
  column_of(text, offset - 1) + if starts_character { 1 } else { 0 }
}

spec fn follows_line_end(text: [u8], offset: Int) -> Bool {
  text.get(offset - 1) == '\n' or (text.get(offset - 1) == '\r' and text.get(offset) != '\n')
}
