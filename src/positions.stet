// Turns byte offsets into lines and columns.
part proofs/positions

import cpu/simd512
import ./blocks { block_size }
import ./proofs/bits { counts_next_bit, first_bits }

// Both count from 1. A column is a Unicode character, and a line ends with LF, CR LF or CR.
pub data Position { line: Int, column: Int }

pub Position is Shown {
  fn text(self) -> Text { "{@line}:{@column}" }
}

pub type Index { pub readonly text: [u8], blocks: List<Block> }
  claim @blocks.size == blocks.count(@text)
  claim every index, block in @blocks { block.describes(@text, index * block_size) }

// The position of a block's first byte, and masks of the bytes that end a line or start a
// character.
data Block { start: Position, line_ends: u64, characters: u64 }

pub simd fn Index.new(text: [u8]) -> Index {
  claim result.text == text

  simd512.enable()
  var found = List<Block>(), start = Position { line: 1, column: 1 }
  found.reserve_exact(blocks.count(text))
  blocks.for_each(text, (at, row) => {
    invariant if at <= text.size { is_position_of(start, text, at) }

    block = Block { start, line_ends: line_ends(row), characters: ~blocks.between(row, 0x80, 0xbf) }
    proof passes_bytes(block, text, at, block_size)
    found.push(block)
    start = block.position_after(u64.max_value())
  })

  Index { text, blocks: found }
}

pub fn locate(text: [u8], offset: Size) -> Position {
  require offset <= text.size
  claim is_position_of(result, text, offset)

  Index(text).locate(offset)
}

pub inline fn Index.locate(self, offset: Size) -> Position {
  require offset <= @text.size
  claim is_position_of(result, @text, offset)

  proof passes_bytes(
    @blocks[offset / block_size],
    @text,
    offset / block_size * block_size,
    offset % block_size,
  )
  @blocks[offset / block_size].position_after(blocks.bits_below(offset % block_size))
}

pub simd fn count_line_ends(text: [u8]) -> Size {
  claim result + 1 == line_of(text, text.size)

  simd512.enable()
  var count: Size = 0
  blocks.for_each(text, (at, row) => {
    proof counts_lines(line_ends(row), text, at, block_size)
    count += line_ends(row).count_ones()
  })

  count
}

inline fn line_ends(row: [u8]) -> u64 {
  require row.size == blocks.row_size
  claim every k in 0..block_size {
    has_bit(result, k) == (row[k] == '\n' or (row[k] == '\r' and row[k + 1] != '\n'))
  }

  blocks.equal_to(row, '\n') | (blocks.equal_to(row, '\r') & ~blocks.equal_to(row[1..], '\n'))
}

// `passed` marks the block's first bytes.
inline fn Block.position_after(self, passed: u64) -> Position {
  ends = @line_ends & passed
  Position {
    line: @start.line + ends.count_ones(),
    column: (if ends == 0 { @start.column } else { 1 })
      + (@characters & last_line(passed, ends)).count_ones(),
  }
}

// Marks the bytes that were passed after the last line end.
inline fn last_line(passed: u64, ends: u64) -> u64 {
  if ends == 0 { passed } else { passed & ~(u64.max_value() >> (ends | 1).leading_zeros()) }
}

pub spec fn is_position_of(position: Position, text: [u8], offset: Int) -> Bool {
  position.line == line_of(text, offset) and position.column == column_of(text, offset)
}

pub spec fn line_of(text: [u8], offset: Int) -> Int {
  if not 0 < offset <= text.size { return 1 }
  line_of(text, offset - 1) + if follows_line_end(text, offset) { 1 } else { 0 }
}

pub spec fn column_of(text: [u8], offset: Int) -> Int {
  if not 0 < offset <= text.size or follows_line_end(text, offset) { return 1 }
  starts_character = text[offset - 1] < 0x80 or text[offset - 1] >= 0xc0
  column_of(text, offset - 1) + if starts_character { 1 } else { 0 }
}

pub spec fn follows_line_end(text: [u8], offset: Int) -> Bool {
  text.get(offset - 1) == '\n' or (text.get(offset - 1) == '\r' and text.get(offset) != '\n')
}

// Cutting a text here leaves each line whole.
pub spec fn is_between_lines(text: [u8], offset: Int) -> Bool {
  offset == 0 or offset == text.size or follows_line_end(text, offset)
}

// In a part of a text that starts a line, a column is the same as in the whole, and a line is short
// by the lines before that part.
pub proof fn counts_from_part(text: [u8], start: Int, end: Int, offset: Int) {
  require 0 <= start <= start + offset <= end <= text.size
  require start == 0 or follows_line_end(text, start)
  require start + offset < end or is_between_lines(text, end)
  claim line_of(text, start + offset)
    == line_of(text, start) - 1 + line_of(text[start..end], offset)
  claim column_of(text, start + offset) == column_of(text[start..end], offset)
  decreases offset

  if offset > 0 { counts_from_part(text, start, end, offset - 1) }
}
