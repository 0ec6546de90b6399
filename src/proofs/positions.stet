// Shows that counting a block's bits gives the positions that reading its bytes would.
part of positions

spec fn Block.describes(self, text: [u8], at: Int) -> Bool {
  0 <= at <= text.size
    and is_position_of(@start, text, at)
    and marks_line_ends(@line_ends, text, at)
    and every k in 0..block_size {
      has_bit(@characters, k) == ((text.get(at + k) else 0) is not 0x80..=0xbf)
    }
}

spec fn marks_line_ends(mask: u64, text: [u8], at: Int) -> Bool {
  every k in 0..block_size { has_bit(mask, k) == follows_line_end(text, at + k + 1) }
}

proof fn counts_lines(mask: u64, text: [u8], at: Int, size: Int) {
  require 0 <= at <= text.size, 0 <= size <= block_size, marks_line_ends(mask, text, at)
  claim line_of(text, min(at + size, text.size))
    == line_of(text, at) + (mask & first_bits(size)).count_ones()
  decreases size

  if size > 0 {
    counts_lines(mask, text, at, size - 1)
    counts_next_bit(mask, size - 1)
  }
}

spec fn Block.column_after(self, passed: u64) -> Int {
  ends = @line_ends & passed
  (if ends == 0 { @start.column } else { 1 }) + (@characters & last_line(passed, ends)).count_ones()
}

proof fn passes_bytes(block: Block, text: [u8], at: Int, size: Int) {
  require 0 <= size <= block_size, block.describes(text, at)
  claim if at + size <= text.size {
    line_of(text, at + size) == block.start.line + (block.line_ends & first_bits(size)).count_ones()
      and column_of(text, at + size) == block.column_after(first_bits(size))
  }

  decreases size

  counts_lines(block.line_ends, text, at, size)
  if size > 0 {
    passes_bytes(block, text, at, size - 1)
    passes_byte(block, size - 1)
  }
}

proof fn passes_byte(block: Block, k: Int) {
  require 0 <= k < block_size
  claim block.column_after(first_bits(k + 1))
    == if has_bit(block.line_ends, k) {
      1
    } else {
      block.column_after(first_bits(k)) + Int(has_bit(block.characters, k))
    }

  (before, after) = (first_bits(k), first_bits(k + 1))
  (ends, line) = (block.line_ends & before, last_line(before, block.line_ends & before))
  next_line = last_line(after, block.line_ends & after)
  if has_bit(block.line_ends, k) {
    prove block.line_ends & after != 0 and next_line == 0 by bits
  } else {
    prove block.line_ends & after == ends by bits
    prove next_line == line | (after & ~before) and line & ~before == 0 by {
      extends_line(before, after, ends)
    }

    kept = block.characters & (line | ~before)
    prove kept & before == block.characters & line by bits
    prove kept & after == block.characters & next_line by bits
    prove has_bit(kept, k) == has_bit(block.characters, k) by bits
    counts_next_bit(kept, k)
  }
}

proof fn extends_line(before: u64, after: u64, ends: u64) {
  require before & after == before, after == (before <<% 1) | 1, ends & before == ends
  claim last_line(after, ends) == last_line(before, ends) | (after & ~before) by bits
  claim last_line(before, ends) & ~before == 0 by bits
}
