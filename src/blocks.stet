// Helps to test 64 bytes of a text at once, which gives a mask with one bit for each byte.
part proofs/blocks

import masks { Lane64 }
import ./proofs/bits { first_bits, is_nth, lists, nth_bit, rank, without_lowest }

pub const block_size = 64

// A row is a block and the bytes just after it, which hold the rest of its last character.
pub const row_size = block_size + 3

// Visits each block's offset and row. There's always a block for the offset just after the text,
// and the bytes from there on are zeros.
pub inline fn for_each(text: [u8], visit: fn(Int, [u8])) {
  tail_start = max(text.size - (row_size - block_size), 0) / block_size * block_size
  var tail = [u8(0); block_size + row_size]
  tail[..text.size - tail_start].copy_from(text[tail_start..])
  for block in 0..count(text) {
    at = block * block_size
    row = if at < tail_start { text[at..][..row_size] } else { tail[at - tail_start..][..row_size] }
    visit(at, row)
  }
}

pub fn count(text: [u8]) -> Size { text.size / block_size + 1 }

pub inline fn equal_to(row: [u8], byte: u8) -> u64 {
  require row.size >= block_size

  masks.bitmask_x64(k => row[k] == byte)
}

pub inline fn between(row: [u8], low: u8, high: u8) -> u64 {
  require row.size >= block_size, low <= high

  masks.bitmask_x64(k => row[k] -% low <= high - low)
}

// Marks the first byte of each dash, quotation mark, ellipsis and the like, from U+2010 to U+2027.
pub inline fn typographic(row: [u8]) -> u64 {
  require row.size >= row_size

  equal_to(row, 0xe2) & equal_to(row[1..], 0x80) & between(row[2..], 0x90, 0xa7)
}

pub inline fn bits_below(bit: Lane64) -> u64 { (u64(1) << bit) - 1 }

// Lists the position of each set bit, plus a base that's the same in each lane. The rest of `out`
// is left with junk.
pub inline fn list_bits(byte: u8, bases: [u16; 8], edit out: [u16]) {
  require out.size == 8
  claim every n in 0..byte.count_ones() { out[n] == bases[n] +% set_bits[byte][n] }

  var row = [u16(0); 8]
  for k in 0..8 { row[k] = set_bits[byte][k] +% bases[k] }
  for k in 0..8 { out[k] = row[k] }
}

// Returns the indexes below `size` that pass a test. `test_row` tests 16 of them from a given one.
// `passes` has the test's answers, for the proof.
pub inline fn indexes_where(
  size: Size,
  test_row: fn(Size) -> u16,
  test: fn(Size) -> Bool,
  passes: ProofOnly<List<Bool>>,
) -> List<Size> {
  proved require passes.size == size
  proved require every at in 0..size {
    if test(at) returns passed { passed == passes[at] }
  }

  proved require every at in 0..size - 15 {
    if test_row(at) returns passed {
      every k in 0..16 { has_bit(passed, k) == passes[at + k] }
    }
  }

  claim lists(result, passes, size)

  var found = List<Size>(), batch = [u16(0); 512]
  found.reserve_exact(size)
  rows_end = size / 16 * 16
  for batch_index in 0..rows_end.ceil_div(batch.size) {
    invariant lists(found, passes, min(batch_index * batch.size, rows_end))

    first = batch_index * batch.size
    var count: Size = 0
    for row in 0..min(rows_end - first, batch.size) / 16 {
      invariant found.size + count == rank(passes, first + 16 * row) and count <= 16 * row
      invariant every n in 0..count { is_nth(first + batch[n], passes, found.size + n) }

      at = 16 * row
      passed = test_row(first + at)
      for half in 0..2 {
        invariant found.size + count == rank(passes, first + at + 8 * half)
          and count <= at + 8 * half

        byte = u8.wrap(passed >> (8 * half))
        proof lists_byte(byte, passes, first + at + 8 * half)
        list_bits(byte, [u16(at + 8 * half); 8], edit batch[count..count + 8])
        count += byte.count_ones()
      }
    }

    spec done = found.size
    for listed, at in batch[..count] {
      invariant found.size == done + listed
      invariant every n, index in found { is_nth(index, passes, n) }

      found.push(first + at)
    }
  }

  for at in rows_end..size {
    invariant lists(found, passes, at)

    if test(at) { found.push(at) }
  }

  found
}

const set_bits: [[u16; 8]; 256] = list_set_bits()

fn list_set_bits() -> [[u16; 8]; 256] {
  var rows = [[u16(0); 8]; 256]
  for byte in 0..256 {
    var rest = u64(byte)
    for k in 0..byte.count_ones() {
      rows[byte][k] = u16(masks.first_set_bit(rest))
      rest = masks.clear_first_set_bit(rest)
    }
  }

  rows
}

// Collects a number for each set bit of some masks, few of which have more than two.
pub type Collector { items: List<Size> = [], count: Size = 0 }
  claim @count <= @items.size

pub spec fn Collector.list(self) -> [Size] { @items[..min(@count, @items.size)] }

pub inline fn Collector.new() -> Collector { Collector {} }

// `number` is given the bits below a set one. It may also be given all 64, for a result that's
// junk.
pub inline fn Collector.add(edit self, mask: u64, number: fn(u64) -> Size) {
  claim (old self).list().is_prefix_of(@list())
  claim @list().size == (old self).list().size + mask.count_ones()
  claim every n in 0..mask.count_ones() {
    if number(first_bits(nth_bit(mask, n))) returns item {
      item == @list()[(old self).list().size + n]
    }
  }

  if @count + block_size > @items.size { @items.grow_by(8 * block_size, 0) }

  // Storing two items at a time, whether or not there are two, saves a mispredicted branch.
  var rest = mask, at = @count
  loop {
    invariant @count <= at and @count <= @items.size and @items[..@count] == (old self).list()
    invariant rest == without_lowest(mask, at - @count) and at <= @items.size
    invariant every n in 0..at - @count {
      if number(first_bits(nth_bit(mask, n))) returns item { item == @items[@count + n] }
    }

    for k in 0..2 {
      invariant @count <= @items.size and @items[..@count] == (old self).list()
      invariant rest == without_lowest(mask, at + k - @count) and at + k <= @items.size
      invariant every n in 0..at + k - @count {
        if number(first_bits(nth_bit(mask, n))) returns item { item == @items[@count + n] }
      }

      proof bits.lowest_bit(rest)
      @items[at + k] = number((rest -% 1) & ~rest)
      rest = masks.clear_first_set_bit(rest)
    }

    if rest == 0 { break }
    at += 2
  }

  prove at + 2 - @count >= mask.count_ones() by {
    if at + 2 - @count < mask.count_ones() { bits.finds_nth_bit(mask, at + 2 - @count) }
  }

  @count += mask.count_ones()
}

pub inline fn Collector.into_list(take self) -> List<Size> {
  claim result == (old self).list()

  @items.truncate(@count)
  take @items
}
