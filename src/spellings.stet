// Remembers each spelling's word number, and looks up all the words of a page together.
//
// Most words are found by a vector loop over a small table, and most of the rest by a second loop.
// Neither branches on what it finds, since the processor couldn't predict that.
import cpu/simd
import cpu/simd512
import ./blocks
import ./spans { Spans, page_size }
import ./word_tables { Key, WordTable, key_size }

const lanes = 8
const short_size = 8
const short_bits = 16

// How many bytes are loaded to make a Key.
const load_size = 16

pub type Spellings {
  // The first short spelling to need each slot, which tends to be the commonest. The top of a hash
  // picks the slot, and the slot has the rest of the hash and then the number.
  short: List<u64> where it.size == 1 << short_bits = List.filled(1 << short_bits, u64(0)),
  others: WordTable = WordTable(),
}

pub fn Spellings.new() -> Spellings { Spellings {} }

// The factor is odd, so no two spellings have the same hash. And as a word's first byte isn't zero,
// nor is its hash's lowest, so it never matches an empty slot.
inline fn hash_of(bytes: u64) -> u64 { bytes *% 0x9e37_79b9_7f4a_7c15 }

inline fn place_of(hash: u64) -> Int { Int(hash >> (64 - short_bits)) }

// Returns the number in a slot, which is too large for `fits_slot` if the hash isn't the slot's.
inline fn unpack(slot: u64, hash: u64) -> u64 { slot ^ (hash <<% short_bits) }

inline fn fits_slot(number: u64) -> Bool { number < 1 << short_bits }

// The spelling mustn't have been added before.
pub fn Spellings.add(edit self, spelling: [u8], number: u32) {
  hash = hash_of(spelling.load_le64_padded())
  if spelling.size <= short_size and fits_slot(number) and @short[place_of(hash)] == 0 {
    @short[place_of(hash)] = (hash <<% short_bits) | number
  } else {
    @others.insert(spelling, number)
  }
}

pub fn Spellings.get(self, spelling: [u8]) -> u32? {
  if spelling.size <= short_size {
    hash = hash_of(spelling.load_le64_padded())
    number = unpack(@short[place_of(hash)], hash)
    if fits_slot(number) { return u32(number) }
  }

  @others.get(spelling)
}

// Of the words that start in a page, sets the numbers of those that are quick to find. Returns the
// others in order, for `get`.
pub fn Spellings.get_most(
  self,
  text: [u8],
  spans: Spans,
  page: Size,
  edit numbers: [u32],
) -> List<Size> {
  require numbers.size == spans.count()

  first = if page == 0 { 0 } else { spans.page_ends[page - 1].ceil_div(2) }

  // The vector loops take whole rows of the words that also end in the page, and have room after
  // them to load a key.
  var end = spans.page_ends[page] / 2
  while end > first and spans.start(end - 1) + load_size > text.size { end -= 1 }
  count = max(end - first, 0) / lanes * lanes

  var missed = List.filled(count, u16(0))
  (bytes, edges) = (text[page * page_size..], spans.edges[2 * first..2 * (first + count)])
  edit found = numbers[first..first + count]
  not_short = get_short(@short, bytes, edges, edit found, edit missed)
  not_at_home = get_at_home(@others, bytes, edges, edit found, edit missed[..not_short])

  var left = missed[..not_at_home].map(word => Size(first + word))
  for word in first + count..spans.page_ends[page].ceil_div(2) { left.push(word) }
  left
}

// Lists the words that it doesn't find in `missed`, and returns how many there are.
simd fn get_short(
  slots: [u64],
  text: [u8],
  edges: [u16],
  edit numbers: [u32],
  edit missed: [u16],
) -> Size {
  require slots.size == 1 << short_bits, edges.size == 2 * numbers.size, numbers.size < page_size

  simd512.enable()
  simd.enable_gathers()
  var miss_count: Size = 0, hashes = [[u64(0); lanes]; 32]

  // Short loops let the processor have more loads from the table under way.
  for batch in 0..numbers.size by lanes * hashes.size {
    rows = min((numbers.size - batch) / lanes, hashes.size)
    for row in 0..rows {
      hashes[row] = hash_row(text, edges[2 * (batch + row * lanes)..][..2 * lanes])
    }

    for row in 0..rows {
      first = batch + row * lanes
      var found = [u64(0); lanes], misses: u8 = 0
      for k in 0..lanes { found[k] = slots[place_of(hashes[row][k])] }
      for k in 0..lanes { found[k] = unpack(found[k], hashes[row][k]) }
      edit row_numbers = numbers[first..first + lanes]
      for k in 0..lanes { row_numbers[k] = u32.wrap(found[k]) }
      for k in 0..lanes {
        misses |= if fits_slot(found[k]) { 0 } else { u8(1) << k }
      }

      blocks.list_bits(misses, [u16(first); lanes], edit missed[miss_count..miss_count + lanes])
      miss_count += misses.count_ones()
    }
  }

  miss_count
}

inline fn hash_row(text: [u8], edges: [u16]) -> [u64; lanes] {
  require edges.size == 2 * lanes

  var pairs = [u32(0); lanes], values = [u64(0); lanes]
  for k in 0..lanes { pairs[k] = u32(edges[2 * k]) | (u32(edges[2 * k + 1]) << 16) }
  for k in 0..lanes { values[k] = text.load_le64(Int(pairs[k] & 0xffff)) }
  for k in 0..lanes {
    size = u64((pairs[k] >> 16) -% (pairs[k] & 0xffff))
    bytes = values[k] & (u64.max_value() >> Int((64 -% 8 *% size) & 63))
    values[k] = hash_of(if size <= short_size { bytes } else { not_utf8 })
  }

  values
}

// This stands for a word that's too long, and matches no spelling.
const not_utf8 = u64.max_value()

// Tries one slot for each missed word. Moves those that it doesn't find to the front of `missed`,
// and returns how many there are.
simd fn get_at_home(
  others: WordTable,
  text: [u8],
  edges: [u16],
  edit numbers: [u32],
  edit missed: [u16],
) -> Size {
  // A batch's slots are all asked for before any is used, since few are in the cache.
  var miss_count: Size = 0, batch = [Probe {}; 64]
  for first in 0..missed.size by batch.size {
    count = min(missed.size - first, batch.size)
    for at in 0..count {
      word = missed[first + at]
      start = Int(edges[2 * Int(word)])
      key = load_key(text[start..start + load_size], edges[2 * Int(word) + 1] - start)
      batch[at] = Probe { key, word, place: others.home(key) }
      others.slots.prefetch(batch[at].place)
    }

    for probe in batch[..count] {
      slot = others.slots[probe.place]
      numbers[probe.word] = slot.number()
      missed[miss_count] = probe.word
      miss_count += Int(not slot.has(probe.key))
    }
  }

  miss_count
}

data Probe { key: Key = Key {}, place: Int = 0, word: u16 = 0 }

inline fn load_key(bytes: [u8], size: Size) -> Key {
  mask = key_masks[min(size, key_size)]
  low = bytes.load_le64(0) & mask.low
  Key { low: if size <= key_size { low } else { not_utf8 }, high: bytes.load_le64(8) & mask.high }
}

// The bits of a key that a word of each size fills.
const key_masks: List<Key> = List.filled_by(key_size + 1, size => {
  ones = List.filled_by(load_size, at => if at < size { u8(0xff) } else { 0 })
  Key { low: ones.load_le64(0), high: ones.load_le64(8) }
})
