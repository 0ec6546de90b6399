// A hash table from words to numbers, which keeps both in a slot of 16 bytes.

pub const key_size = 13
const number_shift = 8 * (key_size - 8)

// A word's bytes, and then zeros. No word has a zero byte of its own.
pub data Key { low: u64 = 0, high: u64 = 0 }

inline fn Key.of(word: [u8]) -> Key? {
  if not 1 <= word.size <= key_size { return none }
  Key { low: word.load_le64_padded(), high: word[min(word.size, 8)..].load_le64_padded() }
}

// A key, with a number in its spare bytes.
pub type Slot { low: u64 = 0, high: u64 = 0 }

pub inline fn Slot.has(self, key: Key) -> Bool {
  (@low ^ key.low) | ((@high ^ key.high) <<% (64 - number_shift)) == 0
}

pub inline fn Slot.number(self) -> u32 { u32(@high >> number_shift) }

inline fn Slot.key(self) -> Key { Key { low: @low, high: @high % (1 << number_shift) } }

inline fn Slot.is_vacant(self) -> Bool { @low == 0 }

const first_bits = 4

pub type WordTable {
  // There are 2^bits slots. A word goes in the first vacant one, counting from its home.
  pub readonly slots: List<Slot> = List.filled(1 << first_bits, Slot {}),
  bits: Int where 1 <= it < 64 = first_bits,
  filled: Size = 0,
  // Where a word or its number is too large for a slot.
  oversize: Map<List<u8>, u32> = Map(),
  has_oversize_number: Bool = false,
}

pub fn WordTable.new() -> WordTable { WordTable {} }

pub fn WordTable.get(self, word: [u8]) -> u32? {
  key = Key.of(word) else return @oversize.get(word)
  @get_by_key(key)
}

// The word mustn't be in the table yet.
pub fn WordTable.insert(edit self, word: [u8], number: u32) {
  if number >= 1 << (64 - number_shift) {
    @has_oversize_number = true
  } else if Key.of(word) is some(key) {
    @slots[@find(key)] = Slot { low: key.low, high: key.high | (u64(number) << number_shift) }
    @filled += 1
    if 8 * @filled > 5 * @slots.size { @grow() }
    return
  }

  @oversize[word] = number
}

pub inline fn WordTable.prefetch(self, word: [u8]) {
  if Key.of(word) is some(key) { @slots.prefetch(@home(key)) }
}

// Visits the two numbers of each word that both tables have. Their slots are in the same order, so
// this reads each from start to end.
pub inline fn WordTable.for_each_shared(self, other: WordTable, visit: fn(u32, u32)) {
  for slot in @slots {
    if not slot.is_vacant() and other.get_by_key(slot.key()) is some(number) {
      visit(slot.number(), number)
    }
  }

  for word, own_number in @oversize {
    if other.get(word) is some(number) { visit(own_number, number) }
  }
}

inline fn WordTable.get_by_key(self, key: Key) -> u32? {
  slot = @slots[@find(key)]
  if not slot.is_vacant() { return slot.number() }
  if not @has_oversize_number { return none }
  @oversize.get(concat([key.low.le_bytes(), key.high.le_bytes()]).cut(0).0)
}

// Returns the place of the slot that's most likely to have a key.
pub inline fn WordTable.home(self, key: Key) -> Int {
  hash = (key.low ^ (key.high *% 0xd6e8_feb8_6659_fd93)) *% 0xff51_afd7_ed55_8ccd
  Int(hash >> (64 - @bits))
}

// Returns the place of the slot that has a key, or else of the one where it would go.
inline fn WordTable.find(self, key: Key) -> Int {
  var place = @home(key)
  while not (@slots[place].is_vacant() | @slots[place].has(key)) {
    place = (place + 1) & (@slots.size - 1)
  }

  place
}

fn WordTable.grow(edit self) {
  @bits += if @bits < 16 { 2 } else { 1 }
  for slot in replace(edit @slots, List.filled(1 << @bits, Slot {})) {
    if not slot.is_vacant() { @slots[@find(slot.key())] = slot }
  }
}
