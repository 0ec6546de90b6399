// A hash table from words to numbers, which keeps a word's bytes in its slot.

pub const key_size = 16

// A word's bytes, and then zeros. No word has a zero byte of its own.
pub data Key { low: u64, high: u64 }

const vacant = Key { low: 0, high: 0 }

fn Key.of(word: [u8]) -> Key? {
  if not 1 <= word.size <= key_size { return none }
  Key { low: word.load_le64_padded(), high: word[min(word.size, 8)..].load_le64_padded() }
}

pub data Slot { key: Key = vacant, number: u32 = 0 }

const first_bits = 4

pub type WordTable {
  // There are 2^bits slots. A word goes in the first vacant one, counting from its home.
  slots: List<Slot> = List.filled(1 << first_bits, Slot {}),
  bits: Int where 1 <= it < 64 = first_bits,
  filled: Size = 0,
  without_keys: Map<List<u8>, u32> = Map(),
}

pub fn WordTable.new() -> WordTable { WordTable {} }

pub fn WordTable.get(self, word: [u8]) -> u32? {
  @get_by_key(Key.of(word) else return @without_keys.get(word))
}

// Returns the word's number, which is the given one if the word is new.
pub fn WordTable.get_or_insert(edit self, word: [u8], number: u32) -> u32 {
  key = Key.of(word) else return @without_keys.get_or_insert(word, number)
  place = @find(key)
  if @slots[place].key == key { return @slots[place].number }

  @slots[place] = Slot { key, number }
  @filled += 1
  if 8 * @filled > 5 * @slots.size { @grow() }
  number
}

// Visits the two numbers of each word that both tables have. Their slots are in the same order, so
// this reads each from start to end.
pub inline fn WordTable.for_each_shared(self, other: WordTable, visit: fn(u32, u32)) {
  for slot in @slots {
    if slot.key.low != 0 and other.get_by_key(slot.key) is some(number) {
      visit(slot.number, number)
    }
  }

  for word, own_number in @without_keys {
    if other.without_keys.get(word) is some(number) { visit(own_number, number) }
  }
}

// Returns the slot that's most likely to have a key.
pub inline fn WordTable.home_slot(self, key: Key) -> Slot { @slots[@home(key)] }

fn WordTable.get_by_key(self, key: Key) -> u32? {
  slot = @slots[@find(key)]
  if slot.key == key { slot.number } else { none }
}

inline fn WordTable.home(self, key: Key) -> Int {
  hash = (key.low ^ (key.high *% 0xd6e8_feb8_6659_fd93)) *% 0xff51_afd7_ed55_8ccd
  Int(hash >> (64 - @bits))
}

// Returns the place of the slot that has a key, or else of the one where it would go.
inline fn WordTable.find(self, key: Key) -> Int {
  var place = @home(key)
  while @slots[place].key.low != 0 and @slots[place].key != key {
    place = (place + 1) & (@slots.size - 1)
  }

  place
}

fn WordTable.grow(edit self) {
  @bits += if @bits < 16 { 2 } else { 1 }
  for slot in replace(edit @slots, List.filled(1 << @bits, Slot {})) {
    if slot.key != vacant { @slots[@find(slot.key)] = slot }
  }
}
