// A fixed set of words, for asking about words that are seldom in it. Most of those are turned away
// by one bit.

const bit_count = 1 << 14

pub type WordSet { pub readonly words: Set<Text>, bits: [u64; bit_count / 64] }
  claim every word in @words { has_bit(@bits[bit_of(word) / 64], bit_of(word) % 64) }

pub fn WordSet.of(words: [Text]) -> WordSet {
  claim result.words == Set.of(words)

  var bits = [u64(0); bit_count / 64]
  for done, word in words {
    invariant every added in words[..done] { has_bit(bits[bit_of(added) / 64], bit_of(added) % 64) }

    bits[bit_of(word) / 64] |= u64(1) << (bit_of(word) % 64)
  }

  WordSet { words: Set.of(words), bits }
}

pub inline fn WordSet.has(self, word: Str) -> Bool {
  claim result == @words.has(word)

  bit = bit_of(word)
  (@bits[bit / 64] >> (bit % 64)) & 1 == 1 and @words.has(word)
}

inline fn bit_of(word: [u8]) -> Size {
  if word.is_empty() { return 0 }
  (first, middle, last) = (Int(word[0]), Int(word[word.size / 2]), Int(word[word.size - 1]))
  (word.size % 16 * 1009 + first * 729 + middle * 27 + last) % bit_count
}

test "has just its own words" (words: List<Text>, other: Text) {
  set = WordSet.of(words)
  expect words.all(word => set.has(word)) and set.has(other) == words.has(other)
}
