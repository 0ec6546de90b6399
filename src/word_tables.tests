import random

test "agrees with a Map, on words of any size" (seed: u32) {
  var rng = random.new(seed), numbers = WordTable(), model = Map<List<u8>, u32>()
  for number in 0..300 {
    var word = List.filled(rng.below(key_size + 4), u8('a'))
    if not word.is_empty() { word[rng.below(word.size)] = 'b' }
    expect numbers.get(word) == model.get(word)
    expect numbers.get_or_insert(word, u32(number)) == model.get_or_insert(word, u32(number))
  }
}
