import random

fn random_table(edit rng: random.Rng, first_number: u32) -> (WordTable, Map<List<u8>, u32>) {
  var numbers = WordTable(), model = Map<List<u8>, u32>()
  for number in first_number..first_number + 200 {
    var word = List.filled(rng.below(key_size + 4), u8('a'))
    if not word.is_empty() { word[rng.below(word.size)] = 'b' }
    expect numbers.get(word) == model.get(word)
    if model.has(word) { continue }
    numbers.insert(word, u32(number))
    model[word] = u32(number)
  }

  (numbers, model)
}

test "agrees with a Map, on words and numbers of any size" (seed: u32) {
  var rng = random.new(seed), shared_numbers = List<(u32, u32)>()
  (one, its_model) = random_table(edit rng, each(0, 0xff_ffc0))
  (other, other_model) = random_table(edit rng, each(0, 0xff_ffc0))
  one.for_each_shared(other, (number, other_number) => shared_numbers.push((number, other_number)))
  expect shared_numbers.sorted()
    == its_model.filter_map((word, number) => (number, try other_model.get(word)))
}
