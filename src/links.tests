import random

expect find([0, 1, 1, 2, 0, 2], Flags([true, false, true]), 3) == [Link { at: 5, distance: 2 }]

test "agrees with the plain version" (seed: u32, size: u8, kinds: u8, reach: u8) {
  var rng = random.new(seed)
  is_wanted = Flags(List.filled_by(Int(kinds) + 1, _ => rng.below(2) == 0))
  numbers = List.filled_by(2 * Int(size), _ => u32(rng.below(is_wanted.size)))
  window = Int(reach) + 1
  expect find(numbers, is_wanted, window) == plain_find(numbers, is_wanted, window)
}

test "numbers that need more than 16 bits are told apart" {
  expect find([1, 0x1_0001, 1], Flags(List.filled(0x1_0002, true)), 0xffff_ffff)
    == [Link { at: 2, distance: 2 }]
}
