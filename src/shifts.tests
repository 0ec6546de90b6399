import random

fn plain_distances(numbers: [u32], window: Window) -> List<u32> {
  List.filled_by(numbers.size, at => {
    for shift in 1..=min(window, at) {
      if numbers[at - shift] == numbers[at] { return u32(shift) }
    }

    u32(0)
  })
}

expect distances<u32>([], 5).is_empty()
expect distances<u32>([7, 8, 7, 7, 9, 8], 4) == [0, 0, 2, 1, 0, 4]
expect distances<u32>([7, 8, 7, 7, 9, 8], 3) == [0, 0, 2, 1, 0, 0]

test "word 0 doesn't match the padding" {
  expect distances<u32>([5, 0, 6, 0], 0xffff_ffff) == [0, 0, 0, 2]
}

test "numbers that differ only in their high bits don't match" {
  expect distances<u32>([1, 0x1_0001, 0x8000_0001], 9) == [0, 0, 0]
}

test "agrees with the plain version" (seed: u32, size: u8, kinds: u8, reach: u8) {
  var rng = random.new(seed)
  numbers = List.filled_by(size, _ => u32(rng.below(Int(kinds) + 1)))
  window = Int(reach) + 1
  expect distances(numbers, window) == plain_distances(numbers, window)
}

test "a repeat at the edge of the window is found in every lane" {
  period = each(1, 31, 32, 33, 64, 65)
  numbers = List.filled_by(each(127, 128, 129), at => u32(at % period))
  expect distances(numbers, period)[period..].all(distance => distance == period)
}
