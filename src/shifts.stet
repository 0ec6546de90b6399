// Finds nearby repeats in a list of word numbers, by comparing it with shifted copies of itself.
import cpu/simd512

// How many words back a repeat may be. It has to fit in a lane of a vector.
pub type Window = Int where 1 <= it <= 0xffff_ffff

// Four AVX2 vectors of u16s. A block's words and its answers both stay in registers across all the
// shifts.
const block_size = 64

// The type of both the words and the distances. A vector holds twice as many u16s as u32s.
pub trait Lane {
  narrow(number: Int) -> Self
  widen(self) -> Int
}

pub u16 is Lane {
  fn narrow(number: Int) -> u16 { u16(number) }
  fn widen(self) -> Int { self }
}

pub u32 is Lane {
  fn narrow(number: Int) -> u32 { u32(number) }
  fn widen(self) -> Int { self }
}

// Returns how far back each word was last used, or 0 if it wasn't used within the window.
pub fn distances<T: Lane + Plain + Equal>(numbers: [T], window: Window) -> List<T> {
  claim result.size == numbers.size
  claim every at, distance in result { is_nearest(numbers, at, window, distance.widen()) }

  // With a block of padding at each end, the first and last words need no loops of their own.
  var padded = List.filled(block_size, T.narrow(0))
  padded.extend(numbers)
  padded.grow_by(block_size, T.narrow(0))

  var found = List<T>()
  while found.size < numbers.size {
    invariant every at, distance in found {
      is_nearest(padded, block_size + at, window, distance.widen())
    }

    at = block_size + found.size
    found.extend(block_distances(padded, at, min(window, at)))
  }

  found.truncate(numbers.size)

  // A word that matched the padding has no earlier use.
  for at in 0..min(window, found.size) {
    if found[at].widen() > at { found[at] = T.narrow(0) }
  }

  found
}

simd fn block_distances<T: Lane + Plain + Equal>(
  numbers: [T],
  at: Size,
  window: Window,
) -> [T; block_size] {
  require window <= at, at + block_size <= numbers.size
  claim every lane in 0..block_size { is_nearest(numbers, at + lane, window, result[lane].widen()) }

  simd512.enable()
  var block = [T.narrow(0); block_size], nearest = [T.narrow(0); block_size]
  for lane in 0..block_size { block[lane] = numbers[at + lane] }

  // The smallest shift comes last, so it overwrites the others, and the loop needs no branch.
  for shift in reverse 1..window + 1 {
    invariant every lane in 0..block_size {
      is_nearest_from(numbers, at + lane, shift, window, nearest[lane].widen())
    }

    distance = T.narrow(shift)
    for lane in 0..block_size {
      is_match = numbers[at - shift + lane] == block[lane]
      nearest[lane] = if is_match { distance } else { nearest[lane] }
    }
  }

  nearest
}

pub spec fn is_nearest<T: Lane + Plain + Equal>(
  numbers: [T],
  at: Int,
  window: Int,
  distance: Int,
) -> Bool {
  is_nearest_from(numbers, at, 1, min(window, at), distance)
}

// The distance is the smallest shift from `low` to `high` that finds the same word, or 0 if none
// does.
spec fn is_nearest_from<T: Lane + Plain + Equal>(
  numbers: [T],
  at: Int,
  low: Int,
  high: Int,
  distance: Int,
) -> Bool {
  if not (1 <= low and 0 <= high <= at < numbers.size) { return false }
  if distance == 0 {
    return every other in at - high..at - low + 1 { numbers[other] != numbers[at] }
  }

  low <= distance <= high
    and numbers[at - distance] == numbers[at]
    and every other in at - distance + 1..at - low + 1 { numbers[other] != numbers[at] }
}
