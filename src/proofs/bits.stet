// Facts about the bits of a mask, for the proofs of the vector code.

pub spec fn first_bits(count: Int) -> u64 {
  if count <= 0 { 0 } else if count >= 64 { u64.max_value() } else { (u64(1) <<% count) -% 1 }
}

pub proof fn counts_next_bit(mask: u64, k: Int) {
  require 0 <= k < 64
  claim (mask & first_bits(k + 1)).count_ones()
    == (mask & first_bits(k)).count_ones() + Int(has_bit(mask, k))
}

// How many of the items before `end` pass a test.
pub spec fn rank(passes: [Bool], end: Int) -> Int {
  claim 0 <= result <= max(end, 0)

  if end <= 0 { 0 } else { rank(passes, end - 1) + Int(passes.get(end - 1) == true) }
}

// The item at `at` passes, and so do `n` before it.
pub spec fn is_nth(at: Int, passes: [Bool], n: Int) -> Bool {
  0 <= at < passes.size and passes[at] and rank(passes, at) == n
}

// `found` has the index of each item before `end` that passes, in order.
pub spec fn lists(found: [Size], passes: [Bool], end: Int) -> Bool {
  found.size == rank(passes, end) and every n, at in found { is_nth(at, passes, n) }
}

pub proof fn ranks_bits(mask: u64, passes: [Bool], at: Int, count: Int) {
  require 0 <= at, 0 <= count <= 64, at + count <= passes.size
  require every k in 0..count { has_bit(mask, k) == passes[at + k] }
  claim rank(passes, at + count) == rank(passes, at) + (mask & first_bits(count)).count_ones()
  decreases count

  if count > 0 {
    ranks_bits(mask, passes, at, count - 1)
    counts_next_bit(mask, count - 1)
  }
}

pub proof fn rank_grows(passes: [Bool], at: Int, end: Int) {
  require 0 <= at < end
  claim rank(passes, at) + Int(passes.get(at) == true) <= rank(passes, end)
  decreases end

  if at + 1 < end { rank_grows(passes, at, end - 1) }
}

pub spec fn is_rising(places: [Size]) -> Bool {
  every later in 0..places.size {
    every earlier in 0..later { places[earlier] < places[later] }
  }
}

// Such a list leaves nothing out, and has nothing twice.
pub proof fn lists_each_once(found: [Size], passes: [Bool]) {
  require lists(found, passes, passes.size)
  claim is_rising(found)
  claim every at, passed in passes {
    if passed { found.get(rank(passes, at)) == at }
  }
}

// What's left of a mask without its lowest `n` set bits.
pub spec fn without_lowest(mask: u64, n: Int) -> u64 {
  if n <= 0 { return mask }
  rest = without_lowest(mask, n - 1)
  rest & (rest -% 1)
}

pub spec fn nth_bit(mask: u64, n: Int) -> Int { without_lowest(mask, n).trailing_zeros() }

pub proof fn finds_nth_bit(mask: u64, n: Int) {
  require 0 <= n <= mask.count_ones()
  claim without_lowest(mask, n) == mask & ~first_bits(nth_bit(mask, n))
  claim (mask & first_bits(nth_bit(mask, n))).count_ones() == n
  claim has_bit(mask, nth_bit(mask, n)) == (n < mask.count_ones())
  claim (without_lowest(mask, n) != 0) == (n < mask.count_ones())
  decreases n

  (rest, k) = (without_lowest(mask, n), nth_bit(mask, n))
  if n == 0 {} else {
    finds_nth_bit(mask, n - 1)
    next_bit(mask, without_lowest(mask, n - 1))
    counts_next_bit(mask, nth_bit(mask, n - 1))
  }

  lowest_bit(rest)
  if rest != 0 {
    prove has_bit(mask, k)
    counts_next_bit(mask, k)
  }
}

pub proof fn lowest_bit(mask: u64) {
  claim (mask -% 1) & ~mask == first_bits(mask.trailing_zeros()) by bits
  claim mask & first_bits(mask.trailing_zeros()) == 0 by bits
  claim has_bit(mask, mask.trailing_zeros()) == (mask != 0) by bits
  claim (mask.trailing_zeros() == 64) == (mask == 0) by bits
}

proof fn next_bit(mask: u64, rest: u64) {
  require rest != 0, rest == mask & ~first_bits(rest.trailing_zeros())
  claim rest & (rest -% 1) == mask & ~first_bits((rest & (rest -% 1)).trailing_zeros()) by bits
  claim mask & first_bits((rest & (rest -% 1)).trailing_zeros())
    == mask & first_bits(rest.trailing_zeros() + 1) by bits
}

// A mask that has a bit for each of 64 items lists those that pass.
pub proof fn lists_mask(mask: u64, passes: [Bool], at: Int) {
  require 0 <= at <= passes.size - 64, every k in 0..64 { has_bit(mask, k) == passes[at + k] }
  claim rank(passes, at + 64) == rank(passes, at) + mask.count_ones()
  claim every n in 0..mask.count_ones() {
    first_bits(nth_bit(mask, n)).count_ones() == nth_bit(mask, n)
      and is_nth(at + nth_bit(mask, n), passes, rank(passes, at) + n)
  } by {
    finds_nth_bit(mask, n)
    ranks_bits(mask, passes, at, nth_bit(mask, n))
    counts_first_bits(nth_bit(mask, n))
  }

  ranks_bits(mask, passes, at, 64)
}

proof fn counts_first_bits(k: Int) {
  require 0 <= k <= 64
  claim first_bits(k).count_ones() == k
}

// Returns the index of the item that passes after `n` others have.
pub spec fn nth(passes: [Bool], n: Int) -> Int {
  range_list(0, passes.size).find_where(at => is_nth(at, passes, n)) else -1
}

pub proof fn nth_is(at: Int, passes: [Bool], n: Int) {
  require is_nth(at, passes, n)
  claim nth(passes, n) == at

  prove is_nth(range_list(0, passes.size)[at], passes, n)
}

pub proof fn rank_stays(passes: [Bool], at: Int, end: Int) {
  require 0 <= at <= end <= passes.size, every between in at..end { not passes[between] }
  claim rank(passes, end) == rank(passes, at)
  decreases end

  if at < end { rank_stays(passes, at, end - 1) }
}
