// Facts about the bits of a mask, for the proofs of the vector code.

pub spec fn first_bits(count: Int) -> u64 {
  if count <= 0 { 0 } else if count >= 64 { u64.max_value() } else { (u64(1) <<% count) -% 1 }
}

pub proof fn counts_next_bit(mask: u64, k: Int) {
  require 0 <= k < 64
  claim (mask & first_bits(k + 1)).count_ones()
      == (mask & first_bits(k)).count_ones() + Int(has_bit(mask, k)) by {
    cases k
  }
}

// How many of the items before `end` pass a test.
pub spec fn rank(passes: [Bool], end: Int) -> Int {
  claim 0 <= result <= max(end, 0)

  if end <= 0 { 0 } else { rank(passes, end - 1) + Int(passes.get(end - 1) == true) }
}

// The item at `at` passes, and so do `n` before it.
pub spec fn is_nth(at: Int, passes: [Bool], n: Int) -> Bool {
  0 <= at < passes.size and passes[at] and rank(passes, at) == n
}

// `found` has the index of each item before `end` that passes, in order.
pub spec fn lists(found: [Size], passes: [Bool], end: Int) -> Bool {
  found.size == rank(passes, end) and every n, at in found { is_nth(at, passes, n) }
}

pub proof fn ranks_bits(mask: u64, passes: [Bool], at: Int, count: Int) {
  require 0 <= at, 0 <= count <= 64, at + count <= passes.size
  require every k in 0..count { has_bit(mask, k) == passes[at + k] }
  claim rank(passes, at + count) == rank(passes, at) + (mask & first_bits(count)).count_ones()
  decreases count

  if count > 0 {
    ranks_bits(mask, passes, at, count - 1)
    counts_next_bit(mask, count - 1)
  }
}

pub proof fn rank_grows(passes: [Bool], at: Int, end: Int) {
  require 0 <= at < end
  claim rank(passes, at) + Int(passes.get(at) == true) <= rank(passes, end)
  decreases end

  if at + 1 < end { rank_grows(passes, at, end - 1) }
}

pub spec fn is_rising(places: [Size]) -> Bool {
  every later in 0..places.size {
    every earlier in 0..later { places[earlier] < places[later] }
  }
}

// Such a list leaves nothing out, and has nothing twice.
pub proof fn lists_each_once(found: [Size], passes: [Bool]) {
  require lists(found, passes, passes.size)
  claim is_rising(found)
  claim every at, passed in passes {
    if passed { found.get(rank(passes, at)) == at }
  }

  prove every end in 0..=passes.size {
    every at in 0..end { rank(passes, at) + Int(passes[at]) <= rank(passes, end) }
  } by {
    rank_grows(passes, at, end)
  }
}
