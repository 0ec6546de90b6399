// Facts about the bits of a mask, for the proofs of the vector code.

pub spec fn first_bits(count: Int) -> u64 {
  if count <= 0 { 0 } else if count >= 64 { u64.max_value() } else { (u64(1) <<% count) -% 1 }
}

pub proof fn counts_next_bit(mask: u64, k: Int) {
  require 0 <= k < 64
  claim (mask & first_bits(k + 1)).count_ones()
      == (mask & first_bits(k)).count_ones() + Int(has_bit(mask, k)) by {
    cases k
  }
}
