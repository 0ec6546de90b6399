// Shows that the table of each byte's set bits is right. The build checks it row by row.
part of blocks

// If a byte has a bit for each of eight items, its row of `set_bits` lists those that pass.
pub proof fn lists_byte(byte: u8, passes: [Bool], at: Int) {
  require 0 <= at <= passes.size - 8, every k in 0..8 { has_bit(byte, k) == passes[at + k] }
  claim rank(passes, at + 8) == rank(passes, at) + byte.count_ones() and byte.count_ones() <= 8
  claim every n in 0..byte.count_ones() {
    set_bits[byte][n] < 8 and is_nth(at + set_bits[byte][n], passes, rank(passes, at) + n)
  }

  prove set_bits_are_right

  prove (u64(byte) & first_bits(8)).count_ones() == byte.count_ones()
    and byte.count_ones() <= 8 by bits
  prove every n in 0..byte.count_ones() { is_nth_bit(Int(set_bits[byte][n]), byte, n) }
}

const set_bits_are_right: Bool = check_set_bits(set_bits)

fn check_set_bits(rows: [[u16; 8]; 256]) -> Bool {
  every byte in 0..256 {
    every n in 0..u8(byte).count_ones() { is_nth_bit(rows[byte][n], u8(byte), n) }
  }
}

fn is_nth_bit(k: Int, byte: u8, n: Int) -> Bool {
  0 <= k < 8 and (u64(byte) >> k) & 1 == 1 and (u64(byte) & bits_below(k)).count_ones() == n
}
