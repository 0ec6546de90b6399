// Shows that the edges that are listed are those of the marked words.
part of spans

spec fn are_paged(edges: [u16], page_ends: [Int], is_edge: [Bool]) -> Bool {
  every page, end in page_ends {
    every edge in max(page_ends.get(page - 1) else 0, 0)..end {
      edge < edges.size and is_nth(page * page_size + edges[edge], is_edge, edge)
    }
  }
}

spec fn has_letter(marks: [Marks], at: Int) -> Bool {
  0 <= at < marks.size * block_size and has_bit(marks[at / block_size].letters, at % block_size)
}

spec fn has_straight(marks: [Marks], at: Int) -> Bool {
  0 <= at < marks.size * block_size
    and has_bit(marks[at / block_size].straight_apostrophes, at % block_size)
}

spec fn has_curly(marks: [Marks], at: Int) -> Bool {
  0 <= at < marks.size * block_size
    and has_bit(marks[at / block_size].curly_apostrophes, at % block_size)
}

spec fn has_inner_curly(marks: [Marks], at: Int) -> Bool {
  has_curly(marks, at) and has_letter(marks, at - 1) and has_letter(marks, at + 3)
}

// A byte is in a word if it's part of a letter, or of an apostrophe between two.
spec fn is_marked(marks: [Marks], at: Int) -> Bool {
  has_letter(marks, at)
    or (has_straight(marks, at) and has_letter(marks, at - 1) and has_letter(marks, at + 1))
    or has_inner_curly(marks, at)
    or has_inner_curly(marks, at - 1)
    or has_inner_curly(marks, at - 2)
}

spec fn marked_edges(marks: [Marks]) -> [Bool] {
  range_list(0, marks.size * block_size).map(at => is_marked(marks, at) != is_marked(marks, at - 1))
}

spec fn Carries.lead_into(self, marks: [Marks], at: Int) -> Bool {
  @letter == Int(has_letter(marks, at - 1))
    and @word == Int(is_marked(marks, at - 1))
    and @apostrophe
      == if has_inner_curly(marks, at - 1) { 3 } else { Int(has_inner_curly(marks, at - 2)) }
}

proof fn advances(marks: [Marks], block: Int, carries: Carries, next_letters: u64) {
  require 0 <= block < marks.size, carries.lead_into(marks, block * block_size)
  require next_letters == (marks.get(block + 1)?.letters else 0)

  at = block * block_size
  here = marks[block]
  in_words = carries.in_words(here, next_letters)
  straight = carries.between_letters(here.letters, next_letters, 1) & here.straight_apostrophes
  curly = carries.between_letters(here.letters, next_letters, 3) & here.curly_apostrophes
  changes = in_words ^ ((in_words <<% 1) | carries.word)
  claim every k in 0..block_size { has_bit(changes, k) == marked_edges(marks)[at + k] }
  claim Carries {
    letter: here.letters >> 63,
    apostrophe: (curly >> 63) | (curly >> 62),
    word: in_words >> 63,
  }.lead_into(marks, at + block_size)

  prove every k in -1..block_size + 3 {
    has_letter(marks, at + k)
      == (has_bit(here.letters, k)
        or has_bit(next_letters, k - 64)
        or (k == -1 and carries.letter == 1))
  }

  prove every k in 0..block_size {
    has_bit(straight, k)
      == (has_straight(marks, at + k)
        and has_letter(marks, at + k - 1)
        and has_letter(marks, at + k + 1))
  } by {
    is_between_letters(carries, here.letters, next_letters, 1, here.straight_apostrophes, k)
  }

  prove every k in 0..block_size { has_bit(curly, k) == has_inner_curly(marks, at + k) } by {
    is_between_letters(carries, here.letters, next_letters, 3, here.curly_apostrophes, k)
  }

  prove every k in 0..block_size { has_bit(in_words, k) == is_marked(marks, at + k) } by {
    spreads_apostrophes(here.letters, straight, curly, carries.apostrophe, k)
  }

  prove every k in 0..block_size {
    has_bit(changes, k) == (is_marked(marks, at + k) != is_marked(marks, at + k - 1))
  } by {
    finds_change(in_words, carries.word, k)
  }

  carries_top_bits(here.letters)
  carries_top_bits(in_words)
  carries_top_bits(curly)
}

proof fn is_between_letters(
  carries: Carries,
  letters: u64,
  next_letters: u64,
  size: Int,
  mask: u64,
  k: Int,
) {
  require carries.letter <= 1, size == 1 or size == 3, 0 <= k < 64
  claim has_bit(carries.between_letters(letters, next_letters, size) & mask, k)
    == (has_bit(mask, k)
      and (has_bit(letters, k - 1) or (k == 0 and carries.letter == 1))
      and (has_bit(letters, k + size) or has_bit(next_letters, k + size - 64))) by bits
}

proof fn spreads_apostrophes(letters: u64, straight: u64, curly: u64, carried: u64, k: Int) {
  require carried == 0 or carried == 1 or carried == 3, 0 <= k < 64
  claim has_bit(letters | straight | curly | (curly <<% 1) | (curly <<% 2) | carried, k)
    == (has_bit(letters, k)
      or has_bit(straight, k)
      or has_bit(curly, k)
      or has_bit(curly, k - 1)
      or has_bit(curly, k - 2)
      or (k == 0 and carried != 0)
      or (k == 1 and carried == 3)) by bits
}

proof fn finds_change(mask: u64, carried: u64, k: Int) {
  require carried <= 1, 0 <= k < 64
  claim has_bit(mask ^ ((mask <<% 1) | carried), k)
    == (has_bit(mask, k) != (has_bit(mask, k - 1) or (k == 0 and carried == 1))) by bits
}

proof fn carries_top_bits(mask: u64) {
  claim mask >> 63 == Int(has_bit(mask, 63)) by bits
  claim (mask >> 63) | (mask >> 62)
    == if has_bit(mask, 63) { 3 } else { Int(has_bit(mask, 62)) } by bits
}
