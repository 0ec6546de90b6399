// Shows that the edges that are listed are those of the marked words, and that those are the
// text's.
part of spans

spec fn are_paged(edges: [u16], page_ends: [Int], is_edge: [Bool]) -> Bool {
  every page, end in page_ends {
    every edge in max(page_ends.get(page - 1) else 0, 0)..end {
      edge < edges.size and is_nth(page * page_size + edges[edge], is_edge, edge)
    }
  }
}

spec fn has_letter(marks: [Marks], at: Int) -> Bool {
  0 <= at < marks.size * block_size and has_bit(marks[at / block_size].letters, at % block_size)
}

spec fn has_straight(marks: [Marks], at: Int) -> Bool {
  0 <= at < marks.size * block_size
    and has_bit(marks[at / block_size].straight_apostrophes, at % block_size)
}

spec fn has_curly(marks: [Marks], at: Int) -> Bool {
  0 <= at < marks.size * block_size
    and has_bit(marks[at / block_size].curly_apostrophes, at % block_size)
}

spec fn has_inner_curly(marks: [Marks], at: Int) -> Bool {
  has_curly(marks, at) and has_letter(marks, at - 1) and has_letter(marks, at + 3)
}

// A byte is in a word if it's part of a letter, or of an apostrophe between two.
spec fn is_marked(marks: [Marks], at: Int) -> Bool {
  has_letter(marks, at)
    or (has_straight(marks, at) and has_letter(marks, at - 1) and has_letter(marks, at + 1))
    or has_inner_curly(marks, at)
    or has_inner_curly(marks, at - 1)
    or has_inner_curly(marks, at - 2)
}

spec fn marked_edges(marks: [Marks]) -> [Bool] {
  range_list(0, marks.size * block_size).map(at => is_marked(marks, at) != is_marked(marks, at - 1))
}

spec fn Carries.lead_into(self, marks: [Marks], at: Int) -> Bool {
  @letter == Int(has_letter(marks, at - 1))
    and @word == Int(is_marked(marks, at - 1))
    and @apostrophe
      == if has_inner_curly(marks, at - 1) { 3 } else { Int(has_inner_curly(marks, at - 2)) }
}

proof fn advances(marks: [Marks], block: Int, carries: Carries, next_letters: u64) {
  require 0 <= block < marks.size, carries.lead_into(marks, block * block_size)
  require next_letters == (marks.get(block + 1)?.letters else 0)

  at = block * block_size
  here = marks[block]
  in_words = carries.in_words(here, next_letters)
  straight = carries.between_letters(here.letters, next_letters, 1) & here.straight_apostrophes
  curly = carries.between_letters(here.letters, next_letters, 3) & here.curly_apostrophes
  changes = in_words ^ ((in_words <<% 1) | carries.word)
  claim every k in 0..block_size { has_bit(changes, k) == marked_edges(marks)[at + k] }
  claim Carries {
    letter: here.letters >> 63,
    apostrophe: (curly >> 63) | (curly >> 62),
    word: in_words >> 63,
  }.lead_into(marks, at + block_size)

  prove every k in 0..block_size {
    has_bit(straight, k)
      == (has_straight(marks, at + k)
        and has_letter(marks, at + k - 1)
        and has_letter(marks, at + k + 1))
  } by {
    is_between_letters(carries, here.letters, next_letters, 1, here.straight_apostrophes, k)
  }

  prove every k in 0..block_size { has_bit(curly, k) == has_inner_curly(marks, at + k) }

  prove every k in 0..block_size { has_bit(in_words, k) == is_marked(marks, at + k) }

  prove every k in 0..block_size {
    has_bit(changes, k) == (is_marked(marks, at + k) != is_marked(marks, at + k - 1))
  }

  carries_top_bits(curly)
}

proof fn is_between_letters(
  carries: Carries,
  letters: u64,
  next_letters: u64,
  size: Int,
  mask: u64,
  k: Int,
) {
  require carries.letter <= 1, size == 1 or size == 3, 0 <= k < 64
  claim has_bit(carries.between_letters(letters, next_letters, size) & mask, k)
    == (has_bit(mask, k)
      and (has_bit(letters, k - 1) or (k == 0 and carries.letter == 1))
      and (has_bit(letters, k + size) or has_bit(next_letters, k + size - 64))) by bits
}

proof fn carries_top_bits(mask: u64) {
  claim mask >> 63 == Int(has_bit(mask, 63)) by bits
  claim (mask >> 63) | (mask >> 62)
    == if has_bit(mask, 63) { 3 } else { Int(has_bit(mask, 62)) } by bits
}

// Every mask that a word depends on is right, except perhaps the letters.
spec fn Marks.describe(self, text: [u8], at: Int) -> Bool {
  every k in 0..block_size {
    has_bit(@straight_apostrophes, k) == (text.get(at + k) == '\'')
      and has_bit(@curly_apostrophes, k) == words.is_curly(text, at + k)
      and has_bit(@rare, k) == words.is_rare(text, at + k)
  }
}

spec fn are_marks(marks: [Marks], text: [u8]) -> Bool {
  marks.size == text.size / block_size + 1
    and every block, here in marks { here.describe(text, block * block_size) }
}

// The ASCII letters are marked, and so are the others that start before `end`.
spec fn has_letters_before(marks: [Marks], text: Str, end: Int) -> Bool {
  every at in 0..marks.size * block_size {
    has_letter(marks, at)
      == (words.is_ascii_letter(text, at)
        or (words.is_letter_byte(text, at) and 0 <= words.char_start(text, at) < end))
  }
}

proof fn passes_usual(marks: [Marks], text: Str, from: Int, to: Int) {
  require from <= to,
    has_letters_before(marks, text, from),
    every at in from..to { not words.is_rare(text, at) }
  claim has_letters_before(marks, text, to)

  prove every at in 0..marks.size * block_size {
    words.is_ascii_letter(text, at)
      or not (words.is_letter_byte(text, at) and from <= words.char_start(text, at) < to)
  } by {
    words.is_ascii_or_rare(text, at)
  }
}

proof fn marks_words(marks: [Marks], text: Str) {
  require text.size <= Size.max_items()
  require are_marks(marks, text), has_letters_before(marks, text, text.size)
  claim every at in -1..marks.size * block_size {
    is_marked(marks, at) == words.is_in_word(text, at)
  }

  prove every at in -4..marks.size * block_size + 4 {
    has_letter(marks, at) == words.is_letter_byte(text, at)
  } by {
    words.is_ascii_or_rare(text, at)
  }

  prove every at in -4..marks.size * block_size {
    has_curly(marks, at) == words.is_curly(text, at)
      and has_straight(marks, at) == (text.bytes.get(at) == '\'')
  }
}

spec fn are_edges(is_edge: [Bool], text: Str) -> Bool {
  text.size <= Size.max_items() and text.size < is_edge.size and every at, changes in is_edge {
    changes == (words.is_in_word(text, at) != words.is_in_word(text, at - 1))
  }
}

// The edges before a word are the starts and ends of the words before it.
proof fn counts_edges(found: [Span], text: Str, is_edge: [Bool], word: Int) {
  require are_edges(is_edge, text), words.are_words(found, text, text.size), 0 <= word <= found.size

  start = found.get(word)?.start else is_edge.size
  claim rank(is_edge, start) == 2 * word
  claim if found.get(word) is some(span) {
    is_nth(span.start, is_edge, 2 * word) and is_nth(span.end, is_edge, 2 * word + 1)
  }

  decreases word

  if word == 0 {
    bits.rank_stays(is_edge, 0, start)
  } else {
    counts_edges(found, text, is_edge, word - 1)
    bits.rank_stays(is_edge, found[word - 1].end + 1, start)
  }

  if found.get(word) is some(span) { bits.rank_stays(is_edge, span.start + 1, span.end) }
}

proof fn lists_words(spans: Spans, found: [Span], text: Str) {
  require are_edges(spans.is_edge, text), words.are_words(found, text, text.size)
  claim spans.edges.size == 2 * found.size
  claim every word, span in found {
    span.start == spans.edge(2 * word) and span.end == spans.edge(2 * word + 1)
  } by {
    counts_edges(found, text, spans.is_edge, word)
    bits.nth_is(span.start, spans.is_edge, 2 * word)
  }

  counts_edges(found, text, spans.is_edge, found.size)
}
