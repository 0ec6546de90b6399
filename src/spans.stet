// Finds all of a text's words, 64 bytes at a time, by the rules of `words.next`.
part proofs/spans

import masks
import cpu/simd512
import ./blocks { block_size }
import ./proofs/bits { is_nth, nth, rank }
import ./words { Span }

// An offset is stored in 16 bits, and counts from the start of its page.
pub const page_size = 1 << 16

const group_size = 256

pub type Spans {
  // Each word's start, and then its end.
  pub readonly edges: List<u16>,
  // How many edges come before the end of each page.
  pub readonly page_ends: List<Size>,
  // For each group of edges, the page that its first one is in.
  first_pages: List<Size>,
  // The words that follow a blank line, or any of . ! ? and …
  pub readonly after_stops: List<Size>,
  // Whether a word starts or ends at each byte.
  is_edge: ProofOnly<List<Bool>>,
}
  claim @edges.size == rank(@is_edge, @is_edge.size)
  claim are_paged(@edges, @page_ends, @is_edge)
  claim every group, page in @first_pages {
    (@page_ends.get(page - 1) else 0) <= group * group_size
  }

// The offset of a word's start, for an even edge, or of its end.
pub spec fn Spans.edge(self, edge: Int) -> Int { nth(@is_edge, edge) }

pub fn Spans.new(text: Str) -> Spans {
  claim if words.spans(text) returns found {
    result.count() == found.size and every word, span in found {
      result.edge(2 * word) == span.start and result.edge(2 * word + 1) == span.end
    }
  }

  var marks = mark_bytes(text)
  mark_rare_letters(edit marks, text)
  proof marks_words(marks, text)
  spans = find_edges(marks)
  proof if words.spans(text) returns found { lists_words(spans, found, text) }
  spans
}

pub fn Spans.count(self) -> Size { @edges.size / 2 }

pub inline fn Spans.start(self, word: Int) -> Size { @offset(2 * word) }

pub inline fn Spans.end(self, word: Int) -> Size { @offset(2 * word + 1) }

pub fn Spans.list(self) -> List<Span> {
  List.filled_by(@count(), word => Span { start: @start(word), end: @end(word) })
}

inline fn Spans.offset(self, edge: Int) -> Size {
  claim result == @edge(edge) by { bits.nth_is(result, @is_edge, edge) }

  if edge < @page_ends[0] { return @edges[edge] }

  var page = @first_pages[edge / group_size]
  while @page_ends[page] <= edge { page += 1 }

  page * page_size + @edges[edge]
}

// A block's masks. `letters` has every byte of a letter or a digit, and the others mark just the
// first byte of a character.
data Marks {
  letters: u64,
  straight_apostrophes: u64,
  curly_apostrophes: u64,
  stops: u64,
  line_feeds: u64,
  returns: u64,
  // The characters that have to be looked up one by one.
  rare: u64,
}

simd fn mark_bytes(text: [u8]) -> List<Marks> {
  claim are_marks(result, text)
  claim every at in 0..result.size * block_size {
    has_letter(result, at) == words.is_ascii_letter(text, at)
  }

  simd512.enable()
  var marks = List<Marks>()
  marks.reserve_exact(blocks.count(text))
  blocks.for_each(text, (at, row) => {
    invariant at == marks.size * block_size
    invariant every block, here in marks {
      here.describe(text, block * block_size) and every k in 0..block_size {
        has_bit(here.letters, k) == words.is_ascii_letter(text, block * block_size + k)
      }
    }

    marks.push(Marks.of(row))
  })

  marks
}

inline fn Marks.of(row: [u8]) -> Marks {
  require row.size == blocks.row_size
  claim result.describe(row, 0)
  claim every k in 0..block_size { has_bit(result.letters, k) == words.is_ascii_letter(row, k) }

  typographic = blocks.typographic(row)
  ellipses = typographic & blocks.equal_to(row[2..], 0xa6)
  Marks {
    letters: masks.bitmask_x64(k => (row[k] | 0x20) -% 'a' < 26) | blocks.between(row, '0', '9'),
    straight_apostrophes: blocks.equal_to(row, '\''),
    curly_apostrophes: typographic & blocks.equal_to(row[2..], 0x99),
    stops: masks.bitmask_x64(k => (row[k] == '.') | (row[k] == '!') | (row[k] == '?')) | ellipses,
    line_feeds: blocks.equal_to(row, '\n'),
    returns: blocks.equal_to(row, '\r'),
    rare: masks.bitmask_x64(k => row[k] >= 0xc0) & ~typographic,
  }
}

// An accent or a joiner that continues a word counts as a letter from here on.
fn mark_rare_letters(edit marks: [Marks], text: Str) {
  proved require are_marks(marks, text) and has_letters_before(marks, text, 0)
  claim are_marks(marks, text) and has_letters_before(marks, text, text.size)

  for block in 0..marks.size {
    var rare = marks[block].rare
    spec var done = block * block_size
    while rare != 0 {
      invariant block * block_size <= done <= (block + 1) * block_size
      invariant are_marks(marks, text) and has_letters_before(marks, text, done)
      invariant every k in 0..block_size {
        has_bit(rare, k)
          == (block * block_size + k >= done and words.is_rare(text, block * block_size + k))
      }

      at = block * block_size + masks.first_set_bit(rare)
      proof passes_usual(marks, text, done, at)
      rare = masks.clear_first_set_bit(rare)
      mark_if_letter(edit marks, text, at)
      spec done = at + 1
    }
  }
}

inline fn mark_if_letter(edit marks: [Marks], text: Str, at: Size) {
  proved require are_marks(marks, text)
    and has_letters_before(marks, text, at)
    and words.is_rare(text, at)
  claim are_marks(marks, text) and has_letters_before(marks, text, at + 1)

  proof words.reads_char(text, at)
  (char, size) = text.bytes.decode_char(at) else panic("the text is UTF-8")

  prove has_letter(marks, at - 1) == words.is_letter_byte(text, at - 1) by {
    words.is_ascii_or_rare(text, at - 1)
  }

  if words.is_letter_or_digit(char)
      or (at > 0
        and is_letter_at(marks, at - 1)
        and words.continues_word(char, text.bytes[at + size..])) {
    for byte in at..at + size {
      invariant every other in 0..marks.size * block_size {
        has_letter(marks, other) == (has_letter(old marks, other) or at <= other < byte)
      }

      marks[byte / block_size].letters |= u64(1) << (byte % block_size)
    }
  }
}

fn is_letter_at(marks: [Marks], at: Size) -> Bool {
  (marks[at / block_size].letters >> (at % block_size)) & 1 == 1
}

simd fn find_edges(marks: [Marks]) -> Spans {
  claim result.is_edge == marked_edges(marks)

  spec is_edge = marked_edges(marks)
  var edges = List<u16>(), page_ends = List<Size>(), after_stops = blocks.Collector()

  // The list is written past its end, which saves a branch for each item. An apostrophe can
  // only make fewer words.
  most_words = marks.sum(block => (block.letters & ~(block.letters <<% 1)).count_ones())
  edges.grow_to(2 * most_words + block_size, 0)
  var edge_count: Size = 0, carries = Carries {}
  for block, here in marks {
    invariant carries.lead_into(marks, block * block_size)
    invariant edge_count == rank(is_edge, block * block_size) and edge_count <= edges.size
    invariant page_ends.size == max(block - 1, 0) / (page_size / block_size)
    invariant every end in page_ends { end <= edge_count }
    invariant are_paged(edges, page_ends + [edge_count], is_edge)

    if block > 0 and block % (page_size / block_size) == 0 { page_ends.push(edge_count) }
    next_letters = if block + 1 < marks.size { marks[block + 1].letters } else { 0 }
    spec carried = carries
    (changes, stopped) = carries.advance(here, next_letters)
    proof advances(marks, block, carried, next_letters)

    after_stops.add(stopped, before => (edge_count + (changes & before).count_ones()) / 2)
    list_edges(
      changes,
      u16.wrap(block * block_size),
      edit edges[edge_count..edge_count + block_size],
      proof_only(is_edge),
      proof_only(block * block_size),
    )
    edge_count += changes.count_ones()
  }

  edges.truncate(edge_count)
  page_ends.push(edge_count)

  var first_pages = List<Size>()
  for page, end in page_ends {
    invariant (page_ends.get(page - 1) else 0) <= first_pages.size * group_size

    first_pages.grow_to(end.ceil_div(group_size), page)
  }

  Spans {
    edges,
    page_ends,
    first_pages,
    after_stops: after_stops.into_list(),
    is_edge: proof_only(is_edge),
  }
}

// The bits that one block passes to the next.
data Carries {
  letter: u64 = 0,
  apostrophe: u64 = 0,
  word: u64 = 0,
  line_feed: u64 = 0,
  carriage_return: u64 = 0,
  stop: u64 = 0,
}

// Returns where words start or end in a block, and where they start after a stop.
inline fn Carries.advance(edit self, marks: Marks, next_letters: u64) -> (u64, u64) {
  letters = marks.letters
  curly = @between_letters(letters, next_letters, 3) & marks.curly_apostrophes
  in_words = @in_words(marks, next_letters)
  changes = in_words ^ ((in_words <<% 1) | @word)
  (@letter, @apostrophe, @word) = (letters >> 63, (curly >> 63) | (curly >> 62), in_words >> 63)

  stops = marks.stops
    | (marks.line_feeds & run_through(~in_words, marks.line_feeds, edit @line_feed))
    | (marks.returns & run_through(~in_words, marks.returns, edit @carriage_return))
  (changes, in_words & run_through(~in_words, stops, edit @stop))
}

inline fn Carries.in_words(self, marks: Marks, next_letters: u64) -> u64 {
  straight = @between_letters(marks.letters, next_letters, 1) & marks.straight_apostrophes
  curly = @between_letters(marks.letters, next_letters, 3) & marks.curly_apostrophes
  marks.letters | straight | curly | (curly <<% 1) | (curly <<% 2) | @apostrophe
}

// Marks where a character of `size` bytes would have a letter on each side.
inline fn Carries.between_letters(self, letters: u64, next_letters: u64, size: Int) -> u64 {
  require 1 <= size <= 3

  ((letters <<% 1) | @letter) & ((letters >> size) | (next_letters <<% (64 - size)))
}

// Adds marks to the gaps that they're in, so that a carry runs from a gap's first mark to its end.
// Of the marks and the words, that leaves the gap's later marks and the first byte of the next
// word.
inline fn run_through(gaps: u64, marks: u64, edit carry: u64) -> u64 {
  sum = gaps +% marks +% carry
  carry = (marks | (gaps & ~sum)) >> 63
  sum
}

// Lists the position of each change, counting from `base`. The rest of `out` is left with junk.
inline fn list_edges(
  changes: u64,
  base: u16,
  edit out: [u16],
  is_edge: ProofOnly<List<Bool>>,
  at: ProofOnly<Int>,
) {
  require out.size == block_size
  proved require 0 <= at <= is_edge.size - block_size and base + block_size <= page_size
  proved require every k in 0..block_size { has_bit(changes, k) == is_edge[at + k] }
  claim rank(is_edge, at + block_size) == rank(is_edge, at) + changes.count_ones()
  claim every n in 0..changes.count_ones() {
    is_nth(at - base + out[n], is_edge, rank(is_edge, at) + n)
  }

  proof bits.ranks_bits(changes, is_edge, at, block_size)
  var count = 0, bases = [base; 8]
  for part in 0..8 {
    invariant rank(is_edge, at) + count == rank(is_edge, at + 8 * part) and 0 <= count <= 8 * part
    invariant every k in 0..8 { bases[k] == base +% u16(8 * part) }
    invariant every n in 0..count { is_nth(at - base + out[n], is_edge, rank(is_edge, at) + n) }

    byte = u8.wrap(changes >> (8 * part))
    proof blocks.lists_byte(byte, is_edge, at + 8 * part)
    blocks.list_bits(byte, bases, edit out[count..count + 8])
    for k in 0..8 { bases[k] = bases[k] +% 8 }
    count += byte.count_ones()
  }
}
