// Shows a use of a phrase among the words around it, on one line.
import masks
import printf
import unicode
import ./blocks { block_size }
import ./output { Output }
import ./words { Span }

// The columns of context on each side.
const context_width = 28

// This is ample for that width, and keeps the work small however long a paragraph is.
const context_bytes = 8 * context_width

const title_width = 48

// The phrase is in brackets, which always start in the same column, so that its uses line up.
pub inline fn add_excerpt(edit out: Output, text: Str, span: Span) {
  Span { start, end } = span
  if not with_view(text, start - block_size, view => add_simple_lead(edit out, view)) {
    out.add(lead(text[..start]))
  }

  out.add("[")
  if not add_simple_phrase(edit out, text, span) { out.add(one_line(text[start..end])) }
  out.add("]")
  if not with_view(text, end, view => add_simple_tail(edit out, view)) {
    out.add(tail(text[end..]))
  }
}

// What `add_excerpt` prints, without the spaces that line it up.
pub fn trimmed(text: Str, span: Span) -> Text {
  var out = Output()
  add_excerpt(edit out, text, span)
  out.into_bytes().trim().utf8() else panic("an excerpt is UTF-8")
}

// Asks for the memory that `add_excerpt` will read.
pub inline fn prefetch(text: [u8], span: Span) {
  for at in [span.start - block_size, span.start, span.end, span.end + block_size] {
    text.prefetch(at)
  }
}

pub inline fn add_title(edit out: Output, text: Str, span: Span) {
  if not add_simple_phrase(edit out, text, span) {
    out.add(unicode.truncate(one_line(text[span.start..span.end]), title_width))
  }
}

fn lead(before: Str) -> Text {
  unicode.pad_start(
    last_words(one_line(before.last_bytes(context_bytes)).trim_start()),
    context_width,
  )
}

fn tail(after: Str) -> Text {
  first_words(one_line(after.first_bytes(context_bytes)).trim_end())
}

// Makes each run of whitespace one space, and disarms anything that could control a terminal.
pub fn one_line(text: Str) -> Text {
  var line = ""
  for char in text.chars {
    if not char.is_space() {
      line.push_char(char)
    } else if not line.ends_with(" ") {
      line.push(' ')
    }
  }

  printf.replace_control_chars(line)
}

fn last_words(text: Str) -> Text {
  if unicode.display_width(text) <= context_width { return text }
  kept = unicode.truncate_start(text, context_width, ellipsis: "")
  if kept.cut(' ').1 is some(whole_words) and not whole_words.is_empty() { return "…{whole_words}" }
  unicode.truncate_start(text, context_width)
}

fn first_words(text: Str) -> Text {
  if unicode.display_width(text) <= context_width { return text }
  kept = unicode.truncate(text, context_width, ellipsis: "")
  if kept.cut_last(' ') is (whole_words, some(_)) and not whole_words.is_empty() {
    return "{whole_words}…"
  }

  unicode.truncate(text, context_width)
}

// The rest of this file is a shortcut for *simple* text, where each character is either ASCII
// whitespace, or one column wide and safe to print. Each `add_simple` function gives the answer of
// the code above, or else returns false and adds nothing.

inline fn add_simple_lead(edit out: Output, view: [u8]) -> Bool {
  shape = Shape.of(view)
  from = block_size - context_size(size => (~shape.columns >> (block_size - size)).count_ones())
  if from == block_size { return false }

  cut = masks.first_set_bit(shape.spaces & ~blocks.bits_below(from))
  if shape.others != 0 or shape.marks() & blocks.bits_below(from) == 0 or cut >= block_size - 1 {
    return false
  }

  shown = ~blocks.bits_below(cut + 1)
  width = (shape.columns & shown).count_ones()
  if width == 0 { return false }

  out.add_spaces(context_width - 1 - width)
  out.add("…")
  add_bytes(edit out, view, shown & ~shape.extra_spaces)
  true
}

inline fn add_simple_tail(edit out: Output, view: [u8]) -> Bool {
  shape = Shape.of(view)
  context =
    blocks.bits_below(context_size(size => (~shape.columns & blocks.bits_below(size)).count_ones()))
  cuts = shape.spaces & shape.columns & context
  if shape.others != 0 or shape.marks() & ~context == 0 or cuts <= 1 { return false }

  add_bytes(edit out, view, blocks.bits_below(cuts.bit_width() - 1) & ~shape.extra_spaces)
  out.add("…")
  true
}

inline fn add_simple_phrase(edit out: Output, text: [u8], span: Span) -> Bool {
  if span.end - span.start > title_width { return false }

  phrase = blocks.bits_below(span.end - span.start)
  with_view(text, span.start, view => {
    shape = Shape.of(view)
    if shape.others & phrase != 0 { return false }
    add_bytes(edit out, view, phrase & ~shape.extra_spaces)
    true
  })
}

// A view is a block, and room after it to load a block from any of its bytes.
const view_size = 2 * block_size

// Any part of the view that's outside the text has spaces.
inline fn with_view(text: [u8], from: Int, use: fn([u8]) -> Bool) -> Bool {
  if 0 <= from <= text.size - view_size { return use(text[from..from + view_size]) }
  use(padded_view(text, from))
}

fn padded_view(text: [u8], from: Int) -> [u8; view_size] {
  var view = [u8(' '); view_size]
  (start, end) = (max(from, 0), min(from + view_size, text.size))
  view[start - from..end - from].copy_from(text[start..end])
  view
}

// A block's masks.
data Shape {
  spaces: u64,
  // The spaces that follow another.
  extra_spaces: u64,
  // The first byte of each character that takes a column.
  columns: u64,
  // The first byte of each character that isn't simple.
  others: u64,
}

inline fn Shape.of(view: [u8]) -> Shape {
  require view.size == view_size

  spaces = blocks.equal_to(view, ' ') | blocks.between(view, '\t', '\r')
  extra_spaces = spaces & (spaces <<% 1)
  later_bytes = blocks.between(view, 0x80, 0xbf)

  // From À to ſ.
  latin_letters = blocks.between(view, 0xc3, 0xc5)
  simple = spaces | blocks.between(view, '!', '~') | latin_letters | blocks.typographic(view)
  Shape {
    spaces,
    extra_spaces,
    columns: ~(later_bytes | extra_spaces),
    others: ~(simple | later_bytes),
  }
}

// The columns that aren't blank.
inline fn Shape.marks(self) -> u64 { @columns & ~@spaces }

// Returns how many bytes fill the context, given a count of the bytes in a stretch that take no
// column. If a block is too short to tell, it returns 0.
inline fn context_size(hidden_in: fn(Int) -> Int) -> Int {
  var size = context_width + hidden_in(context_width)
  while size < block_size {
    needed = context_width + hidden_in(size)
    if needed == size { return size }
    size = needed
  }

  0
}

// Adds the bytes that a mask picks, one run at a time, with spaces for tabs and line breaks.
inline fn add_bytes(edit out: Output, view: [u8], picked: u64) {
  require view.size == view_size

  var rest = picked
  while rest != 0 {
    from = masks.first_set_bit(rest)
    carried = rest +% (u64(1) << from)
    out.add_with(block_size, (edit room) => {
      var row = [u8(0); block_size]
      for k in 0..block_size { row[k] = max(view[from + k], ' ') }
      for k in 0..block_size { room[k] = row[k] }
      masks.first_set_bit(carried) - from
    })

    rest &= carried
  }
}
