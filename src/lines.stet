// Finds a manuscript's lines, and reads one at a time.
import unicode
import cpu/simd512
import ./blocks
import ./comments { Prose }
import ./positions { follows_line_end, is_between_lines }
import ./proofs/bits

pub const line_ends = ascii_set("\r\n")

// A line without the space around it, as it was written and with a space for each comment. `next`
// is the offset of the line after it.
pub data Line { written: Str, text: Text, next: Size }

pub fn line_at(text: Str, start: Size) -> Line {
  claim is_between_lines(text, result.next)
    and min(start + 1, text.size) <= result.next <= text.size

  end = start + text.bytes[start..].find_in_or_end(line_ends)
  next = if text[end..].starts_with("\r\n") { end + 2 } else { min(end + 1, text.size) }

  // Joining a file for each chapter can leave a byte-order mark in front of each heading.
  written = unicode.trim(text[start..end].trim_prefix("\u{feff}"))
  prose = Prose(written)
  Line { written, text: unicode.trim(prose.text()), next }
}

pub fn follows_blank_line(text: Str, at: Size) -> Bool {
  at > 0 and line_at(text, line_before(text, at)).text.is_empty()
}

// Leaves out the lines that have no bytes.
pub spec fn starts_line(text: [u8], at: Int) -> Bool {
  (at == 0 or ends_line(text, at - 1)) and not ends_line(text, at)
}

pub spec fn ends_line(text: [u8], at: Int) -> Bool { text.get(at) == '\n' or text.get(at) == '\r' }

pub simd fn line_starts(text: [u8]) -> List<Size> {
  claim bits.is_rising(result)
  claim every at in result { at < text.size and starts_line(text, at) }
  claim every at in 0..text.size {
    if starts_line(text, at) { result.has(at) }
  }

  simd512.enable()
  spec passes = range_list(0, blocks.count(text) * 64).map(at => starts_line(text, at))
  var starts = blocks.Collector(), carry: u64 = 1
  blocks.for_each(text, (at, row) => {
    invariant bits.lists(starts.list(), passes, at)
    invariant carry == if at == 0 or ends_line(text, at - 1) { 1 } else { 0 }

    ends = blocks.equal_to(row, '\n') | blocks.equal_to(row, '\r')
    firsts = ((ends <<% 1) | carry) & ~ends
    prove every k in 0..64 { has_bit(ends, k) == ends_line(text, at + k) }

    proof bits.lists_mask(firsts, passes, at)
    starts.add(firsts, before => at + before.count_ones())
    carry = ends >> 63
  })

  var found = starts.into_list()
  proof bits.lists_each_once(found, passes)
  if found.last() == text.size { found.pop() }
  found
}

// Returns the start of the line before the one at `start`.
pub fn line_before(text: [u8], start: Size) -> Size {
  claim if follows_line_end(text, start) {
    result < start
      and is_between_lines(text, result)
      and every at in result + 1..start { not follows_line_end(text, at) }
  }

  end = start - if text[..start].ends_with("\r\n") { 2 } else { 1 }
  (text[..end].find_last_where(byte => line_ends.has(byte)) else -1) + 1
}
