// Reads each of the writer's comments, from `<!--` to `-->` on the same line, as a single space.
part proofs/comments

import ./words { Span }

pub const opening = "<!--"
const closing = "-->"

// Some whole lines of a manuscript, as they were written and as they're read.
pub type Prose {
  pub readonly written: Str,
  // Both are empty if there's no comment, so most text is never copied.
  edited: Text,
  spaces: List<Space>,
  // The written offset of each byte of `text()`, and then of its end.
  origins: ProofOnly<List<Int>>,
}
  claim is_reading(if @spaces.is_empty() { @written } else { @edited }, @written, @origins)
  claim @origins.last() == @written.size and are_mapped(@origins, @spaces)

// The offset of a space in the edited text, and the written offset just after its comment.
data Space { at: Size, comment_end: Size }

pub fn Prose.new(written: Str) -> Prose {
  claim result.written == written

  // A text without comments is left as it is.
  claim if has_no_comment(written, 0, written.size) {
    result.text() == written and every at in 0..=written.size { result.origin(at) == at }
  }

  var edited = "", spaces = List<Space>(), copied: Size = 0
  spec var origins: List<Int> = [0]
  while next_comment(written, copied) is some(comment) {
    // The edited text stands for all that was written before `copied`.
    invariant origins.last() == copied and copied <= written.size
    invariant is_reading(edited, written, origins) and are_mapped(origins, spaces)
    invariant every space in spaces { space.at < edited.size }
    invariant if spaces.last() is some(last) {
      last.at + 1 == edited.size
        and last.comment_end == copied
        and not has_no_comment(written, 0, written.size)
    } else {
      edited.size == 0 and copied == 0
    }

    if spaces.is_empty() { edited.reserve(written.size) }
    edited.add(written[copied..comment.start])
    spec origins = origins + range_list(copied + 1, comment.start + 1)
    spaces.push(Space { at: edited.size, comment_end: comment.end })
    edited.push(' ')
    spec origins = origins + [Int(comment.end)]
    copied = comment.end
  }

  if not spaces.is_empty() { edited.add(written[copied..]) }
  Prose {
    written,
    edited,
    spaces,
    origins: proof_only(origins + range_list(copied + 1, written.size + 1)),
  }
}

// The text with a space for each comment.
pub inline fn Prose.text(self) -> Str {
  claim is_reading(result, @written, @origins)

  if @spaces.is_empty() { @written } else { @edited }
}

// Where a byte of `text()` was written. The space for a comment is at that comment's start.
pub spec fn Prose.origin(self, offset: Int) -> Int { @origins.get(offset) else @written.size }

// Turns an offset in `text()` into one in the written text.
pub inline fn Prose.written_offset(self, offset: Size) -> Size {
  require offset <= @text().size
  claim result == @origin(offset)

  passed = @spaces.partition_point(space => space.at < offset)
  if passed == 0 { return offset }
  Space { at, comment_end } = @spaces[passed - 1]
  comment_end + (offset - at - 1)
}

// Returns the first comment that starts at or after an offset.
fn next_comment(text: [u8], from: Size) -> Span? {
  claim has_no_comment(text, from, result?.start else text.size)
  claim if result is some(found) {
    from <= found.start and is_comment(text, found.start, found.end)
  }

  // A slip can't hide anything past its own line.
  claim if result is some(found) {
    every at in found.start..found.end { text.get(at) != '\n' and text.get(at) != '\r' }
  }

  var at = from
  loop {
    invariant from <= at and has_no_comment(text, from, at)

    start = at + try text[at..].find_bytes(opening)
    at = start + opening.size

    // If this one isn't closed, nor is any later one on its line. So no byte is searched twice.
    while at < text.size and text[at] is not '\n' | '\r' {
      invariant start + 4 <= at and stays_open(text, start + 4, at)

      if text[at..].starts_with(closing) { return Span { start, end: at + closing.size } }
      at += 1
    }
  }
}
