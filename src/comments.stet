// Reads each of the writer's comments, from `<!--` to `-->` on the same line, as a single space.
import ./words { Span }

pub const opening = "<!--"
const closing = "-->"

// Some whole lines of a manuscript, as they were written and as they're read.
pub type Prose {
  pub readonly written: Str,
  // Both are empty if there's no comment, so most text is never copied.
  edited: Text = "",
  spaces: List<Space> = [],
}

// The offset of a space in the edited text, and the written comment that it stands for.
data Space { at: Size, comment: Span }

pub fn Prose.new(written: Str) -> Prose {
  var edited = "", spaces = List<Space>(), copied: Size = 0
  while next_comment(written, copied) is some(comment) {
    if spaces.is_empty() { edited.reserve(written.size) }
    edited.add(written[copied..comment.start])
    spaces.push(Space { at: edited.size, comment })
    edited.push(' ')
    copied = comment.end
  }

  if not spaces.is_empty() { edited.add(written[copied..]) }
  Prose { written, edited, spaces }
}

// The text with a space for each comment.
pub inline fn Prose.text(self) -> Str {
  if @spaces.is_empty() { @written } else { @edited }
}

// Where a byte of `text()` was written. The space for a comment is at that comment's start.
pub spec fn Prose.origin(self, offset: Int) -> Int {
  offset + @spaces.sum(space => if space.at < offset {
    space.comment.end - space.comment.start - 1
  } else {
    0
  })
}

// Turns an offset in `text()` into one in the written text.
pub inline fn Prose.written_offset(self, offset: Size) -> Size {
  passed = @spaces.partition_point(space => space.at < offset)
  if passed == 0 { return offset }
  Space { at, comment } = @spaces[passed - 1]
  comment.end + (offset - at - 1)
}

// Returns the first comment that starts at or after an offset.
fn next_comment(text: [u8], from: Size) -> Span? {
  var at = from
  loop {
    start = at + try text[at..].find_bytes(opening)
    at = start + opening.size

    // If this one isn't closed, nor is any later one on its line. So no byte is searched twice.
    while at < text.size and text[at] is not '\n' | '\r' {
      if text[at..].starts_with(closing) { return Span { start, end: at + closing.size } }
      at += 1
    }
  }
}
