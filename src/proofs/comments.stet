// Says what a comment is, and what it means to read each one as a space.
part of comments

spec fn is_comment(text: [u8], start: Int, end: Int) -> Bool {
  appears_at(text, "<!--", start)
    and start + 4 <= end - 3
    and stays_open(text, start + 4, end - 3)
    and appears_at(text, "-->", end - 3)
}

spec fn stays_open(text: [u8], from: Int, to: Int) -> Bool {
  every at in from..to {
    text.get(at) != '\n' and text.get(at) != '\r' and not appears_at(text, "-->", at)
  }
}

// No comment starts in this range.
spec fn has_no_comment(text: [u8], from: Int, to: Int) -> Bool {
  every start in from..to {
    every end in start..=text.size { not is_comment(text, start, end) }
  }
}

// From the start of what was written, each byte stands for the comment that comes next, if one
// does. Otherwise it's the byte that comes next.
spec fn is_reading(text: [u8], written: [u8], origins: [Int]) -> Bool {
  origins.size == text.size + 1
    and origins[0] == 0
    and every at, byte in text { stands_for(byte, written, origins[at], origins[at + 1]) }
}

spec fn stands_for(byte: u8, written: [u8], start: Int, end: Int) -> Bool {
  (byte == ' ' and is_comment(written, start, end))
    or (written.get(start) == byte and end == start + 1 and has_no_comment(written, start, end))
}

// Between one space and the next, offsets are all shifted by the same amount.
spec fn are_mapped(origins: [Int], spaces: [Space]) -> Bool {
  (every offset, origin in origins {
    if offset <= (spaces.first()?.at else offset) { origin == offset }
  })
    and every index, space in spaces {
      every offset, origin in origins {
        if space.at < offset <= (spaces.get(index + 1)?.at else offset) {
          origin == space.comment_end + offset - space.at - 1
        }
      }
    }
}
