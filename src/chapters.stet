// Scans a manuscript for its headings, to split it into chapters or cut it into pieces.
part proofs/chapters

import ./comments
import ./headings { Headings, may_underline }
import ./lines {
  ends_line, follows_blank_line, line_at, line_before, line_ends, line_starts, starts_line,
}
import ./positions { follows_line_end, is_between_lines }
import ./prefixes { Prefixes }
import ./words { Span }

const indentation = ascii_set(" \t")

// Finds headings quickly, by ruling out most lines by their first bytes.
pub type Splitter { headings: Headings, first_bytes: Prefixes }

pub fn Splitter.new(headings: Headings = Headings()) -> Splitter {
  var first_bytes = usual_first_bytes
  for marker in headings.markers {
    first_bytes.add(marker.text.size, (at, byte) => byte == marker.text[at])
  }

  Splitter { headings, first_bytes }
}

const usual_first_bytes = list_first_bytes()

// Most lines are ruled out by how they start. So each kind of heading, and an underline, has to
// match a pattern here, both with its indentation and without.
fn list_first_bytes() -> Prefixes {
  var starts = Prefixes()
  starts.add(1, (_, byte) => headings.decoration.has(byte) or byte is '#' | '0'..='9' | 0x0b | 0x0c)
  for word in headings.first_words {
    starts.add(word.size + 1, (at, byte) => {
      if at < word.size { byte.lower_ascii() == word[at] } else { not byte.is_letter() }
    })
  }

  // A Roman numeral, which no other letter follows.
  starts.add(4, (at, byte) => "ivxlc".has(byte.lower_ascii()) or (at > 0 and not byte.is_letter()))

  // A line so short that the last pattern would reach into the next one.
  for size in 2..=3 {
    starts.add(size, (at, byte) => at < size - 1 or line_ends.has(byte))
  }

  // A comment among these bytes may hide how the line really starts.
  for start in 0..prefixes.depth {
    starts.add(
      start + comments.opening.size,
      (at, byte) => at < start or byte == comments.opening[at - start],
    )
  }

  // A byte-order mark or a space that isn't ASCII, but not a quotation mark or a dash.
  starts.add(1, (_, byte) => byte is 0xc2 | 0xe1 | 0xe3 | 0xef)
  starts.add(3, (at, byte) => [byte == 0xe2, true, byte is not 0x90..=0x9e][at])
  starts
}

// Returns the stretches of text between headings, in order. Some may be empty.
pub fn Splitter.split(self, text: Str) -> List<Span> {
  claim every chapter in result {
    is_between_lines(text, chapter.start) and is_between_lines(text, chapter.end)
  }

  // Nothing is left out but the lines of headings.
  claim result.first()?.start == 0 and result.last()?.end == text.size
  claim every later in 1..result.size {
    if @end_of_break(text, result[later - 1]) returns next { next == result[later].start }
  }

  // No chapter has a heading in it, among the lines that aren't ruled out by how they start.
  claim if @suspects(text) returns suspects {
    every at in suspects {
      if @is_break(text, at) returns true {
        every chapter in result { not chapter.start <= at < chapter.end }
      }
    }
  }

  var chapters = List<Span>(), start: Size = 0
  suspects = @suspects(text)
  for done, at in suspects {
    invariant is_between_lines(text, start)
    invariant every chapter in chapters {
      is_between_lines(text, chapter.start) and is_between_lines(text, chapter.end)
    }

    invariant every later in 1..=chapters.size {
      if @end_of_break(text, chapters[later - 1]) returns next {
        next == (chapters.get(later)?.start else start)
      }
    }

    invariant every chapter in chapters {
      every later in suspects[done..] { chapter.end <= later }
    }

    invariant every earlier in suspects[..done] {
      if @is_break(text, earlier) returns true {
        earlier < start and every chapter in chapters { not chapter.start <= earlier < chapter.end }
      }
    }

    if @end_of_break(text, Span { start, end: at }) is some(next) {
      chapters.push(Span { start, end: at })
      start = next
    }
  }

  chapters.push(Span { start, end: text.size })
  chapters
}

// If a heading comes just after a chapter, returns the offset of the line after that.
fn Splitter.end_of_break(self, text: Str, chapter: Span) -> Size? {
  Span { start, end } = chapter
  @headings.end_of(text, end, () => end == start or follows_blank_line(text, end))
}

// Whether the line at `at` is a heading, even without another just before it.
fn Splitter.is_break(self, text: Str, at: Size) -> Bool {
  @headings.end_of(text, at, () => follows_blank_line(text, at)) is not none
}

// A heading that may underline the line before has to stay in the same piece as that line.
fn Splitter.may_cut(self, text: Str, at: Size) -> Bool {
  @is_break(text, at) and (follows_blank_line(text, at) or not may_underline(text, at))
}

// Looks in any stretch of a manuscript's bytes for a place to cut it, so that splitting the two
// parts finds the same headings as splitting the whole. That's the start of a heading, unless it
// may also underline the line before.
pub fn Splitter.find_cut(self, bytes: [u8]) -> Size? {
  claim if result is some(cut) { cut < bytes.size and follows_line_end(bytes, cut) }

  // Whatever text the bytes came from, the cut is at a heading that underlines nothing.
  claim every text: Text, from: Size {
    if result is some(cut)
        and appears_at(text, bytes, from)
        and @may_cut(text, from + cut) returns is_safe {
      is_safe
    }
  }

  first_end = try bytes.find_in(line_ends)
  start = first_end + if bytes[first_end..].starts_with("\r\n") { 2 } else { 1 }
  last_end = try bytes.find_last_where(byte => line_ends.has(byte))
  whole_lines = try bytes[start..last_end + 1].utf8()
  for at in @suspects(whole_lines) {
    if @may_cut(whole_lines, at) {
      prove every text: Text, from: Size {
        if appears_at(text, bytes, from) and @may_cut(text, from + start + at) returns is_safe {
          is_safe
        }
      } by {
        breaks_whole(self, text, whole_lines, from + start, at)
      }

      return start + at
    }
  }

  none
}

// Returns the starts of the lines that may be headings, in order.
fn Splitter.suspects(self, text: Str) -> List<Size> {
  claim every later in 0..result.size {
    every earlier in 0..later { result[earlier] <= result[later] }
  }

  claim every at in result { at < text.size and is_between_lines(text, at) }
  claim every at in 0..text.size {
    if starts_line(text, at) and @may_start(text, at) returns true { result.has(at) }
  }

  var found = List<Size>()
  starts = line_starts(text)
  for done, at in starts {
    invariant every later in 0..found.size {
      every earlier in 0..later { found[earlier] <= found[later] }
    }

    invariant every suspect in found { suspect < text.size and is_between_lines(text, suspect) }
    invariant every suspect in found {
      every later in starts[done..] { suspect < later }
    }

    invariant every earlier in starts[..done] {
      if @may_start(text, earlier) returns true { found.has(earlier) }
    }

    if @may_start(text, at) {
      if at > 0 and may_underline(text, at) and found.last() != line_before(text, at) {
        found.push(line_before(text, at))
      }

      found.push(at)
    }
  }

  found
}

inline fn Splitter.may_start(self, text: [u8], at: Size) -> Bool {
  @first_bytes.may_match(text[at..]) and @first_bytes.may_match(text[text.skip(at, indentation)..])
}
