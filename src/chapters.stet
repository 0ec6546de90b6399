// Finds the chapter breaks in a manuscript.
part proofs/chapters

import unicode
import ./comments
import ./lines {
  Line, ends_line, follows_blank_line, line_at, line_before, line_ends, line_starts, starts_line,
}
import ./numerals { after_number, after_ordinal, is_numeral, number_words }
import ./positions { follows_line_end, is_between_lines }
import ./prefixes { Prefixes }
import ./punctuation
import ./words { Span, cut_word, is_one_of }

const indentation = ascii_set(" \t")
const decoration = ascii_set("*_=-~[] \t")

// A longer line that starts with "Chapter 2" or the like is taken for a paragraph.
const max_heading_words = 20

const numbered_divisions: List<Text> = ["chapter", "part", "book"]

const named_divisions: List<Text> = [
  "prologue", "epilogue", "interlude", "preface", "foreword", "afterword",
]

// One of the writer's markers, without the space around it.
data Marker { text: Text, ends_in_space: Bool }

fn Marker.of(typed: Str) -> Marker {
  Marker {
    text: unicode.trim(typed),
    ends_in_space: typed.char_list().last() is some(last) and last.is_space(),
  }
}

fn Marker.starts(self, line: Str) -> Bool {
  rest = line.strip_prefix(@text) else return false
  (next, _) = rest.bytes.decode_char(0) else return true
  next.is_space() or not @ends_in_space
}

// The rules for headings. A line that starts with one of the writer's markers counts as one too.
pub type Headings { markers: List<Marker>, first_bytes: Prefixes }

pub fn Headings.new(typed_markers: [Text] = []) -> Headings {
  markers = typed_markers.map(typed => Marker.of(typed))
  var first_bytes = usual_first_bytes
  for marker in markers {
    first_bytes.add(marker.text.size, (at, byte) => byte == marker.text[at])
  }

  Headings { markers, first_bytes }
}

const usual_first_bytes = list_first_bytes()

// Most lines are ruled out by how they start. So each kind of heading, and an underline, has to
// match a pattern here, both with its indentation and without.
fn list_first_bytes() -> Prefixes {
  var starts = Prefixes()
  starts.add(1, (_, byte) => decoration.has(byte) or byte is '#' | '0'..='9' | 0x0b | 0x0c)
  for word in numbered_divisions + named_divisions + number_words.keys() {
    starts.add(word.size + 1, (at, byte) => {
      if at < word.size { byte.lower_ascii() == word[at] } else { not byte.is_letter() }
    })
  }

  // A Roman numeral, which no other letter follows.
  starts.add(4, (at, byte) => "ivxlc".has(byte.lower_ascii()) or (at > 0 and not byte.is_letter()))

  // A line so short that the last pattern would reach into the next one.
  for size in 2..=3 {
    starts.add(size, (at, byte) => at < size - 1 or line_ends.has(byte))
  }

  // A comment among these bytes may hide how the line really starts.
  for start in 0..prefixes.depth {
    starts.add(
      start + comments.opening.size,
      (at, byte) => at < start or byte == comments.opening[at - start],
    )
  }

  // A byte-order mark or a space that isn't ASCII, but not a quotation mark or a dash.
  starts.add(1, (_, byte) => byte is 0xc2 | 0xe1 | 0xe3 | 0xef)
  starts.add(3, (at, byte) => [byte == 0xe2, true, byte is not 0x90..=0x9e][at])
  starts
}

// Returns the stretches of text between headings, in order. Some may be empty.
pub fn Headings.split(self, text: Str) -> List<Span> {
  claim every chapter in result {
    is_between_lines(text, chapter.start) and is_between_lines(text, chapter.end)
  }

  // Nothing is left out but the lines of headings.
  claim result.first()?.start == 0 and result.last()?.end == text.size
  claim every later in 1..result.size {
    if @end_of_break(text, result[later - 1]) returns next { next == result[later].start }
  }

  // No chapter has a heading in it, among the lines that aren't ruled out by how they start.
  claim if @suspects(text) returns suspects {
    every at in suspects {
      if @is_break(text, at) returns true {
        every chapter in result { not chapter.start <= at < chapter.end }
      }
    }
  }

  var chapters = List<Span>(), start: Size = 0
  suspects = @suspects(text)
  for done, at in suspects {
    invariant is_between_lines(text, start)
    invariant every chapter in chapters {
      is_between_lines(text, chapter.start) and is_between_lines(text, chapter.end)
    }

    invariant every later in 1..=chapters.size {
      if @end_of_break(text, chapters[later - 1]) returns next {
        next == (chapters.get(later)?.start else start)
      }
    }

    invariant every chapter in chapters {
      every later in suspects[done..] { chapter.end <= later }
    }

    invariant every earlier in suspects[..done] {
      if @is_break(text, earlier) returns true {
        earlier < start and every chapter in chapters { not chapter.start <= earlier < chapter.end }
      }
    }

    if @end_of_break(text, Span { start, end: at }) is some(next) {
      chapters.push(Span { start, end: at })
      start = next
    }
  }

  chapters.push(Span { start, end: text.size })
  chapters
}

// If a heading comes just after a chapter, returns the offset of the line after that.
fn Headings.end_of_break(self, text: Str, chapter: Span) -> Size? {
  Span { start, end } = chapter
  @heading_end(text, end, () => end == start or follows_blank_line(text, end))
}

// Whether the line at `at` is a heading, even without another just before it.
fn Headings.is_break(self, text: Str, at: Size) -> Bool {
  @heading_end(text, at, () => follows_blank_line(text, at)) is not none
}

// A heading that may underline the line before has to stay in the same piece as that line.
fn Headings.may_cut(self, text: Str, at: Size) -> Bool {
  @is_break(text, at) and (follows_blank_line(text, at) or not may_underline(text, at))
}

// Looks in any stretch of a manuscript's bytes for a place to cut it, so that splitting the two
// parts finds the same headings as splitting the whole. That's the start of a heading, unless it
// may also underline the line before.
pub fn Headings.find_cut(self, bytes: [u8]) -> Size? {
  claim if result is some(cut) { cut < bytes.size and follows_line_end(bytes, cut) }

  // Whatever text the bytes came from, the cut is at a heading that underlines nothing.
  claim every text: Text, from: Size {
    if result is some(cut)
        and appears_at(text, bytes, from)
        and @may_cut(text, from + cut) returns is_safe {
      is_safe
    }
  }

  first_end = try bytes.find_in(line_ends)
  start = first_end + if bytes[first_end..].starts_with("\r\n") { 2 } else { 1 }
  last_end = try bytes.find_last_where(byte => line_ends.has(byte))
  whole_lines = try bytes[start..last_end + 1].utf8()
  for at in @suspects(whole_lines) {
    if @may_cut(whole_lines, at) {
      prove every text: Text, from: Size {
        if appears_at(text, bytes, from) and @may_cut(text, from + start + at) returns is_safe {
          is_safe
        }
      } by {
        breaks_whole(self, text, whole_lines, from + start, at)
      }

      return start + at
    }
  }

  none
}

// Returns the starts of the lines that may be headings, in order.
fn Headings.suspects(self, text: Str) -> List<Size> {
  claim every later in 0..result.size {
    every earlier in 0..later { result[earlier] <= result[later] }
  }

  claim every at in result { at < text.size and is_between_lines(text, at) }
  claim every at in 0..text.size {
    if starts_line(text, at) and @may_start(text, at) returns true { result.has(at) }
  }

  var found = List<Size>()
  starts = line_starts(text)
  for done, at in starts {
    invariant every later in 0..found.size {
      every earlier in 0..later { found[earlier] <= found[later] }
    }

    invariant every suspect in found { suspect < text.size and is_between_lines(text, suspect) }
    invariant every suspect in found {
      every later in starts[done..] { suspect < later }
    }

    invariant every earlier in starts[..done] {
      if @may_start(text, earlier) returns true { found.has(earlier) }
    }

    if @may_start(text, at) {
      if at > 0 and may_underline(text, at) and found.last() != line_before(text, at) {
        found.push(line_before(text, at))
      }

      found.push(at)
    }
  }

  found
}

inline fn Headings.may_start(self, text: [u8], at: Size) -> Bool {
  @first_bytes.may_match(text[at..]) and @first_bytes.may_match(text[text.skip(at, indentation)..])
}

// If a line is a heading, returns the offset of the next one.
fn Headings.heading_end(self, text: Str, at: Size, is_set_apart: fn() -> Bool) -> Size? {
  line = line_at(text, at)
  if @is_marked(line.written) or @is_marked(line.text) { return line.next }

  is_heading = if is_worded_as_heading(line.text) {
    not may_be_prose(line.text) or follows_sentence(text, at) or is_set_apart()
  } else {
    (is_lone_number(line.text) or is_underlined(line, text)) and is_set_apart()
  }

  if is_heading { line.next } else { none }
}

fn Headings.is_marked(self, line: Str) -> Bool { @markers.any(marker => marker.starts(line)) }

fn follows_sentence(text: Str, at: Size) -> Bool {
  at > 0 and not stops_mid_sentence(line_at(text, line_before(text, at)).text)
}

fn is_worded_as_heading(line: Str) -> Bool {
  if line.starts_with("#") {
    title = line.trim_start_chars("#")
    if title.is_empty() or title[0].is_space() { return true }
  }

  rest = after_division(line.trim_start_chars("#").trim_chars(decoration)) else return false
  is_title(rest) and not is_too_long(line)
}

fn is_too_long(line: Str) -> Bool {
  var at: Size = 0
  for _ in 0..=max_heading_words { at = words.next(line, at)?.end else return false }
  true
}

// Skips "Chapter 2", "Epilogue" or the like. Returns none if the text doesn't start with one.
fn after_division(text: Str) -> Str? {
  (first, rest) = cut_word(text)
  if is_one_of(first, named_divisions) { return rest }
  if first.equals_no_case_ascii("chapter") and after_ordinal(rest) is some(title) { return title }
  if is_one_of(first, numbered_divisions) { after_number(rest) } else { none }
}

// Wrapping a paragraph can leave a line such as "interlude. Then she left".
fn may_be_prose(heading: Str) -> Bool {
  bare = heading.trim_chars(decoration)
  words.starts_in_lower_case(bare) and after_division(bare) != ""
}

fn stops_mid_sentence(line: Str) -> Bool {
  ends_in_word(line) or last_char(line) is some(',' | ';' | ':' | '—')
}

fn ends_in_word(line: Str) -> Bool {
  last_char(line) is some(last) and words.is_letter_or_digit(last)
}

// Looks past any marks that close a quotation, a bracket or emphasis.
fn last_char(line: Str) -> Char? {
  line.char_list().last_where(char => not punctuation.is_closing_mark(char))
}

// Tells what follows in "Chapter 2: The Well" from what follows in "Chapter 2 was dull".
fn is_title(rest: Str) -> Bool {
  (first, _) = unicode.trim(rest).bytes.decode_char(0) else return true
  not unicode.is_lower(first) and first is not ',' | ';' | '?' | '!'
}

fn is_lone_number(line: Str) -> Bool {
  bare = line.trim_chars(decoration)
  after_number(bare) == "" or is_numeral(bare.trim_suffix("."))
}

// Dashes under a finished sentence are a scene break, and not an underline.
fn is_underlined(line: Line, text: Str) -> Bool {
  if line.text.is_empty() or line.next == text.size { return false }
  underline = line_at(text, line.next).text
  mark = underline.get(0) else return false
  underline.bytes.all(byte => byte == mark)
    and (mark == '=' or (mark == '-' and ends_in_word(line.text)))
}

fn may_underline(text: Str, at: Size) -> Bool { line_at(text, at).text.get(0) is some('=' | '-') }
