// Says what a heading is. Each kind also has to pass the quick test in src/chapters.stet.
import unicode
import ./lines { Line, line_at, line_before }
import ./numerals { after_number, after_ordinal, is_numeral, number_words }
import ./punctuation
import ./words { cut_word, is_one_of }

// These marks may stand around a heading.
pub const decoration = ascii_set("*_=-~[] \t")

// A longer line that starts with "Chapter 2" or the like is taken for a paragraph.
const max_heading_words = 20

const numbered_divisions: List<Text> = ["chapter", "part", "book"]

const named_divisions: List<Text> = [
  "prologue", "epilogue", "interlude", "preface", "foreword", "afterword",
]

// Each word that a heading may start with, unless it's marked or underlined.
pub const first_words: List<Text> = numbered_divisions + named_divisions + number_words.keys()

// One of the writer's markers, without the space around it.
pub data Marker { text: Text, ends_in_space: Bool }

fn Marker.of(typed: Str) -> Marker {
  Marker {
    text: unicode.trim(typed),
    ends_in_space: typed.char_list().last() is some(last) and last.is_space(),
  }
}

fn Marker.starts(self, line: Str) -> Bool {
  rest = line.strip_prefix(@text) else return false
  (next, _) = rest.bytes.decode_char(0) else return true
  next.is_space() or not @ends_in_space
}

// The rules for headings. A line that starts with one of the writer's markers counts as one too.
pub type Headings { pub readonly markers: List<Marker> }

pub fn Headings.new(typed_markers: [Text] = []) -> Headings {
  Headings { markers: typed_markers.map(typed => Marker.of(typed)) }
}

// If a line is a heading, returns the offset of the next one. `is_set_apart` says whether it comes
// after a blank line or another heading.
pub fn Headings.end_of(self, text: Str, at: Size, is_set_apart: fn() -> Bool) -> Size? {
  line = line_at(text, at)
  if @is_marked(line.written) or @is_marked(line.text) { return line.next }

  is_heading = if is_worded_as_heading(line.text) {
    not may_be_prose(line.text) or follows_sentence(text, at) or is_set_apart()
  } else {
    (is_lone_number(line.text) or is_underlined(line, text)) and is_set_apart()
  }

  if is_heading { line.next } else { none }
}

fn Headings.is_marked(self, line: Str) -> Bool { @markers.any(marker => marker.starts(line)) }

fn follows_sentence(text: Str, at: Size) -> Bool {
  at > 0 and not stops_mid_sentence(line_at(text, line_before(text, at)).text)
}

fn is_worded_as_heading(line: Str) -> Bool {
  if line.starts_with("#") {
    title = line.trim_start_chars("#")
    if title.is_empty() or title[0].is_space() { return true }
  }

  rest = after_division(line.trim_start_chars("#").trim_chars(decoration)) else return false
  is_title(rest) and not is_too_long(line)
}

fn is_too_long(line: Str) -> Bool {
  var at: Size = 0
  for _ in 0..=max_heading_words { at = words.next(line, at)?.end else return false }
  true
}

// Skips "Chapter 2", "Epilogue" or the like. Returns none if the text doesn't start with one.
fn after_division(text: Str) -> Str? {
  (first, rest) = cut_word(text)
  if is_one_of(first, named_divisions) { return rest }
  if first.equals_no_case_ascii("chapter") and after_ordinal(rest) is some(title) { return title }
  if is_one_of(first, numbered_divisions) { after_number(rest) } else { none }
}

// Wrapping a paragraph can leave a line such as "interlude. Then she left".
fn may_be_prose(heading: Str) -> Bool {
  bare = heading.trim_chars(decoration)
  words.starts_in_lower_case(bare) and after_division(bare) != ""
}

fn stops_mid_sentence(line: Str) -> Bool {
  ends_in_word(line) or last_char(line) is some(',' | ';' | ':' | '—')
}

fn ends_in_word(line: Str) -> Bool {
  last_char(line) is some(last) and words.is_letter_or_digit(last)
}

// Looks past any marks that close a quotation, a bracket or emphasis.
fn last_char(line: Str) -> Char? {
  line.char_list().last_where(char => not punctuation.is_closing_mark(char))
}

// Tells what follows in "Chapter 2: The Well" from what follows in "Chapter 2 was dull".
fn is_title(rest: Str) -> Bool {
  (first, _) = unicode.trim(rest).bytes.decode_char(0) else return true
  not unicode.is_lower(first) and first is not ',' | ';' | '?' | '!'
}

fn is_lone_number(line: Str) -> Bool {
  bare = line.trim_chars(decoration)
  after_number(bare) == "" or is_numeral(bare.trim_suffix("."))
}

// Dashes under a finished sentence are a scene break, and not an underline.
fn is_underlined(line: Line, text: Str) -> Bool {
  if line.text.is_empty() or line.next == text.size { return false }
  underline = line_at(text, line.next).text
  mark = underline.get(0) else return false
  underline.bytes.all(byte => byte == mark)
    and (mark == '=' or (mark == '-' and ends_in_word(line.text)))
}

pub fn may_underline(text: Str, at: Size) -> Bool {
  line_at(text, at).text.get(0) is some('=' | '-')
}
