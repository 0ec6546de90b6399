// Finds the chapter breaks in a manuscript.
import unicode
import ../words { Span }

const line_ends = ascii_set("\r\n")
const decoration = ascii_set("*_=-~[] \t")

const numbered_divisions: List<Text> = ["chapter", "part", "book"]

const named_divisions: List<Text> = [
  "prologue", "epilogue", "interlude", "preface", "foreword", "afterword",
]

const number_words: Set<Text> = Set.of(
  """
    one two three four five six seven eight nine ten eleven twelve thirteen fourteen fifteen sixteen
    seventeen eighteen nineteen twenty thirty forty fifty sixty seventy eighty ninety hundred
    """.words()
    .map(word => copy word)
)

const tens_words: List<Text> = [
  "twenty", "thirty", "forty", "fifty", "sixty", "seventy", "eighty", "ninety",
]

const unit_ordinals: List<Text> = [
  "first", "second", "third", "fourth", "fifth", "sixth", "seventh", "eighth", "ninth",
]

const larger_ordinals: List<Text> = [
  "tenth", "eleventh", "twelfth", "thirteenth", "fourteenth", "fifteenth", "sixteenth",
  "seventeenth", "eighteenth", "nineteenth", "twentieth", "thirtieth", "fortieth", "fiftieth",
  "sixtieth", "seventieth", "eightieth", "ninetieth",
]

// Returns the stretches of text between headings, in order. Some may be empty. A line that starts
// with one of the writer's markers counts as a heading too, either in `text` or in `written`, which
// has the same lines with their comments.
pub fn split(text: Str, written: Str, markers: [Text]) -> List<Span> {
  var chapters = List<Span>(), follows_blank = true, is_mid_sentence = false
  var start: Size = 0, at: Size = 0, written_at: Size = 0
  while at < text.size {
    (line, next) = line_at(text, at)
    (written_line, written_next) = line_at(written, written_at)
    is_break = (is_heading(line) and not (is_mid_sentence and may_be_prose(line)))
      or markers.any(marker => is_marked(line, marker) or is_marked(written_line, marker))
      or (follows_blank and (is_lone_number(line) or is_underlined(line, text, next)))

    if is_break {
      chapters.push(Span { start, end: at })
      start = next
    }

    follows_blank = is_break or line.is_empty()
    is_mid_sentence = not is_break and stops_mid_sentence(line)
    (at, written_at) = (next, written_next)
  }

  chapters.push(Span { start, end: text.size })
  chapters
}

fn is_marked(line: Str, marker: Str) -> Bool {
  text = unicode.trim(marker)
  rest = line.strip_prefix(text) else return false
  marker.ends_with(text) or rest.is_empty() or unicode.trim(rest) != rest
}

// Returns a line without the space around it, and the offset of the next line.
fn line_at(text: Str, start: Size) -> (Str, Size) {
  end = start + text.bytes[start..].find_in_or_end(line_ends)
  next = if text[end..].starts_with("\r\n") { end + 2 } else { min(end + 1, text.size) }

  // Joining a file for each chapter can leave a byte-order mark in front of each heading.
  (unicode.trim(text[start..end].trim_prefix("\u{feff}")), next)
}

fn is_heading(line: Str) -> Bool {
  if line.starts_with("#") {
    title = line.trim_start_chars("#")
    if title.is_empty() or title[0].is_space() { return true }
  }

  rest = after_division(line.trim_start_chars("#").trim_chars(decoration)) else return false
  is_title(rest) and words.list(line).size <= 20
}

// Skips "Chapter 2", "Epilogue" or the like. Returns none if the text doesn't start with one.
fn after_division(text: Str) -> Str? {
  (first, rest) = cut_word(text)
  if is_one_of(first, named_divisions) { return rest }
  if first.equals_no_case_ascii("chapter") and after_ordinal(rest) is some(title) { return title }
  if is_one_of(first, numbered_divisions) { after_number(rest) } else { none }
}

// Wrapping a paragraph can leave a line such as "interlude. Then she left".
fn may_be_prose(heading: Str) -> Bool {
  bare = heading.trim_chars(decoration)
  words.starts_in_lower_case(bare) and after_division(bare) != ""
}

fn stops_mid_sentence(line: Str) -> Bool {
  ends_in_word(line) or last_char(line) is some(',' | ';' | ':' | '—')
}

fn ends_in_word(line: Str) -> Bool {
  last_char(line) is some(last) and words.is_letter_or_digit(last)
}

// Looks past any marks that close a quotation, a bracket or emphasis.
fn last_char(line: Str) -> Char? {
  line.char_list().last_where(char => char is not '"' | '\'' | '”' | '’' | ')' | ']' | '*' | '_')
}

// Tells what follows in "Chapter 2: The Well" from what follows in "Chapter 2 was dull".
fn is_title(rest: Str) -> Bool {
  (first, _) = unicode.trim(rest).bytes.decode_char(0) else return true
  not unicode.is_lower(first) and first is not ',' | ';' | '?' | '!'
}

fn is_lone_number(line: Str) -> Bool {
  bare = line.trim_chars(decoration)
  after_number(bare) == "" or is_numeral(bare.trim_suffix("."))
}

// Dashes under a finished sentence are a scene break, and not an underline.
fn is_underlined(line: Str, text: Str, next_line: Size) -> Bool {
  if line.is_empty() or next_line == text.size { return false }
  (underline, _) = line_at(text, next_line)
  mark = underline.get(0) else return false
  underline.bytes.all(byte => byte == mark)
    and (mark == '=' or (mark == '-' and ends_in_word(line)))
}

// Skips a number such as 21, XXI or Twenty-One. Returns none if the text doesn't start with one.
fn after_number(text: Str) -> Str? {
  (first, after_first) = cut_word(unicode.trim(text))
  if is_numeral(first) { return after_first }
  if not number_words.has(first.lower_ascii()) { return none }

  var rest = after_first, unread = after_first, previous = first
  loop {
    (word, after) = cut_word(unread.trim_start().trim_prefix("-"))
    if number_words.has(word.lower_ascii()) {
      rest = after
    } else if not (previous.equals_no_case_ascii("hundred") and word.equals_no_case_ascii("and")) {
      return rest
    }

    (previous, unread) = (word, after)
  }
}

// Skips an ordinal such as First or the Twenty-First. Returns none if the text doesn't start with
// one.
fn after_ordinal(text: Str) -> Str? {
  (article, after_article) = cut_word(unicode.trim(text))
  ordinal = if article.equals_no_case_ascii("the") { after_article } else { text }
  (first, rest) = cut_word(unicode.trim(ordinal))
  if is_one_of(first, unit_ordinals) or is_one_of(first, larger_ordinals) { return rest }
  if not is_one_of(first, tens_words) { return none }

  joined = unicode.trim(rest).trim_prefix("-").trim_prefix("\u{2010}").trim_prefix("\u{2011}")
  (unit, after_unit) = cut_word(joined)
  if is_one_of(unit, unit_ordinals) { after_unit } else { none }
}

fn is_numeral(word: Str) -> Bool {
  not word.is_empty() and (word.bytes.all(byte => byte.is_digit()) or is_roman(word))
}

// This stops at 399, since D and M would let in words such as "Mix" and "Di".
fn is_roman(word: Str) -> Bool {
  var rest = word
  for symbol in ["c", "c", "c", "xc", "xl", "l", "x", "x", "x", "ix", "iv", "v", "i", "i", "i"] {
    if rest.bytes.starts_with_no_case_ascii(symbol) { rest = rest[symbol.size..] }
  }

  // "Liv" and "Vi" are names.
  rest.is_empty() and (word == word.upper_ascii() or word == word.lower_ascii())
}

// Returns the word at the very start of the text, which is empty if there's none, and the rest.
fn cut_word(text: Str) -> (Str, Str) {
  end = if words.next(text, 0) is some(word) and word.start == 0 { word.end } else { 0 }
  (text[..end], text[end..])
}

fn is_one_of(word: Str, names: [Text]) -> Bool {
  names.any(name => word.equals_no_case_ascii(name))
}
