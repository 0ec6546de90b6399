// Reads the number in a heading, in digits, Roman numerals or words.
import unicode
import ./words { cut_word, is_one_of }

pub const number_words: Set<Text> = Set.of(
  """
    one two three four five six seven eight nine ten eleven twelve thirteen fourteen fifteen sixteen
    seventeen eighteen nineteen twenty thirty forty fifty sixty seventy eighty ninety hundred
    """.words()
    .map(word => copy word)
)

const tens_words: List<Text> = [
  "twenty", "thirty", "forty", "fifty", "sixty", "seventy", "eighty", "ninety",
]

const unit_ordinals: List<Text> = [
  "first", "second", "third", "fourth", "fifth", "sixth", "seventh", "eighth", "ninth",
]

const larger_ordinals: List<Text> = [
  "tenth", "eleventh", "twelfth", "thirteenth", "fourteenth", "fifteenth", "sixteenth",
  "seventeenth", "eighteenth", "nineteenth", "twentieth", "thirtieth", "fortieth", "fiftieth",
  "sixtieth", "seventieth", "eightieth", "ninetieth",
]

// Skips a number such as 21, XXI or Twenty-One. Returns none if the text doesn't start with one.
pub fn after_number(text: Str) -> Str? {
  (first, after_first) = cut_word(unicode.trim(text))
  if is_numeral(first) { return after_first }
  if not number_words.has(first.lower_ascii()) { return none }

  var rest = after_first, unread = after_first, previous = first
  loop {
    (word, after) = cut_word(unread.trim_start().trim_prefix("-"))
    if number_words.has(word.lower_ascii()) {
      rest = after
    } else if not (previous.equals_no_case_ascii("hundred") and word.equals_no_case_ascii("and")) {
      return rest
    }

    (previous, unread) = (word, after)
  }
}

// Skips an ordinal such as First or the Twenty-First. Returns none if the text doesn't start with
// one.
pub fn after_ordinal(text: Str) -> Str? {
  (article, after_article) = cut_word(unicode.trim(text))
  ordinal = if article.equals_no_case_ascii("the") { after_article } else { text }
  (first, rest) = cut_word(unicode.trim(ordinal))
  if is_one_of(first, unit_ordinals) or is_one_of(first, larger_ordinals) { return rest }
  if not is_one_of(first, tens_words) { return none }

  joined = unicode.trim(rest).trim_prefix("-").trim_prefix("\u{2010}").trim_prefix("\u{2011}")
  (unit, after_unit) = cut_word(joined)
  if is_one_of(unit, unit_ordinals) { after_unit } else { none }
}

pub fn is_numeral(word: Str) -> Bool {
  not word.is_empty() and (word.bytes.all(byte => byte.is_digit()) or is_roman(word))
}

// This stops at 399, since D and M would let in words such as "Mix" and "Di".
fn is_roman(word: Str) -> Bool {
  var rest = word
  for symbol in ["c", "c", "c", "xc", "xl", "l", "x", "x", "x", "ix", "iv", "v", "i", "i", "i"] {
    if rest.bytes.starts_with_no_case_ascii(symbol) { rest = rest[symbol.size..] }
  }

  // "Liv" and "Vi" are names.
  rest.is_empty() and (word == word.upper_ascii() or word == word.lower_ascii())
}
