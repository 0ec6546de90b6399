// Says where words begin and end, and which spellings count as the same.
part proofs/words

import unicode
import ./proofs/bits { is_nth, rank }

// A range of byte offsets.
pub data Span { start: Size, end: Size }

const ascii_word = ascii_set_where(c => c is 'a'..='z' | 'A'..='Z' | '0'..='9')
const ascii_other = ascii_set_where(c => c is not 'a'..='z' | 'A'..='Z' | '0'..='9')

// Returns the first word that starts at or after an offset. A word is a run of letters and digits,
// which may have accents, and apostrophes inside it.
pub fn next(text: Str, from: Size) -> Span? {
  claim if is_outside_word(text, from) {
    if result is some(word) {
      from <= word.start < word.end <= text.size
        and is_outside_word(text, word.end)
        and not is_in_word(text, word.end)
        and (every at in from..word.start { not is_in_word(text, at) })
        and every at in word.start..word.end { is_in_word(text, at) }
    } else {
      every at in from..text.size { not is_in_word(text, at) }
    }
  }

  var start = from
  loop {
    invariant if is_outside_word(text, from) {
      from <= start
        and is_outside_word(text, start)
        and every at in from..start { not is_in_word(text, at) }
    }

    spec before = start
    start = text.bytes.skip(start, ascii_other)
    proof if is_outside_word(text, from) { skips_gap(text, before, start) }
    (char, size) = try text.bytes.decode_char(start)
    if is_letter_or_digit(char) { return Span { start, end: word_end(text, start) } }
    start += size
  }
}

pub fn spans(text: Str) -> List<Span> {
  claim are_words(result, text, text.size)

  var found = List<Span>(), at: Size = 0
  while next(text, at) is some(span) {
    invariant (found.last()?.end else 0) == at

    found.push(span)
    at = span.end
  }

  found
}

pub fn list(text: Str) -> List<Str> { spans(text).map(span => text[span.start..span.end]) }

// Returns the word at the very start of the text, which is empty if there's none, and the rest.
pub fn cut_word(text: Str) -> (Str, Str) {
  end = if next(text, 0) is some(word) and word.start == 0 { word.end } else { 0 }
  (text[..end], text[end..])
}

// Ignores the case of ASCII letters.
pub fn is_one_of(word: Str, choices: [Text]) -> Bool {
  choices.any(choice => word.equals_no_case_ascii(choice))
}

// Removes differences of case, of the kind of apostrophe and of how an accent was typed.
pub fn normalize(word: Str) -> Text {
  if word.bytes.is_ascii() { return word.lower_ascii() }

  var visible = ""
  for char in word.chars {
    if not is_invisible_joiner(char) {
      visible.push_char(if is_apostrophe(char) { '\'' } else { char })
    }
  }

  unicode.name_key(visible)
}

pub fn starts_in_lower_case(text: Str) -> Bool {
  text.bytes.decode_char(0) is some((first, _)) and unicode.is_lower(first)
}

fn word_end(text: Str, start: Size) -> Size {
  claim if starts_letter(text, start) {
    start < result <= text.size
      and is_outside_word(text, result)
      and not is_in_word(text, result)
      and every at in start..result { is_in_word(text, at) }
  }

  bytes = text.bytes
  var end = start
  loop {
    invariant if starts_letter(text, start) {
      start <= end
        and is_inside_word(text, end)
        and (end > start or starts_letter(text, end))
        and every at in start..end { is_in_word(text, at) }
    }

    spec before = end
    end = bytes.skip(end, ascii_word)
    proof if starts_letter(text, start) { skips_letters(text, before, end) }
    (char, size) = bytes.decode_char(end) else return end
    if char == ' ' or not continues_word(char, bytes[end + size..]) { return end }
    end += size
  }
}

pub fn continues_word(char: Char, rest: [u8]) -> Bool {
  if is_apostrophe(char) or is_invisible_joiner(char) {
    return rest.decode_char(0) is some((following, _)) and is_letter_or_digit(following)
  }

  is_letter_or_digit(char) or is_accent(char)
}

pub fn is_letter_or_digit(char: Char) -> Bool { unicode.is_letter(char) or unicode.is_digit(char) }

fn is_accent(char: Char) -> Bool { unicode.category(char) is :nonspacing_mark | :spacing_mark }

fn is_apostrophe(char: Char) -> Bool { char is '\'' | '’' }

// A soft hyphen or a zero-width joiner, which word processors leave inside words.
fn is_invisible_joiner(char: Char) -> Bool {
  char is '\u{ad}' | '\u{200c}' | '\u{200d}' | '\u{2060}'
}
