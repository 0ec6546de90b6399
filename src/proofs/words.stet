// Says which bytes of a text are in words, so that `next` and the vector code can both be proved to
// find those.
part of words

pub spec fn is_in_word(text: Str, at: Int) -> Bool {
  is_letter_byte(text, at)
    or (text.bytes.get(at) == '\''
      and is_letter_byte(text, at - 1)
      and is_letter_byte(text, at + 1))
    or is_inner_curly(text, at)
    or is_inner_curly(text, at - 1)
    or is_inner_curly(text, at - 2)
}

spec fn is_inner_curly(text: Str, at: Int) -> Bool {
  is_curly(text, at) and is_letter_byte(text, at - 1) and is_letter_byte(text, at + 3)
}

// It's part of a letter or a digit, or of an accent or a joiner that continues one.
pub spec fn is_letter_byte(text: Str, at: Int) -> Bool {
  decreases at

  if not 0 <= at < text.size { return false }
  follows_letter = at > 0 and is_letter_byte(text, at - 1)
  if is_continuation_byte(text, at) { return follows_letter }
  starts_letter(text, at) or (follows_letter and starts_accent(text, at))
}

spec fn starts_letter(text: Str, at: Int) -> Bool {
  0 <= at < text.size and text.bytes.decode_char(at) is some((char, _)) and is_letter_or_digit(char)
}

spec fn starts_accent(text: Str, at: Int) -> Bool {
  0 <= at < text.size
    and text.bytes.decode_char(at) is some((char, size))
    and not is_apostrophe(char)
    and continues_word(char, text.bytes[at + size..])
}

pub spec fn is_ascii_letter(text: [u8], at: Int) -> Bool {
  (text.get(at) else 0) is 'a'..='z' | 'A'..='Z' | '0'..='9'
}

pub spec fn is_typographic(text: [u8], at: Int) -> Bool {
  text.get(at) == 0xe2 and text.get(at + 1) == 0x80 and 0x90 <= (text.get(at + 2) else 0) <= 0xa7
}

pub spec fn is_curly(text: [u8], at: Int) -> Bool {
  is_typographic(text, at) and text.get(at + 2) == 0x99
}

pub spec fn is_rare(text: [u8], at: Int) -> Bool {
  (text.get(at) else 0) >= 0xc0 and not is_typographic(text, at)
}

pub spec fn char_start(text: [u8], at: Int) -> Int {
  claim result <= at
  decreases at

  if at > 0 and is_continuation_byte(text, at) { char_start(text, at - 1) } else { at }
}

// The spans are the runs of bytes that are in words, up to `end`.
pub spec fn are_words(found: [Span], text: Str, end: Int) -> Bool {
  (every word, span in found {
    gap = found.get(word - 1)?.end else 0
    gap <= span.start < span.end <= text.size
      and not is_in_word(text, span.end)
      and (every at in gap..span.start { not is_in_word(text, at) })
      and every at in span.start..span.end { is_in_word(text, at) }
  }) and every at in (found.last()?.end else 0)..end { not is_in_word(text, at) }
}

// The build checks these characters against Unicode's tables.
const knows_usual_chars: Bool = check_usual_chars()

fn check_usual_chars() -> Bool {
  (every code in 0..0x80 { Char.of(u32(code)) is some(char) and is_as_usual(char) })
    and every code in 0x2010..0x2028 { Char.of(u32(code)) is some(char) and is_as_usual(char) }
}

fn is_as_usual(char: Char) -> Bool {
  is_letter_or_digit(char) == (char is 'a'..='z' | 'A'..='Z' | '0'..='9') and not is_accent(char)
}

proof fn is_usual(char: Char) {
  require Int(char) < 0x80 or 0x2010 <= Int(char) < 0x2028
  claim is_as_usual(char)

  prove knows_usual_chars
  prove Char.of(u32(Int(char))) == char
}

pub proof fn reads_char(text: Str, at: Int) {
  require 0 <= at < text.size, not is_continuation_byte(text, at)

  (char, size) = (text.bytes.decode_char(at)?.0 else ' ', utf8_width(text[at]))
  claim text.bytes.decode_char(at) is not none
  claim not is_continuation_byte(text, at + size)
  claim every byte in at + 1..at + size { is_continuation_byte(text, byte) }
  claim every byte in at..at + size {
    char_start(text, byte) == at and is_letter_byte(text, byte) == is_letter_byte(text, at)
  }

  claim (char == '\'') == (text[at] == '\'') and (char == '’') == is_curly(text, at)
  claim if not is_rare(text, at) {
    is_as_usual(char)
      and not is_invisible_joiner(char)
      and is_letter_or_digit(char) == is_ascii_letter(text, at)
      and is_letter_byte(text, at) == is_ascii_letter(text, at)
  }

  claim is_letter_byte(text, at)
    == (is_letter_or_digit(char)
      or (is_letter_byte(text, at - 1)
        and not is_apostrophe(char)
        and continues_word(char, text.bytes[at + size..])))

  utf8_rest(text.bytes[at..])
  if not is_rare(text, at) { is_usual(char) }
}

pub proof fn is_in_char(text: Str, at: Int) {
  start = char_start(text, at)
  claim if 0 <= at < text.size {
    0 <= start and not is_continuation_byte(text, start) and at < start + utf8_width(text[start])
  }

  decreases at

  if at == 0 and text.size > 0 { utf8_rest(text) }
  if 0 < at < text.size and is_continuation_byte(text, at) {
    is_in_char(text, at - 1)
    reads_char(text, start)
  }
}

pub proof fn is_ascii_or_rare(text: Str, at: Int) {
  claim is_letter_byte(text, at)
    == (is_ascii_letter(text, at)
      or (is_letter_byte(text, at) and is_rare(text, char_start(text, at))))

  if 0 <= at < text.size { reads_char(text, char_start(text, at)) }
}

// A character starts here, which is only in a word if it's a letter or a digit.
spec fn is_outside_word(text: Str, at: Int) -> Bool {
  0 <= at <= text.size
    and not is_continuation_byte(text, at)
    and (not is_letter_byte(text, at - 1) or not is_in_word(text, at))
}

// A character starts here, and it either follows a letter or is one.
spec fn is_inside_word(text: Str, at: Int) -> Bool {
  0 <= at <= text.size
    and not is_continuation_byte(text, at)
    and (is_letter_byte(text, at - 1) or starts_letter(text, at))
}

proof fn leaves_gap(text: Str, at: Int) {
  require is_outside_word(text, at), at < text.size

  end = at + utf8_width(text[at])
  claim text.bytes.decode_char(at) is not none
  claim starts_letter(text, at)
    or (is_outside_word(text, end) and every byte in at..end { not is_in_word(text, byte) })

  reads_char(text, at)
}

proof fn skips_gap(text: Str, from: Int, to: Int) {
  require is_outside_word(text, from), from <= to <= text.size
  require every at in from..to { text[at] < 0x80 and not is_ascii_letter(text, at) }
  claim is_outside_word(text, to) and every at in from..to { not is_in_word(text, at) }
  claim to == text.size or text.bytes.decode_char(to) is not none
  claim to == text.size
    or starts_letter(text, to)
    or (is_outside_word(text, to + utf8_width(text[to]))
      and every byte in to..to + utf8_width(text[to]) { not is_in_word(text, byte) })
  decreases to - from

  if from < to { skips_gap(text, from, to - 1) }

  if to < text.size { leaves_gap(text, to) }
}

spec fn goes_on(text: Str, at: Int) -> Bool {
  0 <= at < text.size
    and text.bytes.decode_char(at) is some((char, size))
    and continues_word(char, text.bytes[at + size..])
}

proof fn extends_word(text: Str, at: Int) {
  require is_inside_word(text, at)
  claim if goes_on(text, at) {
    text[at] != ' '
      and is_inside_word(text, at + utf8_width(text[at]))
      and every byte in at..at + utf8_width(text[at]) { is_in_word(text, byte) }
  } else {
    not is_in_word(text, at) and not starts_letter(text, at) and not is_ascii_letter(text, at)
  }

  if at < text.size {
    reads_char(text, at)
    end = at + utf8_width(text[at])
    prove text.bytes[end..].decode_char(0) == text.bytes.decode_char(end)
    if end < text.size { reads_char(text, end) }
  }
}

proof fn skips_letters(text: Str, from: Int, to: Int) {
  require is_inside_word(text, from), from <= to <= text.size
  require every at in from..to { is_ascii_letter(text, at) }
  claim is_inside_word(text, to) and every at in from..to { is_in_word(text, at) }
  claim if goes_on(text, to) {
    text[to] != ' '
      and is_inside_word(text, to + utf8_width(text[to]))
      and every byte in to..to + utf8_width(text[to]) { is_in_word(text, byte) }
  } else {
    not is_in_word(text, to) and not starts_letter(text, to) and not is_ascii_letter(text, to)
  }

  decreases to - from

  if from < to { skips_letters(text, from, to - 1) }
  extends_word(text, to)
}
