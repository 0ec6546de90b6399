// Reads the punctuation between two words, to find where sentences start and names show.
import unicode
import ./grammar
import ./punctuation {
  is_closing_mark, is_only_opening_quote, is_stop, is_straight_quote, may_close_quote,
}
import ./words

// A pause is any punctuation inside a sentence, such as a comma or a dash.
pub type Gap = space | pause | sentence_break

const titles: List<Text> = [
  "Mr", "Mrs", "Ms", "Dr", "St", "Mt", "Prof", "Rev", "Capt", "Col", "Lt", "Sgt",
]

const longest_title = titles.map(title => title.size).max() else 1

pub fn classify(before: Str, between: Str, after: Str) -> Gap {
  if between == " " { return :space }
  if ends_sentence(before, between, after) { return :sentence_break }
  if unicode.trim(between).is_empty() or is_inner_dot(before, between) { :space } else { :pause }
}

pub fn ends_sentence(before: Str, between: Str, after: Str) -> Bool {
  var line_feeds = 0, returns = 0, dots = 0, has_comma = false, has_stop = false
  for byte in between.bytes {
    line_feeds += Int(byte == '\n')
    returns += Int(byte == '\r')
    dots += Int(byte == '.')
    has_comma |= byte == ','
    has_stop |= (byte == '.') | (byte == '!') | (byte == '?')
  }

  if line_feeds > 1 or returns > 1 { return true }
  if dots == 1 and is_inner_dot(before, between) { return false }

  // After one letter or digit, a dot may just close an abbreviation, as in "at 3 p.m. today".
  is_full_stop = dots == 1 and not has_comma and before.size > 1

  // After any other stop, a word in lower case carries the sentence on, as in `well... perhaps`.
  seems_to_end =
    is_full_stop or ((has_stop or between.contains("…")) and not words.starts_in_lower_case(after))
  seems_to_end and not (may_lead_to_tag(between) and may_start_tag(after))
}

// How far the marks in a gap have brought a speech.
table Speech | is_closed: Bool {
  unstopped  | false  // It has had no stop that its sentence can go on from.
  stopped    | false  // "Who?
  closed     | true   // "Who?"
  finished   | true   // "Who?".
}

// An open stop is ?, ! or an ellipsis, which a sentence can go on from.
table after_stop(is_closed: Bool, is_open_stop: Bool) -> Speech {
  false | false => :unstopped
  false | true  => :stopped
  true  | true  => :closed
  true  | false => :finished
}

// Whether a gap closes a speech that its sentence can go on from, and opens no other.
fn may_lead_to_tag(between: Str) -> Bool {
  // A mark stands apart if anything but closing marks and commas has come since the last stop.
  var speech = Speech.unstopped, is_apart = false
  for (at, char) in unicode.char_indices(between) {
    if is_stop(char) {
      is_open_stop = char != '.' or between.bytes[..at].ends_with("..")
      (speech, is_apart) = (after_stop(speech.is_closed, is_open_stop), false)
    } else if may_close_quote(char) {
      if is_straight_quote(char) and is_opening(between[at + 1..], is_apart, speech.is_closed) {
        return false
      }

      if speech is :stopped { speech = :closed }
    } else if is_only_opening_quote(char) {
      return false
    } else if not is_closing_mark(char) and char != ',' {
      is_apart = true
    }
  }

  speech is :closed
}

// Whether a straight mark opens a quotation. That goes by the rest of its gap, whether it stands
// apart from the stop before it, and whether the speech has been closed already.
fn is_opening(rest: Str, is_apart: Bool, is_closed: Bool) -> Bool {
  if is_closed { return is_apart or rest.is_empty() }
  is_apart and not (rest.bytes.decode_char(0) is some((next, _)) and next.is_space())
}

// As in `"Who?" Tom asked`, but not `"Who?" She turned`. Names aren't known yet, so any word that
// could be one has to count.
fn may_start_tag(word: Str) -> Bool {
  word == "I" or is_title(word) or not grammar.is_listed(words.normalize(word))
}

// As in "3.14" and "Mr. Pell".
fn is_inner_dot(before: Str, between: Str) -> Bool {
  between == "." or (is_abbreviation(before) and unicode.trim(between) == ".")
}

// A shortcut for `ends_sentence`, for a gap that's known to have a stop or a blank line in it. It
// takes no branch, and is true of most such gaps.
pub inline fn plainly_ends_sentence(before: [u8], between: [u8], after: [u8]) -> Bool {
  may_be_abbreviation = (before.size <= longest_title) & is_capital(before[0])

  // A space or a line end in the middle of so short a gap rules out the dot in "3.14". It also
  // rules out a tag, which needs a stop and then a closing mark, as in `?" `. In `? "` the mark
  // opens a speech.
  is_bare_stop = (between.size <= 3) & (between[between.size / 2] <= ' ')
  is_bare_stop & is_capital(after[0]) & (not may_be_abbreviation)
}

fn is_capital(byte: u8) -> Bool { byte -% 'A' < 26 }

// Whether only a name would have a capital after this gap.
pub fn is_mid_clause(is_sentence_break: Bool, before: Str, between: Str) -> Bool {
  // A bare dot may be a full stop whose space was left out.
  if between == "." { return is_abbreviation(before) }

  marks = with_plain_spaces(between)
  (not is_sentence_break and marks.bytes.all(byte => byte is ' ' | ',' | ';' | '.'))
    or leads_to_speaker(marks)
}

// Replaces no-break spaces and the like, but not tabs or line ends.
fn with_plain_spaces(text: Str) -> Text {
  var plain = ""
  for char in text.chars {
    plain.push_char(if unicode.category(char) is :space_separator { ' ' } else { char })
  }

  plain
}

// As in `"Come in," Tom said` or `"Come in", Tom said`. Nested quotations may close together.
fn leads_to_speaker(between: Str) -> Bool {
  (before_comma, some(after_comma)) = between.cut_last(',') else return false
  (marks, some(rest)) = after_comma.cut(' ') else return false
  is_closed = if marks.is_empty() {
    before_comma.char_list().last() is some(mark) and may_close_quote(mark)
  } else {
    marks.chars.all(may_close_quote)
  }

  is_closed and rest.bytes.all(byte => byte == ' ')
}

fn is_abbreviation(word: Str) -> Bool {
  is_initial = word.size == 1 and word[0] is 'A'..='Z' and word != "I"
  is_initial or is_title(word)
}

fn is_title(word: Str) -> Bool { titles.any(title => word == title) }
