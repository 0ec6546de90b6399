// Reads the punctuation between two words, to find where sentences start and names show.
import unicode
import ./vocabulary
import ../words

// A pause is any punctuation inside a sentence, such as a comma or a dash.
pub type Gap = space | pause | sentence_break

const titles: List<Text> = [
  "Mr", "Mrs", "Ms", "Dr", "St", "Mt", "Prof", "Rev", "Capt", "Col", "Lt", "Sgt",
]

pub fn classify(before: Str, between: Str, after: Str) -> Gap {
  if between == " " { return :space }
  if has_blank_line(between) { return :sentence_break }

  marks = unicode.trim(between)
  if marks.is_empty() or (marks == "." and is_abbreviation(before)) { return :space }
  if between == "." { return :space }  // As in 3.14.

  may_be_speaker = after == "I"
    or titles.any(title => after == title)
    or not vocabulary.is_grammar(words.normalize(after))
  if may_be_speaker and may_lead_to_tag(between.char_list()) { return :pause }

  // The sentence goes on in `"Run!" she said`, and in `well... perhaps`.
  has_full_stop =
    marks.has('.') and marks.count(".") == 1 and not marks.has(',') and before.size > 1
  may_end = marks.find_in(ascii_set(".!?")) is not none or marks.contains("…")
  if has_full_stop or (may_end and not words.starts_in_lower_case(after)) {
    :sentence_break
  } else {
    :pause
  }
}

// The last stop isn't a full stop, a speech is closed after such a stop, and none is opened.
fn may_lead_to_tag(gap: [Char]) -> Bool {
  var is_closed = false
  for at, char in gap {
    if char is '“' | '‘' | '«' | '„' { return false }
    if char is '"' | '\'' {
      since_stop = gap[(gap[..at].find_last_where(is_stop) else -1) + 1..at]
      is_apart = since_stop.any(
        mark => not is_closing_mark(mark) and mark is not '*' | '_' | ')' | ']' | ','
      )
      is_before_space = gap.get(at + 1) is some(next) and next.is_space()
      if is_apart and not is_before_space { return false }
      if is_closed and (is_apart or at == gap.size - 1) { return false }
    }

    is_closed |= is_closing_mark(char) and may_go_on(gap[..at])
  }

  is_closed and may_go_on(gap)
}

fn is_stop(char: Char) -> Bool { char is '.' | '?' | '!' | '…' }

// Whether the last stop is ?, ! or an ellipsis.
fn may_go_on(marks: [Char]) -> Bool {
  at = marks.find_last_where(is_stop) else return false
  marks[at] != '.' or marks[..at].last_items(2).count(mark => mark == '.') == 2
}

// Whether only a name would have a capital after this gap.
pub fn is_mid_clause(gap: Gap, before: Str, between: Str) -> Bool {
  // A bare dot may be a full stop whose space was left out.
  if between == "." { return is_abbreviation(before) }

  marks = with_plain_spaces(between)
  (gap is not :sentence_break and marks.bytes.all(byte => byte is ' ' | ',' | ';' | '.'))
    or leads_to_speaker(marks)
}

// Replaces no-break spaces and the like, but not tabs or line ends.
fn with_plain_spaces(text: Str) -> Text {
  var plain = ""
  for char in text.chars {
    plain.push_char(if unicode.category(char) is :space_separator { ' ' } else { char })
  }

  plain
}

// As in `"Come in," Tom said` or `"Come in", Tom said`. Nested quotations may close together.
fn leads_to_speaker(between: Str) -> Bool {
  (before_comma, some(after_comma)) = between.cut_last(',') else return false
  (marks, some(rest)) = after_comma.cut(' ') else return false
  is_closed = if marks.is_empty() {
    before_comma.char_list().last() is some(mark) and is_closing_mark(mark)
  } else {
    marks.chars.all(is_closing_mark)
  }

  is_closed and rest.bytes.all(byte => byte == ' ')
}

fn is_closing_mark(char: Char) -> Bool { char is '"' | '\'' | '”' | '’' }

fn has_blank_line(between: Str) -> Bool {
  between.bytes.count(byte => byte == '\n') > 1 or between.bytes.count(byte => byte == '\r') > 1
}

fn is_abbreviation(word: Str) -> Bool {
  is_initial = word.size == 1 and word[0] is 'A'..='Z' and word != "I"
  is_initial or titles.any(title => word == title)
}
