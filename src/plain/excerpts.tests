// Shows a use of a phrase among the words around it, on one line.
import printf
import unicode
import ../words { Span }

// The columns of context on each side.
const context_width = 28

// This is ample for that width, and keeps the work small however long a paragraph is.
const context_bytes = 8 * context_width

// The phrase is in brackets, which always start in the same column, so that its uses line up.
pub fn excerpt(text: Str, span: Span) -> Text {
  before = one_line(text[..span.start].last_bytes(context_bytes))
  after = one_line(text[span.end..].first_bytes(context_bytes))
  left = unicode.pad_start(last_words(before.trim_start()), context_width)
  "{left}[{one_line(text[span.start..span.end])}]{first_words(after.trim_end())}"
}

// Makes each run of whitespace one space, and disarms anything that could control a terminal.
pub fn one_line(text: Str) -> Text {
  var line = ""
  for char in text.chars {
    if not char.is_space() {
      line.push_char(char)
    } else if not line.ends_with(" ") {
      line.push(' ')
    }
  }

  printf.replace_control_chars(line)
}

fn last_words(text: Str) -> Text {
  if unicode.display_width(text) <= context_width { return text }
  kept = unicode.truncate_start(text, context_width, ellipsis: "")
  if kept.cut(' ').1 is some(whole_words) and not whole_words.is_empty() { return "…{whole_words}" }
  unicode.truncate_start(text, context_width)
}

fn first_words(text: Str) -> Text {
  if unicode.display_width(text) <= context_width { return text }
  kept = unicode.truncate(text, context_width, ellipsis: "")
  if kept.cut_last(' ') is (whole_words, some(_)) and not whole_words.is_empty() {
    return "{whole_words}…"
  }

  unicode.truncate(text, context_width)
}
