// The pieces of what can come between a speech's last word and the next.

pub table Tail | text: Str {
  nothing      | ""
  abbreviation | "."
  trailing_off | "..."
  dropped_g    | "’"
  emphasis     | "_"
}

pub table Stop | text: Str {
  comma        | ","
  full_stop    | "."
  question     | "?"
  exclamation  | "!"
}

pub table Quote   | opening: Str | closing: Str {
  straight_single | "'"          | "'"
  straight_double | "\""         | "\""
  curly_single    | "‘"          | "’"
  curly_double    | "“"          | "”"
}

pub table Spacing | text: Str | is_same_line: Bool {
  one_space       | " "       | true
  two_spaces      | "  "      | true
  line_feed       | "\n"      | false
  indented        | " \r\n "  | false
  old_mac         | "\r"      | false
  paragraph       | "\n\n"    | false
}
