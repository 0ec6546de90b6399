// Shows that a heading among some whole lines of a text is a heading of that text.
part of chapters

spec fn is_excerpt(lines: [u8], text: [u8], from: Int) -> Bool {
  appears_at(text, lines, from)
    and follows_line_end(text, from)
    and ends_line(lines, lines.size - 1)
}

proof fn breaks_whole(headings: Headings, text: Str, lines: Str, from: Size, at: Size) {
  require is_excerpt(lines, text, from), at < lines.size, is_between_lines(lines, at)
  claim if headings.may_cut(lines, at) returns true {
    if headings.may_cut(text, from + at) returns is_safe { is_safe }
  }

  same_line(text, lines, from, at)

  // The next line may underline this one.
  if line_at(lines, at) returns (_, next) {
    if next < lines.size { same_line(text, lines, from, next) }
  }

  if at > 0 { same_line_before(text, lines, from, at) }
}

proof fn same_line(text: Str, lines: Str, from: Size, at: Size) {
  require is_excerpt(lines, text, from), at < lines.size
  claim if line_at(lines, at) returns (line, next) {
    if line_at(text, from + at) returns (whole_line, whole_next) {
      line == whole_line and (next == lines.size or whole_next == from + next)
    }
  }

  claim if written_line_at(lines, at) returns (line, _) {
    if written_line_at(text, from + at) returns (whole_line, _) { line == whole_line }
  }
}

proof fn same_line_before(text: Str, lines: Str, from: Size, at: Size) {
  require is_excerpt(lines, text, from), at < lines.size, follows_line_end(lines, at)
  claim if line_before(lines, at) returns before {
    if line_before(text, from + at) returns whole_before { whole_before == from + before }
  }
}
