// Shows that a heading among some whole lines of a text is a heading of that text.
part of chapters

spec fn is_excerpt(excerpt: [u8], text: [u8], from: Int) -> Bool {
  appears_at(text, excerpt, from)
    and follows_line_end(text, from)
    and ends_line(excerpt, excerpt.size - 1)
}

proof fn breaks_whole(splitter: Splitter, text: Str, excerpt: Str, from: Size, at: Size) {
  require is_excerpt(excerpt, text, from), at < excerpt.size, is_between_lines(excerpt, at)
  claim if splitter.may_cut(excerpt, at) returns true {
    if splitter.may_cut(text, from + at) returns is_safe { is_safe }
  }

  same_line(text, excerpt, from, at)

  // The next line may underline this one.
  if line_at(excerpt, at) returns line {
    if line.next < excerpt.size { same_line(text, excerpt, from, line.next) }
  }

  if at > 0 { same_line_before(text, excerpt, from, at) }
}

proof fn same_line(text: Str, excerpt: Str, from: Size, at: Size) {
  require is_excerpt(excerpt, text, from), at < excerpt.size
  claim if line_at(excerpt, at) returns line {
    if line_at(text, from + at) returns whole {
      line.written == whole.written
        and line.text == whole.text
        and (line.next == excerpt.size or whole.next == from + line.next)
    }
  }
}

proof fn same_line_before(text: Str, excerpt: Str, from: Size, at: Size) {
  require is_excerpt(excerpt, text, from), at < excerpt.size, follows_line_end(excerpt, at)
  claim if line_before(excerpt, at) returns before {
    if line_before(text, from + at) returns whole_before { whole_before == from + before }
  }
}
