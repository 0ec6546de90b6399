import ./plain/excerpts as plain
import ./samples

fn excerpt(text: Str, span: Span) -> Text {
  var out = Output()
  add_excerpt(edit out, text, span)
  line = out.into_bytes().into_text() else panic("an excerpt is UTF-8")
  expect line == plain.excerpt(text, span)
  line
}

fn around_moth(text: Str) -> Text {
  start = text.find_bytes("moth") else panic("each sample has a moth")
  excerpt(text, Span { start, end: start + 4 })
}

expect around_moth("\nA\tpale\r\n  moth.\n") == "                     A pale [moth]."
expect around_moth("a \u{1b}[2J moth").trim() == "a \u{fffd}[2J [moth]"

test "long context is cut between words" {
  expect around_moth(
    "Underneath the extraordinarily dusty lampshade a moth circled, unquestionably exhausted"
  ) == "         …dusty lampshade a [moth] circled, unquestionably…"
}

test "the bracket is in the same column after wide or combining characters" {
  line = around_moth("{each("蛾", "e\u{301}", "🙂 ", "x").repeat(each(3, 300))} moth")
  expect unicode.display_width(line.cut('[').0) == context_width
}

test "each excerpt is the plain version's" (seed: u32, size: u8, more_words: u8) {
  text = samples.manuscript(seed, size % 64)
  spans = words.spans(text)
  for at, span in spans {
    last = spans[min(at + more_words % 12, spans.size - 1)]
    _ = excerpt(text, Span { start: span.start, end: last.end })
  }
}

test "the shortcut is right about each character that it takes for simple, and their neighbors" {
  (low, high) = each((1, 0x200), (0x1ff0, 0x2070))
  for code in low..high {
    char = Char.of(u32(code)) else panic("these are all characters")
    _ = around_moth(
      "a b c d e f g h i j k l m n o {char}{char} moth {char}{char} a b c d e f g h i j k l m n o"
    )
  }
}

test "context can end anywhere near its width, or near the end of a block" {
  filler = each("x", "é", "—", " ", "x ", "— ")
  for size in 0..70 {
    for outer in ["", " ", "x", " x "] {
      side = outer + filler.repeat(size) + outer
      _ = around_moth("{side}moth{side}")
    }
  }
}
