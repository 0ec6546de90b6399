fn around_moth(text: Str) -> Text {
  start = text.find_bytes("moth") else panic("each sample has a moth")
  excerpt(text, Span { start, end: start + 4 })
}

expect around_moth("\nA\tpale\r\n  moth.\n") == "                     A pale [moth]."
expect around_moth("a \u{1b}[2J moth").trim() == "a \u{fffd}[2J [moth]"

test "long context is cut between words" {
  expect around_moth(
    "Underneath the extraordinarily dusty lampshade a moth circled, unquestionably exhausted"
  ) == "         …dusty lampshade a [moth] circled, unquestionably…"
}

test "the bracket is in the same column after wide or combining characters" {
  line = around_moth("{each("蛾", "e\u{301}", "🙂 ", "x").repeat(each(3, 300))} moth")
  expect unicode.display_width(line.cut('[').0) == context_width
}
