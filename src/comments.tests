import ./plain/comments as plain

// Also compares the text, and where each byte came from, with the plain version's.
fn as_read(written: Str) -> Text {
  prose = Prose(written)
  expected = plain.remove(written)
  expect prose.text() == expected.text
  for offset, origin in expected.origins { expect prose.written_offset(offset) == origin }
  prose.text()
}

expect as_read("") == "" and as_read("a<!-- é. -->b") == "a b"
expect as_read("<!----><!-- b -->c<!----->") == "  c "

test "comments don't nest" { expect as_read("a<!-- b <!-- c -->d -->e") == "a d -->e" }

test "a comment's opening and closing share no dash" {
  stub = each("<!-->", "<!--->")
  expect as_read(stub) == stub and as_read("a{stub}b-->c") == "a c"
}

test "a comment has to close on its own line" {
  unclosed = "a <!-- b <!-- c{each("\n", "\r\n", "\r")}d --> e"
  expect as_read(unclosed) == unclosed and as_read("{unclosed}<!-- f -->g") == "{unclosed} g"
}

test "no other character ends a comment's line" {
  expect as_read("a<!--\u{b}\u{c}\u{85}\u{2028}-->b") == "a b"
}

test "any jumble of marks is read as the plain version reads it" (picks: List<u8>) {
  marks = ["<!--", "<!--", "-->", "-->", "<", "!", "-", ">", "\n", "\r", " ", "é"]
  _ = as_read(picks.map(pick => marks[pick % marks.size]).join(""))
}
