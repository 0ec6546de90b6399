expect list("").is_empty() and list(" … — 🙂 ").is_empty()
expect list("It rained, in 1984.") == ["It", "rained", "in", "1984"]
expect list("moon-pale—and _cold_") == ["moon", "pale", "and", "cold"]

expect list("'Don't,' the girls’ aunt’s cook said")
  == ["Don't", "the", "girls", "aunt’s", "cook", "said"]

expect list("“Éclair” cafe\u{301} дом") == ["Éclair", "cafe\u{301}", "дом"]
expect list("\u{feff}gos\u{ad}samer") == ["gos\u{ad}samer"]
expect next("é, to", 2) == Span { start: 4, end: 6 }

expect normalize("DON’T") == "don't"
expect normalize("CAFE\u{301}") == normalize("café") and normalize("café") != "cafe"
expect normalize("Gos\u{ad}samer") == "gossamer"

test "every letter and digit is in exactly one word" (text: Text) {
  expect list(text).join("").char_list().filter(is_letter_or_digit)
    == text.char_list().filter(is_letter_or_digit)
}
