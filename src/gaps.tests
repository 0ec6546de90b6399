import ./plain/gaps as plain

// Every gap of one to `most` marks.
fn gaps_of(marks: [Str], most: Int) -> List<Text> {
  var all = List<Text>(), longest: List<Text> = [""]
  for _ in 0..most {
    longest = longest.flat_map(gap => marks.map(mark => gap + mark))
    all.extend(longest)
  }

  all
}

test "every short gap is read as the plain version reads it" {
  (before, after) = (each("so", "m", "Mr"), each("Tom", "She", "she"))
  for gap in gaps_of([".", "...", "?", "…", "\"", "”", "“", " ", "\n", ",", "_", "—"], 4) {
    expect classify(before, gap, after).name == plain.classify(before, gap, after).name
  }
}

test "so is a longer one, with straight marks that may open or close a speech" {
  for gap in gaps_of([".", "!", "'", " ", ")"], 7) {
    expect classify("so", gap, "Tom").name == plain.classify("so", gap, "Tom").name
  }
}

test "the shortcut is only true of a gap that ends a sentence" {
  (before, after) = (each("so", "m", "J", "Prof", "Thames"), each("Tom", "I", "She", "she"))
  for gap in gaps_of([".", "?", "!", "…", "\"", "'", " ", "\t", "\n", "\r", ",", "_"], 3) {
    has_stop = gap.chars.any(char => char is '.' | '?' | '!' | '…')
    if (has_stop or gap.count("\n") > 1 or gap.count("\r") > 1)
        and plainly_ends_sentence(before, gap, after) {
      expect ends_sentence(before, gap, after)
    }
  }
}
