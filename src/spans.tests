import ./samples

fn check(text: Str) {
  found = Spans(text)
  plain = words.spans(text)
  expect found.list() == plain

  expect found.after_stops == List.filled_by(plain.size, word => word).filter(word => {
    gap = text[if word == 0 { 0 } else { plain[word - 1].end }..plain[word].start]
    [".", "!", "?", "…"].any(stop => gap.contains(stop))
      or gap.count("\n") > 1
      or gap.count("\r") > 1
  })
}

test "any text" (text: Text) { check(text) }

test "generated manuscripts" (seed: u32, size: u8) { check(samples.manuscript(seed, size)) }

test "anything can straddle two blocks, or end the text" {
  piece = each("a’b", "a'b", "a’ b", "é’é", "a\u{ad}b", "e\u{301}'s", "a\n \nb", "a…b", "𝐀", "a")
  for lead in block_size - 8..block_size + 4 { check(" ".repeat(lead) + piece) }
}

test "a block can be full of edges and stops" { check("a.".repeat(1000)) }

test "a word or a gap can be longer than a page" {
  check("a {each("x", ".").repeat(each(page_size - 3, page_size - 2, 2 * page_size))} b")
}
