import ./samples

fn position_of_x(text: Str) -> Text { "{locate(text, text.bytes.find_or_end('x'))}" }

expect position_of_x("") == "1:1" and position_of_x("a\tx") == "1:3"
expect position_of_x("a\n\r\n\rbx") == "4:2"
expect position_of_x("“é”—🙂x") == "1:6"

test "a line ending or a character can straddle two blocks" {
  lead = "a".repeat(each(block_size - 6..block_size + 2))
  expect position_of_x("{lead}\r\n🙂x") == "2:2"
}

test "positions in a manuscript are exact" (seed: u32, size: u8, place: u16) {
  text = samples.manuscript(seed, size % 40)
  _ = locate(text, Int(place) % (text.size + 1))  // Its claim is tested on each call.
  expect count_line_ends(text) == locate(text, text.size).line - 1
}
