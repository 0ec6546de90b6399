// Tests the start of a text against many patterns at once, with one lookup for each byte.

// How many bytes are tested. The rest of a longer pattern is left out, so it matches more.
pub const depth = 5

pub type Prefixes {
  // For each position and byte, a bit for each pattern that allows it there.
  allowed: [[u64; 256]; depth] = [[u64(0); 256]; depth],
  count: Size = 0,
}

pub fn Prefixes.new() -> Prefixes { Prefixes {} }

// Adds a pattern of `size` bytes. Past 64 patterns some share a bit, which also matches more.
pub fn Prefixes.add(edit self, size: Size, allows: fn(Int, u8) -> Bool) {
  for at in 0..depth {
    for byte in 0..256 {
      if at >= size or allows(at, u8(byte)) { @allowed[at][byte] |= u64(1) << min(@count, 63) }
    }
  }

  @count += 1
}

pub inline fn Prefixes.may_match(self, text: [u8]) -> Bool {
  if text.size < depth { return true }

  var patterns = u64.max_value()
  for at in 0..depth { patterns &= @allowed[at][text[at]] }
  patterns != 0
}

test "a text that starts with any pattern may match" (texts: List<Text>, rest: Text) {
  var prefixes = Prefixes { count: each(0, 62) }
  for text in texts.first_items(4) { prefixes.add(text.size, (at, byte) => byte == text[at]) }
  expect texts.first_items(4).all(text => prefixes.may_match(text + rest))
}
