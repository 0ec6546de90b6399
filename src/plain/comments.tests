// Reads each comment as a single space.

// `origins` has the written offset of each byte of the text, and then of its end.
pub data Uncommented { text: Text, origins: List<Size> }

pub fn remove(written: Str) -> Uncommented {
  var bytes = List<u8>(), origins = List<Size>(), at: Size = 0
  while at < written.size {
    size = comment_size(written.bytes[at..])
    origins.push(at)
    bytes.push(if size is none { written[at] } else { ' ' })
    at += size else 1
  }

  origins.push(at)
  Uncommented { text: bytes.into_text() else panic("a comment is whole characters"), origins }
}

// Returns none unless the text starts with a comment.
fn comment_size(text: [u8]) -> Size? {
  rest = try text.strip_prefix("<!--")
  line = rest.cut('\n').0.cut('\r').0
  4 + (try line.find_bytes("-->")) + 3
}
