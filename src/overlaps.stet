// Tidies a chapter's entries where they overlap, so that nothing is listed twice.
part of echoes

// Drops each entry whose uses are all inside those of longer ones, such as "lantern" among
// "storm lantern" and "lantern light". Openings stay.
fn without_parts(take found: List<Echo>, word_count: Size) -> List<Echo> {
  claim every echo in result { (old found).has(echo) and not is_part(echo, old found) }
  claim every echo in old found { result.has(echo) or is_part(echo, old found) }

  left = words_left(found, word_count)
  found.retain(echo => {
    echo.kind is :opening
      or not is_inside(echo.first, echo.length, left)
      or not is_inside(echo.second, echo.length, left)
      or echo.later.any(start => not is_inside(start, echo.length, left))
  })

  found
}

// Returns, for each word, the most words that any use of a phrase has from there on.
fn words_left(found: [Echo], word_count: Size) -> List<u32> {
  var left = List.filled(word_count, u32(0))
  for echo in found {
    if echo.length == 1 { continue }
    for start in [echo.first, echo.second] + echo.later {
      for at in start..start + echo.length {
        left[at] = max(left[at], u32(start + echo.length - at))
      }
    }
  }

  left
}

// A longer use has all these words, and also the one after or the one before.
inline fn is_inside(start: Size, length: Size, left: [u32]) -> Bool {
  left[start] > length or (start > 0 and left[start - 1] > length)
}
