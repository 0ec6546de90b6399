// Tidies a chapter's entries where they overlap, so that nothing is listed twice.
part of echoes

// Makes one entry of those for the same words that are within the window of each other. There can
// be several where uses overlap, as in "drip, drip, drip".
fn merge_twins(take found: List<Echo>, numbers: [u32], window: Window) -> List<Echo> {
  var candidates = found.filter(echo => echo.may_merge())
  candidates.sort_by_int(echo => echo.first)
  found.retain(echo => not echo.may_merge())
  found.append(merge_in_order(candidates, numbers, window))
  found
}

// Openings stay as they are. Most entries are one word, whose uses can't overlap.
inline fn Echo.may_merge(self) -> Bool { @length > 1 and @kind is not :opening }

fn merge_in_order(take found: List<Echo>, numbers: [u32], window: Window) -> List<Echo> {
  var merged = List<Echo>(), latest = Map<[u32], Size>(), unsorted = Set<Size>()
  for echo in take found {
    words = numbers[echo.first..echo.first + echo.length]
    if latest.get(words) is some(slot) and echo.first <= merged[slot].last_use() + window {
      merged[slot].absorb(echo)
      unsorted.add(slot)
    } else {
      latest[words] = merged.size
      merged.push(echo)
    }
  }

  for slot in unsorted { merged[slot].sort_uses() }
  merged
}

// Leaves the uses out of order, since sorting them each time would be quadratic. But the last one
// is still the latest.
fn Echo.absorb(edit self, other: Echo) {
  last = max(@last_use(), other.last_use())
  @later.extend([other.first, other.second] + other.later + [last])
  @weigh(other.kind, other.distance)
}

fn Echo.sort_uses(edit self) {
  var starts = [@first, @second] + @later
  starts.sort()
  starts.dedup()
  (@first, @second, @later) = (starts[0], starts[1], starts[2..])
}

// Drops each entry whose uses are all inside those of longer ones, such as "lantern" among
// "storm lantern" and "lantern light". Openings stay.
fn without_parts(take found: List<Echo>, word_count: Size) -> List<Echo> {
  claim every echo in result { (old found).has(echo) and not is_part(echo, old found) }
  claim every echo in old found { result.has(echo) or is_part(echo, old found) }

  left = words_left(found, word_count)
  found.retain(echo => {
    echo.kind is :opening
      or not is_inside(echo.first, echo.length, left)
      or not is_inside(echo.second, echo.length, left)
      or echo.later.any(start => not is_inside(start, echo.length, left))
  })

  found
}

// Returns, for each word, the most words that any use of a phrase has from there on.
fn words_left(found: [Echo], word_count: Size) -> List<u32> {
  var left = List.filled(word_count, u32(0))
  for echo in found {
    if echo.length == 1 { continue }
    for start in [echo.first, echo.second] + echo.later {
      for at in start..start + echo.length {
        left[at] = max(left[at], u32(start + echo.length - at))
      }
    }
  }

  left
}

// A longer use has all these words, and also the one after or the one before.
inline fn is_inside(start: Size, length: Size, left: [u32]) -> Bool {
  left[start] > length or (start > 0 and left[start - 1] > length)
}
