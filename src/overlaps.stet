// Tidies a chapter's entries where they overlap, so that nothing is listed twice.
part of echoes

// Merging comes first, so that an entry which stays points to all its uses.
fn tidy(take found: List<Echo>, numbers: [u32], window: Window) -> List<Echo> {
  proved require are_real(found, numbers, window)
  claim are_real(result, numbers, window) and come_from(result, old found)
  claim has_no_parts(result), has_no_twins(result, numbers, window)

  // No word is lost, and openings stay as they are.
  claim every at: Int {
    if is_reported(at, old found) { is_reported(at, result) }
  }

  claim every echo in old found { echo.kind is not :opening or result.has(echo) }

  merged = merge_twins(found, numbers, window)
  without_parts(merged, numbers, proof_only(window))
}

// Makes one entry of those for the same words that are within the window of each other. There can
// be several where uses overlap, as in "drip, drip, drip".
fn merge_twins(take found: List<Echo>, numbers: [u32], window: Window) -> List<Echo> {
  proved require are_real(found, numbers, window)
  claim are_real(result, numbers, window) and come_from(result, old found)
  claim has_no_twins(result, numbers, window)
  claim every was in old found {
    if was.kind is :opening {
      result.has(was)
    } else {
      any echo in result { echo.includes(was) }
    }
  }

  var candidates = found.filter(echo => echo.may_merge())
  candidates.sort_by_int(echo => echo.first)
  found.retain(echo => not echo.may_merge())
  found.append(merge_in_order(candidates, numbers, window))
  found
}

// Most entries are one word, whose uses can't overlap.
inline fn Echo.may_merge(self) -> Bool { @length > 1 and @kind is not :opening }

fn merge_in_order(found: [Echo], numbers: [u32], window: Window) -> List<Echo> {
  proved require are_gathered(found, numbers, window)
  proved require every later, echo in found {
    every other in found[..later] { other.first <= echo.first }
  }

  claim are_gathered(result, numbers, window) and come_from(result, found)
  claim has_no_twins(result, numbers, window)
  claim every was in found {
    any echo in result { echo.includes(was) }
  }

  var merged = List<Echo>(), latest = Map<[u32], Size>(), unsorted = Set<Size>()
  for done, echo in found {
    invariant every whole in merged {
      whole.is_pooled(numbers, window) and whole.kind is not :opening
    }

    invariant every slot, whole in merged { unsorted.has(slot) or whole.is_real(numbers, window) }
    invariant every slot in unsorted { slot < merged.size }
    invariant come_from(merged, found[..done])
    invariant every was in found[..done] {
      any whole in merged { whole.includes(was) }
    }

    invariant every words, slot in latest {
      slot < merged.size and merged[slot].words(numbers) == words
    }

    invariant every slot, whole in merged {
      latest.get(whole.words(numbers)) is some(newest) and slot <= newest
    }

    invariant are_far_apart(merged, numbers, window)

    proof pools(echo, numbers, window)
    words = numbers[echo.first..echo.first + echo.length]
    if latest.get(words) is some(slot) and echo.first <= merged[slot].last_use() + window {
      merged[slot].absorb(echo, proof_only(numbers), proof_only(window))
      unsorted.add(slot)
    } else {
      latest[words] = merged.size
      merged.push(echo)
    }
  }

  spec pooled = merged
  for slot, edit echo in merged {
    invariant merged.size == pooled.size
    invariant every at in 0..slot {
      merged[at].is_real(numbers, window) and merged[at].is_reordering_of(pooled[at])
    }

    invariant every at in slot..merged.size { merged[at] == pooled[at] }

    if unsorted.has(slot) { echo.sort_uses(proof_only(numbers), proof_only(window)) }
  }

  proof stay_apart(pooled, merged, numbers, window)
  merged
}

// Leaves the uses out of order, since sorting them each time would be quadratic. But the last one
// is still the latest.
fn Echo.absorb(edit self, other: Echo, numbers: ProofOnly<List<u32>>, window: ProofOnly<Int>) {
  proved require @is_pooled(numbers, window) and other.is_pooled(numbers, window)
  proved require @words(numbers) == other.words(numbers)
  proved require @first <= other.first <= @last_use() + window
  claim @is_pooled(numbers, window) and @includes(old self) and @includes(other)
  claim @first == old @first and (@kind == old @kind or @kind == other.kind)

  last = max(@last_use(), other.last_use())
  @later.extend([other.first, other.second] + other.later + [last])
  @weigh(other.kind, other.distance)
}

fn Echo.sort_uses(edit self, numbers: ProofOnly<List<u32>>, window: ProofOnly<Int>) {
  proved require @is_pooled(numbers, window)
  claim @is_real(numbers, window) and @is_reordering_of(old self)

  var starts = [@first, @second] + @later
  starts.sort()
  starts.dedup()
  proof chains_in_order(self, starts, numbers, window)
  (@first, @second, @later) = (starts[0], starts[1], starts[2..])
}

// Drops each entry whose uses are all inside those of longer ones, such as "lantern" among
// "storm lantern" and "lantern light".
fn without_parts(take found: List<Echo>, numbers: [u32], window: ProofOnly<Int>) -> List<Echo> {
  proved require are_real(found, numbers, window)
  claim every echo in result { (old found).has(echo) and not is_part(echo, old found) }
  claim every echo in old found { result.has(echo) or is_part(echo, old found) }
  claim if has_no_twins(old found, numbers, window) { has_no_twins(result, numbers, window) }
  claim every at: Int {
    if is_reported(at, old found) { is_reported(at, result) }
  }

  left = words_left(found, numbers.size)
  found.retain(echo => echo.kind is :opening or not echo.is_all_inside(left))
  prove every echo in old found { found.has(echo) or is_part(echo, old found) }
  prove every index, echo in old found {
    every at in 0..numbers.size {
      if echo.has_stretch(at, 1) { is_reported(at, found) }
    }
  } by {
    stays_reported(old found, found, index, at, numbers.size)
  }

  found
}

// Returns, for each word, the most words that any use of a phrase has from there on.
fn words_left(found: [Echo], word_count: Size) -> List<u32> {
  claim result.size == word_count and are_words_left(result, found)

  var left = List.filled(word_count, u32(0))
  for done, echo in found {
    invariant are_words_left(left, found[..done])

    if echo.length == 1 { continue }
    for start in [echo.first, echo.second] + echo.later {
      for at in start..start + echo.length {
        left[at] = max(left[at], u32(start + echo.length - at))
      }
    }
  }

  left
}

inline fn Echo.is_all_inside(self, left: [u32]) -> Bool {
  is_inside(@first, @length, left)
    and is_inside(@second, @length, left)
    and @later.all(start => is_inside(start, @length, left))
}

// A longer use has all these words, and also the one after or the one before.
inline fn is_inside(start: Size, length: Size, left: [u32]) -> Bool {
  claim every found: List<Echo> {
    if are_words_left(left, found) and length >= 1 { result == is_in_longer(start, length, found) }
  }

  left[start] > length or (start > 0 and left[start - 1] > length)
}
