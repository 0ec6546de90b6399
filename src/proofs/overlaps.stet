// Shows that tidying keeps each entry real, and loses no word.
part of echoes

spec fn are_real(found: [Echo], numbers: [u32], window: Int) -> Bool {
  every echo in found { echo.is_real(numbers, window) }
}

// Each entry is one of the earlier ones, or else is no opening and has the first use of one.
spec fn come_from(found: [Echo], before: [Echo]) -> Bool {
  every echo in found {
    any was in before {
      echo.first == was.first
        and echo.length == was.length
        and (echo == was or (echo.kind is not :opening and was.kind is not :opening))
    }
  }
}

// It would be real if its uses were in order, and each there once.
spec fn Echo.is_pooled(self, numbers: [u32], window: Int) -> Bool {
  @length >= 1
    and window >= 1
    and @first < @second
    and (every start in @starts() {
      @first <= start <= @last_use() and are_alike(numbers, @first, start, @length)
    })
    and every at in @first + 1..@last_use() + window + 1 { is_soon_after(at, @starts(), window) }
}

spec fn is_soon_after(at: Int, starts: [Size], window: Int) -> Bool {
  any start in starts { start < at <= start + window }
}

proof fn pools(echo: Echo, numbers: [u32], window: Int) {
  require echo.is_real(numbers, window)
  claim echo.is_pooled(numbers, window)
}

spec fn are_far_apart(found: [Echo], numbers: [u32], window: Int) -> Bool {
  every later, echo in found {
    every other in found[..later] {
      if other.words(numbers) == echo.words(numbers) { other.last_use() + window < echo.first }
    }
  }
}

spec fn are_words_left(left: [u32], found: [Echo]) -> Bool {
  every at, count in left {
    (count == 0 or any echo in found { echo.has_stretch(at, count) }) and every echo in found {
      every use in echo.starts() {
        echo.length == 1 or at < use or use + echo.length <= at + count
      }
    }
  }
}

spec fn Echo.has_stretch(self, at: Int, count: Int) -> Bool {
  any use in @starts() { use <= at and at + count <= use + @length }
}

spec fn Echo.is_reordering_of(self, other: Echo) -> Bool {
  @first == other.first and @kind == other.kind and @includes(other) and other.includes(self)
}

proof fn chains_in_order(echo: Echo, starts: [Size], numbers: [u32], window: Int) {
  require echo.is_pooled(numbers, window)
  require every start in starts { echo.starts().has(start) }
  require every start in echo.starts() { starts.has(start) }
  require every later in 0..starts.size {
    every earlier in 0..later { starts[earlier] < starts[later] }
  }

  claim starts.size >= 2 and starts[0] == echo.first
  claim is_chain(starts, echo.length, numbers, window)

  prove every use in 1..starts.size { is_soon_after(starts[use], echo.starts(), window) }
}

proof fn stay_apart(pooled: [Echo], sorted: [Echo], numbers: [u32], window: Int) {
  require are_far_apart(pooled, numbers, window), sorted.size == pooled.size
  require every at, echo in pooled {
    echo.is_pooled(numbers, window) and sorted[at].is_reordering_of(echo)
  }

  claim has_no_twins(sorted, numbers, window)
}

// An entry is only dropped for longer ones that have its words, and the longest such is kept.
proof fn stays_reported(all: [Echo], kept: [Echo], index: Int, at: Int, longest: Int) {
  require every echo in all {
    echo.length <= longest and (kept.has(echo) or is_part(echo, all))
  }

  require 0 <= index < all.size, all[index].has_stretch(at, 1)
  claim is_reported(at, kept)
  decreases longest - all[index].length

  if all.find_where(echo => echo.length > all[index].length and echo.has_stretch(at, 1))
      is some(longer) {
    stays_reported(all, kept, longer, at, longest)
  }
}
