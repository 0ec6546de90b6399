// Shows that gathering repeats into echoes keeps each one real, and loses none.
part of echoes

spec fn Echo.has(self, repeat: Repeat) -> Bool {
  @length == repeat.length and @starts().has(repeat.first) and @starts().has(repeat.second)
}

spec fn Echo.includes(self, other: Echo) -> Bool {
  @length == other.length and every start in other.starts() { @starts().has(start) }
}

spec fn are_gathered(found: [Echo], numbers: [u32], window: Int) -> Bool {
  every echo in found { echo.is_real(numbers, window) and echo.kind is not :opening }
}

// It's the same, or else it's an opening that has taken in some words before each use.
spec fn Echo.has_grown_from(self, before: Echo) -> Bool {
  self == before
    or (@kind is :opening
      and @length >= before.length
      and @starts().size == before.starts().size
      and every use, start in before.starts() { @starts()[use] + @length == start + before.length })
}

// A repeat of any of an echo's uses is also a repeat of its last.
proof fn joins(echo: Echo, repeat: Repeat, numbers: [u32], window: Int) {
  require echo.is_real(numbers, window),
    echo.starts().has(repeat.first),
    echo.length == repeat.length
  require phrases.is_match(repeat, numbers)
  claim echo.starts().last() is some(last)
    and repeat.first <= last
    and are_alike(numbers, last, repeat.second, repeat.length)
}
