// Shows that the phrase search loses no repeated word.
part of phrases

pub spec fn are_apart(repeats: [Repeat]) -> Bool {
  every later in 0..repeats.size {
    every earlier in 0..later { is_apart(repeats[earlier], repeats[later]) }
  }
}

// The word is in some repeat's second use.
spec fn is_repeated(at: Int, repeats: [Repeat]) -> Bool {
  any repeat in repeats { repeat.second <= at < repeat.second + repeat.length }
}

spec fn is_inside_any(part: Repeat, repeats: [Repeat]) -> Bool {
  any phrase in repeats { is_inside(part, phrase) }
}

// A repeat is only dropped for a later one that has its words, and the last such is kept.
proof fn stays_covered(all: [Repeat], kept: [Repeat], index: Int, at: Int) {
  require are_apart(all), every repeat in all { repeat.first <= repeat.second }
  require every repeat in all { kept.has(repeat) or is_inside_any(repeat, all) }
  require 0 <= index < all.size, all[index].has_words(at, 1)
  claim is_covered(at, kept)
  decreases all.size - index

  if all.find_where(phrase => is_inside(all[index], phrase)) is some(later) {
    stays_covered(all, kept, later, at)
  }
}
