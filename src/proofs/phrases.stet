// Shows that the phrase search loses no repeated word.
part of phrases

pub spec fn are_apart(repeats: [Repeat]) -> Bool {
  every later in 0..repeats.size {
    every earlier in 0..later { is_apart(repeats[earlier], repeats[later]) }
  }
}

// The word is in some repeat's second use.
spec fn is_repeated(at: Int, repeats: [Repeat]) -> Bool {
  any repeat in repeats { repeat.second <= at < repeat.second + repeat.length }
}

spec fn is_inside_any(part: Repeat, repeats: [Repeat]) -> Bool {
  any phrase in repeats { is_inside(part, phrase) }
}

// A word's nearest earlier use is either the one that its repeat pairs it with, or has a link too.
proof fn covers_both_uses(repeats: [Repeat], numbers: [u32], links: [Link], window: Int) {
  require every repeat in repeats { is_real(repeat, numbers, links, window) }
  require every link in links { is_repeated(link.at, repeats) }
  claim if are_nearest(links, numbers, window) {
    every link in links {
      is_covered(link.at, repeats) and is_covered(link.at - link.distance, repeats)
    }
  }

  if are_nearest(links, numbers, window) {
    prove every link in links {
      every repeat in repeats {
        if repeat.second <= link.at < repeat.second + repeat.length {
          is_covered(link.at - link.distance, repeats)
        }
      }
    } by {
      far = link.at - (repeat.second - repeat.first)
      prove numbers[far] == numbers[link.at]
      prove repeat.has_words(far, 1)
      prove far == link.at - link.distance or is_repeated(link.at - link.distance, repeats)
    }
  }
}

// A repeat is only dropped for a later one that has its words, and the last such is kept.
proof fn stays_covered(all: [Repeat], kept: [Repeat], index: Int, at: Int) {
  require are_apart(all), every repeat in all { repeat.first <= repeat.second }
  require every repeat in all { kept.has(repeat) or is_inside_any(repeat, all) }
  require 0 <= index < all.size, all[index].has_words(at, 1)
  claim is_covered(at, kept)
  decreases all.size - index

  if all.find_where(phrase => is_inside(all[index], phrase)) is some(later) {
    stays_covered(all, kept, later, at)
  }
}
