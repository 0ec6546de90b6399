// Gathers a chapter's repeats into echoes, and says how loud an echo is.
part chains, openings, overlaps, proofs/echoes, proofs/overlaps

import ./links { Link, is_in_order, is_linked }
import ./manuscript { Chapter }
import ./phrases { Repeat, are_alike, is_chain }
import ./rhetoric { Device }
import ./shifts { Window }
import ./vocabulary { Vocabulary }

pub table Section | title: Str          | one: Str           | many: Str {
  echoes          | "ECHOES"            | "echo"             | "echoes"
  openings        | "SENTENCE OPENINGS" | "repeated opening" | "repeated openings"
  deliberate      | "DELIBERATE"        | "repeat spared"    | "repeats spared"
  kept            | "KEPT"              | "kept"             | "kept"
}

// The search never finds a kept echo. An echo or an opening only becomes one as it's ranked.
pub table Kind | section: Section {
  accidental   | :echoes
  opening      | :openings
  refrain      | :deliberate
  doubling     | :deliberate
  pairing      | :deliberate
  kept         | :kept
}

table kind_of(device: Device?) -> Kind {
  none            => :accidental
  some(:refrain)  => :refrain
  some(:doubling) => :doubling
  some(:pairing)  => :pairing
}

// A phrase of `length` words in one chapter. Its first two uses are outside the list, so that
// most echoes allocate nothing.
pub data Echo {
  first: Size,
  second: Size,
  later: List<Size> = [],
  length: Size,
  kind: Kind,
  // How many words apart the closest two uses start, among the pairs of that kind.
  distance: Int,
}

pub fn Echo.use_count(self) -> Size { 2 + @later.size }

pub spec fn Echo.starts(self) -> [Size] { [@first, @second] + @later }

pub spec fn Echo.words(self, numbers: [u32]) -> [u32] {
  if @first + @length <= numbers.size { numbers[@first..@first + @length] } else { [] }
}

// Each use lies in the chapter, has the same words as the one before it, and is within the window
// of that one.
pub spec fn Echo.is_real(self, numbers: [u32], window: Int) -> Bool {
  @length >= 1 and is_chain(@starts(), @length, numbers, window)
}

pub spec fn is_reported(at: Int, found: [Echo]) -> Bool {
  any echo in found {
    any start in echo.starts() { start <= at < start + echo.length }
  }
}

// Some words lie wholly inside a use of an entry that has more.
spec fn is_in_longer(start: Int, length: Int, found: [Echo]) -> Bool {
  any echo in found {
    echo.length > length and any use in echo.starts() { use <= start <= use + echo.length - length }
  }
}

// An entry has nothing to show that longer ones don't, and it isn't an opening.
spec fn is_part(echo: Echo, found: [Echo]) -> Bool {
  echo.kind is not :opening
    and every start in echo.starts() { is_in_longer(start, echo.length, found) }
}

pub spec fn has_no_parts(found: [Echo]) -> Bool {
  every echo in found { not is_part(echo, found) }
}

// Apart from openings, two entries for the same phrase have no uses within the window of each
// other.
pub spec fn has_no_twins(found: [Echo], numbers: [u32], window: Int) -> Bool {
  every later, echo in found {
    every other in found[..later] { not are_twins(other, echo, numbers, window) }
  }
}

spec fn are_twins(one: Echo, other: Echo, numbers: [u32], window: Int) -> Bool {
  one.kind is not :opening
    and other.kind is not :opening
    and one.length > 1
    and one.words(numbers) == other.words(numbers)
    and any start in one.starts() {
      any use in other.starts() { start - window <= use <= start + window }
    }
}

// Whether a word is neither ignored, nor grammar, nor a name.
pub spec fn is_striking(number: u32?, vocabulary: Vocabulary, is_name: [Bool]) -> Bool {
  number is some(word) and vocabulary.may_be_striking.is_set(word) and is_name.get(word) == false
}

// `is_name` has an item for each number.
pub fn find(
  chapter: Chapter,
  vocabulary: Vocabulary,
  window: Window,
  is_name: [Bool],
) -> List<Echo> {
  claim every echo in result { echo.is_real(chapter.numbers, window) }
  claim has_no_parts(result), has_no_twins(result, chapter.numbers, window)

  // An echo begins and ends with a striking word. An opening needn't, but it's never made of
  // ignored words alone.
  claim every echo in result {
    if echo.kind is :opening {
      any at in echo.second..echo.second + echo.length {
        chapter.numbers.get(at) is some(number) and not vocabulary.ignores(number)
      }
    } else {
      is_striking(chapter.numbers.get(echo.second), vocabulary, is_name)
        and is_striking(chapter.numbers.get(echo.second + echo.length - 1), vocabulary, is_name)
    }
  }

  // A striking word that has another use within the window is always reported.
  claim every at, number in chapter.numbers {
    every earlier in max(at - window, 0)..at {
      if chapter.numbers[earlier] == number and is_striking(number, vocabulary, is_name) {
        is_reported(earlier, result) and is_reported(at, result)
      }
    }
  }

  all = links.find(chapter.numbers, vocabulary.may_be_striking, window)
  linked = all.filter(link => not is_name[chapter.numbers[link.at]])
  prove every at, number in chapter.numbers {
    every earlier in max(at - window, 0)..at {
      if chapter.numbers[earlier] == number and is_striking(number, vocabulary, is_name) {
        is_linked(at, linked)
      }
    }
  }

  prove phrases.are_nearest(linked, chapter.numbers, window)

  from_links(chapter, vocabulary, window, linked)
}

// Some use of the word at `at` is linked.
pub spec fn is_word_linked(at: Int, numbers: [u32], linked: [Link]) -> Bool {
  any link in linked { numbers.get(link.at) == numbers.get(at) }
}

// Does the rest of `find`, given the links of the striking words.
pub fn from_links(
  chapter: Chapter,
  vocabulary: Vocabulary,
  window: Window,
  linked: [Link],
) -> List<Echo> {
  proved require is_in_order(linked), every link in linked { link.is_real(chapter.numbers, window) }
  claim every echo in result { echo.is_real(chapter.numbers, window) }
  claim has_no_parts(result), has_no_twins(result, chapter.numbers, window)
  claim every echo in result {
    if echo.kind is :opening {
      is_linked(echo.second + echo.length - 1, linked)
        or any at in echo.second..echo.second + echo.length {
          chapter.numbers.get(at) is some(number) and not vocabulary.ignores(number)
        }
    } else {
      is_word_linked(echo.second, chapter.numbers, linked)
        and is_word_linked(echo.second + echo.length - 1, chapter.numbers, linked)
    }
  }

  claim if phrases.are_nearest(linked, chapter.numbers, window) {
    every link in linked {
      is_reported(link.at, result) and is_reported(link.at - link.distance, result)
    }
  }

  repeats = phrases.find(chapter.numbers, linked, window)
  var found = join_chains(gather(repeats, chapter, proof_only(window)), chapter, linked, window)
  prove every repeat in repeats {
    any echo in found { echo.has(repeat) }
  }

  for edit echo in found { echo.recognize_opening(chapter, proof_only(window)) }
  found.append(plain_openings(chapter, vocabulary, window, linked, repeats, found))
  tidy(found, chapter.numbers, window)
}

fn gather(repeats: [Repeat], chapter: Chapter, window: ProofOnly<Int>) -> List<Echo> {
  proved require phrases.are_apart(repeats)
  proved require every repeat in repeats {
    phrases.is_match(repeat, chapter.numbers) and repeat.second - repeat.first <= window
  }

  claim every echo in result {
    echo.is_real(chapter.numbers, window) and echo.kind is not :opening
  }

  claim every echo in result {
    repeats.has(Repeat { first: echo.first, second: echo.second, length: echo.length })
  }

  claim every repeat in repeats {
    any echo in result { echo.has(repeat) }
  }

  // Each repeat adds just one use, and those that carry on from one another make one echo.
  claim result.sum(echo => 1 + echo.later.size) == repeats.size
  claim every later, repeat in repeats {
    every other in repeats[..later] {
      if other.second == repeat.first and other.length == repeat.length {
        any echo in result { echo.has(other) and echo.has(repeat) }
      }
    }
  }

  var found = List<Echo>()
  found.reserve_exact(repeats.size + 8)

  var slots = List<Size>(), ends_repeat = List.filled(chapter.numbers.size + 1, false)
  slots.reserve_exact(repeats.size)
  for index, repeat in repeats {
    invariant slots.size == index and found.sum(echo => 1 + echo.later.size) == index
    invariant every done in repeats[..index] { ends_repeat.get(done.second + done.length) == true }
    invariant every later in 0..index {
      every earlier in 0..later {
        if repeats[earlier].second == repeats[later].first
            and repeats[earlier].length == repeats[later].length {
          slots[earlier] == slots[later]
        }
      }
    }

    invariant every done, slot in slots { slot < found.size and found[slot].has(repeats[done]) }
    invariant every echo in found {
      echo.is_real(chapter.numbers, window) and echo.kind is not :opening
    }

    invariant every echo in found {
      every next in repeats[index..] {
        (echo.starts().last() else 0) + echo.length < next.second + next.length
      }
    }

    Repeat { first, second, length } = repeat
    kind = kind_of(rhetoric.device(chapter, repeat))

    // A third use joins the echo of the first two. No two repeats end at the same word.
    if ends_repeat[first + length]
        and repeats[..index].find_last_where(other => other.end() == first + length)
          is some(earlier)
        and repeats[earlier].length == length {
      proof joins(found[slots[earlier]], repeat, chapter.numbers, window)
      found[slots[earlier]].add(repeat, kind)
      slots.push(slots[earlier])
    } else {
      slots.push(found.size)
      found.push(Echo { first, second, length, kind, distance: repeat.distance() })
    }

    ends_repeat[repeat.end()] = true
  }

  found
}

fn Echo.add(edit self, repeat: Repeat, kind: Kind) {
  claim @starts() == (old self).starts() + [repeat.second] and @length == old @length
  claim @first == old @first and @second == old @second and (@kind == old @kind or @kind == kind)

  @later.push(repeat.second)
  @weigh(kind, repeat.distance())
}

// An echo is only deliberate if every repeat in it is.
fn Echo.weigh(edit self, kind: Kind, distance: Int) {
  match (@kind.section, kind.section) {
    (:deliberate, :echoes) => (@kind, @distance) = (kind, distance)
    (:echoes, :deliberate) => {}
    else => @distance = min(@distance, distance)
  }
}

// A phrase's rarest word counts in full, the next for a quarter, and so on, or else any long phrase
// would bury a striking word.
pub fn phrase_rarity(edit rarities: [F64]) -> F64 {
  rarities.sort_by(rarity => rarity)

  var bits = 0.0
  for rarity in rarities { bits = rarity + bits / 4.0 }
  bits
}

const small_logs: List<F64> = List.filled_by(256, distance => F64(distance).log2())

// An echo gains ten points if it's twice as rare, or twice as close.
pub inline fn score(rarity: F64, distance: Size, kind: Kind, use_count: Size) -> Int {
  var bits = rarity - (small_logs.get(distance) else F64(distance).log2())

  // An opening drones more with each sentence, however plain its words are.
  if kind is :opening { bits += 2.0 * F64(use_count - 2) }
  (10.0 * bits).round().to_int() else panic("counts and distances are at least 1")
}
