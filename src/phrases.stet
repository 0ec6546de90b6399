// Extends the repeated words of a chapter into phrases.
part proofs/phrases

import ./links { Link, is_in_order, is_linked }
import ./shifts { Window }

// The `length` words at `first` are used again at `second`.
pub data Repeat { first: Size, second: Size, length: Size }

pub fn Repeat.distance(self) -> Int { @second - @first }

pub fn Repeat.end(self) -> Int { @second + @length }

// Returns the repeats in the order that they end. `links` has those of all the striking words, so a
// word in a repeat's second use is striking exactly if it's linked. Each repeat begins and ends
// with one.
pub fn find(numbers: [u32], links: [Link], window: Window) -> List<Repeat> {
  proved require every link in links { link.is_real(numbers, window) }
  proved require is_in_order(links)
  claim every repeat in result { is_real(repeat, numbers, links, window) }

  // No repeated word is missed, at either of its uses.
  claim if are_nearest(links, numbers, window) {
    every link in links {
      is_covered(link.at, result) and is_covered(link.at - link.distance, result)
    }
  }

  // Nothing is reported twice, whether whole or in part.
  claim every later, phrase in result {
    every other in result[..later] { is_apart(other, phrase) and not is_inside(other, phrase) }
  }

  // A phrase isn't cut short, which would leave its later words an entry of their own.
  claim every repeat in result {
    every link in links { not repeat.could_reach(link.at, numbers) }
  }

  distances = spread(links, numbers, window)
  var found = List<Repeat>(), covered = 0
  found.reserve_exact(links.size)

  // Where the latest repeat at each distance ended.
  var ends = List.filled(min(window, numbers.size) + 1, 0)
  for done, link in links {
    invariant every repeat in found { is_real(repeat, numbers, links, window) }
    invariant every repeat in found {
      repeat.end() <= covered and repeat.end() <= (ends.get(repeat.distance()) else 0)
    }

    invariant every earlier in links[..done] { is_repeated(earlier.at, found) }
    invariant every later in links[done..] {
      if later.at < covered { is_repeated(later.at, found) }
    }

    if link.at < covered { continue }
    repeat = longest_at(numbers, distances, link.at, window, ends)
    found.push(repeat)
    covered = repeat.end()
    ends[repeat.distance()] = covered
  }

  without_parts(found)
}

// No link passes over a nearer use, and a word with an earlier use is linked if any of its uses is.
pub spec fn are_nearest(links: [Link], numbers: [u32], window: Int) -> Bool {
  every link in links {
    link.is_real(numbers, window) and every far in max(link.at - window, 0)..link.at {
      if numbers[far] == numbers[link.at] and far != link.at - link.distance {
        far < link.at - link.distance and is_linked(link.at - link.distance, links)
      }
    }
  }
}

// The two uses go on matching as far as a later word, and taking it in wouldn't make them overlap.
pub spec fn Repeat.could_reach(self, word: Int, numbers: [u32]) -> Bool {
  length = word + 1 - @second
  @length < length <= @second - @first and are_alike(numbers, @first, @second, length)
}

spec fn is_whole(repeat: Repeat, numbers: [u32], distances: [u32]) -> Bool {
  every word, distance in distances { distance == 0 or not repeat.could_reach(word, numbers) }
}

pub spec fn is_covered(at: Int, repeats: [Repeat]) -> Bool {
  any repeat in repeats { repeat.has_words(at, 1) }
}

// Whether some words are all inside one of the two uses.
pub spec fn Repeat.has_words(self, start: Int, length: Int) -> Bool {
  0 <= start - @first <= @length - length or 0 <= start - @second <= @length - length
}

// Both of a repeat's uses are made of a longer one's words.
pub spec fn is_inside(part: Repeat, phrase: Repeat) -> Bool {
  part.length < phrase.length
    and phrase.has_words(part.first, part.length)
    and phrase.has_words(part.second, part.length)
}

// The later repeat ends later, and doesn't pair up any of the same words.
pub spec fn is_apart(earlier: Repeat, later: Repeat) -> Bool {
  earlier.second + earlier.length < later.second + later.length
    and (earlier.second - earlier.first != later.second - later.first
      or earlier.second + earlier.length <= later.second)
}

// Returns each word's distance, or 0 if it has no link.
fn spread(links: [Link], numbers: [u32], window: Window) -> List<u32> {
  proved require every link in links { link.is_real(numbers, window) }
  claim are_real_distances(result, numbers, window)
  claim every link in links { result[link.at] != 0 }
  claim every at, distance in result { distance == 0 or is_linked(at, links) }

  var distances = List.filled(numbers.size, u32(0))
  for link in links { distances[link.at] = link.distance }

  distances
}

spec fn are_real_distances(distances: [u32], numbers: [u32], window: Int) -> Bool {
  distances.size == numbers.size and every at, distance in distances {
    distance <= window and distance <= at and numbers[at - distance] == numbers[at]
  }
}

// The two uses have the same words, don't overlap and are within the window.
pub spec fn is_real(repeat: Repeat, numbers: [u32], links: [Link], window: Int) -> Bool {
  is_match(repeat, numbers)
    and repeat.second - repeat.first <= window
    and is_linked(repeat.second, links)
    and is_linked(repeat.second + repeat.length - 1, links)
}

pub spec fn is_match(repeat: Repeat, numbers: [u32]) -> Bool {
  distance = repeat.second - repeat.first
  1 <= repeat.length <= distance
    and repeat.second + repeat.length <= numbers.size
    and every at in repeat.second..repeat.second + repeat.length {
      numbers[at] == numbers[at - distance]
    }
}

pub spec fn are_alike(numbers: [u32], one: Int, other: Int, length: Int) -> Bool {
  0 <= one <= numbers.size - length
    and 0 <= other <= numbers.size - length
    and every at in other..other + length { numbers[at] == numbers[at - other + one] }
}

// Each use has the same words as the one before it, and is within the window of that one.
pub spec fn is_chain(starts: [Size], length: Int, numbers: [u32], window: Int) -> Bool {
  every use in 1..starts.size {
    (earlier, later) = (starts[use - 1], starts[use])
    earlier < later <= earlier + window and are_alike(numbers, earlier, later, length)
  }
}

// Tries each earlier use of a word, by following the distances from one to the next. The phrase
// with the most striking words wins, and the nearest if there's a tie.
fn longest_at(numbers: [u32], distances: [u32], at: Size, window: Window, ends: [Int]) -> Repeat {
  require distances.size == numbers.size, at < numbers.size, distances[at] != 0
  proved require are_real_distances(distances, numbers, window), every end in ends { end <= at }
  claim is_match(result, numbers) and result.distance() <= window
  claim distances[result.second] != 0 and distances[result.end() - 1] != 0
  claim is_whole(result, numbers, distances)
  claim ends.get(result.distance()) is some(floor) and floor <= result.second <= at < result.end()

  var earlier: Size = at - distances[at]
  var best = Repeat { first: earlier, second: at, length: 1 }, best_count = 1
  loop {
    invariant earlier < at <= earlier + window and numbers[earlier] == numbers[at]
    invariant best.second <= at < best.end() and best.distance() <= at - earlier
    invariant (ends.get(best.distance()) else 0) <= best.second

    invariant is_whole(best, numbers, distances)
      or (earlier == at - distances[at]
        and best_count == 1
        and best == Repeat { first: earlier, second: at, length: 1 })

    // In "a b, a b, a", going back over a repeat at the same distance would invent "b, a".
    floor = ends[at - earlier]
    whole = Repeat { first: earlier, second: at, length: 1 }.extended(numbers, floor)
    count = if whole.length == 1 {
      1
    } else {
      distances[whole.second..whole.end()].count(distance => distance != 0)
    }

    if count > best_count { (best, best_count) = (whole.trimmed(distances, at), count) }

    // Looking past a use that touches this one would find "ha ha" twice in "ha ha ha ha".
    step = distances[earlier]
    if whole.is_back_to_back() or step == 0 or at - earlier + step > window { return best }
    earlier -= step
  }
}

pub fn Repeat.is_back_to_back(self) -> Bool { @length == @distance() }

// Takes in the matching words on both sides, until the two uses touch. The second use doesn't grow
// back past `floor`.
pub fn Repeat.extended(self, numbers: [u32], floor: Int = 0) -> Repeat {
  claim if is_match(self, numbers) { is_match(result, numbers) }
  claim result.distance() == @distance() and result.second <= @second and result.end() >= @end()
  claim result.second >= min(floor, @second)
  claim if is_match(self, numbers) {
    result.end() == numbers.size
      or result.end() == @second + @distance()
      or numbers[result.end()] != numbers[result.end() - @distance()]
  }

  distance = @distance()
  var start = @second, end = @end()
  while end - start < distance and end < numbers.size and numbers[end] == numbers[end - distance] {
    end += 1
  }

  lowest = max(floor, max(distance, end - distance))
  while start > lowest and numbers[start - 1] == numbers[start - 1 - distance] { start -= 1 }

  Repeat { first: start - distance, second: start, length: end - start }
}

// Drops the words at each end that aren't striking. `anchor` is a striking word in the second use.
fn Repeat.trimmed(self, distances: [u32], anchor: Size) -> Repeat {
  proved require @second <= anchor < @end() <= distances.size and distances[anchor] != 0
  claim result.distance() == @distance()
    and @second <= result.second <= anchor < result.end() <= @end()
  claim distances[result.second] != 0 and distances[result.end() - 1] != 0
  claim every word in result.end()..@end() { distances[word] == 0 }

  var start = @second, last = @end() - 1
  while start < anchor and distances[start] == 0 { start += 1 }
  while last > anchor and distances[last] == 0 { last -= 1 }
  Repeat { first: start - @distance(), second: start, length: last + 1 - start }
}

// Removes each repeat that's only made of a longer one's words, such as "wave" when "wave after
// wave" is used twice.
fn without_parts(take repeats: List<Repeat>) -> List<Repeat> {
  proved require are_apart(repeats),
    every repeat in repeats { 1 <= repeat.length <= repeat.second - repeat.first }
  claim every repeat in result { (old repeats).has(repeat) }
  claim every at: Int {
    if is_covered(at, old repeats) { is_covered(at, result) }
  }

  claim every later, phrase in result {
    every other in result[..later] { is_apart(other, phrase) and not is_inside(other, phrase) }
  }

  var parts = Set<Repeat>()
  for index, phrase in repeats {
    if phrase.length == 1 { continue }

    // A later repeat ends after the phrase, so it can't be a part of it.
    for at, other in reverse repeats[..index] {
      invariant every part in parts { is_inside_any(part, repeats) }
      invariant every later in 0..index {
        every earlier in 0..later {
          if is_inside(repeats[earlier], repeats[later]) { parts.has(repeats[earlier]) }
        }
      }

      invariant every earlier in at..index {
        if is_inside(repeats[earlier], phrase) { parts.has(repeats[earlier]) }
      }

      if other.end() <= phrase.first { break }
      if other.is_part_of(phrase) { parts.add(other) }
    }
  }

  if not parts.is_empty() { repeats.retain(repeat => not parts.has(repeat)) }
  prove every repeat in old repeats { repeats.has(repeat) or is_inside_any(repeat, old repeats) }
  prove every index, repeat in old repeats {
    every at in repeat.first..repeat.second + repeat.length {
      if repeat.has_words(at, 1) { is_covered(at, repeats) }
    }
  } by {
    stays_covered(old repeats, repeats, index, at)
  }

  repeats
}

inline fn Repeat.is_part_of(self, phrase: Repeat) -> Bool {
  (@length < phrase.length) & phrase.covers(@first, @length) & phrase.covers(@second, @length)
}

// Whether some words are all inside one of the two uses.
inline fn Repeat.covers(self, start: Size, length: Size) -> Bool {
  use = if start < @second { @first } else { @second }
  (use <= start) & (start + length <= use + @length)
}
