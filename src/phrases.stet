// Extends the repeated words of a chapter into phrases.
import ./links { Link }
import ./shifts { Window }

// The `length` words at `first` are used again at `second`.
pub data Repeat { first: Size, second: Size, length: Size }

pub fn Repeat.distance(self) -> Int { @second - @first }

pub fn Repeat.end(self) -> Int { @second + @length }

// Returns the repeats in the order that they end. `links` has those of all the triggers, so a word
// in a repeat's second use is a trigger exactly if it's linked. Each repeat begins and ends with
// one.
pub fn find(numbers: [u32], links: [Link], window: Window) -> List<Repeat> {
  claim if are_real_links(links, numbers, window) {
    every repeat in result { is_real(repeat, numbers, links, window) }
  }

  distances = spread(links, numbers, window)
  var found = List<Repeat>(), covered = 0
  found.reserve_exact(links.size)

  // Where the latest repeat at each distance ended.
  var ends = List.filled(min(window, numbers.size) + 1, 0)
  for link in links {
    if link.at < covered { continue }
    repeat = longest_at(numbers, distances, link.at, window, ends)
    found.push(repeat)
    covered = repeat.end()
    ends[repeat.distance()] = covered
  }

  without_parts(found)
}

// Returns each word's distance, or 0 if it has no link.
fn spread(links: [Link], numbers: [u32], window: Window) -> List<u32> {
  claim result.size == numbers.size
  claim if are_real_links(links, numbers, window) {
    are_real_distances(result, numbers, window) and every link in links { result[link.at] != 0 }
  }

  claim every at, distance in result { distance == 0 or is_linked(at, links) }

  var distances = List.filled(numbers.size, u32(0))
  for link in links { distances[link.at] = link.distance }

  distances
}

spec fn are_real_links(links: [Link], numbers: [u32], window: Int) -> Bool {
  every link in links { link.is_real(numbers, window) }
}

spec fn are_real_distances(distances: [u32], numbers: [u32], window: Int) -> Bool {
  distances.size == numbers.size and every at, distance in distances {
    distance <= window and distance <= at and numbers[at - distance] == numbers[at]
  }
}

// The two uses have the same words, don't overlap and are within the window.
pub spec fn is_real(repeat: Repeat, numbers: [u32], links: [Link], window: Int) -> Bool {
  is_match(repeat, numbers)
    and repeat.second - repeat.first <= window
    and is_linked(repeat.second, links)
    and is_linked(repeat.second + repeat.length - 1, links)
}

spec fn is_linked(at: Int, links: [Link]) -> Bool {
  not every link in links { link.at != at }
}

spec fn is_match(repeat: Repeat, numbers: [u32]) -> Bool {
  distance = repeat.second - repeat.first
  1 <= repeat.length <= distance
    and repeat.second + repeat.length <= numbers.size
    and every at in repeat.second..repeat.second + repeat.length {
      numbers[at] == numbers[at - distance]
    }
}

// Tries each earlier use of a word, by following the distances from one to the next. The phrase
// with the most triggers wins, and the nearest if there's a tie.
fn longest_at(numbers: [u32], distances: [u32], at: Size, window: Window, ends: [Int]) -> Repeat {
  require distances.size == numbers.size, at < numbers.size, distances[at] != 0
  claim if are_real_distances(distances, numbers, window) {
    is_match(result, numbers)
      and result.distance() <= window
      and distances[result.second] != 0
      and distances[result.end() - 1] != 0
  }

  var earlier: Size = at - distances[at]
  var best = Repeat { first: earlier, second: at, length: 1 }, best_count = 1
  loop {
    invariant if are_real_distances(distances, numbers, window) {
      earlier < at <= earlier + window and numbers[earlier] == numbers[at]
    }

    // In "a b, a b, a", going back over a repeat at the same distance would invent "b, a".
    floor = ends[at - earlier]
    whole = Repeat { first: earlier, second: at, length: 1 }.extended(numbers, floor)
    count = if whole.length == 1 {
      1
    } else {
      distances[whole.second..whole.end()].count(distance => distance != 0)
    }

    if count > best_count { (best, best_count) = (whole.trimmed(distances, at), count) }

    // Looking past a use that touches this one would find "ha ha" twice in "ha ha ha ha".
    step = distances[earlier]
    if whole.is_back_to_back() or step == 0 or at - earlier + step > window { return best }
    earlier -= step
  }
}

pub fn Repeat.is_back_to_back(self) -> Bool { @length == @distance() }

// Takes in the matching words on both sides, until the two uses touch. The second use doesn't grow
// back past `floor`.
pub fn Repeat.extended(self, numbers: [u32], floor: Int = 0) -> Repeat {
  claim if is_match(self, numbers) { is_match(result, numbers) }
  claim result.distance() == @distance() and result.second <= @second and result.end() >= @end()

  distance = @distance()
  var start = @second, end = @end()
  while end - start < distance and end < numbers.size and numbers[end] == numbers[end - distance] {
    end += 1
  }

  lowest = max(floor, max(distance, end - distance))
  while start > lowest and numbers[start - 1] == numbers[start - 1 - distance] { start -= 1 }

  Repeat { first: start - distance, second: start, length: end - start }
}

// Drops the words at each end that aren't triggers. `anchor` is a trigger in the second use.
fn Repeat.trimmed(self, distances: [u32], anchor: Size) -> Repeat {
  proved require @second <= anchor < @end() <= distances.size and distances[anchor] != 0
  claim result.distance() == @distance() and @second <= result.second < result.end() <= @end()
  claim distances[result.second] != 0 and distances[result.end() - 1] != 0

  var start = @second, last = @end() - 1
  while start < anchor and distances[start] == 0 { start += 1 }
  while last > anchor and distances[last] == 0 { last -= 1 }
  Repeat { first: start - @distance(), second: start, length: last + 1 - start }
}

// Removes each repeat that's only made of a longer one's words, such as "wave" when "wave after
// wave" is used twice.
fn without_parts(take repeats: List<Repeat>) -> List<Repeat> {
  claim every repeat in result { (old repeats).has(repeat) }

  var parts = Set<Repeat>()
  for index, phrase in repeats {
    if phrase.length == 1 { continue }

    // A later repeat ends after the phrase, so it can't be a part of it.
    for other in reverse repeats[..index] {
      if other.end() <= phrase.first { break }
      if other.is_part_of(phrase) { parts.add(other) }
    }
  }

  if not parts.is_empty() { repeats.retain(repeat => not parts.has(repeat)) }
  repeats
}

inline fn Repeat.is_part_of(self, phrase: Repeat) -> Bool {
  (@length < phrase.length) & phrase.covers(@first, @length) & phrase.covers(@second, @length)
}

// Whether some words are all inside one of the two uses.
inline fn Repeat.covers(self, start: Size, length: Size) -> Bool {
  use = if start < @second { @first } else { @second }
  (use <= start) & (start + length <= use + @length)
}
