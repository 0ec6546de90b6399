// Extends the repeated words of a chapter into phrases.
import ../shifts { Window }

// The `length` words at `first` are used again at `second`.
pub data Repeat { first: Size, second: Size, length: Size }

pub fn Repeat.distance(self) -> Int { @second - @first }

fn Repeat.end(self) -> Int { @second + @length }

// Returns the repeats in the order that they end. Each begins and ends with a striking word.
pub fn find(numbers: [u32], striking: [Bool], window: Window) -> List<Repeat> {
  require striking.size == numbers.size

  distances = List.filled_by(numbers.size, at => distance_back(numbers, at, window))
  var found = List<Repeat>(), covered = 0

  // Where the latest repeat at each distance ended.
  var ends = List.filled(min(window, numbers.size) + 1, 0)
  for at, distance in distances {
    if striking[at] & (distance != 0) and at >= covered {
      repeat = longest_at(numbers, striking, distances, at, window, ends)
      found.push(repeat)
      covered = repeat.end()
      ends[repeat.distance()] = covered
    }
  }

  without_parts(found)
}

// Returns how far back a word was last used, or 0 if it wasn't used within the window.
fn distance_back(numbers: [u32], at: Int, window: Window) -> u32 {
  earlier = numbers[..at].last_items(window)
  u32(earlier.size - (earlier.find_last(numbers[at]) else earlier.size))
}

// Tries each earlier use of a word, by following the distances from one to the next. The phrase
// with the most striking words wins, and the nearest if there's a tie.
fn longest_at(
  numbers: [u32],
  striking: [Bool],
  distances: [u32],
  at: Size,
  window: Window,
  ends: [Int],
) -> Repeat {
  var earlier: Size = at - distances[at]
  var best = Repeat { first: earlier, second: at, length: 1 }, best_count = 1
  loop {
    // In "a b, a b, a", going back over a repeat at the same distance would invent "b, a".
    floor = ends[at - earlier]
    whole = Repeat { first: earlier, second: at, length: 1 }.extended(numbers, floor)
    count = striking[whole.second..whole.end()].count(is_striking => is_striking)
    if count > best_count { (best, best_count) = (whole.trimmed(striking, at), count) }

    // Looking past a use that touches this one would find "ha ha" twice in "ha ha ha ha".
    step = distances[earlier]
    if whole.is_back_to_back() or step == 0 or at - earlier + step > window { return best }
    earlier -= step
  }
}

pub fn Repeat.is_back_to_back(self) -> Bool { @length == @distance() }

// Takes in the matching words on both sides, until the two uses touch. The second use doesn't grow
// back past `floor`.
pub fn Repeat.extended(self, numbers: [u32], floor: Int = 0) -> Repeat {
  distance = @distance()
  var start = @second, end = @end()
  while end - start < distance and end < numbers.size and numbers[end] == numbers[end - distance] {
    end += 1
  }

  lowest = max(floor, max(distance, end - distance))
  while start > lowest and numbers[start - 1] == numbers[start - 1 - distance] { start -= 1 }

  Repeat { first: start - distance, second: start, length: end - start }
}

// Drops the words at each end that aren't striking. `anchor` is a striking word in the second use.
fn Repeat.trimmed(self, striking: [Bool], anchor: Size) -> Repeat {
  var start = @second, last = @end() - 1
  while start < anchor and not striking[start] { start += 1 }
  while last > anchor and not striking[last] { last -= 1 }
  Repeat { first: start - @distance(), second: start, length: last + 1 - start }
}

// Removes each repeat that's only made of a longer one's words, such as "wave" when "wave after
// wave" is used twice.
fn without_parts(repeats: [Repeat]) -> List<Repeat> {
  var parts = Set<Repeat>()
  for phrase in repeats {
    if phrase.length == 1 { continue }
    for start in [phrase.first, phrase.second] {
      for other in repeats[repeats.partition_point(repeat => repeat.end() <= start)..] {
        if other.end() > start + phrase.length { break }
        if other.is_part_of(phrase) { parts.add(other) }
      }
    }
  }

  repeats.filter(repeat => not parts.has(repeat))
}

fn Repeat.is_part_of(self, phrase: Repeat) -> Bool {
  slack = phrase.length - @length
  slack > 0
    and [@first, @second].all(
      start => 0 <= start - phrase.first <= slack or 0 <= start - phrase.second <= slack
    )
}
