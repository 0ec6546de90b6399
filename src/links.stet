// Links each use of a word to the one before it, leaving out the words that could never echo.
import masks
import cpu/simd
import cpu/simd512
import ./blocks
import ./flags { Flags }
import ./proofs/bits { is_rising, lists, lists_each_once, rank }
import ./shifts { Lane, Window }

// The word at `at` was last used `distance` words earlier.
pub data Link { at: Size, distance: u32 }

pub spec fn Link.is_real(self, numbers: [u32], window: Int) -> Bool {
  1 <= @distance <= window
    and @distance <= @at < numbers.size
    and numbers[@at - @distance] == numbers[@at]
}

pub spec fn is_linked(at: Int, links: [Link]) -> Bool {
  not every link in links { link.at != at }
}

pub spec fn is_in_order(links: [Link]) -> Bool {
  every later in 0..links.size {
    every earlier in 0..later { links[earlier].at < links[later].at }
  }
}

// Returns a link for each wanted word that has an earlier use within the window, in order.
// `is_wanted` has an item for each number.
pub fn find(numbers: [u32], is_wanted: Flags, window: Window) -> List<Link> {
  claim is_in_order(result)
  claim every link in result {
    link.is_real(numbers, window) and is_wanted.is_set(numbers[link.at])
  }

  // No repeat is missed, and no link passes over a nearer use.
  claim every at, number in numbers {
    every earlier in max(at - window, 0)..at {
      if is_wanted.is_set(number) and numbers[earlier] == number { is_linked(at, result) }
    }
  }

  claim every link in result {
    every between in link.at - link.distance + 1..link.at { numbers[between] != numbers[link.at] }
  }

  tested claim same as plain_find

  // Over half of a novel's words are grammar. Without them there are fewer words to compare, and
  // fewer shifts reach across the window.
  places = places_of_wanted(numbers, is_wanted)
  proof lists_each_once(places, numbers.map(number => is_wanted.is_set(number)))
  reach = most_within(places, window)
  if is_wanted.size <= 1 << 16 and reach < 1 << 16 {
    within(window, places, shifts.distances(places.map(at => u16(numbers[at])), reach))
  } else {
    within(window, places, shifts.distances(places.map(at => numbers[at]), reach))
  }
}

fn plain_find(numbers: [u32], is_wanted: Flags, window: Window) -> List<Link> {
  var found = List<Link>()
  for at, number in numbers {
    earlier = numbers[..at].last_items(window)
    if is_wanted.has(number) and earlier.find_last(number) is some(last) {
      found.push(Link { at, distance: u32(earlier.size - last) })
    }
  }

  found
}

pub simd fn places_of_wanted(numbers: [u32], is_wanted: Flags) -> List<Size> {
  claim lists(result, numbers.map(number => is_wanted.is_set(number)), numbers.size)

  simd512.enable()
  simd.enable_gathers()
  blocks.indexes_where(
    numbers.size,
    at => is_wanted.gather(numbers[at..at + 16]),
    at => is_wanted.has(numbers[at]),
    proof_only(numbers.map(number => is_wanted.is_set(number))),
  )
}

// Returns the most places that any place has in the window before it, or 1 if that's more.
simd fn most_within(places: [Size], window: Window) -> Window {
  proved require is_rising(places)
  claim reaches(result, places, window, places.size)

  simd512.enable()
  var most: Window = 1
  for block in 0..places.size.ceil_div(64) {
    invariant reaches(most, places, window, 64 * block)

    from = 64 * block
    while has_run_within(places[from..].first_items(64 + most + 1), most + 1, window) { most += 1 }
  }

  most
}

// From each of the first `count` places, more steps than these go past the window.
spec fn reaches(steps: Int, places: [Size], window: Int, count: Int) -> Bool {
  every earlier in 0..min(count, places.size) {
    every later in earlier + max(steps, 0) + 1..places.size {
      places[later] - places[earlier] > window
    }
  }
}

inline fn has_run_within(places: [Size], steps: Size, window: Window) -> Bool {
  claim result or every at in 0..places.size - steps { places[at + steps] - places[at] > window }

  var shortest = Int.max_value()
  for at in steps..places.size { shortest = min(shortest, places[at] - places[at - steps]) }

  shortest <= window
}

// Turns distances between places into distances between words.
simd fn within<T: Lane + Plain + Equal>(window: Window, places: [Size], steps: [T]) -> List<Link> {
  proved require is_rising(places), steps.size == places.size
  proved require every index, step in steps { 0 <= step.widen() <= index }
  claim are_links_of(result, window, places, steps.map(step => step.widen()), steps.size)

  simd512.enable()
  zero = T.narrow(0)
  repeated = blocks.indexes_where(
    steps.size,
    at => differing(steps, at, zero),
    at => steps[at] != zero,
    proof_only(steps.map(step => step != zero)),
  )

  var links = List.filled(repeated.size, Link { at: 0, distance: 0 }), link_count: Size = 0
  spec widened = steps.map(step => step.widen())
  for done, index in repeated {
    invariant are_links_of(
      links[..link_count],
      window,
      places,
      widened,
      repeated.get(done) else steps.size,
    )

    distance = places[index] - places[index - steps[index].widen()]
    links[link_count] = Link { at: places[index], distance: u32(min(distance, window)) }
    link_count += Int(distance <= window)
  }

  links.truncate(link_count)
  links
}

// Returns a bit for each of the 16 steps from `at`.
inline fn differing<T: Lane + Plain + Equal>(steps: [T], at: Size, zero: T) -> u16 {
  require at + 16 <= steps.size
  claim every k in 0..16 { has_bit(result, k) == (steps[at + k] != zero) }

  row = steps[at..at + 16]
  masks.bitmask_x16(k => row[k] != zero)
}

// The links are those of the first `count` steps that stay within the window, in order.
spec fn are_links_of(links: [Link], window: Int, places: [Size], steps: [Int], count: Int) -> Bool {
  is_in_order(links)
    and (every link in links {
      1 <= link.distance <= window and any index in 0..count {
        places.get(index) == link.at and link.distance == stride(places, steps, index)
      }
    })
    and every index in 0..min(count, places.size) {
      if 1 <= stride(places, steps, index) <= window { is_linked(places[index], links) }
    }
}

spec fn stride(places: [Size], steps: [Int], index: Int) -> Int {
  (places.get(index) else 0) - (places.get(index - (steps.get(index) else 0)) else 0)
}
