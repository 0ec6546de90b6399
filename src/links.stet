// Links each use of a word to the one before it, leaving out the words that could never echo.
import masks
import cpu/simd
import cpu/simd512
import ./blocks
import ./flags { Flags }
import ./shifts { Lane, Window }

// The word at `at` was last used `distance` words earlier.
pub data Link { at: Size, distance: u32 }

pub spec fn Link.is_real(self, numbers: [u32], window: Int) -> Bool {
  1 <= @distance <= window
    and @distance <= @at < numbers.size
    and numbers[@at - @distance] == numbers[@at]
}

// Returns a link for each wanted word that has an earlier use within the window, in order.
// `is_wanted` has an item for each number.
pub fn find(numbers: [u32], is_wanted: Flags, window: Window) -> List<Link> {
  tested claim same as plain_find

  // Over half of a novel's words are grammar. Without them there are fewer words to compare, and
  // fewer shifts reach across the window.
  places = places_of_wanted(numbers, is_wanted)
  reach = most_within(places, window)
  if is_wanted.size <= 1 << 16 and reach < 1 << 16 {
    within(window, places, shifts.distances(places.map(at => u16(numbers[at])), reach))
  } else {
    within(window, places, shifts.distances(places.map(at => numbers[at]), reach))
  }
}

fn plain_find(numbers: [u32], is_wanted: Flags, window: Window) -> List<Link> {
  var found = List<Link>()
  for at, number in numbers {
    earlier = numbers[..at].last_items(window)
    if is_wanted.has(number) and earlier.find_last(number) is some(last) {
      found.push(Link { at, distance: u32(earlier.size - last) })
    }
  }

  found
}

simd fn places_of_wanted(numbers: [u32], is_wanted: Flags) -> List<Size> {
  simd512.enable()
  simd.enable_gathers()
  blocks.indexes_where(
    numbers.size,
    at => is_wanted.gather(numbers[at..at + 16]),
    at => is_wanted.has(numbers[at]),
  )
}

// Returns the most places that any place has in the window before it, or 1 if that's more.
simd fn most_within(places: [Size], window: Window) -> Window {
  simd512.enable()
  var most: Window = 1
  for from in 0..places.size by 64 {
    while has_run_within(places[from..].first_items(64 + most + 1), most + 1, window) { most += 1 }
  }

  most
}

inline fn has_run_within(places: [Size], steps: Size, window: Window) -> Bool {
  var shortest = Int.max_value()
  for at in steps..places.size { shortest = min(shortest, places[at] - places[at - steps]) }
  shortest <= window
}

// Turns distances between places into distances between words.
simd fn within<T: Lane + Plain + Equal>(window: Window, places: [Size], steps: [T]) -> List<Link> {
  simd512.enable()
  zero = T.narrow(0)
  repeated = blocks.indexes_where(
    steps.size,
    at => {
      row = steps[at..at + 16]
      masks.bitmask_x16(k => row[k] != zero)
    },
    at => steps[at] != zero,
  )

  var links = List.filled(repeated.size, Link { at: 0, distance: 0 }), kept: Size = 0
  for index in repeated {
    distance = places[index] - places[index - steps[index].widen()]
    links[kept] = Link { at: places[index], distance: u32(min(distance, window)) }
    kept += Int(distance <= window)
  }

  links.truncate(kept)
  links
}
