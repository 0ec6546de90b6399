// Carries an echo on through the uses that a longer phrase took.
//
// In "a moth, a pale moth, her pale moth, my moth", no repeat pairs the middle two uses of "moth"
// by themselves. So `gather` leaves one echo of that word before them, and another after.
part of echoes

// `found` is in the order that each echo's second use ends.
fn join_chains(found: [Echo], chapter: Chapter, linked: [Link], window: Window) -> List<Echo> {
  proved require are_gathered(found, chapter.numbers, window)
  claim are_gathered(result, chapter.numbers, window)
  claim every echo in result {
    any was in found { echo.second == was.second and echo.length == was.length }
  }

  // No echo is lost or split.
  claim every was in found {
    any echo in result { echo.includes(was) }
  }

  trail = Trail(found, chapter, linked)
  var joined = List<Echo>(), is_taken = List.filled(found.size, false)
  joined.reserve_exact(found.size + 8)
  for index, echo in found {
    invariant every at, was in found {
      if at < index or is_taken[at] {
        any whole in joined { whole.includes(was) }
      }
    }

    if not is_taken[index] {
      joined.push(trail.follow(echo, found, edit is_taken, chapter, window))
    }
  }

  joined
}

// Each list has an item for each word of a chapter.
type Trail {
  // How far on a striking word is next used, or 0 if that's outside the window.
  steps: List<u32>,
  // The length of the longest phrase that it's in, or 0 if there's none.
  phrase_lengths: List<u32>,
}

fn Trail.new(found: [Echo], chapter: Chapter, linked: [Link]) -> Trail {
  var steps = List.filled(chapter.numbers.size, u32(0))
  for link in linked { steps[link.at - link.distance] = link.distance }

  var phrase_lengths = List.filled(chapter.numbers.size, u32(0))
  for echo in found {
    if echo.length == 1 { continue }
    for start in [echo.first, echo.second] + echo.later {
      for edit longest in phrase_lengths[start..start + echo.length] {
        longest = max(longest, u32(echo.length))
      }
    }
  }

  Trail { steps, phrase_lengths }
}

// Takes in the later echoes of the same phrase, and the use after each that stands alone. Other
// uses are only passed through on the way to those, and don't affect the kind or the distance.
fn Trail.follow(
  self,
  take echo: Echo,
  found: [Echo],
  edit is_taken: [Bool],
  chapter: Chapter,
  window: Window,
) -> Echo {
  proved require is_taken.size == found.size, are_gathered(found, chapter.numbers, window)
  proved require echo.is_real(chapter.numbers, window) and echo.kind is not :opening
  claim result.is_real(chapter.numbers, window) and result.kind is not :opening
  claim result.second == old echo.second and result.includes(old echo)
  claim every at, other in found {
    if is_taken[at] and not (old is_taken)[at] { result.includes(other) }
  }

  var passed = List<Size>()
  loop {
    // The uses that were passed carry on from the echo's last, so adding them keeps it real.
    invariant is_chain([echo.last_use()] + passed, echo.length, chapter.numbers, window)

    // Each echo that has been taken is now part of this one, so none of its uses is lost.
    invariant every at, other in found {
      if is_taken[at] and not (old is_taken)[at] { echo.includes(other) }
    }

    last = passed.last() else echo.last_use()
    repeat = @next_repeat(last, echo.length, chapter.numbers, window) else return echo
    if position_of(repeat, found) is some(at) {
      // Uses that run together, as in "ha ha ha", can be paired in two ways. An echo keeps to one.
      if found[at].first != last or is_taken[at] { return echo }
      echo.append(
        replace(edit passed, []),
        found[at],
        proof_only(chapter.numbers),
        proof_only(window),
      )
      is_taken[at] = true
    } else if @stands_alone(last, echo.length) {
      echo.append(
        replace(edit passed, []),
        Echo.of(repeat, chapter),
        proof_only(chapter.numbers),
        proof_only(window),
      )
    } else {
      passed.push(repeat.second)
    }
  }
}

// Pairs a use with the next one, unless that's too far on, or they'd overlap.
fn Trail.next_repeat(self, first: Size, length: Size, numbers: [u32], window: Window) -> Repeat? {
  claim if result is some(repeat) {
    repeat.first == first
      and repeat.length == length
      and first < repeat.second <= first + window
      and are_alike(numbers, first, repeat.second, length)
  }

  var second = first
  while @steps[second] != 0 and second + @steps[second] <= first + window {
    second += @steps[second]
    if numbers[second..].first_items(length) == numbers[first..first + length] {
      return if second < first + length { none } else { Repeat { first, second, length } }
    }
  }

  none
}

fn Trail.stands_alone(self, start: Size, length: Size) -> Bool {
  @phrase_lengths[start..start + length].any(longest => longest <= length)
}

// Finds the echo that has the same second use as a repeat.
fn position_of(repeat: Repeat, found: [Echo]) -> Size? {
  at = found.partition_point(echo => echo.second + echo.length < repeat.end())
  Echo { second, length, .. } = try found.get(at)
  if second == repeat.second and length == repeat.length { at } else { none }
}

fn Echo.last_use(self) -> Size { @later.last() else @second }

fn Echo.append(
  edit self,
  between: [Size],
  other: Echo,
  numbers: ProofOnly<List<u32>>,
  window: ProofOnly<Int>,
) {
  proved require @is_real(numbers, window) and other.is_real(numbers, window)
  proved require is_chain([@last_use()] + between, @length, numbers, window)
  proved require other.length == @length and other.first == (between.last() else @last_use())
  claim @is_real(numbers, window) and @includes(old self) and @includes(other)
  claim @second == old @second and (@kind == old @kind or @kind == other.kind)

  @later.extend(between)
  @later.push(other.second)
  @later.extend(other.later)
  @weigh(other.kind, other.distance)
}

fn Echo.of(repeat: Repeat, chapter: Chapter) -> Echo {
  Repeat { first, second, length } = repeat
  Echo {
    first,
    second,
    length,
    kind: kind_of(rhetoric.device(chapter, repeat)),
    distance: repeat.distance(),
  }
}
