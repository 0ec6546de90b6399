// Gathers a manuscript's repeats into echoes, and ranks them.
import ./manuscript { Chapter, Manuscript }
import ./openings
import ./phrases { Repeat }
import ./rhetoric { Device }
import ../shifts { Window }
import ./vocabulary { Vocabulary }

pub type Kind = accidental | opening | deliberate(Device)

// A phrase of `length` words, which is used at each of `starts` in one chapter.
pub data Echo {
  chapter: Size,
  starts: List<Size>,
  length: Size,
  kind: Kind,
  // How many words apart the closest two uses start, among the pairs of that kind.
  distance: Int,
}

pub data Ranked { echo: Echo, score: Int }

// Returns the loudest first. Echoes with the same score are in reading order.
pub fn find(manuscript: Manuscript, window: Window) -> List<Ranked> {
  var found = List<Ranked>()
  for index, chapter in manuscript.chapters {
    for echo in in_chapter(chapter, index, manuscript.vocabulary, window) {
      found.push(Ranked { score: score(echo, chapter, manuscript.vocabulary), echo })
    }
  }

  found.sort_by_int(ranked => -ranked.score)
  found
}

fn in_chapter(chapter: Chapter, index: Size, vocabulary: Vocabulary, window: Window) -> List<Echo> {
  striking = chapter.numbers.map(number => vocabulary.is_striking(number))
  repeats = phrases.find(chapter.numbers, striking, window)
  var found = join_chains(gather(repeats, chapter, index), chapter, window)
  for edit echo in found { echo.recognize_opening(chapter) }
  for run in openings.plain_runs(chapter, vocabulary, repeats, window) {
    openings.Run { starts, length, distance } = run
    end = starts[starts.size - 1] + length
    if found.any(echo => echo.starts.any(use => use <= starts[0] and end <= use + echo.length)) {
      continue
    }

    found.push(Echo { chapter: index, starts, length, kind: :opening, distance })
  }

  found.sort_by_int(echo => echo.starts[0])
  while find_twins(found, chapter, window) is some((earlier, later)) {
    other = found.remove(later)
    edit echo = found[earlier]
    echo.add(other.starts.filter(start => not echo.starts.has(start)), other.kind, other.distance)
    echo.starts.sort()
  }

  found.filter(echo => echo.kind is :opening or not is_part(echo, found))
}

// Finds two entries for the same words, with a use of one within the window of a use of the other.
fn find_twins(found: [Echo], chapter: Chapter, window: Window) -> (Int, Int)? {
  words = found.map(echo => chapter.numbers[echo.starts[0]..echo.starts[0] + echo.length])
  for later, other in found {
    for earlier, echo in found[..later] {
      if echo.kind is not :opening
          and other.kind is not :opening
          and words[earlier] == words[later]
          and echo.starts.any(start => other.starts.any(use => (use - start).abs() <= window)) {
        return (earlier, later)
      }
    }
  }

  none
}

// Whether each use lies wholly inside a use of a longer entry.
fn is_part(echo: Echo, found: [Echo]) -> Bool {
  longer = found.filter(other => other.length > echo.length)
  echo.starts.all(start => {
    longer.any(
      other => other.starts.any(use => use <= start and start + echo.length <= use + other.length)
    )
  })
}

fn gather(repeats: [Repeat], chapter: Chapter, index: Size) -> List<Echo> {
  var found = List<Echo>(), slots_by_use = Map<(Size, Size), Size>()
  for repeat in repeats {
    Repeat { first, second, length } = repeat
    kind = kind_of(repeat, chapter)

    // A third use joins the echo of the first two.
    slot = slots_by_use.get((first, length)) else found.size
    if slot == found.size {
      found.push(Echo {
        chapter: index,
        starts: [first, second],
        length,
        kind,
        distance: repeat.distance(),
      })
    } else {
      found[slot].add([second], kind, repeat.distance())
    }

    slots_by_use[(second, length)] = slot
  }

  found
}

fn kind_of(repeat: Repeat, chapter: Chapter) -> Kind {
  if rhetoric.device(chapter, repeat) is some(device) { :deliberate(device) } else { :accidental }
}

// Carries each echo on to the later ones of its phrase, and to the use after each that stands
// alone.
fn join_chains(found: [Echo], chapter: Chapter, window: Window) -> List<Echo> {
  var joined = List<Echo>(), left = copy found
  while not left.is_empty() {
    var echo = left.remove(0), passed = List<Size>()
    length = echo.length
    while next_repeat(chapter, passed.last() else echo.starts[echo.starts.size - 1], length, window)
        is some(repeat) {
      pair = [repeat.first, repeat.second]
      if left.find_where(other => other.length == length and other.starts[..2] == pair)
          is some(at) {
        other = left.remove(at)
        echo.add(replace(edit passed, []) + other.starts[1..], other.kind, other.distance)
      } else if found.any(other => other.length == length and other.starts[1] == repeat.second) {
        break
      } else if stands_alone(repeat.first, length, found) {
        echo.add(
          replace(edit passed, []) + [repeat.second],
          kind_of(repeat, chapter),
          repeat.distance(),
        )
      } else {
        passed.push(repeat.second)
      }
    }

    joined.push(echo)
  }

  joined
}

fn next_repeat(chapter: Chapter, first: Size, length: Size, window: Window) -> Repeat? {
  for second in first + 1..=min(first + window, chapter.numbers.size - length) {
    if chapter.numbers[second..second + length] == chapter.numbers[first..first + length] {
      return if second < first + length { none } else { Repeat { first, second, length } }
    }
  }

  none
}

// Whether any word of a use is outside all the longer phrases.
fn stands_alone(start: Size, length: Size, found: [Echo]) -> Bool {
  List.filled_by(length, at => start + at).any(word => {
    not found.any(
      echo => echo.length > length and echo.starts.any(use => use <= word < use + echo.length)
    )
  })
}

// An echo is only deliberate if every repeat in it is.
fn Echo.add(edit self, starts: [Size], kind: Kind, distance: Int) {
  @starts.extend(starts)
  match (@kind, kind) {
    (:deliberate(_), :accidental) => (@kind, @distance) = (kind, distance)
    (:accidental, :deliberate(_)) => {}
    else => @distance = min(@distance, distance)
  }
}

// If an accident's uses all open sentences in the same way, it grows back to their first words.
fn Echo.recognize_opening(edit self, chapter: Chapter) {
  if @kind is not :accidental { return }
  lead = openings.shared_lead(chapter, @starts, @length) else return
  for edit start in @starts { start -= lead }
  @length += lead
  @kind = :opening
}

// An echo gains ten points if it's twice as rare, or twice as close. A phrase's rarest word counts
// in full, the next for a quarter, and so on, or else any long phrase would bury a striking word.
fn score(echo: Echo, chapter: Chapter, vocabulary: Vocabulary) -> Int {
  numbers = chapter.numbers[echo.starts[0]..echo.starts[0] + echo.length]
  var rarities = numbers
    .filter(number => not vocabulary.is_ignored(number))
    .map(number => vocabulary.rarity(number))
  rarities.sort_by(rarity => rarity)

  var bits = 0.0
  for rarity in rarities { bits = rarity + bits / 4.0 }
  bits -= F64(echo.distance).log2()

  // An opening drones more with each sentence, however plain its words are.
  if echo.kind is :opening { bits += 2.0 * F64(echo.starts.size - 2) }
  (10.0 * bits).round().to_int() else panic("counts and distances are at least 1")
}
