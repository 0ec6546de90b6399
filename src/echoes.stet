// Gathers a manuscript's repeats into echoes, and ranks them.
import ./links
import ./manuscript { Chapter, Manuscript }
import ./openings
import ./phrases { Repeat }
import ./rhetoric { Device }
import ./shifts { Window }
import ./vocabulary { Vocabulary }

pub type Kind = accidental | opening | deliberate(Device)

// A phrase of `length` words, which is used at each of `starts` in one chapter.
pub data Echo {
  chapter: Size,
  starts: List<Size>,
  length: Size,
  kind: Kind,
  // How many words apart the closest two uses start, among the pairs of that kind.
  distance: Int,
}

pub data Ranked { echo: Echo, score: Int }

// Returns the loudest first. Echoes with the same score are in reading order.
pub fn find(manuscript: Manuscript, window: Window) -> List<Ranked> {
  var found = List<Ranked>()
  for index, chapter in manuscript.chapters {
    for echo in in_chapter(chapter, index, manuscript.vocabulary, window) {
      found.push(Ranked { score: score(echo, chapter, manuscript.vocabulary), echo })
    }
  }

  found.sort_by_int(ranked => -ranked.score)
  found
}

fn in_chapter(chapter: Chapter, index: Size, vocabulary: Vocabulary, window: Window) -> List<Echo> {
  var linked = links.find(chapter.numbers, vocabulary.may_trigger, window)
  linked.retain(link => vocabulary.is_trigger(chapter.numbers[link.at]))
  repeats = phrases.find(chapter.numbers, linked, window)
  var found = gather(repeats, chapter, index)
  for edit echo in found { echo.recognize_opening(chapter) }
  for run in openings.plain_runs(chapter, vocabulary, repeats, window) {
    openings.Run { starts, length, distance } = run
    found.push(Echo { chapter: index, starts, length, kind: :opening, distance })
  }

  found.sort_by_int(echo => echo.starts[0])
  found
}

fn gather(repeats: [Repeat], chapter: Chapter, index: Size) -> List<Echo> {
  var found = List<Echo>(), slots_by_use = Map<(Size, Size), Size>()
  for repeat in repeats {
    Repeat { first, second, length } = repeat
    kind: Kind = if rhetoric.device(chapter, repeat) is some(device) {
      :deliberate(device)
    } else {
      :accidental
    }

    // A third use joins the echo of the first two.
    slot = slots_by_use.get((first, length)) else found.size
    if slot == found.size {
      found.push(Echo {
        chapter: index,
        starts: [first, second],
        length,
        kind,
        distance: repeat.distance(),
      })
    } else {
      found[slot].add(repeat, kind)
    }

    slots_by_use[(second, length)] = slot
  }

  found
}

// An echo is only deliberate if every repeat in it is.
fn Echo.add(edit self, repeat: Repeat, kind: Kind) {
  @starts.push(repeat.second)
  match (@kind, kind) {
    (:deliberate(_), :accidental) => (@kind, @distance) = (kind, repeat.distance())
    (:accidental, :deliberate(_)) => {}
    else => @distance = min(@distance, repeat.distance())
  }
}

// If an accident's uses all open sentences in the same way, it grows back to their first words.
fn Echo.recognize_opening(edit self, chapter: Chapter) {
  if @kind is not :accidental { return }
  lead = openings.shared_lead(chapter, @starts, @length) else return
  for edit start in @starts { start -= lead }
  @length += lead
  @kind = :opening
}

// An echo gains ten points if it's twice as rare, or twice as close. A phrase's rarest word counts
// in full, the next for a quarter, and so on, or else any long phrase would bury a striking word.
fn score(echo: Echo, chapter: Chapter, vocabulary: Vocabulary) -> Int {
  numbers = chapter.numbers[echo.starts[0]..echo.starts[0] + echo.length]
  var rarities = numbers
    .filter(number => not vocabulary.is_ignored(number))
    .map(number => vocabulary.rarity(number))
  rarities.sort_by(rarity => rarity)

  var bits = 0.0
  for rarity in rarities { bits = rarity + bits / 4.0 }
  bits -= F64(echo.distance).log2()

  // An opening drones more with each sentence, however plain its words are.
  if echo.kind is :opening { bits += 2.0 * F64(echo.starts.size - 2) }
  (10.0 * bits).round().to_int() else panic("counts and distances are at least 1")
}
