// Gathers a chapter's repeats into echoes, and says how loud an echo is.
import ./links
import ./manuscript { Chapter }
import ./openings
import ./phrases { Repeat }
import ./rhetoric { Device }
import ./shifts { Window }
import ./vocabulary { Vocabulary }

pub table Section | heading: Str        | one: Str           | many: Str {
  echoes          | "ECHOES"            | "echo"             | "echoes"
  openings        | "SENTENCE OPENINGS" | "repeated opening" | "repeated openings"
  deliberate      | "DELIBERATE"        | "repeat spared"    | "repeats spared"
}

pub table Kind | section: Section {
  accidental   | :echoes
  opening      | :openings
  refrain      | :deliberate
  doubling     | :deliberate
  pairing      | :deliberate
}

table kind_of(device: Device?) -> Kind {
  none            => :accidental
  some(:refrain)  => :refrain
  some(:doubling) => :doubling
  some(:pairing)  => :pairing
}

// A phrase of `length` words in one chapter. Its first two uses are kept out of the list, so that
// most echoes allocate nothing.
pub data Echo {
  first: Size,
  second: Size,
  later: List<Size> = [],
  length: Size,
  kind: Kind,
  // How many words apart the closest two uses start, among the pairs of that kind.
  distance: Int,
}

pub fn Echo.use_count(self) -> Size { 2 + @later.size }

pub inline fn Echo.for_each_start(self, visit: fn(Size)) {
  visit(@first)
  visit(@second)
  for start in @later { visit(start) }
}

// `is_name` is only asked about the words whose answer matters.
pub fn find(
  chapter: Chapter,
  vocabulary: Vocabulary,
  window: Window,
  is_name: fn(u32) -> Bool,
) -> List<Echo> {
  var linked = links.find(chapter.numbers, vocabulary.may_trigger, window)
  linked.retain(link => not is_name(chapter.numbers[link.at]))
  repeats = phrases.find(chapter.numbers, linked, window)
  var found = gather(repeats, chapter)
  for edit echo in found { echo.recognize_opening(chapter) }
  for run in openings.plain_runs(chapter, vocabulary, repeats, window) {
    openings.Run { starts, length, distance } = run
    found.push(Echo {
      first: starts[0],
      second: starts[1],
      later: starts[2..],
      length,
      kind: :opening,
      distance,
    })
  }

  found
}

fn gather(repeats: [Repeat], chapter: Chapter) -> List<Echo> {
  var found = List<Echo>()
  found.reserve_exact(repeats.size + 8)

  var slots = List<Size>(), ends_repeat = List.filled(chapter.numbers.size + 1, false)
  slots.reserve_exact(repeats.size)
  for index, repeat in repeats {
    Repeat { first, second, length } = repeat
    kind = kind_of(rhetoric.device(chapter, repeat))

    // A third use joins the echo of the first two. No two repeats end at the same word.
    if ends_repeat[first + length]
        and repeats[..index].find_last_where(other => other.end() == first + length)
          is some(earlier)
        and repeats[earlier].length == length {
      found[slots[earlier]].add(repeat, kind)
      slots.push(slots[earlier])
    } else {
      slots.push(found.size)
      found.push(Echo { first, second, length, kind, distance: repeat.distance() })
    }

    ends_repeat[repeat.end()] = true
  }

  found
}

// An echo is only deliberate if every repeat in it is.
fn Echo.add(edit self, repeat: Repeat, kind: Kind) {
  @later.push(repeat.second)
  match (@kind.section, kind.section) {
    (:deliberate, :echoes) => (@kind, @distance) = (kind, repeat.distance())
    (:echoes, :deliberate) => {}
    else => @distance = min(@distance, repeat.distance())
  }
}

// If an accident's uses all open sentences in the same way, it grows back to their first words.
fn Echo.recognize_opening(edit self, chapter: Chapter) {
  if @kind is not :accidental { return }
  lead = @shared_lead(chapter) else return
  (@first, @second) = (@first - lead, @second - lead)
  for edit start in @later { start -= lead }
  @length += lead
  @kind = :opening
}

// If every use is part of the same opening, returns how many words come before it.
fn Echo.shared_lead(self, chapter: Chapter) -> Size? {
  var pair = Repeat { first: @first, second: @second, length: @length }
  var lead = try rhetoric.sentence_lead(chapter, pair)
  for start in @later {
    pair = Repeat { ..pair, first: pair.second, second: start }
    lead = try rhetoric.sentence_lead(chapter, pair)
  }

  lead
}

// A phrase's rarest word counts in full, the next for a quarter, and so on, or else any long phrase
// would bury a striking word.
pub fn phrase_rarity(edit rarities: [F64]) -> F64 {
  rarities.sort_by(rarity => rarity)

  var bits = 0.0
  for rarity in rarities { bits = rarity + bits / 4.0 }
  bits
}

const small_logs: List<F64> = List.filled_by(256, distance => F64(distance).log2())

// An echo gains ten points if it's twice as rare, or twice as close.
pub inline fn score(rarity: F64, distance: Size, kind: Kind, use_count: Size) -> Int {
  var bits = rarity - (small_logs.get(distance) else F64(distance).log2())

  // An opening drones more with each sentence, however plain its words are.
  if kind is :opening { bits += 2.0 * F64(use_count - 2) }
  (10.0 * bits).round().to_int() else panic("counts and distances are at least 1")
}
