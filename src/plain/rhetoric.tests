// Recognizes repetition that the writer meant.
import unicode
import ./manuscript { Chapter }
import ./phrases { Repeat }

pub type Device =
  | refrain   // A whole sentence comes back.
  | doubling  // "deep, deep water"
  | pairing   // "wave upon wave"

const pairing_words: List<Text> = ["after", "against", "and", "by", "for", "in", "on", "to", "upon"]

pub fn device(chapter: Chapter, repeat: Repeat) -> Device? {
  if sentence_lead(chapter, repeat) is not none and ends_sentences(chapter, repeat) {
    return :refrain
  }

  figure: Device = if is_doubling(chapter, repeat) {
    :doubling
  } else if is_pairing(chapter, repeat) {
    :pairing
  } else {
    return none
  }

  if is_exact_within_sentence(chapter, repeat) { figure } else { none }
}

// If the two uses' sentences are the same up to the repeat, returns how many words come before it.
pub fn sentence_lead(chapter: Chapter, repeat: Repeat) -> Size? {
  for lead in 0..=repeat.distance() - repeat.length {
    (first, second) = (repeat.first - lead, repeat.second - lead)
    if chapter.is_sentence_edge(first) != chapter.is_sentence_edge(second) { break }
    if chapter.is_sentence_edge(first) { return lead }
    if chapter.numbers[first - 1] != chapter.numbers[second - 1] { break }
  }

  none
}

// Whether the two uses' sentences are the same from the repeat to their ends.
fn ends_sentences(chapter: Chapter, repeat: Repeat) -> Bool {
  for length in repeat.length..=repeat.distance() {
    (first, second) = (repeat.first + length, repeat.second + length)
    if chapter.is_sentence_edge(first) != chapter.is_sentence_edge(second) { break }
    if chapter.is_sentence_edge(first) { return true }
    if chapter.numbers[first] != chapter.numbers[second] { break }
  }

  false
}

fn is_exact_within_sentence(chapter: Chapter, repeat: Repeat) -> Bool {
  not chapter.gaps_before[repeat.first + 1..repeat.second + 1].has(:sentence_break)
    and unicode.equals_no_case(chapter.phrase(repeat.first), chapter.phrase(repeat.second))
}

// Without punctuation, a word that's typed twice is more likely a slip.
fn is_doubling(chapter: Chapter, repeat: Repeat) -> Bool {
  repeat.extended(chapter.numbers).is_back_to_back()
    and chapter.gaps_before[repeat.first + repeat.length..repeat.second + 1].has(:pause)
}

// A longer phrase on both sides, as in "a pale moth and pale moth wings", is no idiom.
fn is_pairing(chapter: Chapter, repeat: Repeat) -> Bool {
  repeat.length == 1
    and repeat.distance() == 2
    and pairing_words.any(word => chapter.phrase(repeat.first + 1).equals_no_case_ascii(word))
}
