// Finds sentences that open alike.
import ./manuscript { Chapter }
import ./phrases { Repeat }
import ./rhetoric
import ../shifts { Window }
import ./vocabulary { Vocabulary }

// Consecutive sentences whose first `length` words are the same.
pub data Run { starts: List<Size>, length: Size, distance: Int }

// If every use of a phrase is part of the same opening, returns how many words come before it.
pub fn shared_lead(chapter: Chapter, starts: [Size], length: Size) -> Size? {
  var lead: Size = 0
  for at in 1..starts.size {
    lead = try rhetoric.sentence_lead(chapter, Repeat {
      first: starts[at - 1],
      second: starts[at],
      length,
    })
  }

  lead
}

// Finds openings such as "She was", which have no trigger, and so aren't among the repeats.
pub fn plain_runs(
  chapter: Chapter,
  vocabulary: Vocabulary,
  repeats: [Repeat],
  window: Window,
) -> List<Run> {
  is_taken = words_in(repeats, chapter.numbers.size)
  var runs = List<Run>(), previous: Size = 0
  for second in 1..chapter.numbers.size {
    if not chapter.is_sentence_edge(second) { continue }
    first = replace(edit previous, second)
    length = shared_length(chapter, first, second)
    distance = second - first
    is_refrain = length == distance and chapter.is_sentence_edge(second + length)
    if chapter.numbers[second..second + length].all(number => vocabulary.is_ignored(number))
        or distance > window
        or is_refrain
        or is_taken[second..second + length].has(true) {
      continue
    }

    if edit runs.last() is some(run)
        and run.extended_to(second, chapter, vocabulary, window) is some(longer) {
      run = Run { ..longer, distance: min(run.distance, distance) }
    } else {
      runs.push(Run { starts: [first, second], length, distance })
    }
  }

  runs.retain(run => is_noticeable(run, chapter, vocabulary))
  runs
}

// Returns none unless each sentence on the way opens like the one before it.
fn Run.extended_to(
  self,
  end: Size,
  chapter: Chapter,
  vocabulary: Vocabulary,
  window: Window,
) -> Run? {
  var run = self, last = @starts[@starts.size - 1]
  for next in last + 1..=end {
    if not chapter.is_sentence_edge(next) { continue }
    run.length = min(run.length, shared_length(chapter, last, next))
    words = chapter.numbers[next..next + run.length]
    if next - last > window or words.all(number => vocabulary.is_ignored(number)) { return none }
    run.starts.push(next)
    last = next
  }

  run
}

// A reader notices two plain words the second time, and one the third time.
fn is_noticeable(run: Run, chapter: Chapter, vocabulary: Vocabulary) -> Bool {
  numbers = chapter.numbers[run.starts[0]..run.starts[0] + run.length]
  numbers.count(number => not vocabulary.is_ignored(number))
    >= if run.starts.size == 2 { 2 } else { 1 }
}

fn shared_length(chapter: Chapter, first: Size, second: Size) -> Size {
  var length: Size = 0
  while chapter.numbers[first + length] == chapter.numbers[second + length] {
    length += 1
    if first + length == second or chapter.is_sentence_edge(second + length) { break }
  }

  length
}

fn words_in(repeats: [Repeat], word_count: Size) -> List<Bool> {
  var marks = List.filled(word_count, false)
  for repeat in repeats {
    for start in [repeat.first, repeat.second] { marks[start..start + repeat.length].fill(true) }
  }

  marks
}
