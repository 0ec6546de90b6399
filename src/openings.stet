// Finds sentences that open alike.
import ./manuscript { Chapter }
import ./phrases { Repeat, are_alike, is_chain }
import ./shifts { Window }
import ./vocabulary { Vocabulary }

// Consecutive sentences whose first `length` words are the same.
pub data Run { starts: List<Size>, length: Size, distance: Int }

pub spec fn Run.is_real(self, numbers: [u32], window: Int) -> Bool {
  @length >= 1 and @starts.size >= 2 and is_chain(@starts, @length, numbers, window)
}

// Finds openings such as "She was", which have no trigger, and so aren't among the repeats.
pub fn plain_runs(
  chapter: Chapter,
  vocabulary: Vocabulary,
  repeats: [Repeat],
  window: Window,
) -> List<Run> {
  claim every run in result { run.is_real(chapter.numbers, window) }

  // Ignored words don't count toward the two words that a pair of sentences needs, or the one that
  // a longer run does.
  claim every run in result {
    words = chapter.numbers[run.starts[0]..run.starts[0] + run.length]
    words.count(number => not vocabulary.ignores(number))
      >= if run.starts.size == 2 { 2 } else { 1 }
  }

  var runs = List<Run>(), previous: Size = 0

  // The sentences since the last run that repeat in some other way, and how many words they all
  // share with it. They join the run if it goes on after them.
  var passed = List<Size>(), common: Size = 0
  for second in chapter.sentence_starts {
    invariant every run in runs { run.is_real(chapter.numbers, window) }
    invariant if common > 0 {
      runs.last() is some(run)
        and run.starts.last() is some(last)
        and common <= run.length
        and (passed.last() else last) == previous
        and is_chain([last] + passed, common, chapter.numbers, window)
    }

    first = replace(edit previous, second)
    length = shared_length(chapter, first, second)
    distance = second - first
    if distance > window
        or chapter.numbers[second..second + length].all(number => vocabulary.is_ignored(number)) {
      common = 0
      continue
    }

    common = min(common, length)
    passed.push(second)
    is_refrain = length == distance and chapter.is_sentence_edge(second + length)
    if is_refrain or overlaps_any(repeats, second, second + length, window) { continue }

    if common > 0 and edit runs.last() is some(run) {
      run.starts.extend(passed)
      (run.length, run.distance) = (common, min(run.distance, distance))
    } else {
      runs.push(Run { starts: [first, second], length, distance })
      common = length
    }

    passed.clear()
  }

  runs.retain(run => is_noticeable(run, chapter, vocabulary))
  runs
}

// A reader notices two plain words the second time, and one the third time.
fn is_noticeable(run: Run, chapter: Chapter, vocabulary: Vocabulary) -> Bool {
  numbers = chapter.numbers[run.starts[0]..run.starts[0] + run.length]
  numbers.count(number => not vocabulary.is_ignored(number))
    >= if run.starts.size == 2 { 2 } else { 1 }
}

fn shared_length(chapter: Chapter, first: Size, second: Size) -> Size {
  require first < second
  claim result == 0 or are_alike(chapter.numbers, first, second, result)

  var length: Size = 0
  while chapter.numbers[first + length] == chapter.numbers[second + length] {
    length += 1
    if first + length == second or chapter.is_sentence_edge(second + length) { break }
  }

  length
}

// Whether either use of any repeat has a word from `start` to `end`.
fn overlaps_any(repeats: [Repeat], start: Size, end: Size, window: Window) -> Bool {
  for repeat in repeats[repeats.partition_point(repeat => repeat.end() <= start)..] {
    // A repeat's two uses lie within two windows.
    if repeat.end() - 2 * window >= end { break }
    if [repeat.first, repeat.second].any(use => (use < end) & (start < use + repeat.length)) {
      return true
    }
  }

  false
}
