// Finds sentences that open alike.
import ./links { Link }
import ./manuscript { Chapter }
import ./phrases { Repeat, are_alike, is_chain }
import ./shifts { Window }
import ./vocabulary { Vocabulary }

// Consecutive sentences whose first `length` words are the same.
pub data Run { starts: List<Size>, length: Size }

pub spec fn Run.is_real(self, numbers: [u32], window: Int) -> Bool {
  @length >= 1 and @starts.size >= 2 and is_chain(@starts, @length, numbers, window)
}

// Finds openings such as "She was", which have no trigger, and so aren't among the repeats.
pub fn plain_runs(
  chapter: Chapter,
  vocabulary: Vocabulary,
  linked: [Link],
  window: Window,
) -> List<Run> {
  claim every run in result { run.is_real(chapter.numbers, window) }

  // Ignored words don't count toward the two words that a pair of sentences needs, or the one that
  // a longer run does.
  claim every run in result {
    words = chapter.numbers[run.starts[0]..run.starts[0] + run.length]
    words.count(number => not vocabulary.ignores(number))
      >= if run.starts.size == 2 { 2 } else { 1 }
  }

  var runs = List<Run>(), previous: Size = 0
  for second in chapter.sentence_starts {
    invariant every run in runs { run.is_real(chapter.numbers, window) }

    first = replace(edit previous, second)
    length = shared_length(chapter, first, second)
    if second - first > window
        or chapter.numbers[second..second + length].all(number => vocabulary.is_ignored(number)) {
      continue
    }

    if edit runs.last() is some(run) and run.starts.last() == first {
      run.starts.push(second)
      run.length = min(run.length, length)
    } else {
      runs.push(Run { starts: [first, second], length })
    }
  }

  runs.retain(run => {
    is_noticeable(run, chapter, vocabulary)
      and not run.has_trigger(linked)
      and not run.pairs(chapter).all(pair => is_refrain(pair, chapter))
  })

  runs
}

// Each trigger in the second sentence's opening is linked, since the first has it too.
fn Run.has_trigger(self, linked: [Link]) -> Bool {
  next = linked.partition_point(link => link.at < @starts[1])
  linked.get(next) is some(link) and link.at < @starts[1] + @length
}

// Returns all that each sentence's opening shares with the next one's.
fn Run.pairs(self, chapter: Chapter) -> List<Repeat> {
  List.filled_by(@starts.size - 1, at => {
    (first, second) = (@starts[at], @starts[at + 1])
    Repeat { first, second, length: shared_length(chapter, first, second) }
  })
}

fn is_refrain(pair: Repeat, chapter: Chapter) -> Bool {
  pair.is_back_to_back() and chapter.is_sentence_edge(pair.end())
}

// The sentences that repeat in some other way only count if they all do.
pub fn Run.distance(self, chapter: Chapter, repeats: [Repeat], window: Window) -> Int {
  pairs = @pairs(chapter)
  closest = pairs.min_by(pair => {
    is_taken = is_refrain(pair, chapter) or overlaps_any(repeats, pair.second, pair.end(), window)
    (is_taken, pair.distance())
  }) else panic("a run has two sentences or more")

  closest.distance()
}

// How many words there are from the start of the first opening to the end of the last.
pub fn Run.extent(self) -> Int { @starts[@starts.size - 1] + @length - @starts[0] }

// A reader notices two plain words the second time, and one the third time.
fn is_noticeable(run: Run, chapter: Chapter, vocabulary: Vocabulary) -> Bool {
  numbers = chapter.numbers[run.starts[0]..run.starts[0] + run.length]
  numbers.count(number => not vocabulary.is_ignored(number))
    >= if run.starts.size == 2 { 2 } else { 1 }
}

fn shared_length(chapter: Chapter, first: Size, second: Size) -> Size {
  require first < second
  claim result == 0 or are_alike(chapter.numbers, first, second, result)

  var length: Size = 0
  while chapter.numbers[first + length] == chapter.numbers[second + length] {
    length += 1
    if first + length == second or chapter.is_sentence_edge(second + length) { break }
  }

  length
}

// Whether either use of any repeat has a word from `start` to `end`.
fn overlaps_any(repeats: [Repeat], start: Size, end: Size, window: Window) -> Bool {
  for repeat in repeats[repeats.partition_point(repeat => repeat.end() <= start)..] {
    // A repeat's two uses lie within two windows.
    if repeat.end() - 2 * window >= end { break }
    if [repeat.first, repeat.second].any(use => (use < end) & (start < use + repeat.length)) {
      return true
    }
  }

  false
}
