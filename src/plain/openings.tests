// Finds sentences that open alike.
import ./manuscript { Chapter }
import ./phrases { Repeat }
import ./rhetoric
import ../shifts { Window }
import ./vocabulary { Vocabulary }

// Consecutive sentences whose first `length` words are the same.
pub data Run { starts: List<Size>, length: Size, distance: Int }

// If every use of a phrase is part of the same opening, returns how many words come before it.
pub fn shared_lead(chapter: Chapter, starts: [Size], length: Size) -> Size? {
  var lead: Size = 0
  for at in 1..starts.size {
    lead = try rhetoric.sentence_lead(chapter, Repeat {
      first: starts[at - 1],
      second: starts[at],
      length,
    })
  }

  lead
}

// Finds openings such as "She was", which have no striking word, and so aren't repeats.
pub fn plain_runs(
  chapter: Chapter,
  vocabulary: Vocabulary,
  repeats: [Repeat],
  window: Window,
) -> List<Run> {
  is_taken = words_in(repeats, chapter.numbers.size)
  var chains = List<List<Repeat>>(), previous: Size = 0
  for second in 1..chapter.numbers.size {
    if not chapter.is_sentence_edge(second) { continue }
    first = replace(edit previous, second)
    pair = Repeat { first, second, length: shared_length(chapter, first, second) }
    shared = chapter.numbers[second..second + pair.length]
    if shared.all(number => vocabulary.is_ignored(number)) or pair.distance() > window { continue }
    if edit chains.last() is some(chain) and chain.last()?.second == first {
      chain.push(pair)
    } else {
      chains.push([pair])
    }
  }

  var runs = List<Run>()
  for pairs in chains {
    varied = pairs.filter(pair => {
      pair.length < pair.distance() or not chapter.is_sentence_edge(pair.second + pair.length)
    })

    free = varied.filter(pair => not is_taken[pair.second..pair.second + pair.length].has(true))
    counted = if free.is_empty() { pairs } else { free }
    run = Run {
      starts: [pairs[0].first] + pairs.map(pair => pair.second),
      length: pairs.map(pair => pair.length).sorted()[0],
      distance: counted.map(pair => pair.distance()).sorted()[0],
    }

    opening = chapter.numbers[run.starts[0]..run.starts[0] + run.length]
    if varied.is_empty() or opening.any(number => vocabulary.is_striking(number)) { continue }
    if is_noticeable(run, chapter, vocabulary) { runs.push(run) }
  }

  runs
}

// A reader notices two plain words the second time, and one the third time.
fn is_noticeable(run: Run, chapter: Chapter, vocabulary: Vocabulary) -> Bool {
  numbers = chapter.numbers[run.starts[0]..run.starts[0] + run.length]
  numbers.count(number => not vocabulary.is_ignored(number))
    >= if run.starts.size == 2 { 2 } else { 1 }
}

fn shared_length(chapter: Chapter, first: Size, second: Size) -> Size {
  var length: Size = 0
  while chapter.numbers[first + length] == chapter.numbers[second + length] {
    length += 1
    if first + length == second or chapter.is_sentence_edge(second + length) { break }
  }

  length
}

fn words_in(repeats: [Repeat], word_count: Size) -> List<Bool> {
  var marks = List.filled(word_count, false)
  for repeat in repeats {
    for start in [repeat.first, repeat.second] { marks[start..start + repeat.length].fill(true) }
  }

  marks
}
