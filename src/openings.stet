// Finds sentences that open alike. An opening with a striking word has already been found as an
// echo, and only has to be recognized. A *plain* one, such as "She was", has a search of its own.
part of echoes

// If an accident's uses all open sentences in the same way, it grows back to their first words.
fn Echo.recognize_opening(edit self, chapter: Chapter, window: ProofOnly<Int>) {
  proved require @is_real(chapter.numbers, window)
  claim @is_real(chapter.numbers, window) and @has_grown_from(old self)

  if @kind is not :accidental { return }
  lead = @shared_lead(chapter) else return
  (@first, @second) = (@first - lead, @second - lead)
  for edit start in @later { start -= lead }
  @length += lead
  @kind = :opening
}

// If every use is part of the same opening, returns how many words come before it.
fn Echo.shared_lead(self, chapter: Chapter) -> Size? {
  claim if result is some(lead) {
    every use in 1..@starts().size {
      rhetoric.is_lead(chapter, @starts()[use - 1], @starts()[use], lead)
    }
  }

  var pair = Repeat { first: @first, second: @second, length: @length }
  var lead = try rhetoric.sentence_lead(chapter, pair)
  for done, start in @later {
    invariant pair.second == @starts()[done + 1]

    pair = Repeat { ..pair, first: pair.second, second: start }
    lead = try rhetoric.sentence_lead(chapter, pair)
  }

  lead
}

// Consecutive sentences whose first `length` words are the same.
data Run { starts: List<Size>, length: Size }

spec fn Run.is_real(self, numbers: [u32], window: Int) -> Bool {
  @length >= 1 and @starts.size >= 2 and is_chain(@starts, @length, numbers, window)
}

// A run gets an entry if a reader would notice it, unless another entry says as much. That's so if
// its opening has a striking word, if its sentences are all the same, or if it lies inside one use
// of a phrase in `found`.
fn plain_openings(
  chapter: Chapter,
  vocabulary: Vocabulary,
  window: Window,
  linked: [Link],
  repeats: [Repeat],
  found: [Echo],
) -> List<Echo> {
  claim every echo in result {
    echo.is_real(chapter.numbers, window) and echo.kind is :opening
  }

  // Ignored words don't count toward the two words that a pair of sentences needs, or the one that
  // a longer run does.
  claim every echo in result {
    echo.words(chapter.numbers).count(number => not vocabulary.ignores(number))
      >= if echo.later.is_empty() { 2 } else { 1 }
  }

  var runs = find_runs(chapter, vocabulary, window)
  runs.retain(run => {
    run.is_noticeable(chapter, vocabulary)
      and not run.has_striking_word(linked)
      and not run.pairs(chapter).all(pair => is_same_sentence(pair, chapter))
  })

  if runs.is_empty() { return [] }
  left = words_left(found, chapter.numbers.size)
  runs.retain(run => not run.is_inside_phrase(left))
  prove every run in runs {
    words = chapter.numbers[run.starts[0]..run.starts[0] + run.length]
    words.count(number => not vocabulary.ignores(number))
      >= if run.starts.size == 2 { 2 } else { 1 }
  }

  runs.map(run => run.echo(run.distance(chapter, repeats, window)))
}

// A run goes on while each sentence starts within the window of the last, and they share some
// opening that isn't all ignored.
fn find_runs(chapter: Chapter, vocabulary: Vocabulary, window: Window) -> List<Run> {
  claim every run in result { run.is_real(chapter.numbers, window) }

  var runs = List<Run>(), previous: Size = 0
  for second in chapter.sentence_starts {
    invariant every run in runs { run.is_real(chapter.numbers, window) }

    first = replace(edit previous, second)
    length = shared_length(chapter, first, second)
    if second - first > window
        or chapter.numbers[second..second + length].all(number => vocabulary.is_ignored(number)) {
      continue
    }

    if edit runs.last() is some(run) and run.starts.last() == first {
      run.starts.push(second)
      run.length = min(run.length, length)
    } else {
      runs.push(Run { starts: [first, second], length })
    }
  }

  runs
}

// A reader notices two plain words the second time, and one the third time.
fn Run.is_noticeable(self, chapter: Chapter, vocabulary: Vocabulary) -> Bool {
  numbers = chapter.numbers[@starts[0]..@starts[0] + @length]
  numbers.count(number => not vocabulary.is_ignored(number))
    >= if @starts.size == 2 { 2 } else { 1 }
}

// Each striking word in the second sentence's opening is linked, since the first has it too.
fn Run.has_striking_word(self, linked: [Link]) -> Bool {
  next = linked.partition_point(link => link.at < @starts[1])
  linked.get(next) is some(link) and link.at < @starts[1] + @length
}

// Whether one use of a phrase has all its openings. `left` comes from `words_left`.
fn Run.is_inside_phrase(self, left: [u32]) -> Bool {
  @starts[@starts.size - 1] + @length <= @starts[0] + left[@starts[0]]
}

// Returns all that each sentence's opening shares with the next one's.
fn Run.pairs(self, chapter: Chapter) -> List<Repeat> {
  List.filled_by(@starts.size - 1, at => {
    (first, second) = (@starts[at], @starts[at + 1])
    Repeat { first, second, length: shared_length(chapter, first, second) }
  })
}

// Whether two neighbors share all their words.
fn is_same_sentence(pair: Repeat, chapter: Chapter) -> Bool {
  pair.is_back_to_back() and chapter.is_sentence_edge(pair.end())
}

// The sentences that repeat in some other way only count if they all do.
fn Run.distance(self, chapter: Chapter, repeats: [Repeat], window: Window) -> Int {
  pairs = @pairs(chapter)
  closest = pairs.min_by(pair => {
    repeats_otherwise =
      is_same_sentence(pair, chapter) or overlaps_any(repeats, pair.second, pair.end(), window)
    (repeats_otherwise, pair.distance())
  }) else panic("a run has two sentences or more")

  closest.distance()
}

fn Run.echo(self, distance: Int) -> Echo {
  Echo {
    first: @starts[0],
    second: @starts[1],
    later: @starts[2..],
    length: @length,
    kind: :opening,
    distance,
  }
}

fn shared_length(chapter: Chapter, first: Size, second: Size) -> Size {
  require first < second
  claim result == 0 or are_alike(chapter.numbers, first, second, result)

  var length: Size = 0
  while chapter.numbers[first + length] == chapter.numbers[second + length] {
    length += 1
    if first + length == second or chapter.is_sentence_edge(second + length) { break }
  }

  length
}

// Whether either use of any repeat has a word from `start` to `end`.
fn overlaps_any(repeats: [Repeat], start: Size, end: Size, window: Window) -> Bool {
  for repeat in repeats[repeats.partition_point(repeat => repeat.end() <= start)..] {
    // A repeat's two uses lie within two windows.
    if repeat.end() - 2 * window >= end { break }
    if [repeat.first, repeat.second].any(use => (use < end) & (start < use + repeat.length)) {
      return true
    }
  }

  false
}
