// Reads and searches a manuscript a chapter at a time, so that each is still in the processor's
// cache, and its word numbers needn't be stored. Each core takes pieces of the manuscript in turn,
// and has a vocabulary of its own.
//
// Whether a word is a name depends on the whole manuscript. So a search goes by what its core has
// read so far, and notes what it guessed.
import cores
import ./chapters { Splitter }
import ./comments { Prose }
import ./echoes
import ./findings { Findings }
import ./links
import ./manuscript { Chapter }
import ./positions { follows_line_end, is_between_lines, line_of }
import ./shifts { Window }
import ./sources { Loaded, Source }
import ./verdicts { Verdicts }
import ./vocabulary { Vocabulary }
import ./words { Span }

pub data Rules { ignore_list: Text, splitter: Splitter, window: Window }

pub data Searched {
  span: Span,
  lines_before: Size,
  // Which of the stored texts it's in, if they were stored.
  piece: Size,
  // Which vocabulary its word numbers belong to.
  core: Size,
  findings: Findings,
  guesses: List<Guess>,
}

// The chapter is whole lines of a text, and the count of those before it is right, apart from any
// that are before its piece and haven't been added yet.
pub spec fn Searched.is_placed(self, text: [u8], uncounted_lines: Int) -> Bool {
  @span.start < @span.end <= text.size
    and is_between_lines(text, @span.start)
    and is_between_lines(text, @span.end)
    and uncounted_lines + @lines_before + 1 == line_of(text, @span.start)
}

pub data Guess { number: u32, is_name: Bool }

pub fn Searched.guessed_right(self, verdicts: [Verdicts]) -> Bool {
  claim if verdicts.get(@core) is some(own) { result == are_right(@guesses, own.is_name) }

  @guesses.all(guess => verdicts[@core].is_name[guess.number] == guess.is_name)
}

pub spec fn are_right(guesses: [Guess], is_name: [Bool]) -> Bool {
  every guess in guesses { is_name.get(guess.number) == guess.is_name }
}

pub data Reading {
  vocabularies: List<Vocabulary> = [],
  chapters: List<Searched> = [],
  texts: List<Loaded> = [],
}

// `stores_all` asks for the text and the uses of every echo, which are needed to list it.
pub fn run(
  source: Source,
  rules: Rules,
  cuts: [Size],
  core_count: Size,
  stores_all: Bool,
) -> Reading {
  claim every contents: List<u8> {
    text = source.manuscript(contents)
    if succeeds and source.holds(contents) and are_cuts(cuts, text) {
      every chapter in result.chapters { chapter.is_placed(text, 0) }
    }
  }

  job = Job { source, rules, cuts, stores_all }
  core_numbers = List.filled_by(min(core_count, cuts.size - 1), core => core)
  shares = with Pieces = Counter {} { cores.map(core_numbers, core => job.read_share(core)) }

  prove every contents: List<u8> {
    text = source.manuscript(contents)
    if source.holds(contents) and are_cuts(cuts, text) {
      every share in shares {
        every piece in share.1 { piece.is_counted(text, cuts) }
      }
    }
  }

  var vocabularies = List<Vocabulary>(), pieces = List<Piece>()
  for (vocabulary, its_pieces) in take shares {
    invariant every contents: List<u8> {
      text = source.manuscript(contents)
      if source.holds(contents) and are_cuts(cuts, text) {
        every piece in pieces { piece.is_counted(text, cuts) }
      }
    }

    vocabularies.push(vocabulary)
    pieces.append(its_pieces)
  }

  pieces.sort_by(piece => piece.index)
  Reading { ..join(pieces, cuts), vocabularies }
}

// Puts the pieces end to end, and counts their chapters' lines from the start of the first.
fn join(take pieces: List<Piece>, cuts: [Size]) -> Reading {
  require pieces.size == cuts.size - 1, every index, piece in pieces { piece.index == index }
  claim every text: List<u8> {
    if are_cuts(cuts, text) and every piece in old pieces { piece.is_counted(text, cuts) } {
      every chapter in result.chapters { chapter.is_placed(text, 0) }
    }
  }

  claim result.chapters.size == (old pieces).sum(piece => piece.chapters.size)

  var reading = Reading {}, lines_before: Size = 0
  for index, piece in take pieces {
    invariant every text: List<u8> {
      if are_cuts(cuts, text) and every each in old pieces { each.is_counted(text, cuts) } {
        lines_before + 1 == line_of(text, cuts[index])
          and every chapter in reading.chapters { chapter.is_placed(text, 0) }
      }
    }

    Piece { chapters, line_count, text: stored, .. } = take piece
    reading.chapters.append(moved_down(chapters, lines_before))
    lines_before += line_count
    if take stored is some(loaded) { reading.texts.push(loaded) }
  }

  reading
}

fn moved_down(take chapters: List<Searched>, lines: Size) -> List<Searched> {
  claim result.size == old chapters.size and every at, was in old chapters {
    result[at].span == was.span and result[at].lines_before == was.lines_before + lines
  }

  for edit chapter in chapters { chapter.lines_before += lines }
  chapters
}

pub spec fn are_cuts(cuts: [Size], text: [u8]) -> Bool {
  cuts.first() == 0
    and cuts.last() == text.size
    and every cut in cuts { cut <= text.size and is_between_lines(text, cut) }
}

// How much text is searched for a heading at a time.
const glance_size = 8192

// Returns where each piece starts, and where the last one ends.
pub fn find_cuts(source: Source, splitter: Splitter, piece_size: Size) -> List<Size> {
  claim every contents: List<u8> {
    if succeeds and source.holds(contents) { are_cuts(result, source.manuscript(contents)) }
  }

  size = source.size()
  starts = List.filled_by(size / piece_size, piece => (piece + 1) * piece_size)
  found = cores.map(starts, start => find_cut(source, splitter, Span {
    start,
    end: min(start + piece_size, size),
  }))

  var cuts: List<Size> = [0]
  cuts.append(found.filter_map(cut => cut))
  cuts.push(size)
  cuts
}

fn find_cut(source: Source, splitter: Splitter, span: Span) -> Size? {
  claim every contents: List<u8> {
    text = source.manuscript(contents)
    if succeeds and source.holds(contents) and span.end <= text.size and result is some(cut) {
      cut < text.size and follows_line_end(text, cut)
    }
  }

  for start in span.start..span.end by glance_size {
    glance = source.bytes(Span { start, end: min(start + glance_size, span.end) })
    if splitter.find_cut(glance) is some(cut) { return start + cut }
  }

  none
}

data Job { source: Source, rules: read Rules, cuts: [Size], stores_all: Bool }

// Its chapters' lines count from its own start.
data Piece {
  index: Size,
  chapters: List<Searched> = [],
  line_count: Size = 0,
  text: Loaded? = none,
}

spec fn Piece.is_counted(self, text: [u8], cuts: [Size]) -> Bool {
  @index + 1 < cuts.size
    and line_of(text, cuts[@index]) + @line_count == line_of(text, cuts[@index + 1])
    and every chapter in @chapters { chapter.is_placed(text, line_of(text, cuts[@index]) - 1) }
}

type Counter { taken: Size = 0 }

fn Counter.take_next(edit self) -> Size { replace(edit @taken, @taken + 1) }

locked port Pieces = Counter { take_next }

// A core gets its pieces in reading order, so its first sighting of a word is its earliest.
fn Job.read_share(self, core: Size) -> (Vocabulary, List<Piece>) {
  claim every contents: List<u8> {
    text = @source.manuscript(contents)
    if succeeds and @source.holds(contents) and are_cuts(@cuts, text) {
      every piece in result.1 { piece.is_counted(text, @cuts) }
    }
  }

  var vocabulary = Vocabulary(@rules.ignore_list), pieces = List<Piece>()
  loop {
    index = Pieces.take_next()
    if index + 1 >= @cuts.size { return (vocabulary, pieces) }
    pieces.push(@read_piece(index, core, edit vocabulary))
  }
}

fn Job.read_piece(self, index: Size, core: Size, edit vocabulary: Vocabulary) -> Piece {
  claim every contents: List<u8> {
    text = @source.manuscript(contents)
    if succeeds and @source.holds(contents) and are_cuts(@cuts, text) {
      result.is_counted(text, @cuts)
    }
  }

  whole = Span { start: @cuts[index], end: @cuts[index + 1] }
  loaded = @source.load(whole)
  var piece = @search_piece(@source.text(loaded, whole), index, core, edit vocabulary)
  if @stores_all { piece.text = loaded }
  piece
}

fn Job.search_piece(
  self,
  text: Str,
  index: Size,
  core: Size,
  edit vocabulary: Vocabulary,
) -> Piece {
  require index + 1 < @cuts.size
  claim every whole: List<u8> {
    if is_piece(text, whole, @cuts, index) { result.is_counted(whole, @cuts) }
  }

  // A chapter is only dropped if it has no echo, and no guess that could have hidden one.
  claim every search_by_guesses(_, _, _) returned outcome {
    (outcome.0.is_empty() and outcome.1.is_empty()) or any chapter in result.chapters {
      chapter.guesses == outcome.1 and is_permutation(chapter.findings.stored, outcome.0)
    }
  }

  offset = @cuts[index]
  var piece = Piece { index }, counted: Size = 0
  for Span { start, end } in @rules.splitter.split(text) {
    invariant piece.line_count + 1 == line_of(text, counted)

    piece.line_count += count_lines(text, replace(edit counted, start), start)
    if start == end { continue }

    span = Span { start: offset + start, end: offset + end }
    prose = Prose(text[start..end])
    var chapter = Chapter.read(prose.text(), span.start, edit vocabulary)
    (found, guesses) = search_by_guesses(edit chapter, vocabulary, @rules.window)
    if found.is_empty() and guesses.is_empty() { continue }

    prove every whole: List<u8> {
      if is_piece(text, whole, @cuts, index) {
        line_of(whole, span.start) == line_of(whole, offset) + piece.line_count
      }
    } by {
      positions.counts_from_part(whole, offset, offset + text.size, start)
    }

    findings = Findings(chapter, prose, found, with_uses: @stores_all)
    piece.chapters.push(Searched {
      span,
      lines_before: piece.line_count,
      piece: index,
      core,
      findings,
      guesses,
    })
  }

  piece.line_count += count_lines(text, counted, text.size)

  piece
}

spec fn is_piece(part: [u8], text: [u8], cuts: [Size], index: Int) -> Bool {
  are_cuts(cuts, text)
    and 0 <= index < cuts.size - 1
    and cuts[index] <= cuts[index + 1]
    and part == text[cuts[index]..cuts[index + 1]]
}

fn count_lines(text: [u8], start: Size, end: Size) -> Size {
  require start <= end <= text.size
  proved require is_between_lines(text, start), is_between_lines(text, end)
  claim line_of(text, start) + result == line_of(text, end)

  positions.count_line_ends(text[start..end])
}

fn search_by_guesses(
  edit chapter: Chapter,
  vocabulary: Vocabulary,
  window: Window,
) -> (List<echoes.Echo>, List<Guess>) {
  // If the guesses turn out right, the words and the echoes are those that knowing the names would
  // have given.
  claim every is_name: List<Bool> {
    if vocabulary.allows_names(is_name) and are_right(result.1, is_name) {
      vocabulary.are_folded(chapter.numbers, old chapter.numbers, is_name)
    }
  }

  claim every is_name: List<Bool> {
    if vocabulary.allows_names(is_name)
        and are_right(result.1, is_name)
        and echoes.find(chapter, vocabulary, window, is_name) returns expected {
      result.0 == expected
    }
  }

  var uncertain = vocabulary.fold_by_guesses(edit chapter.numbers)
  var linked = links.find(chapter.numbers, vocabulary.may_be_striking, window)
  spec all = linked
  for done, link in linked {
    invariant every at, counted in old chapter.numbers {
      vocabulary.is_guessed(chapter.numbers[at], counted, uncertain)
    }

    invariant every earlier in all[..done] {
      vocabulary.is_common(chapter.numbers[earlier.at])
        or uncertain.has(chapter.numbers[earlier.at])
    }

    number = chapter.numbers[link.at]
    if not vocabulary.evidence.is_never_name(number) { uncertain.add(number) }
  }

  guesses = uncertain.map(number => Guess { number, is_name: vocabulary.is_name_so_far(number) })
  linked.retain(link => not vocabulary.is_name_so_far(chapter.numbers[link.at]))
  prove every number in uncertain {
    guesses.has(Guess { number, is_name: vocabulary.seems_name(number) })
  }

  prove every link in all {
    number = chapter.numbers[link.at]
    vocabulary.is_common(number)
      or guesses.has(Guess { number, is_name: vocabulary.seems_name(number) })
  }

  prove every is_name: List<Bool> {
    if vocabulary.allows_names(is_name) and are_right(guesses, is_name) {
      (every link in all {
        is_name[chapter.numbers[link.at]] == vocabulary.seems_name(chapter.numbers[link.at])
      }) and linked == all.filter(link => not is_name[chapter.numbers[link.at]])
    }
  }

  (echoes.from_links(chapter, vocabulary, window, linked), guesses)
}
