// Reads and searches a manuscript a chapter at a time, so that each is still in the processor's
// cache, and its word numbers needn't be kept. Each core takes pieces of the manuscript in turn,
// and has a vocabulary of its own.
//
// Whether a word is a name depends on the whole manuscript. So a search goes by what its core has
// read so far, and notes what it guessed.
import cores
import ./chapters { Headings }
import ./echoes
import ./findings { Findings }
import ./links
import ./manuscript { Chapter }
import ./positions
import ./shifts { Window }
import ./sources { Loaded, Source }
import ./vocabulary { Verdicts, Vocabulary }
import ./words { Span }

pub data Rules { ignore_list: Text, headings: Headings, window: Window }

pub data Searched {
  span: Span,
  lines_before: Size,
  // Which of the kept texts it's in, if they were kept.
  piece: Size,
  // Which vocabulary its word numbers belong to.
  core: Size,
  findings: Findings,
  guesses: List<Guess>,
}

pub data Guess { number: u32, is_name: Bool }

pub fn Searched.guessed_right(self, verdicts: [Verdicts]) -> Bool {
  claim if verdicts.get(@core) is some(own) { result == are_right(@guesses, own.is_name) }

  @guesses.all(guess => verdicts[@core].is_name[guess.number] == guess.is_name)
}

pub spec fn are_right(guesses: [Guess], is_name: [Bool]) -> Bool {
  every guess in guesses { is_name.get(guess.number) == guess.is_name }
}

pub data Reading {
  vocabularies: List<Vocabulary> = [],
  chapters: List<Searched> = [],
  texts: List<Loaded> = [],
}

// `keeps_all` asks for the text and the uses of every echo, which are needed to list it.
pub fn run(
  source: Source,
  rules: Rules,
  cuts: [Size],
  core_count: Size,
  keeps_all: Bool,
) -> Reading {
  job = Job { source, rules, cuts, keeps_all }
  core_numbers = List.filled_by(min(core_count, cuts.size - 1), core => core)
  shares = with Pieces = Counter {} { cores.map(core_numbers, core => job.read_share(core)) }

  var reading = Reading {}, pieces = List<Piece>(), lines_before: Size = 0
  for (vocabulary, its_pieces) in take shares {
    reading.vocabularies.push(vocabulary)
    pieces.append(its_pieces)
  }

  pieces.sort_by(piece => piece.index)
  for edit piece in pieces {
    for edit chapter in piece.chapters { chapter.lines_before += lines_before }
    lines_before += piece.line_count
    reading.chapters.append(piece.chapters.take())
    if piece.text.take() is some(text) { reading.texts.push(text) }
  }

  reading
}

// How much text is searched for a heading at a time.
const glance_size = 8192

// Returns where each piece starts, and where the last one ends.
pub fn find_cuts(source: Source, headings: Headings, piece_size: Size) -> List<Size> {
  size = source.size()
  starts = List.filled_by(size / piece_size, piece => (piece + 1) * piece_size)
  found = cores.map(starts, start => find_cut(source, headings, Span {
    start,
    end: min(start + piece_size, size),
  }))

  var cuts: List<Size> = [0]
  cuts.append(found.filter_map(cut => cut))
  cuts.push(size)
  cuts
}

fn find_cut(source: Source, headings: Headings, span: Span) -> Size? {
  for start in span.start..span.end by glance_size {
    glance = source.bytes(Span { start, end: min(start + glance_size, span.end) })
    if headings.find_cut(glance) is some(cut) { return start + cut }
  }

  none
}

data Job { source: Source, rules: read Rules, cuts: [Size], keeps_all: Bool }

// Its chapters' lines count from its own start.
data Piece {
  index: Size,
  chapters: List<Searched> = [],
  line_count: Size = 0,
  text: Loaded? = none,
}

type Counter { taken: Size = 0 }

fn Counter.take_next(edit self) -> Size { replace(edit @taken, @taken + 1) }

locked port Pieces = Counter { take_next }

// A core gets its pieces in reading order, so its first sighting of a word is its earliest.
fn Job.read_share(self, core: Size) -> (Vocabulary, List<Piece>) {
  var vocabulary = Vocabulary(@rules.ignore_list), pieces = List<Piece>()
  loop {
    index = Pieces.take_next()
    if index + 1 >= @cuts.size { return (vocabulary, pieces) }
    pieces.push(@read_piece(index, core, edit vocabulary))
  }
}

fn Job.read_piece(self, index: Size, core: Size, edit vocabulary: Vocabulary) -> Piece {
  whole = Span { start: @cuts[index], end: @cuts[index + 1] }
  loaded = @source.load(whole)
  text = @source.text(loaded, whole)

  var piece = Piece { index }, counted: Size = 0
  for Span { start, end } in @rules.headings.split(text) {
    piece.line_count += positions.count_line_ends(text[replace(edit counted, start)..start])
    if start == end { continue }

    span = Span { start: whole.start + start, end: whole.start + end }
    chapter = Chapter.read(text[start..end], span.start, edit vocabulary)
    (found, guesses) = search_by_guesses(chapter, vocabulary, @rules.window)
    if found.is_empty() and guesses.is_empty() { continue }

    findings = Findings(chapter, found, with_uses: @keeps_all)
    piece.chapters.push(Searched {
      span,
      lines_before: piece.line_count,
      piece: index,
      core,
      findings,
      guesses,
    })
  }

  piece.line_count += positions.count_line_ends(text[counted..])
  if @keeps_all { piece.text = loaded }
  piece
}

fn search_by_guesses(
  chapter: Chapter,
  vocabulary: Vocabulary,
  window: Window,
) -> (List<echoes.Echo>, List<Guess>) {
  // If the guesses turn out right, the echoes are those that knowing the names would have given.
  claim every is_name: List<Bool> {
    if vocabulary.allows_names(is_name)
        and are_right(result.1, is_name)
        and echoes.find(chapter, vocabulary, window, is_name) returns expected {
      result.0 == expected
    }
  }

  all = links.find(chapter.numbers, vocabulary.may_trigger, window)
  var uncertain = Set<u32>()
  for done, link in all {
    invariant every earlier in all[..done] {
      vocabulary.is_common(chapter.numbers[earlier.at])
        or uncertain.has(chapter.numbers[earlier.at])
    }

    number = chapter.numbers[link.at]
    if not vocabulary.is_never_name(number) { uncertain.add(number) }
  }

  guesses = uncertain.map(number => Guess { number, is_name: vocabulary.is_name(number) })
  linked = all.filter(link => not vocabulary.is_name(chapter.numbers[link.at]))
  prove every link in all {
    number = chapter.numbers[link.at]
    vocabulary.is_common(number)
      or guesses.has(Guess { number, is_name: vocabulary.seems_name(number) })
  }

  prove every is_name: List<Bool> {
    if vocabulary.allows_names(is_name) and are_right(guesses, is_name) {
      (every link in all {
        is_name[chapter.numbers[link.at]] == vocabulary.seems_name(chapter.numbers[link.at])
      }) and linked == all.filter(link => not is_name[chapter.numbers[link.at]])
    }
  }

  (echoes.from_links(chapter, vocabulary, window, linked), guesses)
}
