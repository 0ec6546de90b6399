// Reads and searches a manuscript a chapter at a time, so that each is still in the processor's
// cache, and its word numbers needn't be kept. Each core takes pieces of the manuscript in turn,
// and has a vocabulary of its own.
//
// Whether a word is a name depends on the whole manuscript. So a search goes by what its core has
// read so far, and notes what it guessed. A chapter with a wrong guess is searched again at the
// end.
import cores
import parallel
import ./chapters { Headings }
import ./echoes
import ./findings { Findings }
import ./manuscript { Chapter }
import ./positions
import ./shifts { Window }
import ./vocabulary { Verdicts, Vocabulary }
import ./words { Span }

pub data Rules { ignore_list: Text, headings: Headings, window: Window }

// How the work is shared out, which never changes the answer.
pub data Sharing { piece_size: Size where it > 0, core_count: Size where it > 0 }

pub data Searched {
  span: Span,
  lines_before: Size,
  // Which vocabulary its word numbers belong to.
  core: Size,
  findings: Findings,
  guesses: List<Guess>,
}

data Guess { number: u32, is_name: Bool }

pub data Survey {
  chapters: List<Searched>,
  // One for each core.
  verdicts: List<Verdicts>,
  word_count: Size,
}

pub fn Survey.new(text: Str, rules: Rules, sharing: Sharing) -> Survey {
  (vocabularies, pieces) = read_pieces(text, rules, sharing)
  verdicts = parallel.filled_by(vocabularies.size, core => vocabulary.verdicts(vocabularies, core))
  var searched = join(pieces)

  misled = List
    .filled_by(searched.size, index => index)
    .filter(index => not searched[index].guessed_right(verdicts))
  corrected = cores.map(misled, index => {
    Searched { span, core, .. } = searched[index]
    chapter = Chapter.reread(text[span.start..span.end], vocabularies[core])
      else panic("its words have all been read")
    found = echoes.find(
      chapter,
      vocabularies[core],
      rules.window,
      number => verdicts[core].is_name[number],
    )
    Findings(chapter, found, with_uses: true)
  })

  for at, findings in take corrected { searched[misled[at]].findings = findings }
  Survey { chapters: searched, verdicts, word_count: vocabularies.sum(words => words.total_uses) }
}

fn Searched.guessed_right(self, verdicts: [Verdicts]) -> Bool {
  @guesses.all(guess => verdicts[@core].is_name[guess.number] == guess.is_name)
}

// Its chapters' lines count from its own start.
data Piece { index: Size, chapters: List<Searched>, line_count: Size }

type Counter { taken: Size = 0 }

fn Counter.take_next(edit self) -> Size { replace(edit @taken, @taken + 1) }

locked port Pieces = Counter { take_next }

// Each core gets its pieces in reading order, so its first sighting of a word is its earliest.
fn read_pieces(text: Str, rules: Rules, sharing: Sharing) -> (List<Vocabulary>, List<Piece>) {
  cuts = find_cuts(text, rules.headings, sharing.piece_size)
  piece_count = cuts.size - 1
  shares = with Pieces = Counter {} {
    cores.map(List.filled_by(min(sharing.core_count, piece_count), core => core), core => {
      var vocabulary = Vocabulary(rules.ignore_list), pieces = List<Piece>()
      loop {
        index = Pieces.take_next()
        if index >= piece_count { return (vocabulary, pieces) }
        (chapters, line_count) =
          read_piece(text[cuts[index]..cuts[index + 1]], cuts[index], rules, core, edit vocabulary)
        pieces.push(Piece { index, chapters, line_count })
      }
    })
  }

  var vocabularies = List<Vocabulary>(), all_pieces = List<Piece>()
  for (vocabulary, pieces) in take shares {
    vocabularies.push(vocabulary)
    all_pieces.append(pieces)
  }

  (vocabularies, all_pieces.sorted_by(piece => piece.index))
}

// How much text is searched for a heading at a time.
const glance_size = 8192

// Returns where each piece starts, and where the last one ends.
fn find_cuts(text: [u8], headings: Headings, piece_size: Size) -> List<Size> {
  found = cores.map(
    List.filled_by(text.size / piece_size, piece => (piece + 1) * piece_size),
    from => {
      for at in from..min(from + piece_size, text.size) by glance_size {
        if headings.find_cut(text[at..].first_items(glance_size)) is some(cut) { return at + cut }
      }

      text.size
    },
  )

  var cuts = List<Size>()
  for cut in (found + [0]).sorted() {
    if cuts.last() != cut and cut < text.size { cuts.push(cut) }
  }

  cuts.push(text.size)
  cuts
}

fn read_piece(
  text: Str,
  offset: Size,
  rules: Rules,
  core: Size,
  edit vocabulary: Vocabulary,
) -> (List<Searched>, Size) {
  var searched = List<Searched>(), lines_before: Size = 0, counted: Size = 0
  for Span { start, end } in rules.headings.split(text) {
    lines_before += positions.count_line_ends(text[replace(edit counted, start)..start])
    if start == end { continue }

    chapter = Chapter.read(text[start..end], offset + start, edit vocabulary)
    (found, guesses) = search_by_guesses(chapter, vocabulary, rules.window)
    if found.is_empty() and guesses.is_empty() { continue }

    span = Span { start: offset + start, end: offset + end }
    searched.push(Searched {
      span,
      lines_before,
      core,
      findings: Findings(chapter, found, with_uses: true),
      guesses,
    })
  }

  (searched, lines_before + positions.count_line_ends(text[counted..]))
}

fn search_by_guesses(
  chapter: Chapter,
  vocabulary: Vocabulary,
  window: Window,
) -> (List<echoes.Echo>, List<Guess>) {
  var uncertain = Set<u32>()
  found = echoes.find(chapter, vocabulary, window, number => {
    if vocabulary.is_never_name(number) { return false }
    uncertain.add(number)
    vocabulary.is_name(number)
  })

  (found, uncertain.map(number => Guess { number, is_name: vocabulary.is_name(number) }))
}

fn join(take pieces: List<Piece>) -> List<Searched> {
  var searched = List<Searched>(), lines_before: Size = 0
  for edit piece in pieces {
    for edit chapter in piece.chapters { chapter.lines_before += lines_before }
    searched.append(piece.chapters.take())
    lines_before += piece.line_count
  }

  searched
}
