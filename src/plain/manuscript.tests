// Turns a manuscript into a list of word numbers for each chapter.
import ./chapters
import ./comments
import ./gaps { Gap }
import ./vocabulary { Use, Vocabulary }
import ../words { Span }

// Each list has an item for each word. A search is only ever given one chapter, and counts words
// from its start, so there's no way to describe an echo that crosses a break.
pub data Chapter {
  text: Text,
  // Where each byte of the text is in the manuscript, which still has its comments.
  origins: List<Size>,
  numbers: List<u32> = [],
  uses: List<Use> = [],
  spans: List<Span> = [],
  gaps_before: List<Gap> = [],
}

pub data Manuscript { text: Str, chapters: List<Chapter>, vocabulary: Vocabulary }

pub fn Manuscript.new(
  text: Str,
  ignore_list: Str = "",
  chapter_markers: [Text] = [],
) -> Manuscript {
  var found = List<Chapter>()
  prose = comments.remove(text)
  for Span { start, end } in chapters.split(prose.text, text, chapter_markers) {
    found.push(read_chapter(prose.text[start..end], prose.origins[start..end]))
  }

  var vocabulary = Vocabulary(Set.of(found.flat_map(chapter => chapter.uses)), ignore_list)
  for edit chapter in found {
    chapter.numbers = chapter.uses.map(use => vocabulary.add(use))
  }

  Manuscript { text, chapters: found, vocabulary }
}

fn read_chapter(text: Str, origins: [Size]) -> Chapter {
  var chapter = Chapter { text, origins }, previous = text[..0]
  var at: Size = 0
  while words.next(text, at) is some(span) {
    word = text[span.start..span.end]
    between = text[at..span.start]
    gap: Gap = if at == 0 { :sentence_break } else { gaps.classify(previous, between, word) }
    chapter.uses.push(Use {
      spelling: word,
      is_mid_clause: gaps.is_mid_clause(gap, previous, between),
    })

    chapter.spans.push(span)
    chapter.gaps_before.push(gap)
    previous = word
    at = span.end
  }

  chapter
}

// Returns the bytes of the chapter's text that some consecutive words cover.
pub fn Chapter.span(self, start: Int, length: Int) -> Span {
  Span { start: @spans[start].start, end: @spans[start + length - 1].end }
}

pub fn Chapter.phrase(self, start: Int, length: Int = 1) -> Str {
  span = @span(start, length)
  @text[span.start..span.end]
}

// Whether a sentence starts at this word, or the chapter has just ended.
pub fn Chapter.is_sentence_edge(self, at: Int) -> Bool {
  at == @numbers.size or @gaps_before[at] is :sentence_break
}
