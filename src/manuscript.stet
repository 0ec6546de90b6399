// Turns a chapter of a manuscript into a list of word numbers.
import ./gaps { Gap }
import ./spans { Spans }
import ./vocabulary { Vocabulary }
import ./words { Span }

// A search is only ever given one chapter, and counts words
// from its start, so there's no way to describe an echo that crosses a break.
pub data Chapter {
  text: Str,
  spans: Spans,
  numbers: List<u32> = [],
  // The first word of each sentence after the first.
  sentence_starts: List<Size> = [],
  // Whether a sentence starts at each word, and then true for the chapter's end.
  sentence_edges: List<Bool> = [],
}

// Also counts its words. `offset` is where the text starts in the manuscript.
pub fn Chapter.read(text: Str, offset: Size, edit vocabulary: Vocabulary) -> Chapter {
  var chapter = Chapter { text, spans: Spans(text) }
  chapter.find_sentences()
  chapter.numbers = vocabulary.add(text, offset, chapter.spans, word => chapter.is_mid_clause(word))
  chapter
}

// Returns none if the text has a spelling that the vocabulary hasn't counted.
pub fn Chapter.reread(text: Str, vocabulary: Vocabulary) -> Chapter? {
  var chapter = Chapter { text, spans: Spans(text) }
  chapter.find_sentences()
  chapter.numbers = try vocabulary.numbers(text, chapter.spans)
  chapter
}

fn Chapter.find_sentences(edit self) {
  @sentence_edges = List.filled(@spans.count() + 1, false)
  (@sentence_edges[0], @sentence_edges[@spans.count()]) = (true, true)
  @sentence_starts.reserve_exact(@spans.after_stops.size)
  for word in @spans.after_stops {
    if word == 0 { continue }
    Span { start, end } = @span(word - 1, 1)
    next = @spans.start(word)
    bytes = @text.bytes
    if gaps.plainly_ends_sentence(bytes[start..end], bytes[end..next], bytes[next..])
        or gaps.ends_sentence(@text[start..end], @text[end..next], @phrase(word)) {
      @sentence_starts.push(word)
      @sentence_edges[word] = true
    }
  }
}

pub fn Chapter.gap_before(self, word: Int) -> Gap {
  if @sentence_edges[word] { return :sentence_break }
  gaps.classify(@phrase(word - 1), @text_before(word), @phrase(word))
}

// Whether only a name would have a capital at this word.
fn Chapter.is_mid_clause(self, word: Int) -> Bool {
  before = if word == 0 { "" } else { @phrase(word - 1) }
  gaps.is_mid_clause(@sentence_edges[word], before, @text_before(word))
}

fn Chapter.text_before(self, word: Int) -> Str {
  @text[if word == 0 { 0 } else { @spans.end(word - 1) }..@spans.start(word)]
}

// Returns the bytes of the chapter's text that some consecutive words cover.
pub inline fn Chapter.span(self, start: Int, length: Int) -> Span {
  Span { start: @spans.start(start), end: @spans.end(start + length - 1) }
}

pub fn Chapter.phrase(self, start: Int, length: Int = 1) -> Str {
  span = @span(start, length)
  @text[span.start..span.end]
}

// Whether a sentence starts at this word, or the chapter has just ended.
pub fn Chapter.is_sentence_edge(self, at: Int) -> Bool { @sentence_edges[at] }
