// Reads all of a small manuscript's chapters before any is searched, for tests that look inside
// them.
import ./chapters { Splitter }
import ./manuscript { Chapter }
import ./names
import ./verdicts { Verdicts }
import ./vocabulary { Vocabulary }

pub data Manuscript { chapters: List<Chapter>, offsets: List<Size>, vocabulary: Vocabulary }

pub fn Manuscript.new(text: Str, ignore_list: Str = "") -> Manuscript {
  var vocabulary = Vocabulary(ignore_list), found = List<Chapter>()
  spans = Splitter().split(text)
  for span in spans {
    found.push(Chapter.read(text[span.start..span.end], span.start, edit vocabulary))
  }

  var whole = Manuscript { chapters: found, offsets: spans.map(span => span.start), vocabulary }
  is_name = whole.verdicts().is_name
  for edit chapter in whole.chapters { whole.vocabulary.fold(edit chapter.numbers, is_name) }
  whole
}

pub fn Manuscript.verdicts(self) -> Verdicts {
  Verdicts([@vocabulary], 0, names.find([@vocabulary]))
}

pub fn names_in(text: Str) -> List<Text> {
  names.find([Manuscript(text).vocabulary]).map(name => name.spelling)
}
