// Reads the writer's ignore list, which covers every form of each word on it.
import ./roots { Root, stem_of }
import ./word_sets { WordSet }
import ./words

pub type IgnoreList { pub readonly stems: WordSet }

pub spec fn IgnoreList.has_just_stems_of(self, listed: [Str]) -> Bool {
  (every word in listed { @stems.words.has(stem_of(word)) }) and every stem in @stems.words {
    any word in listed { stem == stem_of(word) }
  }
}

pub fn IgnoreList.new(text: Str) -> IgnoreList {
  claim if listed_words(text) returns listed { result.has_just_stems_of(listed) }

  IgnoreList { stems: WordSet.of(listed_words(text).map(word => stem_of(word))) }
}

// A # starts a comment that runs to the end of its line.
pub fn listed_words(text: Str) -> List<Str> {
  text.split_in(ascii_set("\r\n")).list().flat_map(line => words.list(line.cut('#').0))
}

pub fn IgnoreList.has(self, root: Root) -> Bool {
  claim result == @stems.words.has(root.stem())

  @stems.has(root.stem())
}
