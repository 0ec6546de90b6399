// Knows the grammar words, such as "the", "was" and "said".
import ./word_sets { WordSet }

const list_text: [u8] = embed "grammar_words.txt"
pub const listed = WordSet.of(list_text.words().map(word => word.utf8_lossy()))

// The word has to be normalized.
pub fn has(word: Str) -> Bool {
  var base = word
  while base.cut_last('\'') is (before, some("ve" | "ll" | "d" | "re")) { base = before }
  listed.has(base.trim_suffix("'s"))
}
