// Knows the grammar words, such as "the", "was" and "said".
import unicode
import ./word_sets { WordSet }

const list_text: [u8] = embed "grammar_words.txt"
pub const listed = WordSet.of(list_text.words().map(word => word.utf8_lossy()))

// Numbers and initials count as grammar too. The word has to be normalized.
pub fn is_grammar_word(word: Str) -> Bool { is_number_or_initial(word) or is_listed(word) }

// Looks past any contracted endings. The word has to be normalized.
pub fn is_listed(word: Str) -> Bool {
  var base = word
  while base.cut_last('\'') is (before, some("ve" | "ll" | "d" | "re")) { base = before }
  listed.has(base.trim_suffix("'s"))
}

fn is_number_or_initial(word: Str) -> Bool {
  if word.get(0) is some('0'..='9') { return true }

  var letters = 0
  for char in word.chars {
    letters += Int(unicode.is_letter(char))
    if letters == 2 { return false }
  }

  true
}
