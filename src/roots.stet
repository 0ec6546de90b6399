// Works out which word a spelling belongs to, and which form of that word it is.
import ./grammar
import ./stems
import ./words

// All of a word's forms have the same key. A grammar word's has a mark after its stem, to tell
// "will" from "willing". A form is a normalized spelling, without any -'s.
pub data Root { key: Text, is_grammar: Bool, form: Text }

const grammar_mark = "-"

pub fn Root.of(spelling: Str) -> Root {
  claim result.stem() == stem_of(spelling)

  word = words.normalize(spelling)
  var root = Root { key: stems.stem(word), is_grammar: grammar.is_grammar_word(word), form: word }
  if root.is_grammar { root.key.add(grammar_mark) }
  root.form.truncate(root.form.trim_suffix("'s").size)
  root
}

pub fn Root.stem(self) -> Str {
  if @is_grammar { @key.trim_suffix(grammar_mark) } else { @key }
}

pub fn stem_of(spelling: Str) -> Text { stems.stem(words.normalize(spelling)) }

expect Root.of("Moth’s") == Root { key: "moth", is_grammar: false, form: "moth" }
expect Root.of("moths").key == "moth" and Root.of("moths").form == "moths"
expect Root.of("will").key != Root.of("willing").key
expect Root.of("will").stem() == Root.of("willing").stem()
