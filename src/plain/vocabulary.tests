// Gives each word a number that all of its forms share, and works out how rare it is.
import unicode
import ./stems
import ../words

const grammar_text: [u8] = embed "../grammar_words.txt"
const everyday_text: [u8] = embed "../everyday_words.txt"
const grammar_words: Set<Text> = Set.of(grammar_text.words().map(word => word.utf8_lossy()))

const everyday_stems: Set<Text> =
  Set.of(everyday_text.words().map(word => stems.stem(word.utf8_lossy())))

// A short story is too small to show which words are rare. So counting starts as if we had already
// read this many words of ordinary English, in which each word had its kind's `assumed_uses`.
const assumed_words = 20_000

table Kind | assumed_uses: Int {
  grammar  | 200
  everyday | 20
  unusual  | 0
}

type Term {
  kind: Kind,
  is_ignored: Bool,
  uses: Size = 0,
  is_ever_lower_case: Bool = false,
  // Its first spelling with a capital that no sentence, quotation or line of verse explains.
  capitalized: Text? = none,
}

fn Term.is_name(self) -> Bool {
  @capitalized is not none and not @is_ever_lower_case and @kind is not :grammar
}

// A use of a word. `is_mid_clause` says that only a name would have a capital there.
pub data Use { spelling: Text, is_mid_clause: Bool }

pub type Vocabulary {
  ignored_stems: Set<Text>,
  // The forms that are names, though another form of their word is in lower case.
  separate: Set<Text>,
  // A word's number is its position here. The kind is in the key to tell "willing" from "will", and
  // so is the form of a separate name.
  terms: Map<(Text, Kind, Text?), Term> = Map(),
  // This saves normalizing and stemming a spelling more than once.
  numbers_by_spelling: Map<Text, u32> = Map(),
  pub readonly total_uses: Size = 0,
}

// `uses` has all of the manuscript's words, which still have to be added. In an ignore list, a #
// starts a comment that runs to the end of its line.
pub fn Vocabulary.new(uses: Set<Use>, ignore_list: Str) -> Vocabulary {
  var ignored_stems = Set<Text>()
  for line in ignore_list.split_in(ascii_set("\r\n")) {
    ignored_stems.extend(words.list(line.cut('#').0).map(word => stems.stem(words.normalize(word))))
  }

  Vocabulary { ignored_stems, separate: separate_names(uses) }
}

fn separate_names(uses: Set<Use>) -> Set<Text> {
  lower = uses.filter(use => words.starts_in_lower_case(use.spelling))
  lower_roots = Set.of(lower.map(use => root_of(use.spelling)))
  shown = uses.filter(use => {
    use.is_mid_clause and is_capitalized(use.spelling) and lower_roots.has(root_of(use.spelling))
  })

  Set.of(shown.map(use => form_of(use.spelling)))
    .difference(Set.of(lower.map(use => form_of(use.spelling))))
}

fn form_of(spelling: Str) -> Text { words.normalize(spelling).trim_suffix("'s") }

fn root_of(spelling: Str) -> (Text, Kind) {
  word = words.normalize(spelling)
  stem = stems.stem(word)
  (stem, kind_of(word, stem))
}

// Counts a use of a word, and returns its number.
pub fn Vocabulary.add(edit self, use: Use) -> u32 {
  Use { spelling, is_mid_clause } = use
  number: u32 = @numbers_by_spelling.get(spelling) else @learn(spelling)
  edit term = @terms.value_at(number)
  term.uses += 1
  if not term.is_ever_lower_case
      and is_mid_clause
      and term.capitalized is none
      and is_capitalized(spelling) {
    term.capitalized = spelling.trim_suffix("'s").trim_suffix("’s")
  }

  @total_uses += 1
  number
}

// A story has to repeat its names, so they aren't striking.
pub fn Vocabulary.names(self) -> List<Text> {
  @terms.filter_map((_, term) => if term.is_name() { term.capitalized } else { none })
}

// Whether repeating this word is enough for an echo. Other words can only be part of a phrase.
pub fn Vocabulary.is_striking(self, number: u32) -> Bool {
  term = @terms.value_at(number)
  not term.is_ignored and term.kind is not :grammar and not term.is_name()
}

pub fn Vocabulary.is_ignored(self, number: u32) -> Bool { @terms.value_at(number).is_ignored }

// Returns how surprising the word is, in bits. A word that's half as frequent has one more.
pub fn Vocabulary.rarity(self, number: u32) -> F64 {
  term = @terms.value_at(number)
  (F64(@total_uses + assumed_words) / F64(term.uses + term.kind.assumed_uses)).log2()
}

fn Vocabulary.learn(edit self, spelling: Str) -> u32 {
  (stem, kind) = root_of(spelling)
  form = form_of(spelling)
  name: Text? = if kind is not :grammar and @separate.has(form) { form } else { none }
  term = Term { kind, is_ignored: @ignored_stems.has(stem) }
  number = u32(@terms.position_or_insert((stem, kind, name), term))
  @numbers_by_spelling[spelling] = number
  if words.starts_in_lower_case(spelling) { @terms.value_at(number).is_ever_lower_case = true }
  number
}

fn kind_of(word: Str, stem: Str) -> Kind {
  is_number_or_initial =
    word.get(0) is some('0'..='9') or word.char_list().count(unicode.is_letter) < 2
  if is_number_or_initial or is_grammar(word) { return :grammar }
  if everyday_stems.has(stem) { :everyday } else { :unusual }
}

pub fn is_grammar(word: Str) -> Bool {
  grammar_words.has(word.trim_suffix("'s"))
    or ["'ve", "'ll", "'d", "'re"].any(
      end => word.strip_suffix(end) is some(base) and is_grammar(base)
    )
}

// A word that's all in capitals is more likely a shout.
fn is_capitalized(spelling: Str) -> Bool {
  not words.starts_in_lower_case(spelling) and unicode.upper(spelling) != spelling
}
