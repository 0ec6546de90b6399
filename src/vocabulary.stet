// Gives each word a number that all of its forms share, and counts its uses.
//
// A form with a capital may turn out to be a separate name, by the rule in src/names.stet. So it's
// counted under a number of its own. Before a search, that's *folded* into its word's number,
// unless it is such a name.
import ./flags { Flags }
import ./ignoring { IgnoreList }
import ./links
import ./names { Evidence, Occurrence }
import ./proofs/bits
import ./rarity { Band }
import ./roots { Root }
import ./spans { Spans }
import ./spellings { Spellings }
import ./tallies { Tallies }
import ./word_tables { WordTable }
import ./words

// What a number stands for, which is a word or one of its forms. `word` is the number that a form
// is folded into, or a word's own.
pub data Term { word: u32, band: Band, is_ignored: Bool }

// A word is *striking* if it isn't ignored, grammar or a name. Repeating one is enough for an echo,
// while other words can only be part of a phrase. This leaves the question of names open.
fn Term.may_be_striking(self) -> Bool {
  claim if @is_ignored { not result }

  not @is_ignored and @band is not :grammar
}

pub type Vocabulary {
  ignore_list: IgnoreList,
  numbers_by_root: WordTable = WordTable(),
  numbers_by_form: WordTable = WordTable(),
  // These save normalizing and stemming a spelling more than once. One that may yet show a name is
  // kept apart, so that each of its uses gets looked at.
  spellings: Spellings = Spellings(),
  undecided_spellings: WordTable = WordTable(),
  // The forms that were in lower case, but can't be found among the spellings, like that of
  // "moth's".
  other_lower_case_forms: Set<Text> = Set(),
  // Each of these has an item for each number.
  pub readonly terms: List<Term> = [],
  pub readonly uses: Tallies = Tallies(),
  pub readonly may_be_striking: Flags = Flags(),
  is_form: Flags = Flags(),
  pub readonly evidence: Evidence = Evidence(),
  pub readonly total_uses: Size = 0,
}
  // The flags that a search reads are set for just the words that aren't ignored or grammar.
  claim @may_be_striking.size == @terms.size and @evidence.casings.size == @terms.size
  claim every number, term in @terms {
    @may_be_striking.is_set(number) == (not term.is_ignored and term.band is not :grammar)
  }
  claim @is_form.size == @terms.size
    and every number, term in @terms { @is_form.is_set(number) == (term.word != number) }
  // Reading more never changes what an earlier chapter's search took for certain.
  claim every method { @has_grown_from(old self) }

spec fn Vocabulary.has_grown_from(self, before: Vocabulary) -> Bool {
  identical(@ignore_list, before.ignore_list)
    and before.terms.is_prefix_of(@terms)
    and @evidence.has_grown_from(before.evidence)
}

pub spec fn Vocabulary.ignores(self, number: Int) -> Bool {
  @terms.get(number) is some(term) and term.is_ignored
}

pub spec fn Vocabulary.is_common(self, number: Int) -> Bool { @evidence.is_common(number) }

pub spec fn Vocabulary.seems_name(self, number: Int) -> Bool {
  @terms.get(number) is some(term) and @evidence.seems_name(number, term.word)
}

// Whether these could be the whole manuscript's names, given what has been read so far.
pub spec fn Vocabulary.allows_names(self, is_name: [Bool]) -> Bool {
  is_name.size >= @terms.size
    and every number in 0..@terms.size { not (is_name[number] and @is_common(number)) }
}

// So the final names are among those that each earlier search allowed for.
pub proof fn allowed_all_along(earlier: Vocabulary, later: Vocabulary, is_name: [Bool]) {
  require later.has_grown_from(earlier), later.allows_names(is_name)
  claim earlier.allows_names(is_name)
}

pub fn Vocabulary.new(ignore_list: Str = "") -> Vocabulary {
  claim if ignoring.listed_words(ignore_list) returns listed {
    result.ignore_list.has_just_stems_of(listed)
  }

  Vocabulary { ignore_list: IgnoreList(ignore_list) }
}

// Counts the words of a text that starts at `offset` in the manuscript, and returns their numbers,
// which are still to be folded. `is_mid_clause` says whether only a name would have a capital at
// one of them.
pub fn Vocabulary.add(
  edit self,
  text: Str,
  offset: Size,
  spans: Spans,
  is_mid_clause: fn(Size) -> Bool,
) -> List<u32> {
  var numbers = List.filled(spans.count(), u32(0))
  for page in 0..spans.page_ends.size {
    left = @spellings.get_most(text, spans, page, edit numbers)
    @add_each(left, text, offset, spans, is_mid_clause, edit numbers)
  }

  @uses.count(numbers)
  @total_uses += numbers.size
  numbers
}

// Numbers the words that the quick lookup left, and learns those that are new.
fn Vocabulary.add_each(
  edit self,
  left: [Size],
  text: Str,
  offset: Size,
  spans: Spans,
  is_mid_clause: fn(Size) -> Bool,
  edit numbers: [u32],
) {
  // A few words' stems are asked for from memory before any is looked up.
  var unknown = List<(Size, Root?)>()
  for batch in left.chunks(16) {
    unknown.clear()
    for word in batch {
      spelling = text[spans.start(word)..spans.end(word)]
      if @spellings.get(spelling) is some(number) {
        numbers[word] = number
      } else {
        unknown.push((word, @prepare(spelling)))
      }
    }

    for (word, root) in unknown {
      start = spans.start(word)
      spelling = text[start..spans.end(word)]
      numbers[word] = @spellings.get(spelling)
        else @learn(spelling, root, offset + start, () => is_mid_clause(word))
    }
  }
}

// Returns what `add` did for a text, or none if it has a spelling that was never added.
pub fn Vocabulary.numbers(self, text: Str, spans: Spans) -> List<u32>? {
  var numbers = List.filled(spans.count(), u32(0))
  for page in 0..spans.page_ends.size {
    for word in @spellings.get_most(text, spans, page, edit numbers) {
      spelling = text[spans.start(word)..spans.end(word)]
      numbers[word] = try (@spellings.get(spelling) else @undecided_spellings.get(spelling))
    }
  }

  numbers
}

// The number that a search sees.
pub spec fn Vocabulary.folded(self, number: u32, is_name: Bool) -> u32 {
  if not is_name and @terms.get(number) is some(term) { term.word } else { number }
}

pub spec fn Vocabulary.are_folded(self, numbers: [u32], counted: [u32], is_name: [Bool]) -> Bool {
  numbers.size == counted.size
    and every at, number in counted { numbers[at] == @folded(number, is_name.get(number) == true) }
}

// Gives each form its word's number, unless it's a separate name.
pub fn Vocabulary.fold(self, edit numbers: [u32], is_name: [Bool]) {
  claim @are_folded(numbers, old numbers, is_name)

  places = @places_of_forms(numbers)
  for done, at in places {
    invariant every place, number in old numbers {
      is_done = place < (places.get(done) else numbers.size)
      numbers[place] == if is_done { @folded(number, is_name.get(number) == true) } else { number }
    }

    if not is_name[numbers[at]] { numbers[at] = @terms[numbers[at]].word }
  }
}

// The same, going by the words so far. Returns the forms that more words may prove it wrong about.
pub fn Vocabulary.fold_by_guesses(self, edit numbers: [u32]) -> Set<u32> {
  claim every at, number in old numbers { @is_guessed(numbers[at], number, result) }

  var uncertain = Set<u32>()
  places = @places_of_forms(numbers)
  for done, at in places {
    invariant every place, number in old numbers {
      if place < (places.get(done) else numbers.size) {
        @is_guessed(numbers[place], number, uncertain)
      } else {
        numbers[place] == number
      }
    }

    form = numbers[at]
    if not @evidence.is_never_name(form) { uncertain.add(form) }
    if not @is_name_so_far(form) { numbers[at] = @terms[form].word }
  }

  uncertain
}

pub spec fn Vocabulary.is_guessed(self, number: u32, counted: u32, uncertain: Set<u32>) -> Bool {
  number == @folded(counted, @seems_name(counted))
    and (@folded(counted, false) == counted or @is_common(counted) or uncertain.has(counted))
}

fn Vocabulary.places_of_forms(self, numbers: [u32]) -> List<Size> {
  claim bits.is_rising(result), every at in result { at < numbers.size }
  claim every at, number in numbers { result.has(at) or @folded(number, false) == number }

  places = links.places_of_wanted(numbers, @is_form)
  proof bits.lists_each_once(places, numbers.map(number => @is_form.is_set(number)))
  places
}

// This is only a guess. `Verdicts.is_name` is final.
pub inline fn Vocabulary.is_name_so_far(self, number: u32) -> Bool {
  claim result == @seems_name(number)

  @evidence.is_name_so_far(number, @terms[number].word)
}

pub fn Vocabulary.is_ignored(self, number: u32) -> Bool {
  claim result == @ignores(number)

  @terms[number].is_ignored
}

pub fn Vocabulary.word_number(self, root: Root) -> u32? { @numbers_by_root.get(root.key) }

// A form only has a number of its own if it could have been a name when it was first used.
pub fn Vocabulary.form_number(self, root: Root) -> u32? { @numbers_by_form.get(root.form) }

pub fn Vocabulary.has_common_word(self, root: Root) -> Bool {
  @word_number(root) is some(word) and @evidence.is_never_name(word)
}

pub fn Vocabulary.has_lower_case_form(self, root: Root) -> Bool {
  (words.starts_in_lower_case(root.form) and @spellings.get(root.form) is not none)
    or @other_lower_case_forms.has(root.form)
}

// A word's count includes those of its forms.
pub fn Vocabulary.uses_in_any_form(self) -> List<Size> {
  var uses = List.filled_by(@terms.size, number => @uses.get(number))
  for number, term in @terms {
    if term.word != number { uses[term.word] += uses[number] }
  }

  uses
}

// Visits each word that both have, with its number here and its number in the other.
pub fn Vocabulary.for_each_shared_word(self, other: Vocabulary, visit: fn(u32, u32)) {
  @numbers_by_root.for_each_shared(other.numbers_by_root, visit)
}

// Returns none for an undecided spelling, which already has a number.
fn Vocabulary.prepare(self, spelling: Str) -> Root? {
  if @undecided_number(spelling) is not none { return none }
  root = Root.of(spelling)
  @numbers_by_root.prefetch(root.key)
  root
}

fn Vocabulary.undecided_number(self, spelling: Str) -> u32? {
  if words.starts_in_lower_case(spelling) { none } else { @undecided_spellings.get(spelling) }
}

// Numbers a spelling that isn't settled yet, and settles it unless it may still show a name.
fn Vocabulary.learn(
  edit self,
  spelling: Str,
  root: Root?,
  offset: Size,
  is_mid_clause: fn() -> Bool,
) -> u32 {
  known = @undecided_number(spelling)
  number = known
    else @number_spelling(spelling, root else panic("a spelling has a number or a root"), offset)
  use = Occurrence { number, word: @terms[number].word, spelling, offset, is_new: known is none }
  is_undecided = @evidence.look_for_name(use, is_mid_clause)
  if not is_undecided {
    @spellings.add(spelling, number)
  } else if use.is_new {
    @undecided_spellings.insert(spelling, number)
  }

  number
}

// Returns the number of a new spelling's form, or that of its word if the form can't be a name.
fn Vocabulary.number_spelling(edit self, spelling: Str, root: Root, offset: Size) -> u32 {
  word = @number_by_root(root, offset)
  if root.is_grammar { return word }
  if not words.starts_in_lower_case(spelling) {
    is_settled = @evidence.is_never_name(word) and @has_lower_case_form(root)
    return if is_settled { word } else { @number_by_form(root, word, offset) }
  }

  @evidence.note_lower_case(word, @form_number(root))
  if spelling != root.form and not @has_lower_case_form(root) {
    @other_lower_case_forms.add(root.form)
  }

  word
}

fn Vocabulary.number_by_form(edit self, root: Root, word: u32, offset: Size) -> u32 {
  // A new form is ignored just if its word is.
  claim if @terms.size > old @terms.size {
    result == old @terms.size and @ignores(result) == @ignores(word)
  }

  if @form_number(root) is some(number) { return number }

  number = u32(@terms.size)
  @numbers_by_form.insert(root.form, number)
  @add_term(@terms[word], root, offset)
  number
}

fn Vocabulary.number_by_root(edit self, root: Root, offset: Size) -> u32 {
  // A new word is ignored just if a word on the list has its stem.
  claim if @terms.size > old @terms.size {
    result == old @terms.size and @ignores(result) == @ignore_list.stems.words.has(root.stem())
  }

  if @word_number(root) is some(number) { return number }

  number = u32(@terms.size)
  @numbers_by_root.insert(root.key, number)
  term = Term { word: number, band: Band.of(root), is_ignored: @ignore_list.has(root) }
  @add_term(term, root, offset)
  number
}

fn Vocabulary.add_term(edit self, term: Term, root: Root, offset: Size) {
  is_form = term.word != @terms.size
  if is_form { @evidence.add_form(root, offset) } else { @evidence.add_word(root) }
  @is_form.push(is_form)
  @terms.push(term)
  @uses.add_number()
  @may_be_striking.push(term.may_be_striking())
}
