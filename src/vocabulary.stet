// Gives each word a number that all of its forms share, and works out how rare it is.
//
// A form with a capital may turn out to be a *separate name*, as Carrie is if "carried" is used and
// "carrie" isn't. So it's counted under a number of its own. Before a search, that's *folded* into
// its word's number, unless it is such a name.
import unicode
import ./flags { Flags }
import ./ignoring { IgnoreList }
import ./links
import ./proofs/bits
import ./rarity { Band }
import ./roots { Root }
import ./spans { Spans }
import ./spellings { Spellings }
import ./tallies { Tallies }
import ./word_tables { WordTable }
import ./words

// What the uses of a word or a form have shown so far. It only ever changes to a later case.
type Casing =
  | undecided  // Its capitals may all be due to sentences, quotations or lines of verse.
  | name       // It has had a capital that they don't explain.
  | common     // It has been in lower case, or it's a grammar word.

// What a number stands for, which is a word or one of its forms. `word` is the number that a form
// is folded into, or a word's own.
type Term { word: u32, band: Band, is_ignored: Bool, casing: Casing }

// Whether repeating a word is enough for an echo, unless it's a name. Other words can only be part
// of a phrase.
fn Term.may_trigger(self) -> Bool {
  claim if @is_ignored { not result }

  not @is_ignored and @band is not :grammar
}

// A spelling, and where it is in the manuscript.
data Sighting { offset: Size, spelling: Text }

// A form that may be a name, where it was first used, and the first spelling that showed it to be
// one.
data Capitalized { root: Root, first_use: Size, as_name: Sighting? = none }

fn Capitalized.merge(edit self, other: Capitalized) {
  @first_use = min(@first_use, other.first_use)
  if other.as_name is some(sighting) and sighting.offset < (@as_name?.offset else Int.max_value()) {
    @as_name = sighting
  }
}

pub type Vocabulary {
  ignore_list: IgnoreList,
  numbers_by_root: WordTable = WordTable(),
  numbers_by_form: WordTable = WordTable(),
  // These save normalizing and stemming a spelling more than once. One that may yet show a name is
  // kept apart, so that each of its uses gets looked at.
  spellings: Spellings = Spellings(),
  undecided_spellings: WordTable = WordTable(),
  // The forms that were in lower case, but can't be found among the spellings, like that of
  // "moth's".
  other_lower_case_forms: Set<Text> = Set(),
  // Each of these has an item for each number.
  terms: List<Term> = [],
  uses: Tallies = Tallies(),
  pub readonly may_trigger: Flags = Flags(),
  // A quick way to rule out most words as names.
  began_common: Flags = Flags(),
  is_form: Flags = Flags(),
  // This has every form that has a number.
  capitalized: Map<u32, Capitalized> = Map(),
  pub readonly total_uses: Size = 0,
}
  // The flags that a search reads are set for just the words that aren't ignored or grammar.
  claim @may_trigger.size == @terms.size and @began_common.size == @terms.size
  claim every number, term in @terms {
    @may_trigger.is_set(number) == (not term.is_ignored and term.band is not :grammar)
  }
  claim every number, term in @terms {
    if @began_common.is_set(number) { term.casing is :common }
  }
  claim @is_form.size == @terms.size
    and every number, term in @terms { @is_form.is_set(number) == (term.word != number) }
  // Reading more never changes what an earlier chapter's search took for certain.
  claim every method { @has_grown_from(old self) }

spec fn Vocabulary.has_grown_from(self, before: Vocabulary) -> Bool {
  identical(@ignore_list, before.ignore_list)
    and before.terms.size <= @terms.size
    and every number, was in before.terms {
      term = @terms[number]
      term.word == was.word
        and term.band == was.band
        and term.is_ignored == was.is_ignored
        and Int(term.casing) >= Int(was.casing)
    }
}

pub spec fn Vocabulary.ignores(self, number: Int) -> Bool {
  @terms.get(number) is some(term) and term.is_ignored
}

pub spec fn Vocabulary.is_common(self, number: Int) -> Bool {
  @terms.get(number) is some(term) and term.casing is :common
}

pub spec fn Vocabulary.seems_name(self, number: Int) -> Bool {
  @terms.get(number) is some(term)
    and term.casing is :name
    and (term.word == number or @is_common(term.word))
}

// Whether these could be the whole manuscript's names, given what has been read so far.
pub spec fn Vocabulary.allows_names(self, is_name: [Bool]) -> Bool {
  is_name.size >= @terms.size
    and every number in 0..@terms.size { not (is_name[number] and @is_common(number)) }
}

// So the final names are among those that each earlier search allowed for.
pub proof fn allowed_all_along(earlier: Vocabulary, later: Vocabulary, is_name: [Bool]) {
  require later.has_grown_from(earlier), later.allows_names(is_name)
  claim earlier.allows_names(is_name)
}

pub fn Vocabulary.new(ignore_list: Str = "") -> Vocabulary {
  claim if ignoring.listed_words(ignore_list) returns listed {
    result.ignore_list.has_just_stems_of(listed)
  }

  Vocabulary { ignore_list: IgnoreList(ignore_list) }
}

// Counts the words of a text that starts at `offset` in the manuscript, and returns their numbers,
// which are still to be folded. `is_mid_clause` says whether only a name would have a capital at
// one of them.
pub fn Vocabulary.add(
  edit self,
  text: Str,
  offset: Size,
  spans: Spans,
  is_mid_clause: fn(Size) -> Bool,
) -> List<u32> {
  var numbers = List.filled(spans.count(), u32(0))
  for page in 0..spans.page_ends.size {
    left = @spellings.get_most(text, spans, page, edit numbers)
    @add_each(left, text, offset, spans, is_mid_clause, edit numbers)
  }

  @uses.count(numbers)
  @total_uses += numbers.size
  numbers
}

// Numbers the words that the quick lookup left, and learns those that are new.
fn Vocabulary.add_each(
  edit self,
  left: [Size],
  text: Str,
  offset: Size,
  spans: Spans,
  is_mid_clause: fn(Size) -> Bool,
  edit numbers: [u32],
) {
  // A few words' stems are asked for from memory before any is looked up.
  var unknown = List<(Size, Root?)>()
  for batch in left.chunks(16) {
    unknown.clear()
    for word in batch {
      spelling = text[spans.start(word)..spans.end(word)]
      if @spellings.get(spelling) is some(number) {
        numbers[word] = number
      } else {
        unknown.push((word, @prepare(spelling)))
      }
    }

    for (word, root) in unknown {
      start = spans.start(word)
      spelling = text[start..spans.end(word)]
      numbers[word] = @spellings.get(spelling)
        else @learn(spelling, root, offset + start, () => is_mid_clause(word))
    }
  }
}

// Returns what `add` did for a text, or none if it has a spelling that was never added.
pub fn Vocabulary.numbers(self, text: Str, spans: Spans) -> List<u32>? {
  var numbers = List.filled(spans.count(), u32(0))
  for page in 0..spans.page_ends.size {
    for word in @spellings.get_most(text, spans, page, edit numbers) {
      spelling = text[spans.start(word)..spans.end(word)]
      numbers[word] = try (@spellings.get(spelling) else @undecided_spellings.get(spelling))
    }
  }

  numbers
}

// The number that a search sees.
pub spec fn Vocabulary.folded(self, number: u32, is_name: Bool) -> u32 {
  if not is_name and @terms.get(number) is some(term) { term.word } else { number }
}

pub spec fn Vocabulary.are_folded(self, numbers: [u32], counted: [u32], is_name: [Bool]) -> Bool {
  numbers.size == counted.size
    and every at, number in counted { numbers[at] == @folded(number, is_name.get(number) == true) }
}

// Gives each form its word's number, unless it's a separate name.
pub fn Vocabulary.fold(self, edit numbers: [u32], is_name: [Bool]) {
  claim @are_folded(numbers, old numbers, is_name)

  places = @places_of_forms(numbers)
  for done, at in places {
    invariant every place, number in old numbers {
      is_done = place < (places.get(done) else numbers.size)
      numbers[place] == if is_done { @folded(number, is_name.get(number) == true) } else { number }
    }

    if not is_name[numbers[at]] { numbers[at] = @terms[numbers[at]].word }
  }
}

// The same, going by the words so far. Returns the forms that more words may prove it wrong about.
pub fn Vocabulary.fold_by_guesses(self, edit numbers: [u32]) -> Set<u32> {
  claim every at, number in old numbers { @is_guessed(numbers[at], number, result) }

  var uncertain = Set<u32>()
  places = @places_of_forms(numbers)
  for done, at in places {
    invariant every place, number in old numbers {
      if place < (places.get(done) else numbers.size) {
        @is_guessed(numbers[place], number, uncertain)
      } else {
        numbers[place] == number
      }
    }

    form = numbers[at]
    if not @is_never_name(form) { uncertain.add(form) }
    if not @is_name(form) { numbers[at] = @terms[form].word }
  }

  uncertain
}

pub spec fn Vocabulary.is_guessed(self, number: u32, counted: u32, uncertain: Set<u32>) -> Bool {
  number == @folded(counted, @seems_name(counted))
    and (@folded(counted, false) == counted or @is_common(counted) or uncertain.has(counted))
}

fn Vocabulary.places_of_forms(self, numbers: [u32]) -> List<Size> {
  claim bits.is_rising(result), every at in result { at < numbers.size }
  claim every at, number in numbers { result.has(at) or @folded(number, false) == number }

  places = links.places_of_wanted(numbers, @is_form)
  proof bits.lists_each_once(places, numbers.map(number => @is_form.is_set(number)))
  places
}

// This goes by the words so far, and more may change it. A form only counts if it's a separate
// name.
pub inline fn Vocabulary.is_name(self, number: u32) -> Bool {
  claim result == @seems_name(number)

  if @began_common.has(number) { return false }
  term = @terms[number]
  term.casing is :name and (term.word == number or @is_never_name(term.word))
}

pub inline fn Vocabulary.is_never_name(self, number: u32) -> Bool {
  claim result == @is_common(number)

  @began_common.has(number) or @terms[number].casing is :common
}

pub fn Vocabulary.is_ignored(self, number: u32) -> Bool {
  claim result == @ignores(number)

  @terms[number].is_ignored
}

// A whole word that's never in lower case, or else a separate name.
pub type Name { pub readonly spelling: Text, root: Root, is_separate: Bool, uses: Size }

// Lists the manuscript's names in the order of their first uses. Each vocabulary has counted a part
// of it.
pub fn names(vocabularies: [Vocabulary]) -> List<Name> {
  // Most words with a capital never show a name in any form, and needn't be looked up.
  var shown_keys = Set<Str>()
  for vocabulary in vocabularies {
    for _, form in vocabulary.capitalized {
      if form.as_name is not none { shown_keys.add(form.root.key) }
    }
  }

  var candidates = Map<(Bool, Str), (Capitalized, Size)>()
  for vocabulary in vocabularies {
    for number, form in vocabulary.capitalized {
      if not shown_keys.has(form.root.key) { continue }
      is_separate = vocabularies.any(other => other.has_common_word(form.root))
      if is_separate and vocabularies.any(other => other.has_lower_case_form(form.root)) {
        continue
      }

      key: Str = if is_separate { form.root.form } else { form.root.key }
      edit candidate = candidates.get_or_insert_by((is_separate, key), () => (form, 0))
      candidate.0.merge(form)
      candidate.1 += vocabulary.uses.get(number)
    }
  }

  var found = candidates.filter_map(((is_separate, _), (form, uses)) => {
    (
      form.first_use,
      Name { spelling: (try form.as_name).spelling, root: form.root, is_separate, uses },
    )
  })

  found.sort_by_int(((first_use, _)) => first_use)
  found.map(((_, name)) => name)
}

fn Vocabulary.has_common_word(self, root: Root) -> Bool {
  @numbers_by_root.get(root.key) is some(word) and @is_never_name(word)
}

fn Vocabulary.has_lower_case_form(self, root: Root) -> Bool {
  (words.starts_in_lower_case(root.form) and @spellings.get(root.form) is not none)
    or @other_lower_case_forms.has(root.form)
}

// What the whole manuscript shows about each word, by its number.
pub data Verdicts {
  // How surprising it is, in bits. A word that's half as frequent has one more, and one that's
  // ignored has none.
  rarities: List<F64>,
  // A story has to repeat its names, so they aren't triggers.
  is_name: List<Bool>,
}

// Each vocabulary has counted a part of the manuscript. The result goes by the numbers of `own`.
pub fn verdicts(vocabularies: [Vocabulary], own: Size, all_names: [Name]) -> Verdicts {
  require own < vocabularies.size

  // What a core took for certain is never overruled.
  claim vocabularies[own].allows_names(result.is_name)

  vocabulary = vocabularies[own]
  var uses = vocabulary.uses_in_any_form()
  for index, other in vocabularies {
    if index == own { continue }
    its_uses = other.uses_in_any_form()
    vocabulary.numbers_by_root.for_each_shared(other.numbers_by_root, (number, its_number) => {
      uses[number] += its_uses[its_number]
    })
  }

  var named = Set<u32>()
  for name in all_names {
    word = vocabulary.numbers_by_root.get(name.root.key) else continue
    if not name.is_separate {
      named.add(word)
      continue
    }

    uses[word] -= name.uses
    if vocabulary.numbers_by_form.get(name.root.form) is some(form) {
      named.add(form)
      uses[form] = name.uses
    }
  }

  total_uses = vocabularies.sum(other => other.total_uses)
  Verdicts {
    rarities: List.filled_by(
      uses.size,
      number => vocabulary.rarity(number, uses[number], total_uses),
    ),
    is_name: List.filled_by(
      vocabulary.terms.size,
      number => not vocabulary.is_never_name(u32(number)) and named.has(u32(number)),
    ),
  }
}

fn Vocabulary.uses_in_any_form(self) -> List<Size> {
  var uses = List.filled_by(@terms.size, number => @uses.get(number))
  for form, _ in @capitalized { uses[@terms[form].word] += uses[form] }
  uses
}

fn Vocabulary.rarity(self, number: Int, uses: Size, total_uses: Size) -> F64 {
  term = @terms[number]
  if term.is_ignored { 0.0 } else { term.band.rarity(uses, total_uses) }
}

// Returns none for an undecided spelling, which already has a number.
fn Vocabulary.prepare(self, spelling: Str) -> Root? {
  if @undecided_number(spelling) is not none { return none }
  root = Root.of(spelling)
  @numbers_by_root.prefetch(root.key)
  root
}

fn Vocabulary.undecided_number(self, spelling: Str) -> u32? {
  if words.starts_in_lower_case(spelling) { none } else { @undecided_spellings.get(spelling) }
}

fn Vocabulary.learn(
  edit self,
  spelling: Str,
  root: Root?,
  offset: Size,
  is_mid_clause: fn() -> Bool,
) -> u32 {
  known = @undecided_number(spelling)
  number = known
    else @number_spelling(spelling, root else panic("a spelling has a number or a root"), offset)
  if @terms[number].casing is :undecided and (known is not none or not is_shout(spelling)) {
    if not is_mid_clause() {
      if known is none { @undecided_spellings.insert(spelling, number) }
      return number
    }

    word = @terms[number].word
    @terms[number].casing = :name
    if @terms[word].casing is :undecided { @terms[word].casing = :name }
    @capitalized[number].as_name = Sighting {
      offset,
      spelling: spelling.trim_suffix("'s").trim_suffix("’s"),
    }
  }

  @spellings.add(spelling, number)
  number
}

// Returns the number of a new spelling's form, or that of its word if the form can't be a name.
fn Vocabulary.number_spelling(edit self, spelling: Str, root: Root, offset: Size) -> u32 {
  is_lower_case = words.starts_in_lower_case(spelling)
  word = @number_by_root(root, is_lower_case)
  if root.is_grammar { return word }
  if not is_lower_case {
    is_settled = @is_never_name(word) and @has_lower_case_form(root)
    return if is_settled { word } else { @number_by_form(root, word, offset) }
  }

  @terms[word].casing = :common
  if @numbers_by_form.get(root.form) is some(form) { @terms[form].casing = :common }
  if spelling != root.form and not @has_lower_case_form(root) {
    @other_lower_case_forms.add(root.form)
  }

  word
}

fn Vocabulary.number_by_form(edit self, root: Root, word: u32, offset: Size) -> u32 {
  // A new form is ignored just if its word is.
  claim if @terms.size > old @terms.size {
    result == old @terms.size and @ignores(result) == @ignores(word)
  }

  if @numbers_by_form.get(root.form) is some(number) { return number }

  number = u32(@terms.size)
  @numbers_by_form.insert(root.form, number)
  @capitalized[number] = Capitalized { root, first_use: offset }
  @add_term(Term { ..@terms[word], casing: :undecided })
  number
}

fn Vocabulary.number_by_root(edit self, root: Root, is_lower_case: Bool) -> u32 {
  // A new word is ignored just if a word on the list has its stem.
  claim if @terms.size > old @terms.size {
    result == old @terms.size and @ignores(result) == @ignore_list.stems.words.has(root.stem())
  }

  if @numbers_by_root.get(root.key) is some(number) { return number }

  number = u32(@terms.size)
  @numbers_by_root.insert(root.key, number)
  @add_term(Term {
    word: number,
    band: Band.of(root),
    is_ignored: @ignore_list.has(root),
    casing: if root.is_grammar or is_lower_case { :common } else { :undecided },
  })

  number
}

fn Vocabulary.add_term(edit self, term: Term) {
  @is_form.push(term.word != @terms.size)
  @terms.push(term)
  @uses.add_number()
  @began_common.push(term.casing is :common)
  @may_trigger.push(term.may_trigger())
}

// A word that's all in capitals is more likely a shout than a name.
fn is_shout(spelling: Str) -> Bool { unicode.upper(spelling) == spelling }
