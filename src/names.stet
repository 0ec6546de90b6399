// Decides which words are names. A story has to repeat those, so they don't echo.
//
// A use *shows* a name if it has a capital where only a name would, and isn't all in capitals or a
// grammar word. If no form of its word is ever in lower case, the whole word is then a name, as
// with Pell and Pells. Otherwise its own form is a *separate name*, as Carrie is beside "carried",
// unless that form is in lower case somewhere too.
//
// Each core gathers Evidence as it reads, and guesses from that. `find` gives the final answer.
import unicode
import ./roots { Root }
import ./vocabulary { Vocabulary }

// What the uses of a word or a form have shown so far. It only ever changes to a later case.
type Casing =
  | undecided  // Its capitals may all be due to sentences, quotations or lines of verse.
  | name       // It has had a capital that they don't explain.
  | common     // It has been in lower case, or it's a grammar word.

// A spelling, and where it is in the manuscript.
data Sighting { offset: Size, spelling: Text }

// A form that may be a name, where it was first used, and the first spelling that showed it to be
// one.
data Capitalized { root: Root, first_use: Size, as_name: Sighting? = none }

// What one vocabulary's part of the manuscript shows, by that vocabulary's numbers.
pub type Evidence { pub readonly casings: List<Casing> = [], forms: Map<u32, Capitalized> = Map() }
  // Reading more never changes what an earlier chapter's search took for certain.
  claim every method { @has_grown_from(old self) }

pub spec fn Evidence.has_grown_from(self, before: Evidence) -> Bool {
  before.casings.size <= @casings.size
    and every number, was in before.casings { Int(@casings[number]) >= Int(was) }
}

pub spec fn Evidence.is_common(self, number: Int) -> Bool { @casings.get(number) is some(:common) }

pub spec fn Evidence.seems_name(self, number: Int, word: Int) -> Bool {
  @casings.get(number) is some(:name) and (word == number or @is_common(word))
}

pub fn Evidence.new() -> Evidence {
  claim result.casings.is_empty()

  Evidence {}
}

// Gives the next number to a word.
pub fn Evidence.add_word(edit self, root: Root) {
  claim @casings.size == old @casings.size + 1

  @casings.push(if root.is_grammar { :common } else { :undecided })
}

// Gives the next number to a form that has only had a capital.
pub fn Evidence.add_form(edit self, root: Root, first_use: Size) {
  claim @casings.size == old @casings.size + 1

  @forms[u32(@casings.size)] = Capitalized { root, first_use }
  @casings.push(:undecided)
}

// `form` is none if that has no number of its own.
pub fn Evidence.note_lower_case(edit self, word: u32, form: u32?) {
  claim @casings.size == old @casings.size

  @casings[word] = :common
  if form is some(number) { @casings[number] = :common }
}

// A use of `number`, which folds into `word`. It's new if its spelling hasn't been seen before.
pub data Occurrence { number: u32, word: u32, spelling: Str, offset: Size, is_new: Bool }

// Notes whether a use shows a name. Returns true if a later use of its spelling still could.
pub fn Evidence.look_for_name(edit self, use: Occurrence, is_mid_clause: fn() -> Bool) -> Bool {
  claim @casings.size == old @casings.size

  Occurrence { number, word, spelling, offset, is_new } = use

  // A shout never comes back here, so only a new spelling needs that test.
  if @casings[number] is not :undecided or (is_new and is_shout(spelling)) { return false }
  if not is_mid_clause() { return true }

  @casings[number] = :name
  if @casings[word] is :undecided { @casings[word] = :name }
  @forms[number].as_name = Sighting {
    offset,
    spelling: spelling.trim_suffix("'s").trim_suffix("’s"),
  }

  false
}

// A word that's all in capitals is more likely a shout than a name.
fn is_shout(spelling: Str) -> Bool { unicode.upper(spelling) == spelling }

// This is certain, whatever is still to be read.
pub inline fn Evidence.is_never_name(self, number: u32) -> Bool {
  claim result == @is_common(number)

  @casings[number] is :common
}

// This is a guess, which more words may change. A form only counts if it's a separate name.
pub inline fn Evidence.is_name_so_far(self, number: u32, word: u32) -> Bool {
  claim result == @seems_name(number, word)

  @casings[number] is :name and (word == number or @is_never_name(word))
}

pub type Scope = whole_word | one_form

pub type Name {
  pub readonly spelling: Text,
  pub readonly root: Root,
  pub readonly scope: Scope,
  pub readonly uses: Size,
}

// If a form shows a name, says how much of its word is that name, going by the whole manuscript.
fn scope_of(root: Root, vocabularies: [Vocabulary]) -> Scope? {
  if not vocabularies.any(vocabulary => vocabulary.has_common_word(root)) { return :whole_word }
  if vocabularies.any(vocabulary => vocabulary.has_lower_case_form(root)) { return none }
  :one_form
}

// What the forms that make up one name have in common.
type Identity = root_key(Str) | form(Str)

table identity_of(scope: Scope, root: Root) -> Identity {
  :whole_word | _ => :root_key(root.key)
  :one_form   | _ => :form(root.form)
}

// Some forms that are one name, if any of them has shown it.
data Candidate { earliest: Capitalized, scope: Scope, uses: Size = 0 }

fn Candidate.add(edit self, form: Capitalized, uses: Size) {
  @uses += uses
  @earliest.first_use = min(@earliest.first_use, form.first_use)
  if form.as_name is some(sighting)
      and sighting.offset < (@earliest.as_name?.offset else Int.max_value()) {
    @earliest.as_name = sighting
  }
}

fn Candidate.name(self) -> Name? {
  sighting = try @earliest.as_name
  Name { spelling: sighting.spelling, root: @earliest.root, scope: @scope, uses: @uses }
}

// Lists the manuscript's names in the order of their first uses. Each vocabulary has counted a part
// of it.
pub fn find(vocabularies: [Vocabulary]) -> List<Name> {
  // Most words with a capital never show a name in any form, and needn't be looked up.
  var shown_keys = Set<Str>()
  for vocabulary in vocabularies {
    for _, form in vocabulary.evidence.forms {
      if form.as_name is not none { shown_keys.add(form.root.key) }
    }
  }

  var candidates = Map<Identity, Candidate>()
  for vocabulary in vocabularies {
    for number, form in vocabulary.evidence.forms {
      if not shown_keys.has(form.root.key) { continue }
      scope = scope_of(form.root, vocabularies) else continue
      candidates
        .get_or_insert_by(identity_of(scope, form.root), () => Candidate { earliest: form, scope })
        .add(form, vocabulary.uses.get(number))
    }
  }

  var found = candidates.filter_map((_, each) => (each.earliest.first_use, try each.name()))
  found.sort_by_int(((first_use, _)) => first_use)
  found.map(((_, name)) => name)
}

// Says for each of a vocabulary's numbers whether it's one of the manuscript's names.
pub fn by_number(found: [Name], vocabulary: Vocabulary) -> List<Bool> {
  // What a core took for certain is never overruled.
  claim vocabulary.allows_names(result)

  var named = Set<u32>()
  for name in found {
    number = match name.scope {
      :whole_word => vocabulary.word_number(name.root)
      :one_form => vocabulary.form_number(name.root)
    }

    named.add(number else continue)
  }

  List.filled_by(
    vocabulary.evidence.casings.size,
    number => not vocabulary.evidence.is_never_name(u32(number)) and named.has(u32(number)),
  )
}
