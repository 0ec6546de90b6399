// Adds up what all the cores have read, to say how rare each word is and whether it's a name.
import ./names { Name }
import ./vocabulary { Vocabulary }

// What the whole manuscript shows about each word, by its number in one vocabulary.
pub data Verdicts {
  // How surprising it is, in bits. One that's ignored has none.
  rarities: List<F64>,
  is_name: List<Bool>,
}

// Each vocabulary has counted a part of the manuscript. The result goes by the numbers of `own`.
pub fn Verdicts.new(vocabularies: [Vocabulary], own: Size, all_names: [Name]) -> Verdicts {
  require own < vocabularies.size

  // What a core took for certain is never overruled.
  claim vocabularies[own].allows_names(result.is_name)

  vocabulary = vocabularies[own]
  var uses = uses_everywhere(vocabularies, own)
  count_names_apart(edit uses, vocabulary, all_names)
  total_uses = vocabularies.sum(each => each.total_uses)
  Verdicts {
    rarities: List.filled_by(uses.size, number => {
      term = vocabulary.terms[number]
      if term.is_ignored { 0.0 } else { term.band.rarity(uses[number], total_uses) }
    }),
    is_name: names.by_number(all_names, vocabulary),
  }
}

fn uses_everywhere(vocabularies: [Vocabulary], own: Size) -> List<Size> {
  var uses = vocabularies[own].uses_in_any_form()
  for index, other in vocabularies {
    if index == own { continue }
    its_uses = other.uses_in_any_form()
    vocabularies[own].for_each_shared_word(other, (number, its_number) => {
      uses[number] += its_uses[its_number]
    })
  }

  uses
}

// A separate name doesn't count toward the rarity of the word that it folds with.
fn count_names_apart(edit uses: [Size], vocabulary: Vocabulary, all_names: [Name]) {
  for name in all_names {
    if name.scope is :one_form and vocabulary.word_number(name.root) is some(word) {
      uses[word] -= name.uses
      if vocabulary.form_number(name.root) is some(form) { uses[form] = name.uses }
    }
  }
}
