// Invents words of each kind that has regular endings.

// Each kind of word that README.md says is folded, with a ~ for its root.
pub table Family   | forms: Str {
  noun             | "~k ~ks ~k's"
  noun_in_a        | "~a ~as"
  noun_in_e        | "~e ~es"
  noun_in_i        | "~i ~is ~i's"
  noun_in_o        | "~o ~os ~oes"
  noun_in_u        | "~u ~us ~u's"
  noun_in_eau      | "~eau ~eaus"
  noun_in_y        | "~y ~ies"
  noun_in_as       | "~as ~ases ~as's"
  noun_in_is       | "~is ~ises ~is's"
  noun_in_os       | "~os ~oses"
  noun_in_us       | "~us ~uses ~used"
  noun_in_ns       | "~ons ~onses"
  noun_in_ss       | "~ess ~esses"
  verb             | "~en ~ens ~ened ~ening ~eningly"
  verb_in_e        | "~e ~es ~ed ~ing"
  verb_in_se       | "~ise ~ises ~ised ~ising"
  verb_in_y        | "~y ~ies ~ied ~ying"
  doubling_verb    | "~ap ~aps ~apped ~apping"
  adjective        | "~ish ~ishly"
  adjective_in_y   | "~ty ~tily"
  adjective_in_ous | "~ous ~ously"
  adjective_in_ic  | "~ic ~ically ~icly ~ical"
  adjective_in_ble | "~ble ~bly"
  adjective_in_ed  | "~ed ~edly"
  adjective_in_ied | "~ied ~iedly"
}

pub type Vowel = a | e | i | o | u | ea | ou
pub type Consonants = b | d | l | m | p | s | t | ll | nk | rd
pub data Syllable { vowel: Vowel, end: Consonants }

// An invented root is a striking word that no list of exceptions can know.
pub fn root(start: Str, first: Syllable, second: Syllable?) -> Text {
  rest = if second is some(syllable) { syllable.vowel.name + syllable.end.name } else { "" }
  "{start}{first.vowel.name}{first.end.name}{rest}"
}
