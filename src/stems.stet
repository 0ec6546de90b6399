// Folds the simple endings of English words together: -'s, -s, -es, -ed, -ing, -ly and -ically.
import ./word_sets { WordSet }

// These only look as if they had an ending, or mean something else without it.
const whole_words = word_set("""
  atlas bias bus canvas chaos gas his lens news plus pus sis this thus yes
  crooked hatred naked ragged rugged wicked
  earring evening herring morning shilling
  assembly barely curly early hardly homely lately likely lively lovely pearly shortly stately
  clerical clinical critical ethical logical mechanical medical musical physical political
  practical tactical topical vertical
  """)

// Without its e, each of these would be taken for another word: "erase" for "era", or "statue" for
// "status".
const words_with_own_e = word_set("""
  abuse anise arise averse chaise demise devise diverse elise erase expose guise house louse
  overdose pause peruse poise raise rehearse repose reverse souse
  argue statue venue
  """)

const bases_of_own_e = WordSet.of(words_with_own_e.words.map(word => copy word.trim_suffix("e")))

// The roots of "busses", "gassed" and the like. Any other double s is part of its word.
const doubled_s = word_set("biass buss focuss gass pluss yess")

// Any other adverb in -bly comes from an adjective in -ble.
const adjectives_in_b = word_set("drab dumb glib numb plumb superb")

// Returns a key that the forms of a normalized word share. It needn't be a word itself.
pub fn stem(word: Str) -> Text {
  bare = without_ly_after_tense(word.trim_suffix("'s"))
  if whole_words.has(bare) { return bare }
  singular = without_plural(bare)
  if whole_words.has(singular) { return singular }

  // "families" has to become "family" before anything takes that for an adverb.
  var root = without_tense(singular)
  if root.ends_with("ie") { change_ending(edit root, 2, "y") }
  drop_ly(edit root)

  root.truncate(without_double(without_last_s(without_silent_e(without_al(root)))).size)
  root
}

fn change_ending(edit word: Text, size: Size, ending: Str) {
  word.truncate(word.size - size)
  word.add(ending)
}

// This comes first, so that "wickedly" and "hurriedly" go wherever "wicked" and "hurried" do.
fn without_ly_after_tense(word: Str) -> Str {
  if ends_with_any(word, ["edly", "ingly"]) { word.trim_suffix("ly") } else { word }
}

// This leaves "taxis" and "menus" to `without_last_s`.
fn without_plural(word: Str) -> Str {
  if word.size <= 3 or ends_with_any(word, ["ss", "us", "is"]) { return word }
  word.trim_suffix("s")
}

fn without_tense(word: Str) -> Text {
  if ends_with_any(word, ["ied", "agreed", "freed"]) { return word.trim_suffix("d") }
  if word.ends_with("eed") { return word }
  base = (word.strip_suffix("ed") else word.strip_suffix("ing")) else return word

  // "shed" and "string" have no ending.
  if syllables(base) == 0 { return word }

  // "dying" goes with "die", and not with "dye".
  if keeps_silent_e(base) and not word.ends_with("ying") { "{base}e" } else { base }
}

fn drop_ly(edit word: Text) {
  base = word.strip_suffix("ly") else return
  if whole_words.has(word) { return }
  if adjectives_in_b.has(base) { return change_ending(edit word, 2, "") }
  if ends_with_any(base, ["b", "simp", "subt"]) or base is "gent" | "ungent" {
    return change_ending(edit word, 2, "le")
  }

  if base.size < 3 { return }
  if base.ends_with("i") {
    change_ending(edit word, 3, "y")
  } else {
    change_ending(edit word, 2, "")
  }
}

// "comically" is the adverb of both "comic" and "comical", so all three are one word.
fn without_al(word: Str) -> Str {
  if word.ends_with("ical") and not whole_words.has(word) { word.trim_suffix("al") } else { word }
}

fn without_silent_e(word: Str) -> Str {
  if word.strip_suffix("e") is some(base) and not keeps_silent_e(base) { base } else { word }
}

// Spelling can't tell "taxis" from "iris", or "ideas" from "alias". So they all lose their s, and
// so does what's left of "irises" and "aliases".
fn without_last_s(root: Str) -> Str {
  word = if doubled_s.has(root) { root[..root.size - 1] } else { root }
  min_size = if ends_with_any(word, ["is", "us"]) { 3 } else { 4 }
  if word.size < min_size or word.ends_with("ss") or whole_words.has(word) { return word }
  word.trim_suffix("s")
}

// Undoes the doubling in "stopped" and "travelled", but leaves "fill", "hiss" and "add" alone.
fn without_double(word: Str) -> Str {
  if word.size <= 3 or word[word.size - 1] != word[word.size - 2] { return word }
  last = word[word.size - 1]
  can_double = "bdgmnprt".has(last) or (last == 'l' and syllables(word) > 1)
  if can_double { word[..word.size - 1] } else { word }
}

// Whether an e makes another word, as it does after one short syllable in "hop" and "hope".
fn keeps_silent_e(base: Str) -> Bool {
  if base.size <= 2 or bases_of_own_e.has(base) { return true }
  if whole_words.has(base) { return false }

  // "tease" has to stay apart from "tea", and "Maltese" from "malt".
  if base.ends_with("s") and not ends_with_any(base, ["ss", "us", "is"]) {
    return syllables(base) == 1 or base.ends_with("es")
  }

  (before, vowel, last) = (base[base.size - 3], base[base.size - 2], base[base.size - 1])
  syllables(base) == 1
    and not is_vowel(before)
    and is_vowel(vowel)
    and not is_vowel(last)
    and last is not 'w' | 'x'
}

// Counts the runs of vowels.
fn syllables(word: Str) -> Int {
  var count = 0, follows_vowel = false
  for letter in word.bytes {
    count += Int(is_vowel(letter) & (not follows_vowel))
    follows_vowel = is_vowel(letter)
  }

  count
}

const vowels = ascii_set("aeiouy")

fn is_vowel(letter: u8) -> Bool { vowels.has(letter) }

inline fn ends_with_any(word: Str, endings: [Str]) -> Bool {
  endings.any(ending => word.ends_with(ending))
}

fn word_set(text: Str) -> WordSet { WordSet.of(text.words().map(word => copy word)) }
