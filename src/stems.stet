// Folds the simple endings of English words together: -'s, -s, -es, -ed, -ing and -ly.

// These only look as if they had an ending, or mean something else without it.
const whole_words: Set<Text> = Set.of(
  """
    atlas bias canvas lens news
    crooked hatred naked ragged rugged wicked
    earring evening herring morning shilling
    barely curly early hardly homely lately likely lively lovely pearly shortly stately
    """.words()
    .map(word => copy word)
)

// Returns a key that the forms of a normalized word share. It needn't be a word itself.
pub fn stem(word: Str) -> Text {
  bare = word.trim_suffix("'s")
  if whole_words.has(bare) { return bare }
  singular = without_plural(bare)
  if whole_words.has(singular) { return singular }

  // "families" has to become "family" before anything takes that for an adverb.
  var root = without_tense(singular)
  if root.strip_suffix("ie") is some(base) { root = "{base}y" }

  without_double(without_silent_e(without_ly(root)))
}

fn without_plural(word: Str) -> Str {
  if word.size <= 3 or ends_with_any(word, ["ss", "us", "is"]) { return word }
  word.trim_suffix("s")
}

fn without_tense(word: Str) -> Text {
  if ends_with_any(word, ["ied", "agreed", "freed"]) { return word.trim_suffix("d") }
  if word.ends_with("eed") { return word }
  base = (word.strip_suffix("ed") else word.strip_suffix("ing")) else return word

  // "shed" and "string" have no ending.
  if syllables(base) == 0 { return word }

  // "dying" goes with "die", and not with "dye".
  if keeps_silent_e(base) and not word.ends_with("ying") { "{base}e" } else { base }
}

fn without_ly(word: Str) -> Text {
  base = word.strip_suffix("ly") else return word
  if base.size < 3 { return word }
  if ends_with_any(base, ["ab", "ib", "humb", "simp", "gent", "subt"]) { return "{base}le" }
  if ends_with_any(base, ["ed", "ing"]) { return without_tense(base) }
  if base.strip_suffix("i") is some(root) { "{root}y" } else { base }
}

fn without_silent_e(word: Str) -> Str {
  if word.strip_suffix("e") is some(base) and not keeps_silent_e(base) { base } else { word }
}

// Undoes the doubling in "stopped" and "travelled", but leaves "fill", "hiss" and "add" alone.
fn without_double(word: Str) -> Str {
  if word.size <= 3 or word[word.size - 1] != word[word.size - 2] { return word }
  last = word[word.size - 1]
  can_double = "bdgmnprt".has(last) or (last == 'l' and syllables(word) > 1)
  if can_double { word[..word.size - 1] } else { word }
}

// After one short syllable, an e makes another word, as in "hop" and "hope".
fn keeps_silent_e(base: Str) -> Bool {
  if base.size <= 2 { return true }
  (before, vowel, last) = (base[base.size - 3], base[base.size - 2], base[base.size - 1])
  syllables(base) == 1
    and not is_vowel(before)
    and is_vowel(vowel)
    and not is_vowel(last)
    and last is not 'w' | 'x'
}

// Counts the runs of vowels.
fn syllables(word: Str) -> Int {
  var count = 0
  for at, letter in word.bytes {
    if is_vowel(letter) and (at == 0 or not is_vowel(word[at - 1])) { count += 1 }
  }

  count
}

fn is_vowel(letter: u8) -> Bool { letter is 'a' | 'e' | 'i' | 'o' | 'u' | 'y' }

fn ends_with_any(word: Str, endings: [Str]) -> Bool {
  endings.any(ending => word.ends_with(ending))
}
