// Works out how rare a word is, from the manuscript and from ordinary English.
import ./roots { Root }
import ./stems
import ./word_sets { WordSet }

const everyday_text: [u8] = embed "everyday_words.txt"
const everyday_stems = WordSet.of(everyday_text.words().map(word => stems.stem(word.utf8_lossy())))

// A short story is too small to show which words are rare. So counting starts as if we had already
// read this many words of ordinary English, in which each word had its band's `assumed_uses`.
const assumed_words = 20_000

// How often ordinary English uses a word.
pub table Band | assumed_uses: Int {
  grammar      | 200
  everyday     | 20
  unusual      | 0
}

pub fn Band.of(root: Root) -> Band {
  if root.is_grammar { return :grammar }
  if everyday_stems.has(root.stem()) { :everyday } else { :unusual }
}

// How surprising a word of this band is, in bits. One that's half as frequent has one more.
pub fn Band.rarity(self, uses: Size, total_uses: Size) -> F64 {
  (F64(total_uses + assumed_words) / F64(uses + @assumed_uses)).log2()
}

expect ["The", "1984", "looked", "gossamer"].map(word => Band.of(Root.of(word)))
  == [:grammar, :grammar, :everyday, :unusual]
