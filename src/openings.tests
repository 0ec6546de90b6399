import random
import ./listing { kinds, listed, pairs_of_words, ranked_echoes, starts_of }
import ./whole { Manuscript }

test "a repeated opening isn't also an echo" {
  text = "The lantern swung. We ran. The lantern fell."
  expect listed(text) == ["The lantern/The lantern"] and kinds(text) == [:opening]
  expect kinds("The lantern swung. The lantern fell.") == [:opening]
  expect kinds("The lantern swung. The lantern fell on a lantern.") == [:accidental]
}

test "a plain opening takes two words or three sentences, in a row" {
  expect listed("She was cold. She was late.") == ["She was/She was"]
  expect listed("She ran. She was cold. She was late.") == ["She/She/She"]
  expect listed("Mara ran. Mara fell. Mara sat. I saw Mara.") == ["Mara/Mara/Mara"]
  expect listed("She ran. She fell. I sat. She wept.").is_empty()
  expect listed("So it goes. So it goes.").is_empty()
}

test "openings obey the ignore list, the window and chapter breaks" {
  expect listed("She ran. She fell. She sat.", "she").is_empty()
  expect listed("She was cold. She was late.", "was").is_empty()
  expect listed("She was cold. She was late.", window: 2).is_empty()
  expect listed("She was cold.\n# Two\nShe was late.").is_empty()
}

test "an opening isn't lost when the next sentence shares only an ignored word" {
  expect listed("She was not cold. She was not late. She ran.", "she")
    == ["She was not/She was not"]
}

test "two sentences that share two words are listed, whatever opens their neighbors" {
  leads = ["It", "She", "She is", "She was", "She was not", "She was so"]
  ignored = each("", "she", "was", "not")
  for before in leads {
    for after in leads {
      found = listed("{before} 10. SHE was not 20. SHE was not 30. {after} 40.", ignored)
      expect found.size == 1 and found[0].count("SHE") == 2
    }
  }
}

test "a run of openings is one entry, whatever is repeated in the middle of it" (seed: u32) {
  var rng = random.new(seed)
  middle = List.filled_by(rng.below(6), _ => ["there", "cold", "cold now", "so"][rng.below(4)])
  sentences = (["late"] + middle + ["early"]).map(rest => "She was {rest}.")
  expect listed(sentences.join(" ")).filter(uses => uses.starts_with("She was/"))
    == [sentences.map(_ => "She was").join("/")]
}

test "a run of openings takes in ends that repeat in another way, and their entries stay" {
  expect listed("She wept. She ran. She ran.") == ["ran/ran", "She/She/She"]
  expect listed("She opened the door. She opened the window. She left.")
    == ["She opened/She opened", "She/She/She"]
  expect listed("She was early at the lantern. She was cold. He took the lantern. She was cold.")
    == ["lantern. She was cold/lantern. She was cold", "She was/She was"]
}

test "a run's distance is from the sentences that repeat in no other way, if it has any" {
  expect pairs_of_words("It was so very late. It was. It was.") == [(:opening, 5, [0, 5, 7])]
  expect pairs_of_words("It was so very late. It was. It was. It was not.")
    == [(:opening, 2, [0, 5, 7, 9])]
  expect pairs_of_words("It was so late. It was cold. Too late. It was cold.")
    == [(:opening, 4, [0, 4])]
}

test "every run of openings is listed whole, unless another entry says it all" (seed: u32) {
  var rng = random.new(seed)
  sentences = List.filled_by(rng.below(40), _ => {
    lead = ["She", "She was", "She was", "He"][rng.below(4)]
    "{lead} {["so", "there", "cold", "cold now", "so late"][rng.below(5)]}"
  })

  found = ranked_echoes(Manuscript(sentences.join(". ")), 100)
  others = found.filter(ranked => has_striking_word(ranked.uses[0])).map(ranked => ranked.echo)
  var expected = List<(List<Size>, Size)>(), word_count: Size = 0
  for run in sentences.chunks_by(sentence => sentence[0]) {
    var starts = List<Size>(), shared = run[0].words().list()
    for sentence in run {
      starts.push(word_count)
      word_count += sentence.words().count()
      while not sentence.starts_with(shared.join(" ")) { shared.pop() }
    }

    (start, end) = (starts[0], starts[run.size - 1] + shared.size)
    is_excused = (run.size == 2 and shared.size == 1)
      or has_striking_word(shared.join(" "))
      or run.all(sentence => sentence == run[0])
      or others.any(echo => starts_of(echo).any(use => use <= start and end <= use + echo.length))
    if not is_excused { expected.push((starts, shared.size)) }
  }

  plain = found.filter(ranked => not has_striking_word(ranked.uses[0])).map(ranked => ranked.echo)
  expect plain.sorted_by(echo => echo.first).map(echo => (starts_of(echo), echo.length)) == expected
}

fn has_striking_word(phrase: Str) -> Bool { phrase.contains("cold") or phrase.contains("late") }

test "the openings inside a repeated passage have no entries" {
  expect listed("Rain fell. It was cold. It was late. ".repeat(2)).size == 1
}

test "a repeated opening isn't merged with another entry for its words" {
  expect pairs_of_words("Drip drip. Moth. Drip. Drip drip so drip, drip.")
    == [(:opening, 3, [0, 3]), (:accidental, 3, [4, 7])]
}

test "a longer run of openings comes first" {
  expect listed("He ran. He hid. He sat. We ate. We sang. We wept. We left.")
    == ["We/We/We/We", "He/He/He"]
}
