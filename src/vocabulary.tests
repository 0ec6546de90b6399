import ./grammar
import ./verdicts { Verdicts }

fn Vocabulary.add_text(edit self, text: Str) -> List<u32> { @add(text, 0, Spans(text), _ => false) }

fn striking_words(text: Str, ignore_list: Str = "") -> Text {
  var vocabulary = Vocabulary(ignore_list)
  words.list(text)
    .filter(word => {
      number = vocabulary.add_text(word)[0]
      vocabulary.may_be_striking.has(number)
    })
    .join(" ")
}

test "the forms of a word share a number" {
  var vocabulary = Vocabulary()
  var numbers = vocabulary.add_text("Glimmer moth GLIMMERED moth’s will willing")
  _ = vocabulary.fold_by_guesses(edit numbers)
  expect numbers == [0, 2, 0, 2, 4, 5]
  expect vocabulary.total_uses == 6
}

expect striking_words("She wasn’t willing, in 1984, to be someone's plan B") == "willing plan"

test "a contraction is grammar just if its first word is" {
  endings: List<Text> = ["'ve", "’ve", "'ll", "’ll", "'d", "’d", "'re", "’RE"]
  tails = endings + endings.flat_map(one => endings.map(other => one + other)) + ["'d've’ll"]
  for word in grammar.listed.words.keys() + ["There’s"] {
    expect striking_words(tails.map(tail => word + tail).join(" ")) == ""
  }

  others = tails.map(tail => "moth{tail} willing{tail} the{tail}n so{tail}'em").join(" ")
  expect striking_words(others) == others
}

expect striking_words("myself yourself himself herself itself ourselves yourselves themselves")
  == ""

test "the ignore list covers every form of its words, and has comments" {
  ignore_list = "\u{feff}# moth\r\nMara, Lanterns  # glass\rZoë"
  expect striking_words("MARA's lantern moth glass zoe\u{308}", ignore_list) == "moth glass"
}

test "a word is rarer if the manuscript or English uses it less" {
  var vocabulary = Vocabulary()
  [gossamer, moth, _, looked, the] =
    vocabulary.add_text("gossamer moth moth looked the") else panic("there are five words")
  rarities = Verdicts([vocabulary], 0, []).rarities
  expect rarities[gossamer] > rarities[moth]
  expect rarities[moth] > rarities[looked]
  expect rarities[looked] > rarities[the]
}
