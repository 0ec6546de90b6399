fn Vocabulary.add_text(edit self, text: Str) -> List<u32> { @add(text, 0, Spans(text), _ => false) }

fn triggers(text: Str, ignore_list: Str = "") -> Text {
  var vocabulary = Vocabulary(ignore_list)
  words.list(text)
    .filter(word => {
      number = vocabulary.add_text(word)[0]
      vocabulary.may_trigger.has(number)
    })
    .join(" ")
}

test "the forms of a word share a number" {
  var vocabulary = Vocabulary()
  numbers = vocabulary.add_text("Glimmer moth GLIMMERED moth’s will willing")
  expect numbers == [0, 1, 0, 1, 2, 3]
  expect vocabulary.total_uses == 6
}

expect triggers("She wasn’t willing, in 1984, to be someone's plan B") == "willing plan"

test "the ignore list covers every form of its words, and has comments" {
  ignore_list = "\u{feff}# moth\r\nMara, Lanterns  # glass\rZoë"
  expect triggers("MARA's lantern moth glass zoe\u{308}", ignore_list) == "moth glass"
}

test "a word is rarer if the manuscript or English uses it less" {
  var vocabulary = Vocabulary()
  [gossamer, moth, _, looked, the] =
    vocabulary.add_text("gossamer moth moth looked the") else panic("there are five words")
  rarities = verdicts([vocabulary], 0).rarities
  expect rarities[gossamer] > rarities[moth]
  expect rarities[moth] > rarities[looked]
  expect rarities[looked] > rarities[the]
}
