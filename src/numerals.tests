import ./chapters { texts }

test "any number in words makes a heading" {
  units = "one two three four five six seven eight nine".words().list()
  teens = "ten eleven twelve thirteen fourteen fifteen sixteen seventeen eighteen nineteen"
  var numbers = (units + teens.words().list()).map(word => copy word)
  for tens in "twenty thirty forty fifty sixty seventy eighty ninety".words() {
    numbers.push(tens)
    numbers.append(units.map(unit => "{tens}-{unit}"))
  }

  lead = each("", "Chapter ") + each("", "One Hundred ", "Two Hundred and ", "ONE-HUNDRED-AND-")
  for number in numbers { expect texts("a\n\n{lead}{number}\nb") == ["a\n\n", "b"] }
}

test "only hundreds go on with an and" {
  line = each("Two and two", "One hundred and", "Chapter one hundred and the rest")
  expect texts("a\n\n{line}\nb").size == 1
}

// From "first" to "ninety-ninth".
fn ordinals() -> List<Text> {
  units = "first second third fourth fifth sixth seventh eighth ninth".words().list()
  teens = "thir four fif six seven eigh nine".words().map(stem => "{stem}teenth")
  var all = (units + ["tenth", "eleventh", "twelfth"]).map(word => copy word) + teens
  for tens in "twent thirt fort fift sixt sevent eight ninet".words() {
    all.push("{tens}ieth")
    all.append(units.map(unit => "{tens}y-{unit}"))
  }

  all
}

expect ordinals().size == 99

test "an ordinal after Chapter does just what any other number does" {
  article = each("", "the ")
  before = each("a\n\n", "She read\n")
  rest = each("", ".", ": The Well", " The Well", " was dull", ", The Well", "?")
  for ordinal in ordinals() {
    for chapter in ["Chapter", "chapter"] {
      expected = texts("{before}{chapter} two{rest}\nb").size
      for number in [article + ordinal, (article + ordinal).upper_ascii()] {
        expect texts("{before}{chapter} {number}{rest}\nb").size == expected
      }
    }
  }
}

test "an ordinal may have any space or hyphen in it" {
  joint = each(" ", "\u{a0}", "-", "\u{2010}", "\u{2011}")
  expect texts("a\n**Chapter\u{a0}The\u{a0}Twenty{joint}first**\nb") == ["a\n", "b"]
}

test "an ordinal needs the word Chapter, and \"the\" needs an ordinal" {
  lead = each("", "The ", "Part ", "Part the ", "Book ", "BOOK THE ")
  for ordinal in ordinals().filter(ordinal => not ordinal.has('-')) {
    expect texts("a\n\n{lead}{ordinal}\nb").size == 1
  }

  for rest in ["", " Two", " 2", " Twenty", " Twenty-Tenth", " Ten-First", " Hundredth", " Last"] {
    expect texts("a\n\nChapter the{rest}\nb").size == 1
  }
}
