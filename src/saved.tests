const moth = `1. "moth" twice, 3 words apart (score 90)`

test "an entry is its first line and the uses that come straight after it" {
  text = """
    ECHOES
       1:1   [stray]

    {moth}
       1:3            A [moth], and two moths.
       1:17   …and two [moths].  [sic]
    2. "It" 3 times, the closest 1 word apart (score 7)
       2:1   [It] fell.
    """

  expect read(text) == [
    SavedEntry { distance: 3, excerpts: ["A [moth], and two moths.", "…and two [moths].  [sic]"] },
    SavedEntry { distance: 1, excerpts: ["[It] fell."] },
  ]
}

test "any other line ends an entry" {
  spared = `2. "deep" twice, 1 word apart (a doubling)`
  other = each("", " \t", "I meant this.", "KEPT", "4:1", "4:1[a]", "4: [a]", "x:1 [a]", spared)
  end = each("\n", "\r\n", "\r")
  expect read([moth, "1:1 [a]", other, "1:5 [b]"].join(end))
    == [SavedEntry { distance: 3, excerpts: ["[a]"] }]
}

test "blanks, line endings and byte-order marks don't matter" {
  (blank, end, mark) = (each("", "  ", "\t "), each("\n", "\r\n", "\r"), each("", "\u{feff}"))
  file = "{mark}{blank}{moth}{blank}{end}{blank}1:1 {blank}a [b]{blank}{end}"
  entry = SavedEntry { distance: 3, excerpts: ["a [b]"] }
  expect read(file + file) == [entry, entry]
}

test "a first line may have any title, count or score" {
  title = each("moth", "", `a" twice, 9 words apart (score 1) "b`, `end. "Then`, "1:2 a…")
  uses = each("twice,", "12345 times, the closest")
  score = each("0", "-12", "99999999999999999999")
  expect distance_in("1000. \"{title}\" {uses} 1,200 words apart (score {score})") == 1200
}

test "a line that only looks like a first line isn't one" {
  (part, other) = each(
    ("1. ", ""),
    ("1. ", "See 1. "),
    ("\"", ""),
    ("twice", "thrice"),
    ("3", "-3"),
    ("3", ","),
    ("3", "99999999999999999999"),
    ("words", "lines"),
    ("90", ""),
    ("score 90", "a refrain"),
    (")", ""),
    (")", ") I meant it (really)"),
  )

  expect distance_in(moth) == 3 and distance_in(moth.replace(part, other)) is none
}

test "any text can be read" (text: Text) {
  expect read("{text}\n{moth}\n1:1 [a]").last() == SavedEntry { distance: 3, excerpts: ["[a]"] }
}
