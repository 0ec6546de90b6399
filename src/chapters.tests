import ./plain/chapters as plain
import ./plain/comments as plain_comments
import ./samples

fn split(text: Str, markers: [Text]) -> List<Span> {
  found = Headings(markers).split(text)
  uncommented = plain_comments.remove(text)
  expect found == plain.split(uncommented.text, text, markers).map(span => Span {
    start: uncommented.origins[span.start],
    end: uncommented.origins[span.end],
  })

  found
}

fn texts(text: Str, markers: [Text] = []) -> List<Str> {
  split(text, markers).map(span => text[span.start..span.end])
}

test "a heading splits the text, and belongs to neither chapter" {
  heading = each(
    "# The Well",
    "### 3",
    "#",
    "#Chapter 2",
    "Chapter 12",
    "  CHAPTER XIV. THE WELL",
    "chapter iv",
    "Chapter Twenty-one",
    "Chapter twenty one",
    "Chapter 2: the well",
    "Chapter\u{a0}2 — The Well",
    "**Chapter 2**",
    "Part Two",
    "Book I",
    "Epilogue",
    "Prologue: Before",
    "\u{c}Chapter 3 The Well",
  )

  end = each("\n", "\r\n", "\r")
  expect texts("a{end}{heading}{end}b") == ["a{end}", "b"]
}

test "prose and scene breaks aren't headings" {
  line = each(
    "Chapter two was dull.",
    "Part of her knew.",
    "Book one, she said",
    "Chapters 2",
    "#hashtag",
    "prologue to a war",
    "Part civil",
    "* * *",
    "---",
    "One day it rained",
    "I ran.",
    "Two.",
    "Liv.",
  )

  expect texts("a\n\n{line}\n\nb").size == 1
}

test "a line that prose could look like is only a heading if it's marked as one" {
  line = each("Chapter 2, The Well", "Two.", "2. The Well", "Who Goes There?\n---")
  expect texts("a\n\n{line}\n\nb").size == 1
  expect texts("a\n\n# {line}\n\nb").size == 2
  expect texts("a\n\n{line}\n\nb", [line.first_bytes(4)]).size == 2
}

test "wrapping a sentence at any space doesn't make a heading" {
  numbered = numbered_divisions.flat_map(word => ["3", "three", "I"].map(n => "{word} {n}"))
  for division in named_divisions + numbered {
    for rest in [".", ". Then", ": it", "—so", " (a dull one)", ".” So", "…", " Tom wrote"] {
      for emphasis in ["", "_"] {
        text = "She read the brief, {emphasis}{division}{emphasis}{rest} and the {division}{rest}"
        for at, byte in text.bytes {
          if byte == ' ' { expect texts("{text[..at]}\n{text[at + 1..]}").size == 1 }
        }
      }
    }
  }
}

test "a line that starts like a heading is prose past twenty words, unless it's marked as one" {
  leads = numbered_divisions.flat_map(word => ["3", "twenty-one"].map(n => "{word} {n}"))
  (word, gap) = each(("So", " "), ("wasn’t", ", "), ("19th", "-"), ("Éloïse", " — "), ("a", "…"))
  for lead in leads + named_divisions {
    for style in ["~", "  ~.", "**~**", "#~"] {
      for count in [5, 19, 20, 21, 22, 200] {
        title = List.filled(count - words.list(lead).size, word).join(gap)
        bare = "{lead.upper_ascii()}: {title}"
        line = style.replace("~", bare)
        expect texts("a\n\n{line}\nb").size == if count <= 20 { 2 } else { 1 }
        for marked in ["# {line}", "{line}\n===", "{bare}\n---"] {
          expect texts("a\n\n{marked}\nb").size == 2
        }

        expect texts("a\n\n{line}\nb", [line.first_bytes(5)]).size == 2
      }
    }
  }
}

test "a title in lower case is a heading where no sentence is under way" {
  before = each("", "a\n\n", "She left.\n", "“Go!”\r\n", "# Book\n")
  expect texts("{before}{each("chapter 2: the well", "epilogue.")}\nb").last() == "b"
}

test "a number alone is a heading, unless it ends a wrapped paragraph" {
  number = each("7", "7.", "XII", "I.", "c", "Twenty-One", "- 7 -")
  expect texts("a\n\n{number}\nb") == ["a\n\n", "b"]
  expect texts("a\n{number}\nb").size == 1
}

test "any number in words makes a heading" {
  units = "one two three four five six seven eight nine".words().list()
  teens = "ten eleven twelve thirteen fourteen fifteen sixteen seventeen eighteen nineteen"
  var numbers = (units + teens.words().list()).map(word => copy word)
  for tens in "twenty thirty forty fifty sixty seventy eighty ninety".words() {
    numbers.push(tens)
    numbers.append(units.map(unit => "{tens}-{unit}"))
  }

  lead = each("", "Chapter ") + each("", "One Hundred ", "Two Hundred and ", "ONE-HUNDRED-AND-")
  for number in numbers { expect texts("a\n\n{lead}{number}\nb") == ["a\n\n", "b"] }
}

// From "first" to "ninety-ninth".
fn ordinals() -> List<Text> {
  units = "first second third fourth fifth sixth seventh eighth ninth".words().list()
  teens = "thir four fif six seven eigh nine".words().map(stem => "{stem}teenth")
  var all = (units + ["tenth", "eleventh", "twelfth"]).map(word => copy word) + teens
  for tens in "twent thirt fort fift sixt sevent eight ninet".words() {
    all.push("{tens}ieth")
    all.append(units.map(unit => "{tens}y-{unit}"))
  }

  all
}

expect ordinals().size == 99

test "an ordinal after Chapter does just what any other number does" {
  article = each("", "the ")
  before = each("a\n\n", "She read\n")
  rest = each("", ".", ": The Well", " The Well", " was dull", ", The Well", "?")
  for ordinal in ordinals() {
    for chapter in ["Chapter", "chapter"] {
      expected = texts("{before}{chapter} two{rest}\nb").size
      for number in [article + ordinal, (article + ordinal).upper_ascii()] {
        expect texts("{before}{chapter} {number}{rest}\nb").size == expected
      }
    }
  }
}

test "an ordinal may have any space or hyphen in it" {
  joint = each(" ", "\u{a0}", "-", "\u{2010}", "\u{2011}")
  expect texts("a\n**Chapter\u{a0}The\u{a0}Twenty{joint}first**\nb") == ["a\n", "b"]
}

test "an ordinal needs the word Chapter, and \"the\" needs an ordinal" {
  lead = each("", "The ", "Part ", "Part the ", "Book ", "BOOK THE ")
  for ordinal in ordinals().filter(ordinal => not ordinal.has('-')) {
    expect texts("a\n\n{lead}{ordinal}\nb").size == 1
  }

  for rest in ["", " Two", " 2", " Twenty", " Twenty-Tenth", " Ten-First", " Hundredth", " Last"] {
    expect texts("a\n\nChapter the{rest}\nb").size == 1
  }
}

test "only hundreds go on with an and" {
  line = each("Two and two", "One hundred and", "Chapter one hundred and the rest")
  expect texts("a\n\n{line}\nb").size == 1
}

test "any underline makes a heading, but for dashes under a finished sentence" {
  for style in ["~", "*~*", "__~__", "“~”", "'~'", "A (~)", "[~]"] {
    for stop in ["", ".", "?", "!"] {
      for indent in ["", "   "] {
        for underline in ["=", "==", "======== ", "-", "--", "-------- "] {
          title = style.replace("~", "Deep Well{stop}")
          is_break = stop == "" or underline[0] == '='
          expect texts("a\n\n{indent}{title}\n{indent}{underline}\nwords").size == 1 + Int(is_break)
        }
      }
    }
  }
}

expect texts("a\n\nThe Well\n===\nb") == ["a\n\n", "===\nb"]
expect texts("a\n\nThe Well\n---\nb") == ["a\n\n", "---\nb"]
expect texts("a\n\nShe left.\n---\nb").size == 1
expect texts("a\n * * *\nb\nKapitel 2\nz", ["* * *", "Kapitel"]) == ["a\n", "b\n", "z"]
expect texts("\u{feff}# One\na\n\u{feff}# Two") == ["", "a\n", ""]
expect texts("") == [""]

test "any text is split in order" (text: Text) {
  expect split(text, []).flat_map(span => [span.start, span.end]).is_sorted()
}

test "generated manuscripts are split as the plain version splits them" (seed: u32, size: u8) {
  _ = split(samples.manuscript(seed, size), [each("---", " The", "“", "moth ")])
}

test "no heading is ruled out by its first bytes" {
  var leads: List<Text> = ["", "\u{feff}", "#", "*", "_", "=", "-", "~", "[", "]", "  * "]
  for code in 0..=0x3000 {
    if Char.of(u32(code)) is some(char) and char.is_space() { leads.push("{char}") }
  }

  lines = ["I", "I.", "ii", "V *", "xl.", "XIV", "CCCXC", "ten", "Nine", "part 1", "Preface"]
  for lead in leads {
    _ = split(lines.map(line => "words\n\n{lead}{line}\nwords\n").join(""), [])
  }

  _ = split(number_words.map(word => "words\n\n{word}\nwords\n").join(""), [])
}

test "a comment anywhere in or around a heading is a space" {
  lines = ["Chapter 2", "Part Two", "Part 2 was dull", "  IV", "Ten", "# A", "The Well\n---", "§ 1"]
  for line in lines {
    chars = "words\n\n{line}\nwords\n".char_list().map(char => "{char}")
    for at in 0..=chars.size {
      (before, after) = (chars[..at].join(""), chars[at..].join(""))
      expect texts("{before}<!-- so? -->{after}", ["§ 1"]).size
        == texts("{before} {after}", ["§ 1"]).size
    }

    _ = split("words\n\n{line.replace(" ", "<!---->")}\nwords\n", ["§ 1"])
  }
}

test "a marked line is a break, and a longer word is too unless the marker ends in space" (
  drawn: Text,
) {
  any_word = drawn.char_list().filter(char => not char.is_space()).map(char => "{char}").join("")
  spaces = ["", " ", "\t ", "\u{a0}"]
  for text in ["Day", "§", "* * *", "<!-- scene", "<!-- cut -->", "Day <!-- a", "@{any_word}"] {
    for lead in spaces {
      for end in spaces {
        headings = Headings(["{lead}{text}{end}"])
        for indent in spaces[..] + ["\u{feff}"] {
          for rest in ["", " 2", "\t2 -->", "\u{2003}--> The Well", "light", "s -->", ":"] {
            is_break = end == "" or rest is not "light" | "s -->" | ":"
            lines = "{indent}{text}{rest}\r\nHer moth\n"
            expect headings.split("A moth\n{lines}").size == 1 + Int(is_break)
            expect headings.find_cut("A moth\n\n{lines}") == if is_break { some(8) } else { none }
          }
        }

        expect headings.split("A moth\nSo {text} 2 -->\nHer moth").size == 1
      }
    }
  }
}

expect texts("a\n<!-- b --> Day<!-- c -->2\nz", ["Day "]) == ["a\n", "z"]

test "a comment doesn't count toward a heading's words" {
  expect texts("a\nChapter 2 <!--{" too slow".repeat(20)} -->\nb") == ["a\n", "b"]
}

test "a line of comments is blank, unless it's marked as a break" {
  expect texts("a\n<!-- b --> <!-- c -->\n3\nd").size == 2
  expect texts("a\n\n<!-- b -->\n===\nc").size == 1
  expect texts("a\n<!-- break -->\nb", ["<!-- break"]).size == 2
}

test "a manuscript is only cut at a line that's a heading without its comments" {
  expect Headings().find_cut("a\n<!-- b -->\n3 <!-- c -->\nd\n") == 13
  expect Headings().find_cut("a\n\nChapter 2 <!-- b --> was dull\nc\n") is none
}
