import ./numerals { number_words }
import ./plain/chapters as plain
import ./plain/comments as plain_comments
import ./samples

fn split(text: Str, markers: [Text]) -> List<Span> {
  found = Splitter(Headings(markers)).split(text)
  uncommented = plain_comments.remove(text)
  expect found == plain.split(uncommented.text, text, markers).map(span => Span {
    start: uncommented.origins[span.start],
    end: uncommented.origins[span.end],
  })

  found
}

pub fn texts(text: Str, markers: [Text] = []) -> List<Str> {
  split(text, markers).map(span => text[span.start..span.end])
}

test "a heading splits the text, and belongs to neither chapter" {
  heading = each(
    "# The Well",
    "### 3",
    "#",
    "#Chapter 2",
    "Chapter 12",
    "  CHAPTER XIV. THE WELL",
    "chapter iv",
    "Chapter Twenty-one",
    "Chapter twenty one",
    "Chapter 2: the well",
    "Chapter\u{a0}2 — The Well",
    "**Chapter 2**",
    "Part Two",
    "Book I",
    "Epilogue",
    "Prologue: Before",
    "\u{c}Chapter 3 The Well",
  )

  end = each("\n", "\r\n", "\r")
  expect texts("a{end}{heading}{end}b") == ["a{end}", "b"]
}

test "any text is split in order" (text: Text) {
  expect split(text, []).flat_map(span => [span.start, span.end]).is_sorted()
}

test "generated manuscripts are split as the plain version splits them" (seed: u32, size: u8) {
  _ = split(samples.manuscript(seed, size), [each("---", " The", "“", "moth ")])
}

test "no heading is ruled out by its first bytes" {
  var leads: List<Text> = ["", "\u{feff}", "#", "*", "_", "=", "-", "~", "[", "]", "  * "]
  for code in 0..=0x3000 {
    if Char.of(u32(code)) is some(char) and char.is_space() { leads.push("{char}") }
  }

  lines = ["I", "I.", "ii", "V *", "xl.", "XIV", "CCCXC", "ten", "Nine", "part 1", "Preface"]
  for lead in leads {
    _ = split(lines.map(line => "words\n\n{lead}{line}\nwords\n").join(""), [])
  }

  _ = split(number_words.map(word => "words\n\n{word}\nwords\n").join(""), [])
}

test "a comment anywhere in or around a heading is a space" {
  lines = ["Chapter 2", "Part Two", "Part 2 was dull", "  IV", "Ten", "# A", "The Well\n---", "§ 1"]
  for line in lines {
    chars = "words\n\n{line}\nwords\n".char_list().map(char => "{char}")
    for at in 0..=chars.size {
      (before, after) = (chars[..at].join(""), chars[at..].join(""))
      expect texts("{before}<!-- so? -->{after}", ["§ 1"]).size
        == texts("{before} {after}", ["§ 1"]).size
    }

    _ = split("words\n\n{line.replace(" ", "<!---->")}\nwords\n", ["§ 1"])
  }
}

test "a marked line is a break, and a longer word is too unless the marker ends in space" (
  drawn: Text,
) {
  any_word = drawn.char_list().filter(char => not char.is_space()).map(char => "{char}").join("")
  spaces = ["", " ", "\t ", "\u{a0}"]
  for text in ["Day", "§", "* * *", "<!-- scene", "<!-- cut -->", "Day <!-- a", "@{any_word}"] {
    for lead in spaces {
      for end in spaces {
        splitter = Splitter(Headings(["{lead}{text}{end}"]))
        for indent in spaces[..] + ["\u{feff}"] {
          for rest in ["", " 2", "\t2 -->", "\u{2003}--> The Well", "light", "s -->", ":"] {
            is_break = end == "" or rest is not "light" | "s -->" | ":"
            lines = "{indent}{text}{rest}\r\nHer moth\n"
            expect splitter.split("A moth\n{lines}").size == 1 + Int(is_break)
            expect splitter.find_cut("A moth\n\n{lines}") == if is_break { some(8) } else { none }
          }
        }

        expect splitter.split("A moth\nSo {text} 2 -->\nHer moth").size == 1
      }
    }
  }
}

expect texts("a\n<!-- b --> Day<!-- c -->2\nz", ["Day "]) == ["a\n", "z"]

test "a manuscript is only cut at a line that's a heading without its comments" {
  expect Splitter().find_cut("a\n<!-- b -->\n3 <!-- c -->\nd\n") == 13
  expect Splitter().find_cut("a\n\nChapter 2 <!-- b --> was dull\nc\n") is none
}
