import ./chapters { texts }
import ./listing { listed }

test "prose and scene breaks aren't headings" {
  line = each(
    "Chapter two was dull.",
    "Part of her knew.",
    "Book one, she said",
    "Chapters 2",
    "#hashtag",
    "prologue to a war",
    "Part civil",
    "* * *",
    "---",
    "One day it rained",
    "I ran.",
    "Two.",
    "Liv.",
  )

  expect texts("a\n\n{line}\n\nb").size == 1
}

test "a line that prose could look like is only a heading if it's marked as one" {
  line = each("Chapter 2, The Well", "Two.", "2. The Well", "Who Goes There?\n---")
  expect texts("a\n\n{line}\n\nb").size == 1
  expect texts("a\n\n# {line}\n\nb").size == 2
  expect texts("a\n\n{line}\n\nb", [line.first_bytes(4)]).size == 2
}

test "wrapping a sentence at any space doesn't make a heading" {
  numbered = numbered_divisions.flat_map(word => ["3", "three", "I"].map(n => "{word} {n}"))
  for division in named_divisions + numbered {
    for rest in [".", ". Then", ": it", "—so", " (a dull one)", ".” So", "…", " Tom wrote"] {
      for emphasis in ["", "_"] {
        text = "She read the brief, {emphasis}{division}{emphasis}{rest} and the {division}{rest}"
        for at, byte in text.bytes {
          if byte == ' ' { expect texts("{text[..at]}\n{text[at + 1..]}").size == 1 }
        }
      }
    }
  }
}

test "a line that starts like a heading is prose past twenty words, unless it's marked as one" {
  leads = numbered_divisions.flat_map(word => ["3", "twenty-one"].map(n => "{word} {n}"))
  (word, gap) = each(("So", " "), ("wasn’t", ", "), ("19th", "-"), ("Éloïse", " — "), ("a", "…"))
  for lead in leads + named_divisions {
    for style in ["~", "  ~.", "**~**", "#~"] {
      for count in [5, 19, 20, 21, 22, 200] {
        title = List.filled(count - words.list(lead).size, word).join(gap)
        bare = "{lead.upper_ascii()}: {title}"
        line = style.replace("~", bare)
        expect texts("a\n\n{line}\nb").size == if count <= 20 { 2 } else { 1 }
        for marked in ["# {line}", "{line}\n===", "{bare}\n---"] {
          expect texts("a\n\n{marked}\nb").size == 2
        }

        expect texts("a\n\n{line}\nb", [line.first_bytes(5)]).size == 2
      }
    }
  }
}

test "a title in lower case is a heading where no sentence is under way" {
  before = each("", "a\n\n", "She left.\n", "“Go!”\r\n", "# Book\n")
  expect texts("{before}{each("chapter 2: the well", "epilogue.")}\nb").last() == "b"
}

test "a number alone is a heading, unless it ends a wrapped paragraph" {
  number = each("7", "7.", "XII", "I.", "c", "Twenty-One", "- 7 -")
  expect texts("a\n\n{number}\nb") == ["a\n\n", "b"]
  expect texts("a\n{number}\nb").size == 1
}

test "any underline makes a heading, but for dashes under a finished sentence" {
  for style in ["~", "*~*", "__~__", "“~”", "'~'", "A (~)", "[~]"] {
    for stop in ["", ".", "?", "!"] {
      for indent in ["", "   "] {
        for underline in ["=", "==", "======== ", "-", "--", "-------- "] {
          title = style.replace("~", "Deep Well{stop}")
          is_break = stop == "" or underline[0] == '='
          expect texts("a\n\n{indent}{title}\n{indent}{underline}\nwords").size == 1 + Int(is_break)
        }
      }
    }
  }
}

expect texts("a\n\nThe Well\n===\nb") == ["a\n\n", "===\nb"]
expect texts("a\n\nThe Well\n---\nb") == ["a\n\n", "---\nb"]
expect texts("a\n\nShe left.\n---\nb").size == 1
expect texts("a\n * * *\nb\nKapitel 2\nz", ["* * *", "Kapitel"]) == ["a\n", "b\n", "z"]
expect texts("\u{feff}# One\na\n\u{feff}# Two") == ["", "a\n", ""]
expect texts("") == [""]

test "a comment doesn't count toward a heading's words" {
  expect texts("a\nChapter 2 <!--{" too slow".repeat(20)} -->\nb") == ["a\n", "b"]
}

test "a line of comments is blank, unless it's marked as a break" {
  expect texts("a\n<!-- b --> <!-- c -->\n3\nd").size == 2
  expect texts("a\n\n<!-- b -->\n===\nc").size == 1
  expect texts("a\n<!-- break -->\nb", ["<!-- break"]).size == 2
}

test "a long number or an underlined title in italics ends a chapter" {
  heading = each("Chapter One Hundred and One", "*The Well*\n---", "Go\n==", "  The Well\n  ===")
  expect listed("A moth.\n\n{heading}\n\nHer moth.").is_empty()
}

test "a wrapped line that starts like a heading is still searched" {
  expect listed("The gossamer hung through a brief\ninterlude. Then her gossamer tore.")
    == ["gossamer/gossamer"]
}
