import ./names
import ./plain/manuscript as plain
import ./samples
import ./whole { Manuscript }

fn first_words(text: Str) -> Text {
  manuscript = Manuscript(text)
  chapter = manuscript.chapters[0]
  List
    .filled_by(chapter.numbers.size, at => at)
    .filter(at => chapter.is_sentence_edge(at))
    .map(at => chapter.phrase(at))
    .join(" ")
}

expect first_words("It rained. We left! Why? “Nobody knows.” So be it") == "It We Why Nobody So"
expect first_words("“Run!” she said. Well... perhaps… Later") == "Run Well Later"
expect first_words("Mr. Pell met J. R. Dunn at 3.15 p.m. today. So did I. Then") == "Mr So Then"
expect first_words("one line\nand more\r\nand more\r\n\r\nnext\n \nlast") == "one next last"
expect first_words("she ran. she fell.") == "she she"

// Closes the gaps that folded forms leave among the word numbers.
fn renumbered(manuscript: Manuscript) -> List<List<u32>> {
  var seen = Map<u32, ()>()
  manuscript.chapters.map(
    chapter => chapter.numbers.map(number => u32(seen.position_or_insert(number, ())))
  )
}

test "chapters share their word numbers, and headings have none" {
  manuscript = Manuscript("# Well\nMoths, lamp\n# Two\nA moth")
  expect renumbered(manuscript) == [[], [0, 1], [2, 0]]
  expect [0, 1].map(word => manuscript.chapters[1].gap_before(word)) == [:sentence_break, :pause]
  expect manuscript.chapters[1].phrase(0, 2) == "Moths, lamp"
  expect manuscript.offsets[2] == 25
}

test "words, gaps and names are the plain version's" (seed: u32, size: u8) {
  text = samples.manuscript(seed, size)
  expect names_in(text) == plain.Manuscript(text).vocabulary.names()

  expected = plain.Manuscript(text).chapters
  expect renumbered(Manuscript(text)) == expected.map(chapter => chapter.numbers)
  for index, chapter in Manuscript(text).chapters {
    for word, gap in expected[index].gaps_before {
      expect chapter.gap_before(word).name == gap.name
      expect chapter.is_sentence_edge(word) == (gap is :sentence_break)
    }
  }
}

test "a chapter can be read again, unless it has gained a spelling" {
  text = "Moths met Tom, by Tom’s unquestionably pale lamp."
  var counted = Vocabulary()
  chapter = Chapter.read(text, 0, edit counted)
  expect Chapter.reread(text, counted)?.numbers == chapter.numbers
  expect Chapter.reread("{text} A lantern.", counted) is none
}

fn names_in(text: Str) -> List<Text> {
  names.find([Manuscript(text).vocabulary]).map(name => name.spelling)
}

expect names_in("Mara ran. Then I’m sure Mara met Mr. Pell and Éloïse.")
  == ["Mara", "Pell", "Éloïse"]

expect names_in("Ines waved. “Hello, Ines.”") == ["Ines"]

test "other capitals don't make a name" {
  expect names_in("Moths flew. Moths fell. She said, “Gossamer” and\n  Lanterns went BANG")
    .is_empty()
  expect names_in("She met Rose.\n# Two\nA rose grew.").is_empty()
}

expect names_in("On the 19th she left at 10am.").is_empty()
expect names_in("It fell.Gossamer tore.").is_empty()
expect names_in("Mr.\u{a0}Pell sat.") == ["Pell"]

test "the mark before a capital decides whether it's a name, and the kind of space doesn't" {
  space = each("", " ", "  ", "\u{a0}", "\u{2009}", "\u{202f}", "\u{a0} ")
  for lead in ["Mr.", "Prof.", "J.", "J.R.", "so,", "so;"] {
    expect names_in("{lead}{space}Pell") == ["Pell"]
  }

  for lead in ["so", "“so,”"] {
    if not space.is_empty() { expect names_in("{lead}{space}Pell") == ["Pell"] }
  }

  for lead in ["so.", "I.", "3.", "so?", "so!", "so...", "so…", "so:", "so—", "“so.”"] {
    expect names_in("{lead}{space}Pell").is_empty()
  }
}

// The pieces of what can come between two words.
table Tail     | text: Str {
  nothing      | ""
  abbreviation | "."
  trailing_off | "..."
  dropped_g    | "’"
  emphasis     | "_"
}

table Stop    | text: Str {
  comma       | ","
  full_stop   | "."
  question    | "?"
  exclamation | "!"
}

table Quote       | opening: Str | closing: Str {
  straight_single | "'"          | "'"
  straight_double | "\""         | "\""
  curly_single    | "‘"          | "’"
  curly_double    | "“"          | "”"
}

table Spacing | text: Str | is_same_line: Bool {
  one_space   | " "       | true
  two_spaces  | "  "      | true
  line_feed   | "\n"      | false
  indented    | " \r\n "  | false
  old_mac     | "\r"      | false
  paragraph   | "\n\n"    | false
}

test "after speech, a capital is a name just after a comma on its line" (
  tail: Tail,
  inner: Quote?,
  next: Quote,
) {
  for stop in Stop.all {
    for quote in Quote.all {
      for spacing in Spacing.all {
        speech =
          "{quote.opening}Come in{tail.text}{stop.text}{inner?.closing else ""}{quote.closing}"
        is_name = stop is :comma and spacing.is_same_line
        scene = "{speech}{spacing.text}Tom said. "
        expect names_in(scene) == if is_name { ["Tom"] } else { [] }

        manuscript = Manuscript("{scene}Tom left.")
        expect manuscript.vocabulary.is_name_so_far(manuscript.chapters[0].numbers[2]) == is_name

        expect names_in("{scene}A tom yowled.").is_empty()
        expect names_in("{speech}{spacing.text}{next.opening}Gossamer{next.closing}").is_empty()
      }
    }
  }
}

test "a comma shows a speaker on either side of the closing mark, whatever comes before" (
  before: Text,
  tail: Tail,
  next: Quote,
) {
  other_marks = before.char_list().filter(char => not words.is_letter_or_digit(char))
  var ends = Stop.all.map(stop => copy stop.text) + ["", "—", " ", "\n", ",’"]
  ends.push(other_marks.map(char => "{char}").join(""))
  for end in ends {
    for quote in Quote.all {
      for marks in [",{quote.closing}", "{quote.closing},"] {
        speech = "{quote.opening}Come in{tail.text}{end}{marks}"
        for spacing in Spacing.all {
          expect names_in("{speech}{spacing.text}Tom said.")
            == if spacing.is_same_line { ["Tom"] } else { [] }
          expect names_in("{speech}{spacing.text}{next.opening}Gossamer{next.closing}").is_empty()
        }

        expect names_in("{speech}\u{a0}Tom said.") == ["Tom"]
        expect names_in("{speech} Tom said. A tom yowled.").is_empty()
      }
    }
  }
}

test "a comma after any other mark shows no name" {
  expect names_in("It was so{each(")", "_", "“", "‘", "”)", "” ", "?")}, Gossamer").is_empty()
}

test "a speech and its tag are one sentence, whoever speaks" (inner: Quote?, next: Quote) {
  speakers = ["I", "Tom", "Éloïse", "TOM", "Mr. Pell", "Mrs Pell", "Dr. Pell", "J. Pell", "Silence"]
  for stop in ["?", "!", "?!", "...", "…", " . . . ?", ".?", "?_", "....", ".", ".."] {
    for quote in Quote.all {
      for spacing in Spacing.all {
        speech = "{quote.opening}Who{stop}{inner?.closing else ""}{quote.closing}{spacing.text}"
        goes_on = stop is not "." | ".." and spacing is not :paragraph
        for speaker in speakers {
          expect is_one_sentence("{speech}{speaker}") == goes_on
          expect not is_one_sentence("{speech}{next.opening}{speaker}")
        }

        for word in ["She", "THE", "A", "I’m", "That’ll"] {
          expect not is_one_sentence("{speech}{word}")
        }
      }
    }
  }
}

fn is_one_sentence(text: Str) -> Bool {
  var chapter = Chapter { text, spans: Spans(text) }
  chapter.find_sentences()
  chapter.sentence_starts.is_empty()
}

test "a straight quotation mark opens or closes by what's beside it" {
  for gap in [`?"`, ` ... " `, `?"—`, `?", `, `?"... `, `?" *`, `'?" `] {
    expect is_one_sentence("Who{gap}Tom")
  }

  for gap in [`? `, `? "`, `... "*`, `?""`, `?"—"`, `?" *"`, `?" " `, `"? `, `?". `, `. "..." `] {
    expect not is_one_sentence("Who{gap}Tom")
  }
}
