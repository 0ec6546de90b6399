import ./plain/manuscript as plain
import ./samples
import ./speeches { Quote, Spacing }
import ./whole { Manuscript, names_in }

fn first_words(text: Str) -> Text {
  manuscript = Manuscript(text)
  chapter = manuscript.chapters[0]
  List
    .filled_by(chapter.numbers.size, at => at)
    .filter(at => chapter.is_sentence_edge(at))
    .map(at => chapter.phrase(at))
    .join(" ")
}

expect first_words("It rained. We left! Why? “Nobody knows.” So be it") == "It We Why Nobody So"
expect first_words("“Run!” she said. Well... perhaps… Later") == "Run Well Later"
expect first_words("Mr. Pell met J. R. Dunn at 3.15 p.m. today. So did I. Then") == "Mr So Then"
expect first_words("one line\nand more\r\nand more\r\n\r\nnext\n \nlast") == "one next last"
expect first_words("she ran. she fell.") == "she she"

// Closes the gaps that folded forms leave among the word numbers.
fn renumbered(manuscript: Manuscript) -> List<List<u32>> {
  var seen = Map<u32, ()>()
  manuscript.chapters.map(
    chapter => chapter.numbers.map(number => u32(seen.position_or_insert(number, ())))
  )
}

test "chapters share their word numbers, and headings have none" {
  manuscript = Manuscript("# Well\nMoths, lamp\n# Two\nA moth")
  expect renumbered(manuscript) == [[], [0, 1], [2, 0]]
  expect [0, 1].map(word => manuscript.chapters[1].gap_before(word)) == [:sentence_break, :pause]
  expect manuscript.chapters[1].phrase(0, 2) == "Moths, lamp"
  expect manuscript.offsets[2] == 25
}

test "words, gaps and names are the plain version's" (seed: u32, size: u8) {
  text = samples.manuscript(seed, size)
  expect names_in(text) == plain.Manuscript(text).vocabulary.names()

  expected = plain.Manuscript(text).chapters
  expect renumbered(Manuscript(text)) == expected.map(chapter => chapter.numbers)
  for index, chapter in Manuscript(text).chapters {
    for word, gap in expected[index].gaps_before {
      expect chapter.gap_before(word).name == gap.name
      expect chapter.is_sentence_edge(word) == (gap is :sentence_break)
    }
  }
}

test "a chapter can be read again, unless it has gained a spelling" {
  text = "Moths met Tom, by Tom’s unquestionably pale lamp."
  var counted = Vocabulary()
  chapter = Chapter.read(text, 0, edit counted)
  expect Chapter.reread(text, counted)?.numbers == chapter.numbers
  expect Chapter.reread("{text} A lantern.", counted) is none
}

expect names_in("Ines waved. “Hello, Ines.”") == ["Ines"]

test "a speech and its tag are one sentence, whoever speaks" (inner: Quote?, next: Quote) {
  speakers = ["I", "Tom", "Éloïse", "TOM", "Mr. Pell", "Mrs Pell", "Dr. Pell", "J. Pell", "Silence"]
  for stop in ["?", "!", "?!", "...", "…", " . . . ?", ".?", "?_", "....", ".", ".."] {
    for quote in Quote.all {
      for spacing in Spacing.all {
        speech = "{quote.opening}Who{stop}{inner?.closing else ""}{quote.closing}{spacing.text}"
        goes_on = stop is not "." | ".." and spacing is not :paragraph
        for speaker in speakers {
          expect is_one_sentence("{speech}{speaker}") == goes_on
          expect not is_one_sentence("{speech}{next.opening}{speaker}")
        }

        for word in ["She", "THE", "A", "I’m", "That’ll"] {
          expect not is_one_sentence("{speech}{word}")
        }
      }
    }
  }
}

fn is_one_sentence(text: Str) -> Bool {
  var chapter = Chapter { text, spans: Spans(text) }
  chapter.find_sentences()
  chapter.sentence_starts.is_empty()
}

test "a straight quotation mark opens or closes by what's beside it" {
  for gap in [`?"`, ` ... " `, `?"—`, `?", `, `?"... `, `?" *`, `'?" `] {
    expect is_one_sentence("Who{gap}Tom")
  }

  for gap in [`? `, `? "`, `... "*`, `?""`, `?"—"`, `?" *"`, `?" " `, `"? `, `?". `, `. "..." `] {
    expect not is_one_sentence("Who{gap}Tom")
  }
}
