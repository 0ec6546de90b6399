fn first_words(text: Str) -> Text {
  manuscript = Manuscript(text)
  chapter = manuscript.chapters[0]
  List
    .filled_by(chapter.numbers.size, at => at)
    .filter(at => chapter.is_sentence_edge(at))
    .map(at => chapter.phrase(at))
    .join(" ")
}

expect first_words("It rained. We left! Why? “Nobody knows.” So be it") == "It We Why Nobody So"
expect first_words("“Run!” she said. Well... perhaps… Later") == "Run Well Later"
expect first_words("Mr. Pell met J. R. Dunn at 3.15 p.m. today. So did I. Then") == "Mr So Then"
expect first_words("one line\nand more\r\nand more\r\n\r\nnext\n \nlast") == "one next last"
expect first_words("she ran. she fell.") == "she she"

test "chapters share their word numbers, and headings have none" {
  manuscript = Manuscript("# Well\nMoths, lamp\n# Two\nA moth")
  expect manuscript.chapters.map(chapter => chapter.numbers) == [[], [0, 1], [2, 0]]
  expect manuscript.chapters[1].gaps_before == [:sentence_break, :pause]
  expect manuscript.chapters[1].phrase(0, 2) == "Moths, lamp"
  expect manuscript.chapters[2].offset == 25
}

fn names(text: Str) -> List<Text> { Manuscript(text).vocabulary.names() }

expect names("Mara ran. Then I’m sure Mara met Mr. Pell and Éloïse.") == ["Mara", "Pell", "Éloïse"]
expect names("Ines waved. “Hello, Ines.”") == ["Ines"]

test "other capitals don't make a name" {
  expect names("Moths flew. Moths fell. She said, “Gossamer” and\n  Lanterns went BANG").is_empty()
  expect names("She met Rose.\n# Two\nA rose grew.").is_empty()
}
