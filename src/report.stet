// Writes the report that the writer reads.
import unicode
import ./echoes { Ranked }
import ./excerpts
import ./manuscript { Manuscript }
import ./positions

const title_width = 48

// `top` is the most echoes to list, or none for all of them.
pub fn render(manuscript: Manuscript, found: [Ranked], top: Size?) -> Text {
  index = positions.Index(manuscript.text)
  listed = found.first_items(top else found.size)
  var out = ""
  for rank, ranked in listed { out.add("{rank + 1}. {entry(ranked, manuscript, index)}\n") }
  if listed.size < found.size {
    out.add("…and {(found.size - listed.size).with_commas()} more, which --all lists.\n\n")
  }

  word_count = manuscript.vocabulary.total_uses
  out + "{counted(found.size, "echo", "echoes")} in {counted(word_count, "word", "words")}.\n"
}

fn entry(ranked: Ranked, manuscript: Manuscript, index: positions.Index) -> Text {
  echo = ranked.echo
  chapter = manuscript.chapters[echo.chapter]
  title =
    unicode.truncate(excerpts.one_line(chapter.phrase(echo.starts[0], echo.length)), title_width)
  uses = if echo.starts.size == 2 { "twice," } else { "{echo.starts.size} times, the closest" }
  var out =
    "\"{title}\" {uses} {counted(echo.distance, "word", "words")} apart (score {ranked.score})\n"
  for start in echo.starts {
    span = chapter.span(start, echo.length)
    position = "{index.locate(chapter.offset + span.start)}"
    out.add("   {position.pad_end(10)} {excerpts.excerpt(chapter.text, span)}\n")
  }

  out
}

fn counted(count: Int, one: Str, many: Str) -> Text {
  "{count.with_commas()} {if count == 1 { one } else { many }}"
}
