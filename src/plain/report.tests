// Writes the report that the writer reads.
import unicode
import ./echoes { Kind, Ranked }
import ./excerpts
import ./keeping { Saved }
import ./manuscript { Manuscript }

const title_width = 48

table Section | heading: Str        | one: Str           | many: Str {
  echoes      | "ECHOES"            | "echo"             | "echoes"
  openings    | "SENTENCE OPENINGS" | "repeated opening" | "repeated openings"
  deliberate  | "DELIBERATE"        | "repeat spared"    | "repeats spared"
  kept        | "KEPT"              | "kept"             | "kept"
}

table section_of(kind: Kind) -> Section {
  :accidental    => :echoes
  :opening       => :openings
  :deliberate(_) => :deliberate
}

pub data Layout {
  // The most entries to list in each section, or none for all of them.
  top: Size?,
  lists_deliberate: Bool,
  // The text of each file to keep.
  keep: List<Text> = [],
}

pub fn render(manuscript: Manuscript, found: [Ranked], layout: Layout) -> Text {
  saved = Saved(layout.keep)
  sections = found.map(ranked => {
    if not layout.keep.is_empty() and saved.keeps("1. {entry(ranked, manuscript)}") {
      Section.kept
    } else {
      section_of(ranked.echo.kind)
    }
  })

  var out = "", totals = List<Text>()
  for section in Section.all {
    if section is :kept and layout.keep.is_empty() { continue }

    total = sections.count(each => each == section)
    totals.push(counted(total, section.one, section.many))
    if total == 0 or (section is :deliberate | :kept and not layout.lists_deliberate) { continue }

    out.add("{section.heading}\n\n")
    var listed = 0
    for at, ranked in found {
      if listed == layout.top { break }
      if sections[at] != section { continue }
      listed += 1
      out.add("{listed}. {entry(ranked, manuscript)}\n")
    }

    if listed < total {
      out.add("…and {(total - listed).with_commas()} more, which --all lists.\n\n")
    }
  }

  names = manuscript.vocabulary.names()
  if layout.lists_deliberate and not names.is_empty() {
    out.add("Free to repeat, as names: {excerpts.one_line(names.join(", "))}\n\n")
  }

  out + "{counted(manuscript.vocabulary.total_uses, "word", "words")}: {totals.join(", ")}.\n"
}

fn entry(ranked: Ranked, manuscript: Manuscript) -> Text {
  echo = ranked.echo
  chapter = manuscript.chapters[echo.chapter]
  title =
    unicode.truncate(excerpts.one_line(chapter.phrase(echo.starts[0], echo.length)), title_width)
  uses = if echo.starts.size == 2 { "twice," } else { "{echo.starts.size} times, the closest" }
  note = if echo.kind is :deliberate(device) { "a {device.name}" } else { "score {ranked.score}" }
  var out = "\"{title}\" {uses} {counted(echo.distance, "word", "words")} apart ({note})\n"
  for start in echo.starts {
    span = chapter.span(start, echo.length)
    position = position_after(manuscript.text[..chapter.origins[span.start]])
    out.add("   {position.pad_end(10)} {excerpts.excerpt(chapter.text, span)}\n")
  }

  out
}

fn counted(count: Int, one: Str, many: Str) -> Text {
  "{count.with_commas()} {if count == 1 { one } else { many }}"
}

fn position_after(text: Str) -> Text {
  lines = text.replace("\r\n", "\n").replace("\r", "\n")
  "{lines.count("\n") + 1}:{(lines.cut_last('\n').1 else lines).char_count() + 1}"
}
