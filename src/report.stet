// Writes the report that the writer reads.
import cpu/simd512
import ./echoes { Kind, Ranked }
import ./excerpts
import ./manuscript { Manuscript }
import ./output { Output }
import ./positions { Position }

const position_width = 10

table Section | heading: Str        | one: Str           | many: Str {
  echoes      | "ECHOES"            | "echo"             | "echoes"
  openings    | "SENTENCE OPENINGS" | "repeated opening" | "repeated openings"
  deliberate  | "DELIBERATE"        | "repeat spared"    | "repeats spared"
}

table section_of(kind: Kind) -> Section {
  :accidental    => :echoes
  :opening       => :openings
  :deliberate(_) => :deliberate
}

pub data Layout {
  // The most entries to list in each section, or none for all of them.
  top: Size?,
  lists_deliberate: Bool,
}

pub fn render(manuscript: Manuscript, found: [Ranked], layout: Layout) -> List<u8> {
  index = positions.Index(manuscript.text)
  var out = Output(), totals = List<Text>()
  for section in Section.all {
    total = found.count(ranked => section_of(ranked.echo.kind) == section)
    totals.push(counted(total, section.one, section.many))
    if total == 0 or (section is :deliberate and not layout.lists_deliberate) { continue }

    out.add("{section.heading}\n\n")
    var listed = 0
    for ranked in found {
      if listed == layout.top { break }
      if section_of(ranked.echo.kind) != section { continue }
      listed += 1
      add_entry(edit out, listed, ranked, manuscript, index)
    }

    if listed < total {
      out.add("…and {(total - listed).with_commas()} more, which --all lists.\n\n")
    }
  }

  names = manuscript.vocabulary.names()
  if layout.lists_deliberate and not names.is_empty() {
    out.add("Free to repeat, as names: {excerpts.one_line(names.join(", "))}\n\n")
  }

  out.add("{counted(manuscript.vocabulary.total_uses, "word", "words")}: {totals.join(", ")}.\n")
  out.into_bytes()
}

simd fn add_entry(
  edit out: Output,
  number: Int,
  ranked: Ranked,
  manuscript: Manuscript,
  index: positions.Index,
) {
  simd512.enable()
  echo = ranked.echo
  chapter = manuscript.chapters[echo.chapter]
  out.add_int(number)
  out.add(". \"")
  excerpts.add_title(edit out, chapter.text, chapter.span(echo.starts[0], echo.length))
  out.add("\" ")
  add_summary(edit out, echo.starts.size, echo.distance, echo.kind, ranked.score)
  for start in echo.starts {
    span = chapter.span(start, echo.length)
    add_position(edit out, index.locate(chapter.offset + span.start))
    excerpts.add_excerpt(edit out, chapter.text, span)
    out.add("\n")
  }

  out.add("\n")
}

inline fn add_summary(edit out: Output, uses: Size, distance: Int, kind: Kind, score: Int) {
  if uses == 2 {
    out.add("twice, ")
  } else {
    out.add_int(uses)
    out.add(" times, the closest ")
  }

  if distance < 1000 { out.add_int(distance) } else { out.add(distance.with_commas()) }
  if distance == 1 { out.add(" word apart (") } else { out.add(" words apart (") }
  if kind is :deliberate(device) {
    out.add("a {device.name}")
  } else {
    out.add("score ")
    out.add_int(score)
  }

  out.add(")\n")
}

inline fn add_position(edit out: Output, position: Position) {
  out.add("   ")
  start = out.size
  out.add_int(position.line)
  out.add(":")
  out.add_int(position.column)
  out.add_spaces(max(position_width - (out.size - start), 0) + 1)
}

fn counted(count: Int, one: Str, many: Str) -> Text {
  "{count.with_commas()} {if count == 1 { one } else { many }}"
}
