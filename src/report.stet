// Writes the report that the writer reads.
part proofs/report

import parallel
import cpu/simd512
import ./comments { Prose }
import ./echoes { Echo, Kind, Section }
import ./excerpts
import ./findings
import ./first_pass { Searched }
import ./keeping { KeepList }
import ./manuscript { Chapter }
import ./output { Output }
import ./packed { Reader }
import ./positions { Position }
import ./ranking { Entry, Ranking, Tie }
import ./sources { Source }
import ./survey { Survey }
import ./words { Span }

const position_width = 10

pub data Layout {
  // The most entries to list in each section, or none for all of them.
  top: Size?,
  lists_deliberate: Bool,
  keep_list: KeepList? = none,
}

// How many of each section's entries the survey has to supply, or none for all of them. Any entry
// may be kept, and it takes its uses to tell.
pub fn Layout.needed(self) -> Size? {
  if @keep_list is none { @top } else { none }
}

// A chapter that has entries to list.
data Page { prose: Prose, lines_before: Size, uses: Reader }

// A report is built a part at a time, so that a long one is never in memory all at once.
pub type Report { pages: List<Page>, ranking: Ranking, pub readonly parts: List<Part> = [] }

pub type Part = text(Text) | entries(Batch)

pub data Batch { first_number: Size, ties: List<Tie>, count: Size }

pub fn Report.new(source: Source, survey: Survey, layout: Layout) -> Report {
  texts = survey.chapters.map(chapter => source.text(survey.texts[chapter.piece], chapter.span))
  pages = parallel.filled_by(texts.size, at => Page {
    prose: Prose(texts[at]),
    lines_before: survey.chapters[at].lines_before,
    uses: survey.chapters[at].findings.uses.reader(),
  })

  ranked = Ranking(
    survey.chapters.map(chapter => ranking.ChapterFindings {
      findings: chapter.findings,
      verdicts: survey.verdicts[chapter.core],
    }),
    entry => layout.keep_list is some(list) and pages[entry.chapter].is_kept(entry, list),
  )

  var report = Report { pages, ranking: ranked }
  var totals = List<Text>()
  for section in Section.all {
    if section is :kept and layout.keep_list is none { continue }

    // The survey's totals are from before anything was kept.
    total = if layout.keep_list is none {
      survey.totals[Int(section)]
    } else {
      report.ranking.count(section)
    }

    totals.push(counted(total, section.one, section.many))
    if total > 0 and (section is :echoes | :openings or layout.lists_deliberate) {
      report.add_section(section, total, min(layout.top else total, total))
    }
  }

  names = survey.names.map(name => name.spelling)
  if layout.lists_deliberate and not names.is_empty() {
    report.parts.push(:text("Free to repeat, as names: {excerpts.one_line(names.join(", "))}\n\n"))
  }

  report.parts.push(:text("{counted(survey.word_count, "word", "words")}: {totals.join(", ")}.\n"))
  report
}

fn Page.is_kept(self, entry: Entry, list: KeepList) -> Bool {
  if entry.kind.section is :deliberate { return false }

  var lines = List<UseLine>()
  _ = @add_lines(entry.uses_at, edit lines)
  shown = lines.map(line => excerpts.trimmed(line.text, line.span))
  list.keeps(shown.map(excerpt => excerpt[..]), entry.distance)
}

fn Report.add_section(edit self, section: Section, total: Size, wanted: Size) {
  @parts.push(:text("{section.title}\n\n"))
  var listed: Size = 0
  for whole_tie in @ranking.ties {
    if listed == wanted { break }
    if whole_tie.section != section { continue }

    tie = Tie { ..whole_tie, count: min(whole_tie.count, wanted - listed) }
    if edit @parts.last() is some(:entries(batch)) and batch.count < ranking.largest_tie {
      batch.ties.push(tie)
      batch.count += tie.count
    } else {
      @parts.push(:entries(Batch { first_number: listed + 1, ties: [tie], count: tie.count }))
    }

    listed += tie.count
  }

  if listed < total {
    @parts.push(:text("…and {(total - listed).with_commas()} more, which --all lists.\n\n"))
  }
}

pub fn Report.render(self, part: Part) -> List<u8> {
  match part {
    :text(text) => copy text.bytes
    :entries(batch) => {
      (first_lines, lines) = @unpack(batch)
      render_entries(batch.first_number, first_lines, lines)
    }
  }
}

// An entry is printed as a first line, and then a line for each use.
data FirstLine { entry: Entry, score: Int, use_count: Size = 0 }
data UseLine { text: Str, span: Span, position: Position }

// Entries with the same score are far apart in memory. So each stage of building them asks for what
// it will need well before it needs it.
fn Report.unpack(self, batch: Batch) -> (List<FirstLine>, List<UseLine>) {
  var first_lines = List<FirstLine>(), lines = List<UseLine>()
  first_lines.reserve_exact(batch.count)
  for tie in batch.ties {
    @ranking.for_each_entry(tie, entry => {
      @pages[entry.chapter].uses.moved_to(entry.uses_at).prefetch()
      first_lines.push(FirstLine { entry, score: tie.score })
    })
  }

  lines.reserve_exact(3 * batch.count)
  for edit first_line in first_lines {
    first_line.use_count =
      @pages[first_line.entry.chapter].add_lines(first_line.entry.uses_at, edit lines)
  }

  (first_lines, lines)
}

// Adds a line for each use of the echo whose record is at `uses_at`, and returns how many.
inline fn Page.add_lines(self, uses_at: Size, edit lines: List<UseLine>) -> Size {
  from self

  claim (old lines).is_prefix_of(lines) and lines.size == old lines.size + result
  claim @has_lines(@uses.moved_to(uses_at).rest(), lines[old lines.size..])

  var reader = @uses.moved_to(uses_at)
  spec record = reader.rest()
  use_count = reader.next()
  for done in 0..use_count {
    invariant 1 + 4 * done <= record.size and reader.rest() == record[1 + 4 * done..]
    invariant every use in 0..done { @has_line(record, use, lines[old lines.size + use]) }

    findings.Use { span, position } = findings.read_use(edit reader)
    line = @lines_before + position.line
    lines.push(UseLine { text: @prose.text(), span, position: Position { ..position, line } })
  }

  use_count
}

spec fn Page.has_lines(self, record: [Int], lines: [UseLine]) -> Bool {
  record.first() == lines.size and every use, line in lines { @has_line(record, use, line) }
}

spec fn Page.has_line(self, record: [Int], use: Int, line: UseLine) -> Bool {
  UseLine { span, position, .. } = line
  at = 1 + 4 * use
  0 <= at <= record.size - 4
    and record[at..at + 4]
      == [Int(span.start), span.end - span.start, position.line - @lines_before, position.column]
}

const usual_line_size = 80
const lines_ahead = 8

simd fn render_entries(first_number: Size, first_lines: [FirstLine], lines: [UseLine]) -> List<u8> {
  simd512.enable()
  var out = Output((first_lines.size + lines.size) * usual_line_size), first: Size = 0
  for index, first_line in first_lines {
    out.add_int(first_number + index)
    out.add(". \"")
    excerpts.add_title(edit out, lines[first].text, lines[first].span)
    out.add("\" ")
    add_summary(
      edit out,
      first_line.use_count,
      first_line.entry.distance,
      first_line.entry.kind,
      first_line.score,
    )
    for at in first..first + first_line.use_count {
      if lines.get(at + lines_ahead) is some(later) { excerpts.prefetch(later.text, later.span) }
      add_position(edit out, lines[at].position)
      excerpts.add_excerpt(edit out, lines[at].text, lines[at].span)
      out.add("\n")
    }

    out.add("\n")
    first += first_line.use_count
  }

  out.into_bytes()
}

inline fn add_summary(edit out: Output, uses: Size, distance: Int, kind: Kind, score: Int) {
  if uses == 2 {
    out.add("twice, ")
  } else {
    out.add_int(uses)
    out.add(" times, the closest ")
  }

  if distance < 1000 { out.add_int(distance) } else { out.add(distance.with_commas()) }
  if distance == 1 { out.add(" word apart (") } else { out.add(" words apart (") }
  if kind.section is :deliberate {
    out.add("a {kind.name}")
  } else {
    out.add("score ")
    out.add_int(score)
  }

  out.add(")\n")
}

inline fn add_position(edit out: Output, position: Position) {
  out.add("   ")
  start = out.size
  out.add_int(position.line)
  out.add(":")
  out.add_int(position.column)
  out.add_spaces(max(position_width - (out.size - start), 0) + 1)
}

fn counted(count: Int, one: Str, many: Str) -> Text {
  "{count.with_commas()} {if count == 1 { one } else { many }}"
}
