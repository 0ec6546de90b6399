// Writes the report that the writer reads.
import cpu/simd512
import ./echoes { Kind, Section }
import ./excerpts
import ./findings
import ./output { Output }
import ./positions { Position }
import ./ranking { Ranking, Run }
import ./sources { Source }
import ./survey { Survey }
import ./vocabulary

const position_width = 10

pub data Layout {
  // The most entries to list in each section, or none for all of them.
  top: Size?,
  lists_deliberate: Bool,
}

// A chapter that has entries to list.
data Page { text: Str, lines_before: Size }

// A report is built a part at a time, so that a long one is never in memory all at once.
pub type Report { pages: List<Page>, ranking: Ranking, pub readonly parts: List<Part> = [] }

pub type Part = text(Text) | entries(Batch)

pub data Batch { first_number: Size, runs: List<Run>, count: Size }

pub fn Report.new(source: Source, survey: Survey, layout: Layout) -> Report {
  var report = Report {
    pages: survey.chapters.map(chapter => Page {
      text: source.text(survey.texts[chapter.piece], chapter.span),
      lines_before: chapter.lines_before,
    }),
    ranking: Ranking(survey.chapters.map(chapter => ranking.Chapter {
      findings: chapter.findings,
      verdicts: survey.verdicts[chapter.core],
    })),
  }

  var totals = List<Text>()
  for section in Section.all {
    total = survey.totals[Int(section)]
    totals.push(counted(total, section.one, section.many))
    if total > 0 and (section is not :deliberate or layout.lists_deliberate) {
      report.add_section(section, total, min(layout.top else total, total))
    }
  }

  names = vocabulary.names(survey.verdicts)
  if layout.lists_deliberate and not names.is_empty() {
    report.parts.push(:text("Free to repeat, as names: {excerpts.one_line(names.join(", "))}\n\n"))
  }

  report.parts.push(:text("{counted(survey.word_count, "word", "words")}: {totals.join(", ")}.\n"))
  report
}

fn Report.add_section(edit self, section: Section, total: Size, wanted: Size) {
  @parts.push(:text("{section.heading}\n\n"))
  var listed: Size = 0
  for whole_run in @ranking.runs {
    if listed == wanted { break }
    if whole_run.section != section { continue }

    run = Run { ..whole_run, count: min(whole_run.count, wanted - listed) }
    if edit @parts.last() is some(:entries(batch)) and batch.count < ranking.longest_run {
      batch.runs.push(run)
      batch.count += run.count
    } else {
      @parts.push(:entries(Batch { first_number: listed + 1, runs: [run], count: run.count }))
    }

    listed += run.count
  }

  if listed < total {
    @parts.push(:text("…and {(total - listed).with_commas()} more, which --all lists.\n\n"))
  }
}

pub fn Report.render(self, part: Part) -> List<u8> {
  match part {
    :text(text) => copy text.bytes
    :entries(batch) => @render_entries(batch)
  }
}

const usual_entry_size = 256

simd fn Report.render_entries(self, batch: Batch) -> List<u8> {
  simd512.enable()
  var out = Output(batch.count * usual_entry_size), number = batch.first_number
  for run in batch.runs {
    var reader = @ranking.reader(run)
    for _ in 0..run.count {
      entry = ranking.read_entry(edit reader)
      page = @pages[entry.chapter]
      for index in 0..entry.use_count {
        use = findings.read_use(edit reader)
        if index == 0 {
          out.add_int(number)
          out.add(". \"")
          excerpts.add_title(edit out, page.text, use.span)
          out.add("\" ")
          add_summary(edit out, entry.use_count, entry.distance, entry.kind, run.score)
        }

        add_position(edit out, Position {
          ..use.position,
          line: page.lines_before + use.position.line,
        })

        excerpts.add_excerpt(edit out, page.text, use.span)
        out.add("\n")
      }

      out.add("\n")
      number += 1
    }
  }

  out.into_bytes()
}

inline fn add_summary(edit out: Output, uses: Size, distance: Int, kind: Kind, score: Int) {
  if uses == 2 {
    out.add("twice, ")
  } else {
    out.add_int(uses)
    out.add(" times, the closest ")
  }

  if distance < 1000 { out.add_int(distance) } else { out.add(distance.with_commas()) }
  if distance == 1 { out.add(" word apart (") } else { out.add(" words apart (") }
  if kind.section is :deliberate {
    out.add("a {kind.name}")
  } else {
    out.add("score ")
    out.add_int(score)
  }

  out.add(")\n")
}

inline fn add_position(edit out: Output, position: Position) {
  out.add("   ")
  start = out.size
  out.add_int(position.line)
  out.add(":")
  out.add_int(position.column)
  out.add_spaces(max(position_width - (out.size - start), 0) + 1)
}

fn counted(count: Int, one: Str, many: Str) -> Text {
  "{count.with_commas()} {if count == 1 { one } else { many }}"
}
