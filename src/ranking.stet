// Puts echoes in the order that they're listed: by section, the loudest first, and then as they're
// read.
//
// Each stretch of chapters is sorted by itself, which leaves *runs* of echoes with the same score.
// To rank the whole manuscript, only those runs have to be sorted.
import parallel
import ./echoes { Kind, Section }
import ./findings { Findings, Scored }
import ./packed { Packed, Reader }
import ./vocabulary { Verdicts }

// This keeps down how much of the report has to be built at once.
pub const longest_run = 512

pub data Run { section: Section, score: Int, stretch: Size, at: Size, count: Size }

pub data Entry { chapter: Size, kind: Kind, distance: Size, use_count: Size }

// An entry is followed by its uses.
pub inline fn read_entry(edit reader: Reader) -> Entry {
  (chapter, both, use_count) = (reader.next(), reader.next(), reader.next())
  Entry { chapter, kind: Kind.all[both % Kind.all.size], distance: both / Kind.all.size, use_count }
}

// The findings have to include their uses.
pub data Chapter { findings: read Findings, verdicts: read Verdicts }

pub type Ranking { stretches: List<Packed>, pub readonly runs: List<Run> }

const stretch_count = 64

pub fn Ranking.new(chapters: [Chapter]) -> Ranking {
  size = max(chapters.size.ceil_div(stretch_count), 1)
  sorted = parallel.filled_by(
    chapters.size.ceil_div(size),
    stretch => sort_stretch(chapters.chunk_up_to(stretch, size), stretch * size, stretch),
  )

  var ranking = Ranking { stretches: [], runs: [] }
  for (entries, runs) in take sorted {
    ranking.stretches.push(entries)
    ranking.runs.append(runs)
  }

  ranking.runs.sort_by_int(run => -run.score)
  ranking
}

// Reads a run's entries.
pub inline fn Ranking.reader(self, run: Run) -> Reader { @stretches[run.stretch].reader(run.at) }

// An echo, and where its uses are in its chapter's findings.
data Unsorted { scored: Scored, chapter: Size, from: Size, to: Size }

fn sort_stretch(chapters: [Chapter], first_chapter: Size, stretch: Size) -> (Packed, List<Run>) {
  var found = List<Unsorted>()
  for index, chapter in chapters {
    var uses = chapter.findings.uses.reader()
    chapter.findings.score_each(chapter.verdicts, scored => {
      from = uses.at
      for _ in 0..uses.next() { _ = findings.read_use(edit uses) }
      found.push(Unsorted { scored, chapter: index, from, to: uses.at })
    })
  }

  found.sort_by_int(echo => -echo.scored.score * Section.all.size + Int(echo.scored.kind.section))

  var entries = Packed(2 * found.size + chapters.sum(chapter => chapter.findings.uses.units.size))
  var runs = List<Run>()
  for echo in found {
    Scored { kind, distance, score } = echo.scored
    if edit runs.last() is some(run)
        and (run.section, run.score) == (kind.section, score)
        and run.count < longest_run {
      run.count += 1
    } else {
      runs.push(Run { section: kind.section, score, stretch, at: entries.units.size, count: 1 })
    }

    entries.push(first_chapter + echo.chapter)
    entries.push(distance * Kind.all.size + Int(kind))
    entries.extend(chapters[echo.chapter].findings.uses, echo.from, echo.to)
  }

  (entries, runs)
}
