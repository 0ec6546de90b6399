// Puts echoes in the order that they're listed: by section, the loudest first, and then as they're
// read.
//
// Each stretch of chapters is sorted by itself, which leaves *ties*, of echoes with the same score.
// To rank the whole manuscript, only those ties have to be sorted.
import parallel
import ./echoes { Kind, Section }
import ./findings { Findings }
import ./packed { Packed, Reader }
import ./verdicts { Verdicts }

// This keeps down how much of the report has to be built at once.
pub const largest_tie = 512

// Some entries of one section that have the same score, and are packed together from `at`.
pub data Tie { section: Section, score: Int, stretch: Size, at: Size, count: Size }

// `uses_at` is a place in the chapter's findings.
pub data Entry { chapter: Size, kind: Kind, distance: Size, uses_at: Size }

spec fn Entry.record(self) -> [Int] {
  [Int(@chapter), @distance * Kind.all.size + Int(@kind), Int(@uses_at)]
}

inline fn Entry.write(self, edit packed: Packed) {
  claim packed.extends(old packed, @record())

  packed.push(@chapter)
  packed.push(@distance * Kind.all.size + Int(@kind))
  packed.push(@uses_at)
}

inline fn Entry.read(edit reader: Reader) -> Entry {
  claim every entry: Entry {
    if entry.record().is_prefix_of((old reader).rest()) {
      result == entry and reader.rest() == (old reader).rest()[3..]
    }
  }

  (chapter, both, uses_at) = (reader.next(), reader.next(), reader.next())
  Entry { chapter, kind: Kind.all[both % Kind.all.size], distance: both / Kind.all.size, uses_at }
}

// The findings have to include their uses.
pub data ChapterFindings { findings: read Findings, verdicts: read Verdicts }

pub type Ranking { stretches: List<Packed>, pub readonly ties: List<Tie> }

const stretch_count = 64

pub fn Ranking.new(chapters: [ChapterFindings], is_kept: pure fn(Entry) -> Bool) -> Ranking {
  size = max(chapters.size.ceil_div(stretch_count), 1)
  sorted = parallel.filled_by(
    chapters.size.ceil_div(size),
    stretch => sort_stretch(chapters.chunk_up_to(stretch, size), stretch * size, stretch, is_kept),
  )

  var ranking = Ranking { stretches: [], ties: [] }
  for (entries, ties) in take sorted {
    ranking.stretches.push(entries)
    ranking.ties.append(ties)
  }

  ranking.ties.sort_by_int(tie => -tie.score)
  ranking
}

pub fn Ranking.count(self, section: Section) -> Int {
  @ties.sum(tie => if tie.section == section { tie.count } else { 0 })
}

pub inline fn Ranking.for_each_entry(self, tie: Tie, visit: fn(Entry)) {
  var reader = @stretches[tie.stretch].reader(tie.at)
  for _ in 0..tie.count { visit(Entry.read(edit reader)) }
}

data Unsorted { score: Int, entry: Entry }

simd fn sort_stretch(
  chapters: [ChapterFindings],
  first_chapter: Size,
  stretch: Size,
  is_kept: pure fn(Entry) -> Bool,
) -> (Packed, List<Tie>) {
  var found = List<Unsorted>()
  found.reserve_exact(chapters.sum(chapter => chapter.findings.counts.sum()))
  for index, chapter in chapters {
    var starts = chapter.findings.use_starts.reader()
    chapter.findings.score_each(chapter.verdicts, scored => {
      findings.Scored { kind, distance, score } = scored
      var entry = Entry { chapter: first_chapter + index, kind, distance, uses_at: starts.next() }
      if is_kept(entry) { entry.kind = :kept }
      found.push(Unsorted { score, entry })
    })
  }

  found.sort_by_int(echo => -echo.score * Section.all.size + Int(echo.entry.kind.section))

  var entries = Packed(3 * found.size), ties = List<Tie>()
  for Unsorted { score, entry } in found {
    section = entry.kind.section
    if edit ties.last() is some(tie)
        and (tie.section, tie.score) == (section, score)
        and tie.count < largest_tie {
      tie.count += 1
    } else {
      ties.push(Tie { section, score, stretch, at: entries.units.size, count: 1 })
    }

    entry.write(edit entries)
  }

  (entries, ties)
}
