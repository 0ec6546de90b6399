// What's stored of a chapter once it's been searched, which is a few bytes for each echo.
//
// An echo can't be scored until the whole manuscript's words have been counted, so its words'
// numbers are stored until then.
import ./comments { Prose }
import ./echoes { Echo, Kind, Section }
import ./leaders { Best, Score }
import ./manuscript { Chapter }
import ./packed { Packed, Reader, decode }
import ./positions { Position, column_of, line_of }
import ./verdicts { Verdicts }
import ./words { Span }

pub type Findings {
  // How many echoes each section has.
  pub readonly counts: [Int; Section.all.size],
  phrases: Packed,
  // For each echo, how many uses it has and then each Use, and where in that list it starts. Both
  // are empty unless `with_uses` was asked for.
  pub readonly uses: Packed,
  pub readonly use_starts: Packed,
  // The echoes, in the order that they were packed.
  pub readonly stored: ProofOnly<List<Echo>>,
}

// Both count from the start of the chapter. The span is in its text without comments, but the
// position is in what was written.
pub data Use { span: Span, position: Position }

pub fn Findings.new(
  chapter: Chapter,
  prose: Prose,
  take found: List<Echo>,
  with_uses: Bool,
) -> Findings {
  proved require chapter.text == prose.text()

  // Each echo is counted once and stored once, and its two records are in the same order.
  claim every section in Section.all {
    result.counts[Int(section)] == (old found).count(echo => echo.kind.section == section)
  }

  claim is_permutation(result.stored, old found)
  claim decode(result.phrases.units, 0)
    == result.stored.flat_map(echo => phrase_record(echo, chapter.numbers))
  claim if with_uses {
    has_uses(result.uses, result.use_starts, result.stored, chapter, prose)
  }

  var counts = [0; Section.all.size]
  for echo in found { counts[Int(echo.kind.section)] += 1 }

  if with_uses { found.sort_by_int(echo => echo.first) }
  (uses, use_starts) = if with_uses {
    pack_uses(chapter, prose, found)
  } else {
    (Packed(), Packed())
  }

  Findings {
    counts,
    phrases: pack_phrases(chapter, found),
    uses,
    use_starts,
    stored: proof_only(found),
  }
}

// Most echoes are one accidental word, which needs only its distance and its number.
inline fn is_usual(echo: Echo) -> Bool { (echo.length == 1) & (echo.kind is :accidental) }

// The numbers that are stored to score an echo.
spec fn phrase_record(echo: Echo, numbers: [u32]) -> [Int] {
  words = echo.words(numbers).map(word => Int(word))
  if echo.length == 1 and echo.kind is :accidental {
    [2 * echo.distance + 1] + words
  } else {
    [2 * echo.distance, Int(echo.kind), 2 + echo.later.size, Int(echo.length)] + words
  }
}

fn pack_phrases(chapter: Chapter, found: [Echo]) -> Packed {
  claim decode(result.units, 0) == found.flat_map(echo => phrase_record(echo, chapter.numbers))

  var packed = Packed(found.sum(echo => if is_usual(echo) { 2 } else { 4 + echo.length }))
  for done, echo in found {
    invariant decode(packed.units, 0)
      == found[..done].flat_map(each => phrase_record(each, chapter.numbers))

    spec before = decode(packed.units, 0)
    packed.push(2 * echo.distance + Int(is_usual(echo)))
    if is_usual(echo) {
      packed.push(chapter.numbers[echo.first])
    } else {
      packed.push(Int(echo.kind))
      packed.push(echo.use_count())
      packed.push(echo.length)
      spec head = decode(packed.units, 0)
      for at, number in chapter.numbers[echo.first..echo.first + echo.length] {
        invariant decode(packed.units, 0)
          == head + echo.words(chapter.numbers)[..at].map(word => Int(word))

        packed.push(number)
      }
    }

    prove decode(packed.units, 0) == before + phrase_record(echo, chapter.numbers)
  }

  packed.shrink_to_fit()
  packed
}

pub data Scored { kind: Kind, distance: Size, score: Int }

// If the uses were stored, this goes in reading order, as they do.
pub inline fn Findings.score_each(self, verdicts: Verdicts, visit: fn(Scored)) {
  var reader = @phrases.reader(), rarities = List<F64>()
  while reader.has_more() { visit(read_scored(edit reader, verdicts, edit rarities)) }
}

// `rarities` is scratch space.
inline fn read_scored(edit reader: Reader, verdicts: Verdicts, edit rarities: List<F64>) -> Scored {
  // It reads back the echo that was packed, and stops at the next one.
  claim every echo: Echo, numbers: List<u32> {
    record = phrase_record(echo, numbers)
    if echo.first + echo.length <= numbers.size and record.is_prefix_of((old reader).rest()) {
      reader.rest() == (old reader).rest()[record.size..]
        and result.kind == echo.kind
        and result.distance == echo.distance
        and if score_of(echo, echo.words(numbers), verdicts) returns score { result.score == score }
    }
  }

  head = reader.next()
  distance = head / 2
  if head % 2 == 1 {
    score = echoes.score(verdicts.rarities[reader.next()], distance, :accidental, 2)
    return Scored { kind: :accidental, distance, score }
  }

  (kind, use_count, length) = (Kind.all[reader.next()], reader.next(), reader.next())
  rarities.clear()
  spec words = reader.rest()
  for done in 0..length {
    invariant done <= words.size and reader.rest() == words[done..]
    invariant rarities.size == done and every at, rarity in rarities {
      words[at] < verdicts.rarities.size and identical(rarity, verdicts.rarities[words[at]])
    }

    rarities.push(verdicts.rarities[reader.next()])
  }

  Scored {
    kind,
    distance,
    score: echoes.score(echoes.phrase_rarity(edit rarities), distance, kind, use_count),
  }
}

// The score that an echo would have if it were never packed.
fn score_of(echo: Echo, words: [u32], verdicts: Verdicts) -> Int {
  var rarities = words.map(word => verdicts.rarities[word])
  rarity = if is_usual(echo) { rarities[0] } else { echoes.phrase_rarity(edit rarities) }
  echoes.score(rarity, echo.distance, echo.kind, echo.use_count())
}

pub simd fn Findings.best_scores(self, verdicts: Verdicts) -> Best {
  var best = [Int.min_value(); Section.all.size]
  @score_each(verdicts, scored => {
    edit score = best[Int(scored.kind.section)]
    score = max(score, scored.score)
  })

  var scores: Best = [none; Section.all.size]
  for section, score in best { scores[section] = Score.of(score) }
  scores
}

// The numbers that are stored to list an echo.
pub spec fn uses_record(echo: Echo, chapter: Chapter, prose: Prose) -> [Int] {
  [Int(echo.starts().size)]
    + echo.starts().flat_map(word => use_record(word, echo.length, chapter, prose))
}

// Where a use starts, its size, and its line and column.
pub spec fn use_record(word: Int, length: Int, chapter: Chapter, prose: Prose) -> [Int] {
  start = chapter.spans.edge(2 * word)
  end = chapter.spans.edge(2 * (word + length) - 1)
  origin = prose.origin(start)
  [start, end - start, line_of(prose.written, origin), column_of(prose.written, origin)]
}

pub proof fn has_each_use(starts: [Size], length: Int, chapter: Chapter, prose: Prose, use: Int) {
  require 0 <= use < starts.size

  records = starts.flat_map(word => use_record(word, length, chapter, prose))
  claim records.size == 4 * starts.size
  claim records[4 * use..4 * use + 4] == use_record(starts[use], length, chapter, prose)

  decreases starts.size

  if starts.size > 1 {
    has_each_use(starts[..starts.size - 1], length, chapter, prose, min(use, starts.size - 2))
  }
}

// Each echo's record is at the place that `starts` has for it.
pub spec fn has_uses(
  uses: Packed,
  starts: Packed,
  found: [Echo],
  chapter: Chapter,
  prose: Prose,
) -> Bool {
  places = decode(starts.units, 0)
  places.size == found.size and every index, echo in found {
    places[index] <= uses.units.size
      and uses_record(echo, chapter, prose).is_prefix_of(decode(uses.units, places[index]))
  }
}

simd fn pack_uses(chapter: Chapter, prose: Prose, found: [Echo]) -> (Packed, Packed) {
  claim has_uses(result.0, result.1, found, chapter, prose)

  index = positions.Index(prose.written)
  var packed = Packed(found.sum(echo => 1 + 4 * echo.use_count()))
  var starts = Packed(found.size)
  for done, echo in found {
    invariant has_uses(packed, starts, found[..done], chapter, prose)

    starts.push(packed.units.size)
    pack_echo(edit packed, echo, chapter, prose, index)
  }

  packed.shrink_to_fit()
  (packed, starts)
}

inline fn pack_echo(
  edit packed: Packed,
  echo: Echo,
  chapter: Chapter,
  prose: Prose,
  index: positions.Index,
) {
  proved require index.text == prose.written
  claim packed.extends(old packed, uses_record(echo, chapter, prose))

  packed.push(echo.use_count())
  pack_use(edit packed, echo.first, echo.length, chapter, prose, index)
  pack_use(edit packed, echo.second, echo.length, chapter, prose, index)
  for done, start in echo.later {
    invariant packed.extends(
      old packed,
      [Int(echo.starts().size)]
        + echo.starts()[..done + 2].flat_map(word => use_record(word, echo.length, chapter, prose)),
    )

    pack_use(edit packed, start, echo.length, chapter, prose, index)
  }
}

inline fn pack_use(
  edit packed: Packed,
  word: Size,
  length: Size,
  chapter: Chapter,
  prose: Prose,
  index: positions.Index,
) {
  proved require index.text == prose.written
  claim packed.extends(old packed, use_record(word, length, chapter, prose))

  span = chapter.span(word, length)
  position = index.locate(prose.written_offset(span.start))
  packed.push(span.start)
  packed.push(span.end - span.start)
  packed.push(position.line)
  packed.push(position.column)
}

pub inline fn read_use(edit reader: Reader) -> Use {
  claim (old reader).rest() == result.record() + reader.rest()

  (start, size) = (reader.next(), reader.next())
  Use {
    span: Span { start, end: start + size },
    position: Position { line: reader.next(), column: reader.next() },
  }
}

pub spec fn Use.record(self) -> [Int] {
  [Int(@span.start), @span.end - @span.start, @position.line, @position.column]
}
