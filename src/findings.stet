// What's kept of a chapter once it's been searched, which is a few bytes for each echo.
//
// An echo can't be scored until the whole manuscript's words have been counted, so its words'
// numbers are kept until then.
import arrays
import ./echoes { Echo, Kind, Section }
import ./leaders { Best, Score }
import ./manuscript { Chapter }
import ./packed { Packed, Reader }
import ./positions { Position }
import ./vocabulary { Verdicts }
import ./words { Span }

pub type Findings {
  // How many echoes each section has.
  pub readonly counts: [Int; Section.all.size],
  phrases: Packed,
  // For each echo, how many uses it has and then each Use, and where in that list it starts. Both
  // are empty unless `with_uses` was asked for.
  pub readonly uses: Packed,
  pub readonly use_starts: Packed,
}

// Both count from the start of the chapter.
pub data Use { span: Span, position: Position }

pub fn Findings.new(chapter: Chapter, take found: List<Echo>, with_uses: Bool) -> Findings {
  var counts = [0; Section.all.size]
  for echo in found { counts[Int(echo.kind.section)] += 1 }
  if with_uses { found.sort_by_int(echo => echo.first) }
  (uses, use_starts) = if with_uses { pack_uses(chapter, found) } else { (Packed(), Packed()) }
  Findings { counts, phrases: pack_phrases(chapter, found), uses, use_starts }
}

// Most echoes are one accidental word, which needs only its distance and its number.
inline fn is_usual(echo: Echo) -> Bool { (echo.length == 1) & (echo.kind is :accidental) }

fn pack_phrases(chapter: Chapter, found: [Echo]) -> Packed {
  var packed = Packed(found.sum(echo => if is_usual(echo) { 2 } else { 4 + echo.length }))
  for echo in found {
    packed.push(2 * echo.distance + Int(is_usual(echo)))
    if is_usual(echo) {
      packed.push(chapter.numbers[echo.first])
    } else {
      for detail in [Int(echo.kind), echo.use_count(), echo.length] { packed.push(detail) }
      for number in chapter.numbers[echo.first..echo.first + echo.length] { packed.push(number) }
    }
  }

  packed.shrink_to_fit()
  packed
}

pub data Scored { kind: Kind, distance: Size, score: Int }

// If the uses were kept, this goes in reading order, as they do.
pub inline fn Findings.score_each(self, verdicts: Verdicts, visit: fn(Scored)) {
  var reader = @phrases.reader(), rarities = List<F64>()
  while reader.has_more() {
    head = reader.next()
    distance = head / 2
    if head % 2 == 1 {
      score = echoes.score(verdicts.rarities[reader.next()], distance, :accidental, 2)
      visit(Scored { kind: :accidental, distance, score })
    } else {
      (kind, use_count, length) = (Kind.all[reader.next()], reader.next(), reader.next())
      rarities.clear()
      for _ in 0..length { rarities.push(verdicts.rarities[reader.next()]) }
      score = echoes.score(echoes.phrase_rarity(edit rarities), distance, kind, use_count)
      visit(Scored { kind, distance, score })
    }
  }
}

pub simd fn Findings.best_scores(self, verdicts: Verdicts) -> Best {
  var best = [Int.min_value(); Section.all.size]
  @score_each(verdicts, scored => {
    edit score = best[Int(scored.kind.section)]
    score = max(score, scored.score)
  })

  arrays.map(best, score => Score.of(score))
}

simd fn pack_uses(chapter: Chapter, found: [Echo]) -> (Packed, Packed) {
  index = positions.Index(chapter.text)
  var packed = Packed(found.sum(echo => 1 + 4 * echo.use_count()))
  var starts = Packed(found.size)
  for echo in found {
    starts.push(packed.units.size)
    packed.push(echo.use_count())
    echo.for_each_start(start => {
      span = chapter.span(start, echo.length)
      position = index.locate(span.start)
      packed.push(span.start)
      packed.push(span.end - span.start)
      packed.push(position.line)
      packed.push(position.column)
    })
  }

  packed.shrink_to_fit()
  (packed, starts)
}

pub inline fn read_use(edit reader: Reader) -> Use {
  (start, size) = (reader.next(), reader.next())
  Use {
    span: Span { start, end: start + size },
    position: Position { line: reader.next(), column: reader.next() },
  }
}
