// Chooses the chapters that have a section's top entries, from the best score in each.
import ./echoes { Section }

pub type Score = Int where it > Int.min_value()

// A chapter's highest score in each section, or none if it has no entry there.
pub type Best = [Score?; Section.all.size]

// Returns the chapters that any section needs, in reading order.
pub fn of_any_section(best: [Best], top: Size) -> List<Int> {
  claim every later in 0..result.size {
    every earlier in 0..later { result[earlier] < result[later] }
  }

  claim every section in 0..Section.all.size {
    if choose(best.map(scores => scores[section]), top) returns needed {
      every chapter in needed { result.has(chapter) }
    }
  }

  var chosen = Set<Int>()
  for section in 0..Section.all.size {
    invariant every done in 0..section {
      if choose(best.map(scores => scores[done]), top) returns needed {
        every chapter in needed { chosen.has(chapter) }
      }
    }

    chosen.extend(choose(best.map(scores => scores[section]), top))
  }

  chosen.keys().sorted()
}

// Returns the `top` chapters whose best scores are highest, leaving out those that have none.
fn choose(best: [Score?], top: Size) -> List<Int> {
  claim every chosen in result { best.get(chosen) is some(some(_)) }
  claim every later in 0..result.size {
    every earlier in 0..later { result[earlier] != result[later] }
  }

  // A chapter is only left out if `top` others each have an entry that's listed before all of its
  // own.
  claim every chapter, score in best {
    score is none
      or result.has(chapter)
      or (result.size == top and every chosen in result { is_ahead(best, chosen, chapter) })
  }

  var order =
    List.filled_by(best.size, chapter => chapter).filter(chapter => best[chapter] is not none)
  order.sort_by_int(chapter => -(best[chapter] else 0))
  prove every later in 0..order.size {
    every earlier in 0..later { is_ahead(best, order[earlier], order[later]) }
  }

  order.truncate(top)
  order
}

// Ties are in reading order.
spec fn is_ahead(best: [Score?], one: Int, other: Int) -> Bool {
  best.get(one) is some(some(score))
    and best.get(other) is some(some(other_score))
    and (score > other_score or (score == other_score and one < other))
}

expect choose([5, none, 7, 5, -1], 2) == [2, 0]
expect choose([none, -3], 5) == [1] and choose([4], 0).is_empty()
