// Decides whether the writer has already seen an entry, and chosen to leave it.
import ./saved { SavedEntry }

// The rule: the saved entry has a line for each use, and its distance is at most twice this one.
spec fn shows(entry: SavedEntry, excerpts: [Str], distance: Int) -> Bool {
  entry.distance <= 2 * distance
    and every excerpt in excerpts { copies(excerpts, excerpt) <= copies(entry.excerpts, excerpt) }
}

spec fn copies(excerpts: [Str], excerpt: Str) -> Int { excerpts.count(each => each == excerpt) }

// For each excerpt, which of the entries have it, and on how many lines.
type Holders = Map<Str, Map<Int, Int>>

pub type KeepList { holders: Holders, pub readonly entries: List<SavedEntry> }
  claim are_indexed(@entries, @holders)

spec fn are_indexed(entries: [SavedEntry], holders: Holders) -> Bool {
  every at: Int, excerpt: Str {
    lines_with(holders, at, excerpt)
      == if entries.get(at) is some(entry) { copies(entry.excerpts, excerpt) } else { 0 }
  }
}

pub fn KeepList.new(take all: List<SavedEntry>) -> KeepList {
  claim every entry: SavedEntry { result.entries.has(entry) == (old all).has(entry) }

  // A passage that's copied many times gives many entries that are alike, and one of them will do.
  entries = Set.of(all).keys()
  var holders: Holders = Map()
  for at, entry in entries {
    invariant are_indexed(entries[..at], holders)

    add_lines(edit holders, at, entry.excerpts)
  }

  KeepList { holders, entries }
}

fn add_lines(edit holders: Holders, at: Int, excerpts: [Str]) {
  from excerpts

  proved require every excerpt: Str { lines_with(holders, at, excerpt) == 0 }
  claim every other: Int, excerpt: Str {
    lines_with(holders, other, excerpt)
      == if other == at {
        copies(excerpts, excerpt)
      } else {
        lines_with(old holders, other, excerpt)
      }
  }

  for done, added in excerpts {
    invariant every other: Int, excerpt: Str {
      lines_with(holders, other, excerpt)
        == if other == at {
          copies(excerpts[..done], excerpt)
        } else {
          lines_with(old holders, other, excerpt)
        }
    }

    holders.get_or_insert_by(added, () => Map()).increment(at)
  }
}

pub fn KeepList.keeps(self, excerpts: [Str], distance: Size) -> Bool {
  require not excerpts.is_empty()
  claim result == any entry in @entries { shows(entry, excerpts, distance) }

  // Nothing is hidden that the writer hasn't seen.
  claim if result {
    any entry in @entries {
      every excerpt in excerpts { entry.excerpts.has(excerpt) }
    }
  }

  var needed = Map<Str, Int>()
  for done, excerpt in excerpts {
    invariant every each: Str { (needed.get(each) else 0) == copies(excerpts[..done], each) }

    needed.increment(excerpt)
  }

  // Only the entries that have the rarest excerpt need to be tried.
  rarest =
    excerpts.min_by(excerpt => @holders.get(excerpt)?.size else 0) else panic("there's a use")
  candidates = @holders.get(rarest) else return false
  candidates.any((at, _) => {
    needed.all((excerpt, count) => count <= lines_with(@holders, at, excerpt))
      and @entries[at].distance <= 2 * distance
  })
}

fn lines_with(holders: Holders, at: Int, excerpt: Str) -> Int {
  counts = holders.get(excerpt) else return 0
  counts.get(at) else 0
}
