// Decides whether the writer has already seen an entry, and chosen to leave it.
import ./saved { Entry }

pub type KeepList {
  // For each excerpt, which of the entries have it, and on how many lines.
  holders: Map<Str, Map<Int, Int>>,
  pub readonly entries: List<Entry>,
}

pub fn KeepList.new(take all: List<Entry>) -> KeepList {
  // A passage that's copied many times gives many entries that are alike, and one of them will do.
  entries = Set.of(all).keys()
  var holders = Map<Str, Map<Int, Int>>()
  for at, entry in entries {
    for excerpt in entry.excerpts { holders.get_or_insert_by(excerpt, () => Map()).increment(at) }
  }

  KeepList { holders, entries }
}

pub fn KeepList.keeps(self, excerpts: [Str], distance: Size) -> Bool {
  require not excerpts.is_empty()

  var needed = Map<Str, Int>()
  for excerpt in excerpts { needed.increment(excerpt) }

  // Only the entries that have the rarest excerpt need to be tried.
  rarest =
    excerpts.min_by(excerpt => @holders.get(excerpt)?.size else 0) else panic("there's a use")
  candidates = @holders.get(rarest) else return false
  candidates.any((at, _) => {
    @entries[at].distance <= 2 * distance
      and needed.all((excerpt, count) => count <= @lines(at, excerpt))
  })
}

fn KeepList.lines(self, at: Int, excerpt: Str) -> Int {
  holders = @holders.get(excerpt) else return 0
  holders.get(at) else 0
}
