// Searches a small manuscript and lists what's found, for the tests of several modules.
import ./comments { Prose }
import ./echoes { Echo, Kind }
import ./findings { Findings }
import ./shifts { Window }
import ./whole { Manuscript }

pub data Ranked { echo: Echo, score: Int, uses: List<Text> }

// Returns the echoes of all kinds, the loudest first.
pub fn ranked_echoes(manuscript: Manuscript, window: Window) -> List<Ranked> {
  verdicts = manuscript.verdicts()
  var found = List<Ranked>()
  for chapter in manuscript.chapters {
    in_chapter = echoes.find(chapter, manuscript.vocabulary, window, verdicts.is_name)
    for echo in in_chapter.sorted_by(echo => echo.first) {
      uses = starts_of(echo).map(start => copy chapter.phrase(start, echo.length))
      Findings(chapter, Prose(chapter.text), [echo], with_uses: false)
        .score_each(verdicts, scored => found.push(Ranked { echo, score: scored.score, uses }))
    }
  }

  found.sorted_by(ranked => -ranked.score)
}

// Lists each echo's uses, loudest first.
pub fn listed(text: Str, ignore_list: Str = "", window: Window = 100) -> List<Text> {
  ranked_echoes(Manuscript(text, ignore_list), window).map(ranked => ranked.uses.join("/"))
}

pub fn scores(text: Str, ignore_list: Str = "") -> List<Int> {
  ranked_echoes(Manuscript(text, ignore_list), 100).map(ranked => ranked.score)
}

pub fn kinds(text: Str) -> List<Kind> {
  ranked_echoes(Manuscript(text), 100).map(ranked => ranked.echo.kind)
}

// Returns the kind, the distance and the uses of each entry for a two-word phrase.
pub fn pairs_of_words(text: Str, window: Window = 100) -> List<(Kind, Int, List<Size>)> {
  ranked_echoes(Manuscript(text), window)
    .filter(ranked => ranked.echo.length == 2)
    .map(ranked => (ranked.echo.kind, ranked.echo.distance, starts_of(ranked.echo)))
}

pub fn starts_of(echo: Echo) -> List<Size> { [echo.first, echo.second] + echo.later }
