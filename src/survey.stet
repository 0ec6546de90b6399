// Finds a manuscript's echoes. After the first pass, it goes back to just two kinds of chapter:
// those that were searched with a wrong guess about a name, and those that have entries to list.
import cores
import parallel
import ./comments { Prose }
import ./echoes { Section }
import ./findings { Findings }
import ./first_pass { Reading, Rules, Searched }
import ./leaders
import ./manuscript { Chapter }
import ./names { Name }
import ./shifts { Window }
import ./sources { Loaded, Source }
import ./verdicts { Verdicts }
import ./vocabulary { Vocabulary }

// How the work is shared out, which never changes the answer.
pub data Sharing { piece_size: Size where it > 0, core_count: Size where it > 0 }

pub data Survey {
  // These have the top echoes of each section, with their uses.
  chapters: List<Searched>,
  texts: List<Loaded>,
  names: List<Name>,
  // One for each core.
  verdicts: List<Verdicts>,
  // How many echoes each section has, in the whole manuscript.
  totals: List<Int>,
  word_count: Size,
}

// `top` is how many entries each section will list, or none for all of them.
pub fn Survey.new(source: Source, rules: Rules, sharing: Sharing, top: Size?) -> Survey {
  // Each chapter that's listed starts a line, and has the right count of the lines before it.
  claim every contents: List<u8> {
    if succeeds and source.holds(contents) {
      every chapter in result.chapters { chapter.is_placed(source.manuscript(contents), 0) }
    }
  }

  cuts = first_pass.find_cuts(source, rules.splitter, sharing.piece_size)

  // Going back for the top entries doesn't pay if they may be in every piece.
  few: Size? = if top is some(most) and most < cuts.size - 1 { most } else { none }
  var reading = first_pass.run(source, rules, cuts, sharing.core_count, stores_all: few is none)
  vocabularies = take reading.vocabularies
  var chapters = take reading.chapters, texts = take reading.texts
  all_names = names.find(vocabularies)
  verdicts = parallel.filled_by(vocabularies.size, core => Verdicts(vocabularies, core, all_names))
  second_pass = SecondPass { source, window: rules.window, vocabularies, verdicts }

  second_pass.correct(edit chapters, texts)
  totals =
    Section.all.map(section => chapters.sum(chapter => chapter.findings.counts[Int(section)]))
  if few is some(most) {
    (chapters, texts) = second_pass.with_uses(loudest(chapters, verdicts, most))
  }

  Survey {
    chapters,
    texts,
    totals,
    word_count: vocabularies.sum(words => words.total_uses),
    names: all_names,
    verdicts,
  }
}

// A section's top echoes are all in the chapters whose best echoes are its top ones.
fn loudest(chapters: [Searched], verdicts: [Verdicts], top: Size) -> List<Searched> {
  claim every chosen in result {
    any chapter in chapters { identical(chosen, chapter) }
  }

  best = parallel.map(chapters, chapter => chapter.findings.best_scores(verdicts[chapter.core]))
  leaders.of_any_section(best, top).map(index => chapters[index])
}

fn indexes_where(chapters: [Searched], test: fn(Searched) -> Bool) -> List<Int> {
  List.filled_by(chapters.size, index => index).filter(index => test(chapters[index]))
}

data SecondPass { source: Source, window: Window, vocabularies: [Vocabulary], verdicts: [Verdicts] }

// `texts` is empty unless the first pass stored everything.
fn SecondPass.correct(self, edit chapters: [Searched], texts: [Loaded]) {
  claim are_in_same_places(chapters, old chapters)

  // A chapter's first findings only stand if all its guesses were right.
  claim every index, was in old chapters {
    if succeeds
        and @verdicts.get(was.core) is some(own)
        and not first_pass.are_right(was.guesses, own.is_name) {
      any SecondPass.search(_, searched, _, _) returned findings {
        searched.span == was.span and identical(chapters[index].findings, findings)
      }
    }
  }

  misled = indexes_where(chapters, chapter => not chapter.guessed_right(@verdicts))
  corrected = cores.map(misled, index => {
    chapter = chapters[index]
    if texts.is_empty() {
      @search(chapter, @source.load(chapter.span), with_uses: false)
    } else {
      @search(chapter, texts[chapter.piece], with_uses: true)
    }
  })

  prove every index, was in chapters {
    if @verdicts.get(was.core) is some(own) and not first_pass.are_right(was.guesses, own.is_name) {
      misled.has(index)
    }
  }

  spec all = corrected
  prove every at, index in misled {
    any SecondPass.search(_, searched, _, _) returned findings {
      searched.span == chapters[index].span and identical(all[at], findings)
    }
  }

  for at, findings in take corrected {
    invariant every done in 0..at { identical(chapters[misled[done]].findings, all[done]) }

    chapters[misled[at]].findings = findings
  }
}

fn SecondPass.with_uses(self, take chapters: List<Searched>) -> (List<Searched>, List<Loaded>) {
  claim if succeeds { are_in_same_places(result.0, old chapters) }

  found = cores.map(chapters, chapter => {
    text = @source.load(chapter.span)
    (@search(chapter, text, with_uses: true), text)
  })

  var texts = List<Loaded>()
  for index, (findings, text) in take found {
    (chapters[index].findings, chapters[index].piece) = (findings, index)
    texts.push(text)
  }

  (chapters, texts)
}

fn SecondPass.search(self, searched: Searched, loaded: Loaded, with_uses: Bool) -> Findings {
  vocabulary = @vocabularies[searched.core]
  is_name = @verdicts[searched.core].is_name
  prose = Prose(@source.text(loaded, searched.span))
  var chapter = Chapter.reread(prose.text(), vocabulary) else fail sources.Unusable {}
  vocabulary.fold(edit chapter.numbers, is_name)
  Findings(chapter, prose, echoes.find(chapter, vocabulary, @window, is_name), with_uses)
}

spec fn are_in_same_places(chapters: [Searched], before: [Searched]) -> Bool {
  chapters.size == before.size and every at, was in before {
    chapters[at].span == was.span and chapters[at].lines_before == was.lines_before
  }
}
