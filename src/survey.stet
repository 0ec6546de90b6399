// Reads and searches a manuscript a chapter at a time, so that each is still in the processor's
// cache, and its word numbers needn't be kept.
//
// Whether a word is a name depends on the whole manuscript. So a search goes by what has been read
// so far, and notes what it guessed. The few chapters with a wrong guess are searched again at the
// end.
import ./chapters { Headings }
import ./echoes
import ./findings { Findings }
import ./manuscript { Chapter }
import ./positions
import ./shifts { Window }
import ./vocabulary { Verdicts, Vocabulary }
import ./words { Span }

pub data Rules { ignore_list: Text, headings: Headings, window: Window }

pub data Searched { span: Span, lines_before: Size, findings: Findings, guesses: List<Guess> }

data Guess { number: u32, is_name: Bool }

pub data Survey {
  chapters: List<Searched>,
  verdicts: Verdicts,
  word_count: Size,
  names: List<Text>,
}

pub fn Survey.new(text: Str, rules: Rules) -> Survey {
  var vocabulary = Vocabulary(rules.ignore_list), searched = List<Searched>()
  var lines_before: Size = 0, counted: Size = 0
  for span in rules.headings.split(text) {
    lines_before += positions.count_line_ends(text[replace(edit counted, span.start)..span.start])
    chapter = Chapter.read(text[span.start..span.end], span.start, edit vocabulary)

    var guesses = List<Guess>()
    found = echoes.find(chapter, vocabulary, rules.window, number => {
      if vocabulary.is_never_name(number) { return false }
      guesses.push(Guess { number, is_name: vocabulary.is_name(number) })
      vocabulary.is_name(number)
    })

    guesses.sort_by(guess => guess.number)
    guesses.dedup()
    findings = Findings(chapter, found, with_uses: true)
    searched.push(Searched { span, lines_before, findings, guesses: copy guesses[..] })
  }

  verdicts = vocabulary.verdicts()
  for edit old_search in searched {
    if old_search.guesses.all(guess => verdicts.names[guess.number] == guess.is_name) { continue }
    chapter = Chapter.reread(text[old_search.span.start..old_search.span.end], vocabulary)
      else panic("its words have all been read")
    found = echoes.find(chapter, vocabulary, rules.window, number => verdicts.names[number])
    old_search.findings = Findings(chapter, found, with_uses: true)
  }

  Survey {
    chapters: searched,
    verdicts,
    word_count: vocabulary.total_uses,
    names: vocabulary.names(),
  }
}
