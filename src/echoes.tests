import random
import ./comments { Prose }
import ./findings { Findings }
import ./samples
import ./whole { Manuscript }

data Ranked { echo: Echo, score: Int, uses: List<Text> }

// Returns the echoes of all kinds, the loudest first.
fn ranked_echoes(manuscript: Manuscript, window: Window) -> List<Ranked> {
  verdicts = manuscript.verdicts()
  var found = List<Ranked>()
  for chapter in manuscript.chapters {
    in_chapter = find(chapter, manuscript.vocabulary, window, verdicts.is_name)
    for echo in in_chapter.sorted_by(echo => echo.first) {
      uses = echo.uses().map(start => copy chapter.phrase(start, echo.length))
      Findings(chapter, Prose(chapter.text), [echo], with_uses: false)
        .score_each(verdicts, scored => found.push(Ranked { echo, score: scored.score, uses }))
    }
  }

  found.sorted_by(ranked => -ranked.score)
}

// Lists each echo's uses, loudest first.
fn listed(text: Str, ignore_list: Str = "", window: Window = 100) -> List<Text> {
  ranked_echoes(Manuscript(text, ignore_list), window).map(ranked => ranked.uses.join("/"))
}

fn scores(text: Str, ignore_list: Str = "") -> List<Int> {
  ranked_echoes(Manuscript(text, ignore_list), 100).map(ranked => ranked.score)
}

expect listed("").is_empty()
expect listed("A glimmer, and then it glimmered.") == ["glimmer/glimmered"]
expect listed("A moth or two moths", window: 3) == ["moth/moths"]
expect listed("A moth or two moths", window: 2).is_empty()
expect listed("3rd place (3rd of nine)").is_empty()

expect listed("He carried it.\n\n# 2\n\n\"Come in,\" Carrie said. Then Carrie left.").is_empty()

test "a phrase has one entry, however often it's used" {
  expect listed("A silver lantern, two silver\nlanterns and her silver lantern")
    == ["silver lantern/silver\nlanterns/silver lantern"]
}

test "a phrase has one entry, though its middle uses are in a longer one" {
  expect listed("A pale moth, her pale moth wing, his pale moth wing, my pale moth")
    == ["pale moth wing/pale moth wing", "pale moth/pale moth/pale moth/pale moth"]
  expect listed("She was late. She was cold now. She was cold then. She was early.")
    == ["She was/She was/She was/She was", "She was cold/She was cold"]
}

test "a word that's used alone is ranked by its closest use, though that's in a phrase" {
  text = "A storm lantern, and so it was that we had no lantern, not one storm lantern"
  expect ranked_echoes(Manuscript(text), 100).map(ranked => ranked.echo.distance) == [13, 4]
}

fn Echo.uses(self) -> List<Size> { [@first, @second] + @later }

fn Echo.covers(self, word: Int) -> Bool { @uses().any(start => start <= word < start + @length) }

// Apart from openings, two entries for the same words have no uses within the window of each other.
fn check_listed_once(found: [Echo], numbers: [u32], window: Window) {
  others = found.filter(echo => echo.kind is not :opening)
  for index, echo in others {
    for other in others[..index] {
      if numbers[echo.first..][..echo.length] == numbers[other.first..][..other.length] {
        expect echo.uses().all(one => other.uses().all(start => (start - one).abs() > window))
      }
    }
  }
}

// A use that's in no phrase is listed along with the uses on each side of it.
fn check_lone_uses(found: [Echo], chapter: Chapter) {
  for at, number in chapter.numbers {
    earlier = chapter.numbers[..at].find_last(number) else continue
    if chapter.phrase(at) == "that" { continue }
    if [earlier, at].any(word => not found.any(echo => echo.length > 1 and echo.covers(word))) {
      expect found.any(echo => echo.covers(earlier) and echo.covers(at))
    }
  }
}

// Apart from openings, every entry shows a use that no longer entry does.
fn check_no_parts(found: [Echo]) {
  for echo in found.filter(echo => echo.kind is not :opening) {
    longer = found.filter(other => other.length > echo.length)
    expect echo.uses().any(start => {
      not longer.any(
        other => other.uses().any(use => 0 <= start - use <= other.length - echo.length)
      )
    })
  }
}

test "each phrase has one whole entry, in every short chapter" {
  lines = List.filled_by(3.pow(7), code => {
    List.filled_by(8, at => ["moth", "fern", "that"][code / 3.pow(at) % 3]).join(" ")
  })

  manuscript = Manuscript(lines.join("\n#\n"))
  is_name = manuscript.verdicts().is_name
  for chapter in manuscript.chapters {
    found = find(chapter, manuscript.vocabulary, 100, is_name)
    expect found.all(echo => echo.kind is not :opening)
    check_listed_once(found, chapter.numbers, 100)
    check_lone_uses(found, chapter)
    check_no_parts(found)
  }
}

test "nothing is listed twice in a chapter that's crowded with repeats" (seed: u32, reach: u8) {
  manuscript = Manuscript(samples.crowded(seed))
  is_name = manuscript.verdicts().is_name
  for chapter in manuscript.chapters {
    window = Int(reach) % 40 + 1
    found = find(chapter, manuscript.vocabulary, window, is_name)
    check_listed_once(found, chapter.numbers, window)
    check_no_parts(found)
  }
}

// Returns the kind, the distance and the uses of each entry for a two-word phrase.
fn pairs_of_words(text: Str, window: Window = 100) -> List<(Kind, Int, List<Size>)> {
  ranked_echoes(Manuscript(text), window)
    .filter(ranked => ranked.echo.length == 2)
    .map(ranked => (ranked.echo.kind, ranked.echo.distance, ranked.echo.uses()))
}

test "entries that become one have the smaller distance, unless just one was spared" {
  expect pairs_of_words("A drip drip so so drip drip drip so drip drip")
    == [(:accidental, 3, [1, 5, 6, 9])]
  expect pairs_of_words("Drip drip. So. Drip drip. Drip so so, drip drip.")
    == [(:accidental, 4, [0, 3, 4, 8])]
  expect pairs_of_words("Drip drip so so drip drip drip so, drip drip so.")
    == [(:accidental, 4, [0, 4, 5, 8])]
  expect pairs_of_words("So drip drip, so, drip, drip, drip so, drip, drip, so so.")
    == [(:doubling, 3, [1, 4, 5, 8])]
}

test "a repeated opening isn't merged with another entry for its words" {
  expect pairs_of_words("Drip drip. Moth. Drip. Drip drip so drip, drip.")
    == [(:opening, 3, [0, 3]), (:accidental, 3, [4, 7])]
}

test "two phrases that only share some of their words both stay" {
  expect listed("A fern too. Moth wing fern too. Moth wing fern so").sorted()
    == ["Moth wing fern/Moth wing fern", "fern too. Moth wing/fern too. Moth wing"]
}

test "an echo crosses a paragraph, but not a chapter" {
  expect listed("A moth.\n\nHer moth.") == ["moth/moth"]
  expect listed("A moth.\nChapter 2: The Moth\nHer moth.").is_empty()
  expect listed("A pale moth, so pale\n# Two\nmoth") == ["pale/pale"]
}

test "a long number or an underlined title in italics ends a chapter" {
  heading = each("Chapter One Hundred and One", "*The Well*\n---", "Go\n==", "  The Well\n  ===")
  expect listed("A moth.\n\n{heading}\n\nHer moth.").is_empty()
}

test "a wrapped line that starts like a heading is still searched" {
  expect listed("The gossamer hung through a brief\ninterlude. Then her gossamer tore.")
    == ["gossamer/gossamer"]
}

test "an ignored word can only be inside a phrase, where it adds nothing" {
  expect listed("A moth or two moths", "Moths").is_empty()
  expect listed("A pale moth, her pale moth", "moth") == ["pale/pale"]
  text = "A pale moth wing, her pale moth wing"
  expect listed(text, "moth") == ["pale moth wing/pale moth wing"]
  expect scores(text, "moth") == scores("A pale wing and her pale wing too")
}

test "rarer, closer and longer echoes come first" {
  expect listed("A door or two doors, a moth or her moths") == ["moth/moths", "door/doors"]
  expect listed("A moth, a fern or two ferns and her moth") == ["fern/ferns", "moth/moth"]
  expect listed("A fern or two ferns, a pale moth, her pale moth")
    == ["pale moth/pale moth", "fern/ferns"]
  expect listed("A fern or two ferns, a moth or her moths") == ["fern/ferns", "moth/moths"]
}

test "a long phrase of everyday words doesn't bury a striking word" {
  phrase = "took a long walk down the dark road to the old house"
  expect listed("She {phrase} and he {phrase} with a moth, and then there was her moth")[0]
    == "moth/moth"
}

expect scores("moth, her moth") == [123] and scores("moth, and then her moth") == [113]

fn kinds(text: Str) -> List<Kind> {
  ranked_echoes(Manuscript(text), 100).map(ranked => ranked.echo.kind)
}

test "deliberate repetition is recognized" {
  expect kinds("It was deep, deep water.") == [:doubling]
  expect kinds("The horror—the horror, the horror of it") == [:doubling]
  expect kinds("Wave upon wave upon wave came.") == [:pairing]
  expect kinds("The bell tolled on. We ran. The bell tolled on.") == [:refrain]
  expect kinds("The bell tolled. We ran. The bells toll.") == [:refrain]
  expect kinds("“Run! Run!”") == [:refrain]
}

test "slips that resemble it aren't spared" {
  text = each(
    "She lit the lantern lantern.",
    "She lit the lantern. The lantern swung.",
    "It glimmered, glimmering there.",
    "She fed the moth. And moth was all she had.",
    "Then the bell tolled. We ran. The bell tolled.",
  )

  expect kinds(text) == [:accidental]
}

test "a deliberate pair doesn't excuse a third use, or make it seem closer" {
  text = each("Wave upon wave, and then a wave", "A wave, and then came wave upon wave")
  expect ranked_echoes(Manuscript(text), 100)
      .map(ranked => (ranked.echo.kind, ranked.echo.distance))
    == [(:accidental, 4)]
}

test "a repeated opening isn't also an echo" {
  text = "The lantern swung. We ran. The lantern fell."
  expect listed(text) == ["The lantern/The lantern"] and kinds(text) == [:opening]
  expect kinds("The lantern swung. The lantern fell.") == [:opening]
  expect kinds("The lantern swung. The lantern fell on a lantern.") == [:accidental]
}

test "a plain opening takes two words or three sentences, in a row" {
  expect listed("She was cold. She was late.") == ["She was/She was"]
  expect listed("She ran. She was cold. She was late.") == ["She/She/She"]
  expect listed("Mara ran. Mara fell. Mara sat. I saw Mara.") == ["Mara/Mara/Mara"]
  expect listed("She ran. She fell. I sat. She wept.").is_empty()
  expect listed("So it goes. So it goes.").is_empty()
}

test "openings obey the ignore list, the window and chapter breaks" {
  expect listed("She ran. She fell. She sat.", "she").is_empty()
  expect listed("She was cold. She was late.", "was").is_empty()
  expect listed("She was cold. She was late.", window: 2).is_empty()
  expect listed("She was cold.\n# Two\nShe was late.").is_empty()
}

test "an opening isn't lost when the next sentence shares only an ignored word" {
  expect listed("She was not cold. She was not late. She ran.", "she")
    == ["She was not/She was not"]
}

test "two sentences that share two words are listed, whatever opens their neighbors" {
  leads = ["It", "She", "She is", "She was", "She was not", "She was so"]
  ignored = each("", "she", "was", "not")
  for before in leads {
    for after in leads {
      found = listed("{before} 10. SHE was not 20. SHE was not 30. {after} 40.", ignored)
      expect found.size == 1 and found[0].count("SHE") == 2
    }
  }
}

test "a run of openings is one entry, whatever is repeated in the middle of it" (seed: u32) {
  var rng = random.new(seed)
  middle = List.filled_by(rng.below(6), _ => ["there", "cold", "cold now", "so"][rng.below(4)])
  sentences = (["late"] + middle + ["early"]).map(rest => "She was {rest}.")
  expect listed(sentences.join(" ")).filter(uses => uses.starts_with("She was/"))
    == [sentences.map(_ => "She was").join("/")]
}

test "a run of openings takes in ends that repeat in another way, and their entries stay" {
  expect listed("She wept. She ran. She ran.") == ["ran/ran", "She/She/She"]
  expect listed("She opened the door. She opened the window. She left.")
    == ["She opened/She opened", "She/She/She"]
  expect listed("She was early at the lantern. She was cold. He took the lantern. She was cold.")
    == ["lantern. She was cold/lantern. She was cold", "She was/She was"]
}

test "a run's distance is from the sentences that repeat in no other way, if it has any" {
  expect pairs_of_words("It was so very late. It was. It was.") == [(:opening, 5, [0, 5, 7])]
  expect pairs_of_words("It was so very late. It was. It was. It was not.")
    == [(:opening, 2, [0, 5, 7, 9])]
  expect pairs_of_words("It was so late. It was cold. Too late. It was cold.")
    == [(:opening, 4, [0, 4])]
}

test "every run of openings is listed whole, unless another entry says it all" (seed: u32) {
  var rng = random.new(seed)
  sentences = List.filled_by(rng.below(40), _ => {
    lead = ["She", "She was", "She was", "He"][rng.below(4)]
    "{lead} {["so", "there", "cold", "cold now", "so late"][rng.below(5)]}"
  })

  found = ranked_echoes(Manuscript(sentences.join(". ")), 100)
  others = found.filter(ranked => has_striking_word(ranked.uses[0])).map(ranked => ranked.echo)
  var expected = List<(List<Size>, Size)>(), word_count: Size = 0
  for run in sentences.chunks_by(sentence => sentence[0]) {
    var starts = List<Size>(), shared = run[0].words().list()
    for sentence in run {
      starts.push(word_count)
      word_count += sentence.words().count()
      while not sentence.starts_with(shared.join(" ")) { shared.pop() }
    }

    (start, end) = (starts[0], starts[run.size - 1] + shared.size)
    is_excused = (run.size == 2 and shared.size == 1)
      or has_striking_word(shared.join(" "))
      or run.all(sentence => sentence == run[0])
      or others.any(echo => echo.uses().any(use => use <= start and end <= use + echo.length))
    if not is_excused { expected.push((starts, shared.size)) }
  }

  plain = found.filter(ranked => not has_striking_word(ranked.uses[0])).map(ranked => ranked.echo)
  expect plain.sorted_by(echo => echo.first).map(echo => (echo.uses(), echo.length)) == expected
}

fn has_striking_word(phrase: Str) -> Bool { phrase.contains("cold") or phrase.contains("late") }

test "the openings inside a repeated passage have no entries" {
  expect listed("Rain fell. It was cold. It was late. ".repeat(2)).size == 1
}

test "a longer run of openings comes first" {
  expect listed("He ran. He hid. He sat. We ate. We sang. We wept. We left.")
    == ["We/We/We/We", "He/He/He"]
}

// Each kind of word that README.md says is folded, with a ~ for its root.
table Family       | forms: Str {
  noun             | "~k ~ks ~k's"
  noun_in_a        | "~a ~as"
  noun_in_e        | "~e ~es"
  noun_in_i        | "~i ~is ~i's"
  noun_in_o        | "~o ~os ~oes"
  noun_in_u        | "~u ~us ~u's"
  noun_in_eau      | "~eau ~eaus"
  noun_in_y        | "~y ~ies"
  noun_in_as       | "~as ~ases ~as's"
  noun_in_is       | "~is ~ises ~is's"
  noun_in_os       | "~os ~oses"
  noun_in_us       | "~us ~uses ~used"
  noun_in_ns       | "~ons ~onses"
  noun_in_ss       | "~ess ~esses"
  verb             | "~en ~ens ~ened ~ening ~eningly"
  verb_in_e        | "~e ~es ~ed ~ing"
  verb_in_se       | "~ise ~ises ~ised ~ising"
  verb_in_y        | "~y ~ies ~ied ~ying"
  doubling_verb    | "~ap ~aps ~apped ~apping"
  adjective        | "~ish ~ishly"
  adjective_in_y   | "~ty ~tily"
  adjective_in_ous | "~ous ~ously"
  adjective_in_ic  | "~ic ~ically ~icly ~ical"
  adjective_in_ble | "~ble ~bly"
  adjective_in_ed  | "~ed ~edly"
  adjective_in_ied | "~ied ~iedly"
}

type Vowel = a | e | i | o | u | ea | ou
type Consonants = b | d | l | m | p | s | t | ll | nk | rd
data Syllable { vowel: Vowel, end: Consonants }

// An invented root is a striking word that no list of exceptions can know.
fn root(start: Str, first: Syllable, second: Syllable?) -> Text {
  rest = if second is some(syllable) { syllable.vowel.name + syllable.end.name } else { "" }
  "{start}{first.vowel.name}{first.end.name}{rest}"
}

test "a number is no name and no echo, whatever letters follow it" (number: u16, unit: Syllable) {
  for suffix in ["", "s", "’s", "th", "TH", "am", "x4", root("", unit, none)] {
    for gap in [" ", ", ", " (", "\n"] {
      text = "the{gap}{number}{suffix} or her{gap}{number}{suffix}"
      expect listed(text).is_empty() and not Manuscript(text).verdicts().is_name.has(true)
    }
  }
}

test "any two regular forms echo, unless any form is ignored" (first: Syllable, second: Syllable?) {
  for family in Family.all {
    forms = family.forms.words().map(form => form.replace("~", root("zv", first, second)))
    stranger = family.forms.replace("~", root("kv", first, second))
    for one in forms {
      for other in forms {
        text = "the {one} or her {other}"
        expect listed(text, stranger) == ["{one}/{other}"]
        for ignored in forms { expect listed(text, ignored).is_empty() }
      }
    }
  }
}

test "any form can be a name, which leaves the other forms as they'd be without it" (
  first: Syllable,
  second: Syllable?,
  family: Family,
) {
  forms = family.forms.words().map(form => form.replace("~", root("zv", first, second)))
  for own in forms.filter(form => not form.ends_with("'s")) {
    name = "Z{own[1..]}"
    scene = "{name} or {name}’s, {name.upper_ascii()}"
    for other in forms {
      ordinary = "the {other} or her {other}"
      for text in ["{scene}. {ordinary}", "{ordinary}. {scene}", "{scene}\n#\n{ordinary}"] {
        if other.trim_suffix("'s") == own {
          expect listed(text).any(uses => uses.contains("{name}/{name}’s"))
        } else {
          expect listed(text) == ["{other}/{other}"]
          expect scores(text) == scores(text.replace("Z", "K"))
        }

        // Ignoring any form also silences the name as an opening.
        expect listed("{text}. {name} 1. {name} 2. {name} 3.", other).is_empty()
      }
    }
  }
}

test "the forms of a name are one word, unless some form is in lower case" {
  text = "Mark was 1. Marks was 2. So was Mark, and Marks too."
  expect listed(text) == ["Mark was/Marks was"]
  expect listed("{text} It is marked.").is_empty()
}
