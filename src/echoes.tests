import ./listing { listed, pairs_of_words, ranked_echoes, scores, starts_of }
import ./samples
import ./whole { Manuscript }

expect listed("").is_empty()
expect listed("A glimmer, and then it glimmered.") == ["glimmer/glimmered"]
expect listed("A moth or two moths", window: 3) == ["moth/moths"]
expect listed("A moth or two moths", window: 2).is_empty()
expect listed("3rd place (3rd of nine)").is_empty()

expect listed("He carried it.\n\n# 2\n\n\"Come in,\" Carrie said. Then Carrie left.").is_empty()

test "a phrase has one entry, however often it's used" {
  expect listed("A silver lantern, two silver\nlanterns and her silver lantern")
    == ["silver lantern/silver\nlanterns/silver lantern"]
}

test "a phrase has one entry, though its middle uses are in a longer one" {
  expect listed("A pale moth, her pale moth wing, his pale moth wing, my pale moth")
    == ["pale moth wing/pale moth wing", "pale moth/pale moth/pale moth/pale moth"]
  expect listed("She was late. She was cold now. She was cold then. She was early.")
    == ["She was/She was/She was/She was", "She was cold/She was cold"]
}

test "a word that's used alone is ranked by its closest use, though that's in a phrase" {
  text = "A storm lantern, and so it was that we had no lantern, not one storm lantern"
  expect ranked_echoes(Manuscript(text), 100).map(ranked => ranked.echo.distance) == [13, 4]
}

fn Echo.covers(self, word: Int) -> Bool {
  starts_of(self).any(start => start <= word < start + @length)
}

// Apart from openings, two entries for the same words have no uses within the window of each other.
fn check_listed_once(found: [Echo], numbers: [u32], window: Window) {
  others = found.filter(echo => echo.kind is not :opening)
  for index, echo in others {
    for other in others[..index] {
      if numbers[echo.first..][..echo.length] == numbers[other.first..][..other.length] {
        expect starts_of(echo)
          .all(one => starts_of(other).all(start => (start - one).abs() > window))
      }
    }
  }
}

// A use that's in no phrase is listed along with the uses on each side of it.
fn check_lone_uses(found: [Echo], chapter: Chapter) {
  for at, number in chapter.numbers {
    earlier = chapter.numbers[..at].find_last(number) else continue
    if chapter.phrase(at) == "that" { continue }
    if [earlier, at].any(word => not found.any(echo => echo.length > 1 and echo.covers(word))) {
      expect found.any(echo => echo.covers(earlier) and echo.covers(at))
    }
  }
}

// Apart from openings, every entry shows a use that no longer entry does.
fn check_no_parts(found: [Echo]) {
  for echo in found.filter(echo => echo.kind is not :opening) {
    longer = found.filter(other => other.length > echo.length)
    expect starts_of(echo).any(start => {
      not longer.any(
        other => starts_of(other).any(use => 0 <= start - use <= other.length - echo.length)
      )
    })
  }
}

test "each phrase has one whole entry, in every short chapter" {
  lines = List.filled_by(3.pow(7), code => {
    List.filled_by(8, at => ["moth", "fern", "that"][code / 3.pow(at) % 3]).join(" ")
  })

  manuscript = Manuscript(lines.join("\n#\n"))
  is_name = manuscript.verdicts().is_name
  for chapter in manuscript.chapters {
    found = find(chapter, manuscript.vocabulary, 100, is_name)
    expect found.all(echo => echo.kind is not :opening)
    check_listed_once(found, chapter.numbers, 100)
    check_lone_uses(found, chapter)
    check_no_parts(found)
  }
}

test "nothing is listed twice in a chapter that's crowded with repeats" (seed: u32, reach: u8) {
  manuscript = Manuscript(samples.crowded(seed))
  is_name = manuscript.verdicts().is_name
  for chapter in manuscript.chapters {
    window = Int(reach) % 40 + 1
    found = find(chapter, manuscript.vocabulary, window, is_name)
    check_listed_once(found, chapter.numbers, window)
    check_no_parts(found)
  }
}

test "entries that become one have the smaller distance, unless just one was spared" {
  expect pairs_of_words("A drip drip so so drip drip drip so drip drip")
    == [(:accidental, 3, [1, 5, 6, 9])]
  expect pairs_of_words("Drip drip. So. Drip drip. Drip so so, drip drip.")
    == [(:accidental, 4, [0, 3, 4, 8])]
  expect pairs_of_words("Drip drip so so drip drip drip so, drip drip so.")
    == [(:accidental, 4, [0, 4, 5, 8])]
  expect pairs_of_words("So drip drip, so, drip, drip, drip so, drip, drip, so so.")
    == [(:doubling, 3, [1, 4, 5, 8])]
}

test "two phrases that only share some of their words both stay" {
  expect listed("A fern too. Moth wing fern too. Moth wing fern so").sorted()
    == ["Moth wing fern/Moth wing fern", "fern too. Moth wing/fern too. Moth wing"]
}

test "an echo crosses a paragraph, but not a chapter" {
  expect listed("A moth.\n\nHer moth.") == ["moth/moth"]
  expect listed("A moth.\nChapter 2: The Moth\nHer moth.").is_empty()
  expect listed("A pale moth, so pale\n# Two\nmoth") == ["pale/pale"]
}

test "a long number or an underlined title in italics ends a chapter" {
  heading = each("Chapter One Hundred and One", "*The Well*\n---", "Go\n==", "  The Well\n  ===")
  expect listed("A moth.\n\n{heading}\n\nHer moth.").is_empty()
}

test "a wrapped line that starts like a heading is still searched" {
  expect listed("The gossamer hung through a brief\ninterlude. Then her gossamer tore.")
    == ["gossamer/gossamer"]
}

test "an ignored word can only be inside a phrase, where it adds nothing" {
  expect listed("A moth or two moths", "Moths").is_empty()
  expect listed("A pale moth, her pale moth", "moth") == ["pale/pale"]
  text = "A pale moth wing, her pale moth wing"
  expect listed(text, "moth") == ["pale moth wing/pale moth wing"]
  expect scores(text, "moth") == scores("A pale wing and her pale wing too")
}

test "rarer, closer and longer echoes come first" {
  expect listed("A door or two doors, a moth or her moths") == ["moth/moths", "door/doors"]
  expect listed("A moth, a fern or two ferns and her moth") == ["fern/ferns", "moth/moth"]
  expect listed("A fern or two ferns, a pale moth, her pale moth")
    == ["pale moth/pale moth", "fern/ferns"]
  expect listed("A fern or two ferns, a moth or her moths") == ["fern/ferns", "moth/moths"]
}

test "a long phrase of everyday words doesn't bury a striking word" {
  phrase = "took a long walk down the dark road to the old house"
  expect listed("She {phrase} and he {phrase} with a moth, and then there was her moth")[0]
    == "moth/moth"
}

expect scores("moth, her moth") == [123] and scores("moth, and then her moth") == [113]

// Each kind of word that README.md says is folded, with a ~ for its root.
table Family       | forms: Str {
  noun             | "~k ~ks ~k's"
  noun_in_a        | "~a ~as"
  noun_in_e        | "~e ~es"
  noun_in_i        | "~i ~is ~i's"
  noun_in_o        | "~o ~os ~oes"
  noun_in_u        | "~u ~us ~u's"
  noun_in_eau      | "~eau ~eaus"
  noun_in_y        | "~y ~ies"
  noun_in_as       | "~as ~ases ~as's"
  noun_in_is       | "~is ~ises ~is's"
  noun_in_os       | "~os ~oses"
  noun_in_us       | "~us ~uses ~used"
  noun_in_ns       | "~ons ~onses"
  noun_in_ss       | "~ess ~esses"
  verb             | "~en ~ens ~ened ~ening ~eningly"
  verb_in_e        | "~e ~es ~ed ~ing"
  verb_in_se       | "~ise ~ises ~ised ~ising"
  verb_in_y        | "~y ~ies ~ied ~ying"
  doubling_verb    | "~ap ~aps ~apped ~apping"
  adjective        | "~ish ~ishly"
  adjective_in_y   | "~ty ~tily"
  adjective_in_ous | "~ous ~ously"
  adjective_in_ic  | "~ic ~ically ~icly ~ical"
  adjective_in_ble | "~ble ~bly"
  adjective_in_ed  | "~ed ~edly"
  adjective_in_ied | "~ied ~iedly"
}

type Vowel = a | e | i | o | u | ea | ou
type Consonants = b | d | l | m | p | s | t | ll | nk | rd
data Syllable { vowel: Vowel, end: Consonants }

// An invented root is a striking word that no list of exceptions can know.
fn root(start: Str, first: Syllable, second: Syllable?) -> Text {
  rest = if second is some(syllable) { syllable.vowel.name + syllable.end.name } else { "" }
  "{start}{first.vowel.name}{first.end.name}{rest}"
}

test "a number is no name and no echo, whatever letters follow it" (number: u16, unit: Syllable) {
  for suffix in ["", "s", "’s", "th", "TH", "am", "x4", root("", unit, none)] {
    for gap in [" ", ", ", " (", "\n"] {
      text = "the{gap}{number}{suffix} or her{gap}{number}{suffix}"
      expect listed(text).is_empty() and not Manuscript(text).verdicts().is_name.has(true)
    }
  }
}

test "any two regular forms echo, unless any form is ignored" (first: Syllable, second: Syllable?) {
  for family in Family.all {
    forms = family.forms.words().map(form => form.replace("~", root("zv", first, second)))
    stranger = family.forms.replace("~", root("kv", first, second))
    for one in forms {
      for other in forms {
        text = "the {one} or her {other}"
        expect listed(text, stranger) == ["{one}/{other}"]
        for ignored in forms { expect listed(text, ignored).is_empty() }
      }
    }
  }
}

test "any form can be a name, which leaves the other forms as they'd be without it" (
  first: Syllable,
  second: Syllable?,
  family: Family,
) {
  forms = family.forms.words().map(form => form.replace("~", root("zv", first, second)))
  for own in forms.filter(form => not form.ends_with("'s")) {
    name = "Z{own[1..]}"
    scene = "{name} or {name}’s, {name.upper_ascii()}"
    for other in forms {
      ordinary = "the {other} or her {other}"
      for text in ["{scene}. {ordinary}", "{ordinary}. {scene}", "{scene}\n#\n{ordinary}"] {
        if other.trim_suffix("'s") == own {
          expect listed(text).any(uses => uses.contains("{name}/{name}’s"))
        } else {
          expect listed(text) == ["{other}/{other}"]
          expect scores(text) == scores(text.replace("Z", "K"))
        }

        // Ignoring any form also silences the name as an opening.
        expect listed("{text}. {name} 1. {name} 2. {name} 3.", other).is_empty()
      }
    }
  }
}

test "the forms of a name are one word, unless some form is in lower case" {
  text = "Mark was 1. Marks was 2. So was Mark, and Marks too."
  expect listed(text) == ["Mark was/Marks was"]
  expect listed("{text} It is marked.").is_empty()
}
