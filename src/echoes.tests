import ./listing { listed, pairs_of_words, ranked_echoes, scores, starts_of }
import ./samples
import ./whole { Manuscript }

expect listed("").is_empty()
expect listed("A glimmer, and then it glimmered.") == ["glimmer/glimmered"]
expect listed("A moth or two moths", window: 3) == ["moth/moths"]
expect listed("A moth or two moths", window: 2).is_empty()
expect listed("3rd place (3rd of nine)").is_empty()

test "a phrase has one entry, however often it's used" {
  expect listed("A silver lantern, two silver\nlanterns and her silver lantern")
    == ["silver lantern/silver\nlanterns/silver lantern"]
}

test "a phrase has one entry, though its middle uses are in a longer one" {
  expect listed("A pale moth, her pale moth wing, his pale moth wing, my pale moth")
    == ["pale moth wing/pale moth wing", "pale moth/pale moth/pale moth/pale moth"]
  expect listed("She was late. She was cold now. She was cold then. She was early.")
    == ["She was/She was/She was/She was", "She was cold/She was cold"]
}

test "a word that's used alone is ranked by its closest use, though that's in a phrase" {
  text = "A storm lantern, and so it was that we had no lantern, not one storm lantern"
  expect ranked_echoes(Manuscript(text), 100).map(ranked => ranked.echo.distance) == [13, 4]
}

fn Echo.covers(self, word: Int) -> Bool {
  starts_of(self).any(start => start <= word < start + @length)
}

// Apart from openings, two entries for the same words have no uses within the window of each other.
fn check_listed_once(found: [Echo], numbers: [u32], window: Window) {
  others = found.filter(echo => echo.kind is not :opening)
  for index, echo in others {
    for other in others[..index] {
      if numbers[echo.first..][..echo.length] == numbers[other.first..][..other.length] {
        expect starts_of(echo)
          .all(one => starts_of(other).all(start => (start - one).abs() > window))
      }
    }
  }
}

// A use that's in no phrase is listed along with the uses on each side of it.
fn check_lone_uses(found: [Echo], chapter: Chapter) {
  for at, number in chapter.numbers {
    earlier = chapter.numbers[..at].find_last(number) else continue
    if chapter.phrase(at) == "that" { continue }
    if [earlier, at].any(word => not found.any(echo => echo.length > 1 and echo.covers(word))) {
      expect found.any(echo => echo.covers(earlier) and echo.covers(at))
    }
  }
}

// Apart from openings, every entry shows a use that no longer entry does.
fn check_no_parts(found: [Echo]) {
  for echo in found.filter(echo => echo.kind is not :opening) {
    longer = found.filter(other => other.length > echo.length)
    expect starts_of(echo).any(start => {
      not longer.any(
        other => starts_of(other).any(use => 0 <= start - use <= other.length - echo.length)
      )
    })
  }
}

test "each phrase has one whole entry, in every short chapter" {
  lines = List.filled_by(3.pow(7), code => {
    List.filled_by(8, at => ["moth", "fern", "that"][code / 3.pow(at) % 3]).join(" ")
  })

  manuscript = Manuscript(lines.join("\n#\n"))
  is_name = manuscript.verdicts().is_name
  for chapter in manuscript.chapters {
    found = find(chapter, manuscript.vocabulary, 100, is_name)
    expect found.all(echo => echo.kind is not :opening)
    check_listed_once(found, chapter.numbers, 100)
    check_lone_uses(found, chapter)
    check_no_parts(found)
  }
}

test "nothing is listed twice in a chapter that's crowded with repeats" (seed: u32, reach: u8) {
  manuscript = Manuscript(samples.crowded(seed))
  is_name = manuscript.verdicts().is_name
  for chapter in manuscript.chapters {
    window = Int(reach) % 40 + 1
    found = find(chapter, manuscript.vocabulary, window, is_name)
    check_listed_once(found, chapter.numbers, window)
    check_no_parts(found)
  }
}

test "entries that become one have the smaller distance, unless just one was spared" {
  expect pairs_of_words("A drip drip so so drip drip drip so drip drip")
    == [(:accidental, 3, [1, 5, 6, 9])]
  expect pairs_of_words("Drip drip. So. Drip drip. Drip so so, drip drip.")
    == [(:accidental, 4, [0, 3, 4, 8])]
  expect pairs_of_words("Drip drip so so drip drip drip so, drip drip so.")
    == [(:accidental, 4, [0, 4, 5, 8])]
  expect pairs_of_words("So drip drip, so, drip, drip, drip so, drip, drip, so so.")
    == [(:doubling, 3, [1, 4, 5, 8])]
}

test "two phrases that only share some of their words both stay" {
  expect listed("A fern too. Moth wing fern too. Moth wing fern so").sorted()
    == ["Moth wing fern/Moth wing fern", "fern too. Moth wing/fern too. Moth wing"]
}

test "an echo crosses a paragraph, but not a chapter" {
  expect listed("A moth.\n\nHer moth.") == ["moth/moth"]
  expect listed("A moth.\nChapter 2: The Moth\nHer moth.").is_empty()
  expect listed("A pale moth, so pale\n# Two\nmoth") == ["pale/pale"]
}

test "an ignored word can only be inside a phrase, where it adds nothing" {
  expect listed("A moth or two moths", "Moths").is_empty()
  expect listed("A pale moth, her pale moth", "moth") == ["pale/pale"]
  text = "A pale moth wing, her pale moth wing"
  expect listed(text, "moth") == ["pale moth wing/pale moth wing"]
  expect scores(text, "moth") == scores("A pale wing and her pale wing too")
}

test "rarer, closer and longer echoes come first" {
  expect listed("A door or two doors, a moth or her moths") == ["moth/moths", "door/doors"]
  expect listed("A moth, a fern or two ferns and her moth") == ["fern/ferns", "moth/moth"]
  expect listed("A fern or two ferns, a pale moth, her pale moth")
    == ["pale moth/pale moth", "fern/ferns"]
  expect listed("A fern or two ferns, a moth or her moths") == ["fern/ferns", "moth/moths"]
}

test "a long phrase of everyday words doesn't bury a striking word" {
  phrase = "took a long walk down the dark road to the old house"
  expect listed("She {phrase} and he {phrase} with a moth, and then there was her moth")[0]
    == "moth/moth"
}

expect scores("moth, her moth") == [123] and scores("moth, and then her moth") == [113]
