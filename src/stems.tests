import ./plain/stems as plain

test "the forms of a word share a stem" {
  forms = each(
    "lantern lanterns lantern's",
    "glimmer glimmers glimmered glimmering glimmeringly",
    "hope hopes hoped hoping",
    "hop hops hopped hopping",
    "dance dances danced dancing",
    "box boxes boxed",
    "hiss hisses hissed",
    "echo echoes echoed echoing",
    "cry cries cried crying",
    "die dies died dying",
    "play plays played playing",
    "reply replies replied replying",
    "family families",
    "use uses used using",
    "eye eyes eyed eyeing",
    "agree agrees agreed agreeing",
    "need needs needed",
    "add adds added",
    "purr purrs purred",
    "travel travelled traveling",
    "evening evenings evening's",
    "lens lenses",
    "soft softly",
    "fierce fiercely",
    "weary wearily",
    "gentle gently",
    "ungentle ungently",
    "urgent urgently",
    "pungent pungently",
    "diligent diligently",
    "terrible terribly",
    "taxi taxis taxiing",
    "ski skis skiing",
    "menu menus",
    "bus buses busses",
    "gas gases gassed",
    "iris irises",
    "dais daises",
    "focus focuses focused",
    "alias aliases",
    "frantic frantically",
    "magic magical magically",
    "feeble feebly",
    "nimble nimbly",
    "able ably",
    "numb numbly",
    "glib glibly",
    "wicked wickedly",
    "hurried hurriedly",
    "café cafés",
  )
    .words()
    .list()

  for form in forms { expect stem(form) == stem(forms[0]) }
}

test "an adjective goes with its adverb, whatever its last syllable is" {
  end = each("nt", "nd", "ct", "st", "ng", "d", "l", "m", "n", "r", "t", "se", "te", "ve")
  for start in "bcdfghjklmnprstvwxz".chars {
    for vowel in "aeiou".chars {
      adjective = "zur{start}{vowel}{end}"
      expect stem("{adjective}ly") == stem(adjective)
    }
  }
}

test "a word that's listed as whole still takes endings" {
  word = each(whole_words.words.keys())
  plural = if word.ends_with("s") {
    "{word}es"
  } else if word.strip_suffix("y") is some(base) {
    "{base}ies"
  } else {
    "{word}s"
  }

  expect stem(plural) == stem(word)
  if word.ends_with("ed") or word.ends_with("al") { expect stem("{word}ly") == stem(word) }
}

test "words that only look alike stay apart" {
  unlike = each(
    "hoping hopping",
    "stared starred",
    "care car",
    "evening even",
    "early ear",
    "news new",
    "string str",
    "shed she",
    "seed see",
    "dying dyed",
    "wicked wick",
    "filled filed",
    "apply apple",
    "skies ski",
    "bell belly",
    "tea tease",
    "plea pleased",
    "den dense",
    "lou louse",
    "era erased",
    "diver diverse",
    "status statue",
    "malt maltese",
    "hi his",
    "pus puss",
    "canvas canvass",
    "music musically",
    "practice practical",
    "assemble assembly",
  )
    .words()
    .list()

  expect stem(unlike[0]) != stem(unlike[1])
}

test "an ending can follow any text" (text: Text) {
  word = text + each("", "s", "ed", "ing", "ly", "e", "ies")
  expect stem(word).size <= word.size
}

fn check_against_plain(root: Str) {
  endings = ["", "s", "es", "e", "ed", "ing", "ly", "y", "ie", "i", "ical", "'s"]
  for first in endings {
    for second in endings {
      expect stem(root + first + second) == plain.stem(root + first + second)
    }
  }
}

test "any word's stem is the plain version's" (letters: List<u8>) {
  check_against_plain(letters.first_items(5).map(letter => "aeiuybslptw"[letter % 11]).utf8_lossy())
}

test "a listed word's stem is the plain version's" {
  for listed in [whole_words, bases_of_own_e, doubled_s, adjectives_in_b] {
    for root in listed.words { check_against_plain(root) }
  }
}
