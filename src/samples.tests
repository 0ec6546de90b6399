// Generates manuscripts, for the tests that compare the program with its plain version in plain/.
import random { Rng }

const common_words = choices([
  "the|The|she|She|was|and|by|upon|I|a|A|said|moth|Moth|moths|pale|door|Doors|lantern|lanterns",
  "glimmered|gossamer|Tom|Ines|Rose|wasn’t|Tom's|Mr|will|willing",
])

const odd_words = choices([
  "rose|tom|MOTH|Ines’s|J|Prof|3|14|IV|twenty|Chapter|part|café|cafe\u{301}|Éloïse|дом|Дом|蛾",
  "gos\u{ad}samer|l'été|é’s|o’er’t|unquestionablest|unquestionablests|incomprehensibilities",
  "Incomprehensibility|ǅ|a\u{200d}b|1\u{fe0f}\u{20e3}|𝐀b|ß",
])

const common_gaps = choices([", |. |. |\n|.\n\n|? |! |,” |”, |.” | “|,\" |?\" |—|-|; |\r\n|.  "])

const odd_gaps = choices([
  ".|...|… | . |.\n|., |'|’|''|’ | '|\t|\r|\r\r|\n\r|\r\n\r\n|\n \n|\u{a0}|.\u{a0}|\u{2003}",
  "\u{2028}|\u{202e}|\u{85}|\u{b}|\u{c}|\u{1b}|\u{7f}| 🙂 | ❤\u{fe0f} |\u{301}| \u{301}|\u{ad}",
  "\u{ad} |\u{feff}| £| «|_| \u{600} |‼|©\u{fe0f}",
  "!” |…’ |...' |?’”\n|?” “|!\" \"|?\"\"|?\"|? \"|? ' |?”\n\n|?”. |.?” |?_\" |!”, |?” «",
])

const headings = choices([
  "\n# Two\n|\n\nCHAPTER 2\n\n|\r\nPart One: Moth\r\n|\n\n7\n|\n\nIV.\n8\n|\n7\n",
  "\n\nThe Well\n===\n|\n\nPale moth\n---\n|\n* * *\n|\n\n---\n|\r  Epilogue\r",
  "\n\u{feff}# Three\n|\n\nTwenty-one\n|\n**Book II**\n|\n\nI\n",
  "\n\n *Pale moth*\n ---\n|\n\nRose\n =\n|\ninterlude. A moth\n|.\nchapter 2: rose\n",
  "\nPart 2. {"A moth ".repeat(9)}\n|\nEpilogue. {"A moth ".repeat(10)}\n",
  "\n\nChapter the Twenty-first\n|\nchapter second: rose\n|\n\nBook First\n",
])

const comment_marks = choices([
  "<!---->|<!----><!-- é -->| <!-- Tom? --> |\n<!-- a -->\n|<!-- <!-- -->|<!--|-->|<!-->|<!--->",
])

fn choices(rows: [Str]) -> List<Text> {
  rows.flat_map(row => row.split('|').map(choice => copy choice))
}

// Each seed has its own mixture, from plain prose to a jumble of everything that's unusual.
pub fn manuscript(seed: u32, word_count: Size) -> Text {
  var rng = random.new(seed), tokens = List<Text>()
  oddity = [0, 2, 10, 50][rng.below(4)]
  heading_rate = [0, 1, 5][rng.below(3)]
  while tokens.size < word_count {
    if not tokens.is_empty() and rng.below(12) == 0 {
      start = tokens.size - 1 - rng.below(min(tokens.size, 20))
      for at in start..=start + rng.below(6) { tokens.push(tokens[at]) }
      continue
    }

    word = pick(edit rng, if rng.below(100) < oddity + 1 { odd_words } else { common_words })
    gap = if rng.below(100) < heading_rate {
      pick(edit rng, headings)
    } else {
      any_gap(edit rng, oddity)
    }

    tokens.push(word + gap)
  }

  tokens.join("") + pick(edit rng, ["", "moth"])
}

// Some chapters with so few different words that their phrases share words, and their uses overlap.
pub fn crowded(seed: u32) -> Text {
  var rng = random.new(seed), text = ""
  for _ in 0..8 {
    kinds = 2 + rng.below(4)
    gaps = 1 + rng.below(5)
    for _ in 0..rng.below(60) {
      text.add(["drip", "that", "moth", "fern", "so"][rng.below(kinds)])
      text.add([" ", ", ", " ", ". ", " "][rng.below(gaps)])
    }

    text.add("\n#\n")
  }

  text
}

// Short chapters of words whose forms may be names. What settles each tends to be far away.
pub fn namesakes(seed: u32) -> Text {
  var rng = random.new(seed), text = ""
  forms =
    choices(["Mark|Mark|Mark’s|MARK|Marks|Marked|Carrie|Carrie's|Carried|Zoë|Zoe\u{308}|Zoës"])
  for _ in 0..rng.below(120) {
    form = pick(edit rng, forms)
    text.add(if rng.below(16) == 0 { form.lower_ascii() } else { form })
    text.add(pick(edit rng, [". ", ". ", " was. ", " moth: ", "—fern—", "\n#\n", " "]))
  }

  text
}

// Edits a few places in a draft, by cutting a word or copying a passage.
pub fn revised(draft: Str, seed: u32) -> Text {
  var rng = random.new(seed), tokens = draft.split(' ').map(token => copy token)
  for _ in 0..rng.below(6) {
    at = rng.below(tokens.size)
    passage = tokens[at..].first_items(rng.below(30)).join(" ")
    if rng.below(2) == 0 {
      tokens[at] = ""
    } else {
      tokens[rng.below(tokens.size)].add(" {passage}")
    }
  }

  tokens.join(" ")
}

// Adds comments, and a few marks that may not be. They can go anywhere, but favor a line's ends.
pub fn annotated(draft: Str, seed: u32) -> Text {
  var rng = random.new(seed), text = ""
  rarity = [2, 10, 40][rng.below(3)]
  for char in draft.chars {
    is_edge = char == '\n' or text.is_empty() or text.ends_with("\n")
    if rng.below(if is_edge { rarity } else { 10 * rarity }) == 0 {
      note = manuscript(u32(rng.below(1000)), rng.below(40)).replace("\n", " ").replace("\r", " ")
      text.add(if rng.below(2) == 0 { "<!--{note}-->" } else { pick(edit rng, comment_marks) })
      if char == ' ' and rng.below(2) == 0 { continue }
    }

    text.push_char(char)
  }

  text
}

// Mistreats some of a report's lines, as pasting them might, and changes some of its distances.
pub fn pasted(report: Str, seed: u32) -> Text {
  var rng = random.new(seed), text = ""
  end = pick(edit rng, ["\n", "\r\n", "\r"])
  for line in report.lines() {
    text.add(match rng.below(24) {
      0 => ""
      1 => "{line}{end}{line}{end}"
      2 => "{pick(edit rng, ["", "I meant this.", "10:30 tea"])}{end}{line}{end}"
      3 => "\t{line.trim()} \t{end}"
      4..=9 => line.replace("twice, ", "twice, 1") + end
      else => "{line}{end}"
    })
  }

  text
}

fn any_gap(edit rng: Rng, oddity: Int) -> Text {
  if rng.below(2000) < oddity {
    return pick(edit rng, [" ", "\n", "."]).repeat(rng.below(250))
  }

  if rng.below(100) < oddity { return pick(edit rng, odd_gaps) }
  if rng.below(3) == 0 { pick(edit rng, common_gaps) } else { " " }
}

fn pick(edit rng: Rng, choices: [Text]) -> Text { choices[rng.below(choices.size)] }
