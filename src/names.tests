import ./invented { Family, Syllable, root }
import ./listing { listed, scores }
import ./speeches { Quote, Spacing, Stop, Tail }
import ./whole { Manuscript, names_in }
import ./words

expect names_in("Mara ran. Then I’m sure Mara met Mr. Pell and Éloïse.")
  == ["Mara", "Pell", "Éloïse"]

test "other capitals don't make a name" {
  expect names_in("Moths flew. Moths fell. She said, “Gossamer” and\n  Lanterns went BANG")
    .is_empty()
  expect names_in("She met Rose.\n# Two\nA rose grew.").is_empty()
}

expect names_in("On the 19th she left at 10am.").is_empty()
expect names_in("It fell.Gossamer tore.").is_empty()
expect names_in("Mr.\u{a0}Pell sat.") == ["Pell"]

test "the mark before a capital decides whether it's a name, and the kind of space doesn't" {
  space = each("", " ", "  ", "\u{a0}", "\u{2009}", "\u{202f}", "\u{a0} ")
  for lead in ["Mr.", "Prof.", "J.", "J.R.", "so,", "so;"] {
    expect names_in("{lead}{space}Pell") == ["Pell"]
  }

  for lead in ["so", "“so,”"] {
    if not space.is_empty() { expect names_in("{lead}{space}Pell") == ["Pell"] }
  }

  for lead in ["so.", "I.", "3.", "so?", "so!", "so...", "so…", "so:", "so—", "“so.”"] {
    expect names_in("{lead}{space}Pell").is_empty()
  }
}

test "after speech, a capital is a name just after a comma on its line" (
  tail: Tail,
  inner: Quote?,
  next: Quote,
) {
  for stop in Stop.all {
    for quote in Quote.all {
      for spacing in Spacing.all {
        speech =
          "{quote.opening}Come in{tail.text}{stop.text}{inner?.closing else ""}{quote.closing}"
        is_name = stop is :comma and spacing.is_same_line
        scene = "{speech}{spacing.text}Tom said. "
        expect names_in(scene) == if is_name { ["Tom"] } else { [] }

        manuscript = Manuscript("{scene}Tom left.")
        expect manuscript.vocabulary.is_name_so_far(manuscript.chapters[0].numbers[2]) == is_name

        expect names_in("{scene}A tom yowled.").is_empty()
        expect names_in("{speech}{spacing.text}{next.opening}Gossamer{next.closing}").is_empty()
      }
    }
  }
}

test "a comma shows a speaker on either side of the closing mark, whatever comes before" (
  before: Text,
  tail: Tail,
  next: Quote,
) {
  other_marks = before.char_list().filter(char => not words.is_letter_or_digit(char))
  var ends = Stop.all.map(stop => copy stop.text) + ["", "—", " ", "\n", ",’"]
  ends.push(other_marks.map(char => "{char}").join(""))
  for end in ends {
    for quote in Quote.all {
      for marks in [",{quote.closing}", "{quote.closing},"] {
        speech = "{quote.opening}Come in{tail.text}{end}{marks}"
        for spacing in Spacing.all {
          expect names_in("{speech}{spacing.text}Tom said.")
            == if spacing.is_same_line { ["Tom"] } else { [] }
          expect names_in("{speech}{spacing.text}{next.opening}Gossamer{next.closing}").is_empty()
        }

        expect names_in("{speech}\u{a0}Tom said.") == ["Tom"]
        expect names_in("{speech} Tom said. A tom yowled.").is_empty()
      }
    }
  }
}

test "a comma after any other mark shows no name" {
  expect names_in("It was so{each(")", "_", "“", "‘", "”)", "” ", "?")}, Gossamer").is_empty()
}

expect listed("He carried it.\n\n# 2\n\n\"Come in,\" Carrie said. Then Carrie left.").is_empty()

test "a number is no name and no echo, whatever letters follow it" (number: u16, unit: Syllable) {
  for suffix in ["", "s", "’s", "th", "TH", "am", "x4", root("", unit, none)] {
    for gap in [" ", ", ", " (", "\n"] {
      text = "the{gap}{number}{suffix} or her{gap}{number}{suffix}"
      expect listed(text).is_empty() and not Manuscript(text).verdicts().is_name.has(true)
    }
  }
}

test "any form can be a name, which leaves the other forms as they'd be without it" (
  first: Syllable,
  second: Syllable?,
  family: Family,
) {
  forms = family.forms.words().map(form => form.replace("~", root("zv", first, second)))
  for own in forms.filter(form => not form.ends_with("'s")) {
    name = "Z{own[1..]}"
    scene = "{name} or {name}’s, {name.upper_ascii()}"
    for other in forms {
      ordinary = "the {other} or her {other}"
      for text in ["{scene}. {ordinary}", "{ordinary}. {scene}", "{scene}\n#\n{ordinary}"] {
        if other.trim_suffix("'s") == own {
          expect listed(text).any(uses => uses.contains("{name}/{name}’s"))
        } else {
          expect listed(text) == ["{other}/{other}"]
          expect scores(text) == scores(text.replace("Z", "K"))
        }

        // Ignoring any form also silences the name as an opening.
        expect listed("{text}. {name} 1. {name} 2. {name} 3.", other).is_empty()
      }
    }
  }
}

test "the forms of a name are one word, unless some form is in lower case" {
  text = "Mark was 1. Marks was 2. So was Mark, and Marks too."
  expect listed(text) == ["Mark was/Marks was"]
  expect listed("{text} It is marked.").is_empty()
}
