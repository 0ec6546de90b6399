import random
import ./flags { Flags }

const is_striking = Flags(List.filled_by(128, letter => u8(letter) is 'A'..='Z'))

// Each letter stands for a word, and the capitals are striking.
fn repeats_in(letters: [u8], window: Window = 100) -> List<Repeat> {
  numbers = letters.map(letter => u32(letter))
  find(numbers, links.find(numbers, is_striking, window), window)
}

fn listed(letters: Str, window: Window = 100) -> Text {
  repeats_in(letters, window)
    .map(repeat => "{letters[repeat.second..repeat.end()]} {repeat.first} {repeat.second}")
    .join(", ")
}

expect listed("AxyA") == "A 0 3" and listed("AxyA", 2) == "" and listed("abab") == ""
expect listed("tABoCs-tABoCs") == "ABoC 1 8"
expect listed("AB-AB+AB") == "AB 0 3, AB 3 6"
expect listed("AAAA") == "A 0 1, A 1 2, A 2 3"
expect listed("ABABA") == "AB 0 2, A 2 4"

test "a phrase is found past other uses of its words" {
  expect listed("AB-A+B=AB") == "A 0 3, B 1 5, AB 0 7"
  expect listed("AB-BC+ABC") == "B 1 3, AB 0 6, BC 3 7"
}

test "a shared article doesn't draw a word away from its nearest use" {
  expect listed("tA---aA+tA") == "A 1 6, A 6 9"
}

test "a word that's used twice inside a repeated phrase has no entry" {
  expect listed("AbA-AbA") == "AbA 0 4" and listed("ABAABA") == "ABA 0 3"
}

fn covers(repeat: Repeat, at: Int) -> Bool {
  [repeat.first, repeat.second].any(start => start <= at < start + repeat.length)
}

fn check_rules(letters: [u8], window: Window) {
  repeats = repeats_in(letters, window)
  for at, letter in letters {
    if letter is not 'A'..='Z' { continue }

    // A striking word is in a repeat exactly when it has another use within the window.
    nearby = letters[max(at - window, 0)..min(at + window + 1, letters.size)]
    expect repeats.any(repeat => covers(repeat, at)) == (nearby.count(other => other == letter) > 1)
  }

  // No repeat's two uses are inside the two uses of another.
  for index, inner in repeats {
    for other_index, outer in repeats {
      slack = outer.length - inner.length
      is_inside =
        0 <= inner.first - outer.first <= slack and 0 <= inner.second - outer.second <= slack
      expect is_inside == (index == other_index)

      // Nor do two repeats pair up the same two words.
      overlaps = inner.second < outer.end() and outer.second < inner.end()
      expect (overlaps and inner.distance() == outer.distance()) == (index == other_index)

      // A phrase's uses form one chain, which is what lets them be gathered into one entry.
      expect (slack == 0 and inner.first == outer.first) == (index == other_index)
    }
  }
}

test "the rules hold for every short chapter" {
  window = each(2, 6)
  for code in 0..3.pow(7) {
    check_rules(List.filled_by(7, at => "ABx"[code / 3.pow(at) % 3]), window)
  }
}

fn random_letters(seed: u32, size: Size) -> List<u8> {
  var rng = random.new(seed)
  kinds = 1 + rng.below(8)
  List.filled_by(size, _ => "AxBCyDEF"[rng.below(kinds)])
}

test "the rules hold for longer chapters" (seed: u32, size: u8, reach: u8) {
  check_rules(random_letters(seed, size), Int(reach) + 1)
}

test "repeats at one distance don't overlap, even with another between them" {
  check_rules(random_letters(3_666_153, 189), 79)
}
