import ./samples
import ./words

// Teaches every other spelling, and checks each number that's then found. Returns how many were
// left.
fn check(text: Str, first_number: u32 = 0) -> Size {
  var known = Spellings(), model = Map<Text, u32?>()
  all = words.list(text)
  for word in all {
    if model.has(word) { continue }
    number = first_number + u32(model.size)
    if number % 2 == 0 { known.add(word, number) }
    model[word] = if number % 2 == 0 { number } else { none }
  }

  var numbers = List.filled(all.size, u32(0))
  found = Spans(text)
  left = List
    .filled_by(found.page_ends.size, page => known.get_most(text, found, page, edit numbers))
    .flatten()
  is_left = Set.of(left)
  expect left.is_sorted() and is_left.size == left.size
  for at, word in all {
    expect known.get(word) == model[word]
    expect is_left.has(at) or model[word] == numbers[at]
  }

  left.size
}

test "every number that's found is right" (seed: u32, size: u8, is_large: Bool) {
  _ = check(samples.manuscript(seed, size), if is_large { 0xfff0 } else { 0 })
}

test "a word isn't taken for a shorter one that it starts with" {
  _ = check(
    List.filled_by(20, size => "a".repeat(size + 1) + " ").join("").repeat(3),
    u32(each(0, 1)),
  )
}

test "a word that's longer than a page isn't taken for a short one" {
  _ = check("a ".repeat(20) + "a".repeat(page_size + 1) + " a".repeat(40))
}

test "a word or the text can end anywhere near the end of a page" {
  _ = check(" ".repeat(page_size - each(96..=104)) + "moth ".repeat(each(20, 40)))
}

expect check("moth ".repeat(100)) < 2 * lanes and check("unquestioning ".repeat(100)) < 2 * lanes
