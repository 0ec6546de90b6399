// Reads the entries that the writer saved from earlier reports.
import ./sources

// An echo or an opening, with just the parts that are compared.
pub data SavedEntry { distance: Int, excerpts: List<Str> = [] }

const blanks = ascii_set(" \t")
const line_ends = ascii_set("\r\n")

// An entry that was spared is skipped like a note, since it keeps nothing.
pub fn read(text: Str) -> List<SavedEntry> {
  var entries = List<SavedEntry>(), is_in_entry = false, rest = text
  while not rest.is_empty() {
    line = next_line(edit rest).trim_prefix(sources.byte_order_mark).trim_chars(blanks)
    if excerpt_in(line) is some(excerpt) {
      if is_in_entry { entries[entries.size - 1].excerpts.push(excerpt) }
    } else if distance_in(line) is some(distance) {
      entries.push(SavedEntry { distance })
      is_in_entry = true
    } else {
      is_in_entry = false
    }
  }

  entries
}

// A line ends with LF, CR LF or CR.
fn next_line(edit rest: Str) -> Str {
  end = rest.find_in(line_ends) else rest.size
  line = rest[..end]
  rest = rest[end..].trim_prefix("\r").trim_prefix("\n")
  line
}

// Reads a line such as `4:1   …the [moth] flew`.
fn excerpt_in(line: Str) -> Str? {
  (position, some(excerpt)) = line.cut_in(blanks) else return none
  (line_number, some(column)) = position.cut(':') else return none
  if is_number(line_number) and is_number(column) { excerpt.trim_chars(blanks) } else { none }
}

// Reads a line such as `1. "moth" 3 times, the closest 1,200 words apart (score -4)`. A title may
// have anything in it, even quotation marks.
fn distance_in(line: Str) -> Int? {
  (number, some(titled)) = line.cut_text(". \"") else return none
  (_, some(summary)) = titled.cut_last_text("\" ") else return none
  (spacing, some(score)) = summary.cut_text(" apart (score ") else return none
  (counts, some("word" | "words")) = spacing.cut_last(' ') else return none
  (uses, some(distance)) = counts.cut_last(' ') else return none
  if not is_number(number)
      or not (uses == "twice," or is_number(try uses.strip_suffix(" times, the closest")))
      or not is_number((try score.strip_suffix(")")).trim_prefix("-")) {
    return none
  }

  distance.replace(",", "").parse_digits(10)
}

fn is_number(text: Str) -> Bool {
  not text.is_empty() and text.bytes.all(byte => byte.is_digit())
}
