// Decides which entries are kept, by comparing each as it would be printed with the saved files.

data Listed { distance: Int, is_scored: Bool, excerpts: List<Text> }

pub type Saved { entries: List<Listed> }

pub fn Saved.new(files: [Text]) -> Saved {
  Saved { entries: files.flat_map(file => entries_in(file)) }
}

pub fn Saved.keeps(self, printed: Str) -> Bool {
  now = entries_in(printed)[0]
  now.is_scored and @entries.any(was => {
    var spare = copy was.excerpts
    for excerpt in now.excerpts { _ = spare.remove(spare.find(excerpt) else return false) }

    was.is_scored and was.distance <= 2 * now.distance
  })
}

fn entries_in(file: Str) -> List<Listed> {
  lines = file.replace("\r\n", "\n").replace("\r", "\n").split('\n').map(line => bare(line))
  var entries = List<Listed>()
  for at, line in lines {
    shape =
      shape_of(line).replace("0,0", "0").replace("-0", "0").replace("word apart", "words apart")
    note = ["score 0", "a refrain", "a doubling", "a pairing"].first_where(note => {
      ["twice,", "0 times, the closest"].any(
        uses => shape.ends_with("\" {uses} 0 words apart ({note})")
      )
    })

    if note is none or not shape.starts_with("0. \"") { continue }

    words = line.words().list()
    var entry = Listed {
      distance: words[words.size - 5].replace(",", "").to_int() else panic("that's its shape"),
      is_scored: note == "score 0",
      excerpts: [],
    }

    for use in lines[at + 1..] {
      if not shape_of(use).replace("\t", " ").starts_with("0:0 ") { break }
      entry.excerpts.push(bare(use.trim_start_chars(ascii_set("0123456789:"))))
    }

    entries.push(entry)
  }

  entries
}

fn bare(line: Str) -> Text { line.trim_prefix("\u{feff}").trim_chars(ascii_set(" \t")) }

// Writes each run of digits as one 0.
fn shape_of(line: Str) -> Text {
  var shape = ""
  for char in line.chars {
    if not char.is_digit() {
      shape.push_char(char)
    } else if not shape.ends_with("0") {
      shape.push('0')
    }
  }

  shape
}
