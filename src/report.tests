import ./chapters { Splitter }
import ./first_pass { Rules }
import ./headings { Headings }
import ./plain/echoes as plain_echoes
import ./plain/manuscript as plain_manuscript
import ./plain/report as plain
import ./samples
import ./saved
import ./survey { Sharing }

// Returns the report, which has to be the plain version's however the work is shared.
fn checked_report(
  text: Str,
  sharing: Sharing,
  top: Size? = none,
  marker: Str = "* * *",
  keep: [Text] = [],
) -> Text {
  rules = Rules { ignore_list: "door", splitter: Splitter(Headings([marker])), window: 30 }
  keep_list: KeepList? = if keep.is_empty() {
    none
  } else {
    KeepList(keep.flat_map(file => saved.read(file)))
  }

  wanted = Layout { top, lists_deliberate: true, keep_list }
  survey = Survey(:memory(text), rules, sharing, wanted.needed())
  report = Report(:memory(text), survey, wanted)
  found = report.parts.flat_map(part => report.render(part)).into_text_lossy()

  manuscript = plain_manuscript.Manuscript(text, "door", [marker])
  layout = plain.Layout { top, lists_deliberate: true, keep }
  expect found == plain.render(manuscript, plain_echoes.find(manuscript, 30), layout)
  found
}

test "any sharing gives the plain version's report" (
  seed: u32,
  size: u8,
  piece_size: u8,
  top: u8?,
) {
  _ = checked_report(
    samples.manuscript(seed, size),
    Sharing { piece_size: Int(piece_size) + 20, core_count: 3 },
    top.map(most => Size(most % 5)),
    ["* * *", "---", "="][seed % 3],
  )
}

fn draft(seed: u32, size: u8) -> Text {
  if seed % 4 == 0 { samples.crowded(seed) } else { samples.manuscript(seed, size) }
}

test "an earlier draft's report keeps what the plain version does" (seed: u32, size: u8, top: u8?) {
  (text, sharing) = (draft(seed, size), Sharing { piece_size: 50, core_count: 3 })
  earlier = checked_report(text, sharing)
  _ = checked_report(samples.revised(text, seed), sharing, top.map(most => Size(most % 5)), keep: [
    samples.pasted(earlier, seed),
    samples.pasted(earlier, seed +% 1),
  ])
}

test "a draft's own report leaves no echo or opening" (seed: u32, size: u8) {
  (text, sharing) = (draft(seed, size), Sharing { piece_size: 50, core_count: 3 })
  report = checked_report(text, sharing, keep: [checked_report(text, sharing)])
  expect report.contains(": 0 echoes, 0 repeated openings, ")
}

test "comments are read as the plain version reads them, with any sharing" (
  seed: u32,
  size: u8,
  piece_size: u8,
  top: u8?,
) {
  _ = checked_report(
    samples.annotated(draft(seed, size), seed),
    Sharing { piece_size: Int(piece_size) + 20, core_count: 3 },
    top.map(most => Size(most % 5)),
    ["* * *", "---", "=", "<!--", "<!-- "][seed % 5],
  )
}

test "a comment in place of each space is never shown, and brings back nothing that was kept" (
  seed: u32,
  size: u8,
) {
  (text, sharing) = (draft(seed, size), Sharing { piece_size: 200, core_count: 3 })
  earlier = checked_report(text, sharing)
  report = checked_report(text.replace(" ", "<!--zebra. Zebra-->"), sharing, keep: [earlier])
  expect report.contains(": 0 echoes, 0 repeated openings, ") and not report.contains("ebra")
}

const ferry: [u8] = embed "../examples/ferry.md"
const readme: [u8] = embed "../README.md"

test "real prose gives the plain version's report" {
  _ = checked_report(each(ferry, readme).utf8_lossy(), Sharing { piece_size: 1000, core_count: 2 })
}

const far_apart = """
  # One
  Rose ran, and so did Rose. Ines hid and Ines laughed. A moth met a moth.
  # Two
  Bram came. Then more came by. Bram left. Pell’s hat fell.
  # Three
  A rose grew by Pell's door, and by Bram.
  # Four
  They called Pell, and then Pells, and a moth.
  """

test "names are settled by the whole manuscript, whichever core reads each chapter" {
  found = simulate(() => checked_report(far_apart, Sharing { piece_size: 20, core_count: 3 }))
  expect found.contains("\"Rose\" twice") and not found.contains("\"Bram\"")
  expect found.contains("as names: Ines, Bram, Pell\n")
}

test "a chapter's only echo comes back if its word turns out not to be a name" {
  text = "# One\nRose ran, and so did Rose.\n# Two\nA rose grew.\n# Three\nIt fell."
  sharing = Sharing { piece_size: each(10, 1000), core_count: each(1, 3) }
  expect checked_report(text, sharing, each(none, some(1))).contains("\"Rose\" twice")
}

test "a name is told from its other forms as the plain version does, with any sharing" (
  seed: u32,
  piece_size: u8,
  top: u8?,
) {
  sharing = Sharing { piece_size: Int(piece_size) + 20, core_count: 3 }
  _ = checked_report(samples.namesakes(seed), sharing, top.map(most => Size(most % 5)))
}

const far_from_namesakes = """
  Matt ran. Matt hid. Matt’s hat fell. Miles came, and so did Miles.
  # Two
  A mat lay by the mats. She met Rose, and Roses too.
  # Three
  They called Matt.
  # Four
  It was a mile to the rose's bed.
  # Five
  Miles away, Miles sat.
  # Six
  It went on for miles.
  """

test "a spelling is judged by the whole manuscript, whichever core reads each chapter" {
  (sharing, top) = (Sharing { piece_size: 20, core_count: 3 }, each(none, some(2)))
  found = simulate(() => checked_report(far_from_namesakes, sharing, top))
  expect found.contains("as names: Matt, Roses\n")
  expect found.contains(": 3 echoes, 1 repeated opening,")
}
