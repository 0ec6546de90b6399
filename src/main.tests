// Runs the real main on a simulated machine. These tests are about options, files and exit codes,
// and those in command/ are about what the report says.
import server/scenarios { CommandResult, run_command, start_command, write_file }
import ./plain/echoes as plain_echoes
import ./plain/manuscript as plain_manuscript
import ./plain/report as plain_report
import ./samples

const story =
  "The mist was gossamer.\nA door shut, and then two doors.\n“Such gossamer,” she said.\n"

fn with_tool(scene: fn()) {
  scenarios.run(
    main,
    autostart: false,
    files: [("story", story), ("doors", "doors"), ("silk", "Gossamer")],
    scene,
  )
}

with scenarios

// Runs the command once. The machine has the usual files, and any others that are given.
pub fn run_once(arguments: Str, input: [u8] = [], files: [(Str, [u8])] = []) -> CommandResult {
  var result = CommandResult { exit_code: -1 }
  with_tool(() => {
    for (name, contents) in files { write_file(name, contents) }
    result = run_command(arguments, input)
  })

  result
}

// Returns what the command prints. It has to succeed, and print nothing else.
pub fn report_of(arguments: Str, input: [u8] = [], files: [(Str, [u8])] = []) -> Text {
  result = run_once(arguments, input, files)
  expect result.exit_code == 0 and result.stderr == ""
  result.stdout
}

test "the whole report" {
  expected = """
    ECHOES

    1. "gossamer" twice, 9 words apart (score 101)
       1:14                      The mist was [gossamer]. A door shut, and then two…
       3:7         …and then two doors. “Such [gossamer],” she said.

    2. "door" twice, 5 words apart (score 75)
       2:3           The mist was gossamer. A [door] shut, and then two doors.…
       2:27        …A door shut, and then two [doors]. “Such gossamer,” she said.

    15 words: 2 echoes, 0 repeated openings, 0 repeats spared.

    """

  expect report_of("story") == expected
  expect report_of("", "\u{feff}{story}") == expected
}

test "a position counts characters and any kind of line end, but no byte-order mark" {
  input = "\u{feff}\tÉ, a kestrel.\r\nIt fell,\rand “her kestrel” rose.\n"
  expected = """
    ECHOES

    1. "kestrel" twice, 5 words apart (score 110)
       1:7                               É, a [kestrel]. It fell, and “her…
       3:10       …kestrel. It fell, and “her [kestrel]” rose.

    9 words: 1 echo, 0 repeated openings, 0 repeats spared.

    """

  expect report_of("", input) == expected
}

pub const ferry: [u8] = embed "../examples/ferry.md"
const ferry_ignore_list: [u8] = embed "../examples/ignore.txt"
const readme: [u8] = embed "../README.md"

test "README.md shows what its examples print" {
  first = report_of("--ignore ignore.txt", ferry, [("ignore.txt", ferry_ignore_list)])
  second = report_of("--keep kept.txt", ferry, [("kept.txt", report_of("--all", ferry))])
  for report in [first, second] { expect readme.contains("```\n{report}```\n") }
}

test "each option" {
  expect report_of("-w 8 story").contains(": 1 echo,")
  expect report_of("-i doors -i silk story").starts_with("15 words: 0 echoes,")
  expect report_of("-c A story").starts_with("8 words: 0 echoes,")
  expect report_of("-n 1 story").contains("said.\n\n…and 1 more, which --all lists.\n")
  expect run_once("-n 1 --all story") == run_once("story")
  expect report_of("--help").contains("usage")
}

test "bad options and unreadable files exit with 2" {
  missing = CommandResult { exit_code: 2, stderr: "echoes: \"x\": no such file or folder\n" }
  expect run_once("x") == missing and run_once("-i x story") == missing
  expect run_once("-w 0 story").exit_code == 2
  expect run_once("--chapter= story").exit_code == 2
}

test "a file that isn't text is refused at its fault, even after a byte-order mark or in a comment" {
  (before, after, position) = each(
    ("one\ncaf", "", "line 2, column 4"),
    ("\u{feff}caf", "", "line 1, column 4"),
    ("<!---->a<!-- caf", " -->", "line 1, column 17"),
  )

  bad = concat([before, [each(u8(0), u8(0xe9))], after])
  expect run_once(each("bad", "-i bad story", "-k bad"), "A moth. Her moth.\n", [("bad", bad)])
    == CommandResult { exit_code: 2, stderr: "echoes: bad isn't plain UTF-8 text, at {position}\n" }
}

test "standard input is refused if it has a zero byte" {
  expect run_once("", "A moth.\nHer\u{0} moth.\n") == CommandResult {
    exit_code: 2,
    stderr: "echoes: stdin isn't plain UTF-8 text, at line 2, column 4\n",
  }
}

test "a reader that goes away ends the tool with 141" {
  with_tool(() => {
    process = start_command("story")
    process.close_output()
    expect process.wait_for_exit(1m) == 141
  })
}

test "damaged input is only refused if it's no longer text" (at: u8, byte: u8) {
  var damaged = copy story.bytes
  damaged[at % damaged.size] = byte
  is_text = byte != 0 and damaged.utf8() is not none
  expect run_once("damaged", files: [("damaged", damaged)]).exit_code == if is_text { 0 } else { 2 }
}

test "the report is the plain version's" (seed: u32, size: u8, reach: u8) {
  input = samples.manuscript(seed, size) + each("", "\n#\n{samples.crowded(seed)}")
  window = Int(reach) + 1
  plain = plain_manuscript.Manuscript(input, "door", ["* * *"])
  layout = plain_report.Layout { top: none, lists_deliberate: true }
  expected = plain_report.render(plain, plain_echoes.find(plain, window), layout)
  expect report_of("-a -d -i doors -c '* * *' -w {window}", input) == expected
}
