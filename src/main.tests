// These tests run the real main on a simulated machine.
import server/scenarios { CommandResult, run_command, start_command, write_file }
import ./plain/echoes as plain_echoes
import ./plain/manuscript as plain_manuscript
import ./plain/report as plain_report
import ./samples

const story =
  "The mist was gossamer.\nA door shut, and then two doors.\n“Such gossamer,” she said.\n"

fn with_tool(scene: fn()) {
  scenarios.run(
    main,
    autostart: false,
    files: [("story", story), ("doors", "doors"), ("silk", "Gossamer")],
    scene,
  )
}

with scenarios

// Runs the command once. The machine has the usual files, and any others that are given.
pub fn run_once(arguments: Str, input: [u8] = [], files: [(Str, [u8])] = []) -> CommandResult {
  var result = CommandResult { exit_code: -1 }
  with_tool(() => {
    for (name, contents) in files { write_file(name, contents) }
    result = run_command(arguments, input)
  })

  result
}

// Returns what the command prints. It has to succeed, and print nothing else.
pub fn report_of(arguments: Str, input: [u8] = [], files: [(Str, [u8])] = []) -> Text {
  result = run_once(arguments, input, files)
  expect result.exit_code == 0 and result.stderr == ""
  result.stdout
}

test "the whole report" {
  expected = """
    ECHOES

    1. "gossamer" twice, 9 words apart (score 101)
       1:14                      The mist was [gossamer]. A door shut, and then two…
       3:7         …and then two doors. “Such [gossamer],” she said.

    2. "door" twice, 5 words apart (score 75)
       2:3           The mist was gossamer. A [door] shut, and then two doors.…
       2:27        …A door shut, and then two [doors]. “Such gossamer,” she said.

    15 words: 2 echoes, 0 repeated openings, 0 repeats spared.

    """

  expect report_of("story") == expected
  expect report_of("", "\u{feff}{story}") == expected
}

test "each option" {
  expect report_of("-w 8 story").contains(": 1 echo,")
  expect report_of("-i doors -i silk story").starts_with("15 words: 0 echoes,")
  expect report_of("-c A story").starts_with("8 words: 0 echoes,")
  expect report_of("-n 1 story").contains("said.\n\n…and 1 more, which --all lists.\n")
  expect run_once("-n 1 --all story") == run_once("story")
  expect report_of("--help").contains("usage")
}

test "openings have their own section" {
  expect report_of("", "It was cold.\nIt was late.")
    .starts_with("SENTENCE OPENINGS\n\n1. \"It was\" twice, 3 words apart")
}

test "deliberate repetition is only listed on request" {
  input = "A deep, deep well."
  expect report_of("", input) == "4 words: 0 echoes, 0 repeated openings, 1 repeat spared.\n"
  expect report_of("-d", input)
    .starts_with("DELIBERATE\n\n1. \"deep\" twice, 1 word apart (a doubling)\n   1:3 ")
}

test "a word that's only in two repeated phrases has no entry" {
  input = """
    The storm lantern swung. We saw lantern light on it. Her storm lantern fell, and his lantern light died.

    """

  expected = """
    ECHOES

    1. "storm lantern" twice, 10 words apart (score 130)
       1:5                                The [storm lantern] swung. We saw lantern…
       1:58         …lantern light on it. Her [storm lantern] fell, and his lantern…

    2. "lantern light" twice, 10 words apart (score 114)
       1:33            …lantern swung. We saw [lantern light] on it. Her storm lantern…
       1:86            …lantern fell, and his [lantern light] died.

    19 words: 2 echoes, 0 repeated openings, 0 repeats spared.

    """

  expect report_of("-d", input) == expected
}

test "a word of two repeated phrases keeps its entry if it's also used alone" {
  input = """
    The storm lantern swung. We saw lantern light on it. Her storm lantern fell, and his lantern light died. I had a lantern too.

    """

  expected = """
    ECHOES

    1. "storm lantern" twice, 10 words apart (score 130)
       1:5                                The [storm lantern] swung. We saw lantern…
       1:58         …lantern light on it. Her [storm lantern] fell, and his lantern…

    2. "lantern light" twice, 10 words apart (score 111)
       1:33            …lantern swung. We saw [lantern light] on it. Her storm lantern…
       1:86            …lantern fell, and his [lantern light] died. I had a lantern too.

    3. "lantern" 5 times, the closest 4 words apart (score 100)
       1:11                         The storm [lantern] swung. We saw lantern…
       1:33            …lantern swung. We saw [lantern] light on it. Her storm…
       1:64           …light on it. Her storm [lantern] fell, and his lantern…
       1:86            …lantern fell, and his [lantern] light died. I had a…
       1:114             …light died. I had a [lantern] too.

    24 words: 3 echoes, 0 repeated openings, 0 repeats spared.

    """

  expect report_of("", input) == expected
}

test "a phrase whose uses overlap has one entry" {
  input = """
    It went drip, drip all night, then drip, drip, drip, and at dawn drip, drip again.

    """

  expected = """
    ECHOES

    1. "drip, drip" 4 times, the closest 5 words apart (score 120)
       1:9                            It went [drip, drip] all night, then drip,…
       1:36       …drip, drip all night, then [drip, drip], drip, and at dawn drip,…
       1:42       …drip all night, then drip, [drip, drip], and at dawn drip, drip…
       1:66          …drip, drip, and at dawn [drip, drip] again.

    16 words: 1 echo, 0 repeated openings, 0 repeats spared.

    """

  expect report_of("-d", input) == expected
}

test "a run of openings is listed though its first or last sentences repeat in another way" {
  input = """
    The ferry came. The ferry left. The rain began. She cursed the ferry.

    # 2

    He wept. He ran. He ran.

    """

  expected = """
    ECHOES

    1. "ferry" 3 times, the closest 3 words apart (score 111)
       1:5                                The [ferry] came. The ferry left. The…
       1:21               The ferry came. The [ferry] left. The rain began. She…
       1:64       …rain began. She cursed the [ferry].

    SENTENCE OPENINGS

    1. "He" 3 times, the closest 2 words apart (score 76)
       5:1                                    [He] wept. He ran. He ran.
       5:10                          He wept. [He] ran. He ran.
       5:18                  He wept. He ran. [He] ran.

    2. "The" 3 times, the closest 3 words apart (score 70)
       1:1                                    [The] ferry came. The ferry…
       1:17                   The ferry came. [The] ferry left. The rain…
       1:33            …came. The ferry left. [The] rain began. She cursed the…

    DELIBERATE

    1. "ran" twice, 2 words apart (a refrain)
       5:13                       He wept. He [ran]. He ran.
       5:21               He wept. He ran. He [ran].

    19 words: 1 echo, 2 repeated openings, 1 repeat spared.

    """

  expect report_of("-d", input) == expected
}

test "bad options and unreadable files exit with 2" {
  missing = CommandResult { exit_code: 2, stderr: "echoes: \"x\": no such file or folder\n" }
  expect run_once("x") == missing and run_once("-i x story") == missing
  expect run_once("-w 0 story").exit_code == 2
  expect run_once("--chapter= story").exit_code == 2
}

test "a file that isn't text is refused at its fault, even after a byte-order mark or in a comment" {
  (before, after, position) = each(
    ("one\ncaf", "", "line 2, column 4"),
    ("\u{feff}caf", "", "line 1, column 4"),
    ("<!---->a<!-- caf", " -->", "line 1, column 17"),
  )

  bad = concat([before, [each(u8(0), u8(0xe9))], after])
  expect run_once(each("bad", "-i bad story", "-k bad"), "A moth. Her moth.\n", [("bad", bad)])
    == CommandResult { exit_code: 2, stderr: "echoes: bad isn't plain UTF-8 text, at {position}\n" }
}

test "a reader that goes away ends the tool with 141" {
  with_tool(() => {
    process = start_command("story")
    process.close_output()
    expect process.wait_for_exit(1m) == 141
  })
}

test "damaged input is only refused if it's no longer text" (at: u8, byte: u8) {
  var damaged = copy story.bytes
  damaged[at % damaged.size] = byte
  is_text = byte != 0 and damaged.utf8() is not none
  expect run_once("damaged", files: [("damaged", damaged)]).exit_code == if is_text { 0 } else { 2 }
}

test "the report is the plain version's" (seed: u32, size: u8, reach: u8) {
  input = samples.manuscript(seed, size) + each("", "\n#\n{samples.crowded(seed)}")
  window = Int(reach) + 1
  plain = plain_manuscript.Manuscript(input, "door", ["* * *"])
  layout = plain_report.Layout { top: none, lists_deliberate: true }
  expected = plain_report.render(plain, plain_echoes.find(plain, window), layout)
  expect report_of("-a -d -i doors -c '* * *' -w {window}", input) == expected
}
