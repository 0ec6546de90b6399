// These tests run the real main on a simulated machine.
import server/scenarios { CommandResult, run_command, start_command, write_file }
import ./plain/echoes as plain_echoes
import ./plain/manuscript as plain_manuscript
import ./plain/report as plain_report
import ./samples

const story =
  "The mist was gossamer.\nA door shut, and then two doors.\n“Such gossamer,” she said.\n"

fn with_tool(scene: fn()) {
  scenarios.run(
    main,
    autostart: false,
    files: [("story", story), ("doors", "doors"), ("silk", "Gossamer")],
    scene,
  )
}

test "the whole report" with scenarios {
  expected = """
    ECHOES

    1. "gossamer" twice, 9 words apart (score 101)
       1:14                      The mist was [gossamer]. A door shut, and then two…
       3:7         …and then two doors. “Such [gossamer],” she said.

    2. "door" twice, 5 words apart (score 75)
       2:3           The mist was gossamer. A [door] shut, and then two doors.…
       2:27        …A door shut, and then two [doors]. “Such gossamer,” she said.

    15 words: 2 echoes, 0 repeated openings, 0 repeats spared.

    """

  with_tool(() => {
    expect run_command("story") == CommandResult { stdout: expected }
    expect run_command("", input: "\u{feff}{story}") == CommandResult { stdout: expected }
  })
}

test "each option" with scenarios {
  with_tool(() => {
    expect run_command("-w 8 story").stdout.contains(": 1 echo,")
    expect run_command("-i doors -i silk story").stdout.starts_with("15 words: 0 echoes,")
    expect run_command("-c A story").stdout.starts_with("8 words: 0 echoes,")
    expect run_command("-n 1 story").stdout.contains("said.\n\n…and 1 more, which --all lists.\n")
    expect run_command("-n 1 --all story") == run_command("story")
    expect run_command("--help").stdout.contains("usage")
  })
}

test "an ignored word is ignored in the singular and the plural" with scenarios {
  input = """
    The taxis waited by the buses, and more taxis came behind other buses.
    One menu lay on another menu.

    """

  expected = """
    19 words: 0 echoes, 0 repeated openings, 0 repeats spared.

    """

  with_tool(() => {
    write_file("ignore.txt", "taxi\nbus\nmenus\n")
    expect run_command("-i ignore.txt", input: input) == CommandResult { stdout: expected }
  })
}

test "a noun in i or s echoes its plural" with scenarios {
  input = """
    She hailed a taxi, but all the taxis were full.
    The bus left, and no more buses came.

    """

  expected = """
    ECHOES

    1. "taxi" twice, 4 words apart (score 113)
       1:14                      She hailed a [taxi], but all the taxis were…
       1:32       …hailed a taxi, but all the [taxis] were full. The bus left,…

    2. "bus" twice, 5 words apart (score 110)
       2:5          …the taxis were full. The [bus] left, and no more buses…
       2:27        …The bus left, and no more [buses] came.

    18 words: 2 echoes, 0 repeated openings, 0 repeats spared.

    """

  with_tool(() => {
    expect run_command("", input: input) == CommandResult { stdout: expected }
  })
}

test "an adjective in -ic or -ble echoes its adverb" with scenarios {
  input = """
    A frantic bird beat frantically at the pane.
    His feeble hand rose, and then it fell feebly.

    """

  expected = """
    ECHOES

    1. "frantic" twice, 3 words apart (score 117)
       1:3                                  A [frantic] bird beat frantically at…
       1:21               A frantic bird beat [frantically] at the pane. His feeble…

    2. "feeble" twice, 7 words apart (score 105)
       2:5                  …at the pane. His [feeble] hand rose, and then it…
       2:40           …rose, and then it fell [feebly].

    17 words: 2 echoes, 0 repeated openings, 0 repeats spared.

    """

  with_tool(() => {
    expect run_command("", input: input) == CommandResult { stdout: expected }
  })
}

test "a word echoes its own forms, and not its lookalikes" with scenarios {
  input = """
    The new bell rang with the news, and his belly shook.
    An iris stood among irises, numb as he numbly waited.

    """

  expected = """
    ECHOES

    1. "iris" twice, 3 words apart (score 117)
       2:4           …and his belly shook. An [iris] stood among irises, numb…
       2:21       …shook. An iris stood among [irises], numb as he numbly waited.

    2. "numb" twice, 3 words apart (score 117)
       2:29         …iris stood among irises, [numb] as he numbly waited.
       2:40         …among irises, numb as he [numbly] waited.

    21 words: 2 echoes, 0 repeated openings, 0 repeats spared.

    """

  with_tool(() => {
    expect run_command("", input: input) == CommandResult { stdout: expected }
  })
}

test "openings have their own section" with scenarios {
  with_tool(() => {
    expect run_command("", input: "It was cold.\nIt was late.").stdout
      .starts_with("SENTENCE OPENINGS\n\n1. \"It was\" twice, 3 words apart")
  })
}

test "deliberate repetition is only listed on request" with scenarios {
  input = "A deep, deep well."
  with_tool(() => {
    expect run_command("", input: input).stdout
      == "4 words: 0 echoes, 0 repeated openings, 1 repeat spared.\n"
    expect run_command("-d", input: input).stdout
      .starts_with("DELIBERATE\n\n1. \"deep\" twice, 1 word apart (a doubling)\n   1:3 ")
  })
}

test "a name doesn't echo, and is listed on request" with scenarios {
  with_tool(() => {
    expect run_command("-d", input: "Mara ran to Mara's aunt.").stdout
      == "Free to repeat, as names: Mara\n\n5 words: 0 echoes, 0 repeated openings, 0 repeats spared.\n"
  })
}

test "a speaker's name doesn't echo" with scenarios {
  input = """
    "Come in," Tom said. She nodded. "Sit down," Tom said.

    """

  expected = """
    Free to repeat, as names: Tom

    10 words: 0 echoes, 0 repeated openings, 0 repeats spared.

    """

  with_tool(() => {
    expect run_command("-d", input: input) == CommandResult { stdout: expected }
  })
}

test "curly quotation marks show a speaker's name too" with scenarios {
  input = """
    ‘Not now,’ Ines said. The kettle sang. “Very well,” Bram muttered.
    ‘Thank you,’ Ines whispered. “Goodnight,” Bram said.

    """

  expected = """
    Free to repeat, as names: Ines, Bram

    18 words: 0 echoes, 0 repeated openings, 0 repeats spared.

    """

  with_tool(() => {
    expect run_command("-d", input: input) == CommandResult { stdout: expected }
  })
}

test "a capital that opens a quotation isn't a name" with scenarios {
  input = """
    She said, "Gossamer is fine." He whispered, "Gossamer tears."

    """

  expected = """
    ECHOES

    1. "Gossamer" twice, 5 words apart (score 110)
       1:12                        She said, "[Gossamer] is fine." He whispered,…
       1:46         …is fine." He whispered, "[Gossamer] tears."

    9 words: 1 echo, 0 repeated openings, 0 repeats spared.

    """

  with_tool(() => {
    expect run_command("-d", input: input) == CommandResult { stdout: expected }
  })
}

test "a long paragraph that starts like a heading is searched" with scenarios {
  input = """
    The gossamer hung.

    Chapter one. That was all he had written, and it was all that he would write while the gossamer lay there.

    """

  expected = """
    ECHOES

    1. "gossamer" twice, 20 words apart (score 90)
       1:5                                The [gossamer] hung. Chapter one. That…
       3:88         …he would write while the [gossamer] lay there.

    24 words: 1 echo, 0 repeated openings, 0 repeats spared.

    """

  with_tool(() => {
    expect run_command("", input: input) == CommandResult { stdout: expected }
  })
}

test "a heading may have twenty words, or any number in Markdown" with scenarios {
  input = """
    The gossamer hung.

    Chapter 2: In Which She Goes Down to the Well and Finds That It Is Not as She Left It

    A gossamer thread.

    # Chapter 3: In Which She Goes Down to the Well and Finds That It Is Not as She Left It at All

    Her gossamer tore.

    """

  expected = """
    9 words: 0 echoes, 0 repeated openings, 0 repeats spared.

    """

  with_tool(() => {
    expect run_command("", input: input) == CommandResult { stdout: expected }
  })
}

test "a word that's only in two repeated phrases has no entry" with scenarios {
  input = """
    The storm lantern swung. We saw lantern light on it. Her storm lantern fell, and his lantern light died.

    """

  expected = """
    ECHOES

    1. "storm lantern" twice, 10 words apart (score 130)
       1:5                                The [storm lantern] swung. We saw lantern…
       1:58         …lantern light on it. Her [storm lantern] fell, and his lantern…

    2. "lantern light" twice, 10 words apart (score 114)
       1:33            …lantern swung. We saw [lantern light] on it. Her storm lantern…
       1:86            …lantern fell, and his [lantern light] died.

    19 words: 2 echoes, 0 repeated openings, 0 repeats spared.

    """

  with_tool(() => {
    expect run_command("-d", input: input) == CommandResult { stdout: expected }
  })
}

test "a word of two repeated phrases keeps its entry if it's also used alone" with scenarios {
  input = """
    The storm lantern swung. We saw lantern light on it. Her storm lantern fell, and his lantern light died. I had a lantern too.

    """

  expected = """
    ECHOES

    1. "storm lantern" twice, 10 words apart (score 130)
       1:5                                The [storm lantern] swung. We saw lantern…
       1:58         …lantern light on it. Her [storm lantern] fell, and his lantern…

    2. "lantern light" twice, 10 words apart (score 111)
       1:33            …lantern swung. We saw [lantern light] on it. Her storm lantern…
       1:86            …lantern fell, and his [lantern light] died. I had a lantern too.

    3. "lantern" 5 times, the closest 4 words apart (score 100)
       1:11                         The storm [lantern] swung. We saw lantern…
       1:33            …lantern swung. We saw [lantern] light on it. Her storm…
       1:64           …light on it. Her storm [lantern] fell, and his lantern…
       1:86            …lantern fell, and his [lantern] light died. I had a…
       1:114             …light died. I had a [lantern] too.

    24 words: 3 echoes, 0 repeated openings, 0 repeats spared.

    """

  with_tool(() => {
    expect run_command("", input: input) == CommandResult { stdout: expected }
  })
}

test "a phrase whose uses overlap has one entry" with scenarios {
  input = """
    It went drip, drip all night, then drip, drip, drip, and at dawn drip, drip again.

    """

  expected = """
    ECHOES

    1. "drip, drip" 4 times, the closest 5 words apart (score 120)
       1:9                            It went [drip, drip] all night, then drip,…
       1:36       …drip, drip all night, then [drip, drip], drip, and at dawn drip,…
       1:42       …drip all night, then drip, [drip, drip], and at dawn drip, drip…
       1:66          …drip, drip, and at dawn [drip, drip] again.

    16 words: 1 echo, 0 repeated openings, 0 repeats spared.

    """

  with_tool(() => {
    expect run_command("-d", input: input) == CommandResult { stdout: expected }
  })
}

test "an ordinal after Chapter makes a break" with scenarios {
  input = """
    The gossamer hung.

    Chapter First

    A gossamer thread.

    Chapter the Second

    Her gossamer tore.

    CHAPTER THE TWENTY-FIRST: The Well

    His gossamer shone.

    """

  expected = """
    12 words: 0 echoes, 0 repeated openings, 0 repeats spared.

    """

  with_tool(() => {
    expect run_command("-d", input: input) == CommandResult { stdout: expected }
  })
}

test "a comma outside the quotation mark shows a speaker's name too" with scenarios {
  input = """
    "Come in", Tom said. She nodded. "Sit down", Tom said.
    ‘Not now’, Ines muttered. The kettle sang. “Very well”, Ines whispered.

    """

  expected = """
    Free to repeat, as names: Tom, Ines

    21 words: 0 echoes, 0 repeated openings, 0 repeats spared.

    """

  with_tool(() => {
    expect run_command("-d", input: input) == CommandResult { stdout: expected }
  })
}

test "prose with an ordinal, and a number with a full stop, aren't breaks" with scenarios {
  input = """
    The gossamer hung.

    Chapter the second was dull.

    Two.

    2. The Well

    A gossamer thread.

    """

  expected = """
    ECHOES

    1. "gossamer" twice, 12 words apart (score 97)
       1:5                                The [gossamer] hung. Chapter the second…
       9:3          …dull. Two. 2. The Well A [gossamer] thread.

    15 words: 1 echo, 0 repeated openings, 0 repeats spared.

    """

  with_tool(() => {
    expect run_command("", input: input) == CommandResult { stdout: expected }
  })
}

test "bad options and unreadable files exit with 2" with scenarios {
  with_tool(() => {
    missing = CommandResult { exit_code: 2, stderr: "echoes: \"x\": no such file or folder\n" }
    expect run_command("x") == missing and run_command("-i x story") == missing
    expect run_command("-w 0 story").exit_code == 2
    expect run_command("--chapter= story").exit_code == 2

    for byte in [u8(0), 0xe9] {
      write_file("bad", concat(["one\ncaf", [byte]]))
      expect run_command("bad") == CommandResult {
        exit_code: 2,
        stderr: "echoes: bad isn't plain UTF-8 text, at line 2, column 4\n",
      }
    }
  })
}

test "a byte-order mark isn't a column of a fault's position" with scenarios {
  with_tool(() => {
    for byte in [u8(0), 0xe9] {
      write_file("bad", concat(["\u{feff}caf", [byte]]))
      expect run_command("bad").stderr.ends_with("at line 1, column 4\n")
    }
  })
}

test "a reader that goes away ends the tool with 141" with scenarios {
  with_tool(() => {
    process = start_command("story")
    process.close_output()
    expect process.wait_for_exit(1m) == 141
  })
}

test "damaged input is only refused if it's no longer text" (at: u8, byte: u8) with scenarios {
  var damaged = copy story.bytes
  damaged[at % damaged.size] = byte
  is_text = byte != 0 and damaged.utf8() is not none
  with_tool(() => {
    write_file("damaged", damaged)
    expect run_command("damaged").exit_code == if is_text { 0 } else { 2 }
  })
}

test "the report is the plain version's" (seed: u32, size: u8, reach: u8) with scenarios {
  input = samples.manuscript(seed, size) + each("", "\n#\n{samples.crowded(seed)}")
  window = Int(reach) + 1
  plain = plain_manuscript.Manuscript(input, "door", ["* * *"])
  layout = plain_report.Layout { top: none, lists_deliberate: true }
  expected = plain_report.render(plain, plain_echoes.find(plain, window), layout)
  with_tool(() => {
    expect run_command("-a -d -i doors -c '* * *' -w {window}", input: input)
      == CommandResult { stdout: expected }
  })
}
