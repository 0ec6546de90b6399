// Runs the command on manuscripts with comments in them.
import server/scenarios
import ../main { report_of }

with scenarios

test "a comment's words aren't searched or counted" {
  input = """
    A gossamer thread hung from the gate. <!-- gossamer again? -->

    """

  expected = """
    7 words: 0 echoes, 0 repeated openings, 0 repeats spared.

    """

  expect report_of("", input) == expected
}

test "a comment adds nothing to a distance" {
  input = """
    The kestrel hung over the weir. <!-- Does a kestrel hunt at dusk? Check. -->
    Then the kestrel was gone.

    """

  expected = """
    ECHOES

    1. "kestrel" twice, 7 words apart (score 105)
       1:5                                The [kestrel] hung over the weir. Then…
       2:10          …over the weir. Then the [kestrel] was gone.

    11 words: 1 echo, 0 repeated openings, 0 repeats spared.

    """

  expect report_of("-w 7", input) == expected
}

test "a comment separates words, and a phrase may run across it" {
  input = """
    She raised the storm <!-- or hurricane? -->
    lantern and waited.
    Nobody saw her storm<!---->lantern.

    """

  expected = """
    ECHOES

    1. "storm lantern" twice, 7 words apart (score 138)
       1:16                    She raised the [storm lantern] and waited. Nobody saw her…
       3:16       …and waited. Nobody saw her [storm lantern].

    12 words: 1 echo, 0 repeated openings, 0 repeats spared.

    """

  expect report_of("", input) == expected
}

test "a use after a comment has the column where it was written" {
  input = "<!-- café -->A moth <!-- again? --> met<!---->a moth.\n"
  typed = report_of("", " A moth   met a moth.\n")
  expected = typed.replace("1:17", "1:49").replace("1:4 ", "1:16")
  expect expected != typed and report_of("", input) == expected
}

test "a comment has no say in what's a name" {
  input = """
    She waved to Mark. <!-- mark this for later -->
    Nobody else had seen Mark.

    """

  expected = """
    Free to repeat, as names: Mark

    9 words: 0 echoes, 0 repeated openings, 0 repeats spared.

    """

  expect report_of("-d", input) == expected
}

test "a line may have several comments, which don't nest" {
  input = """
    A moth <!-- one moth --> flew <!-- two <!-- moths --> home --> late.

    """

  expected = """
    5 words: 0 echoes, 0 repeated openings, 0 repeats spared.

    """

  expect report_of("", input) == expected
}

test "a comment that isn't closed on its line is prose" {
  input = """
    A moth flew in. <!-- is the
    moth too much? -->

    """

  expected = """
    ECHOES

    1. "moth" twice, 5 words apart (score 110)
       1:3                                  A [moth] flew in. <!-- is the moth…
       2:1        A moth flew in. <!-- is the [moth] too much? -->

    9 words: 1 echo, 0 repeated openings, 0 repeats spared.

    """

  expect report_of("", input) == expected
}

test "a long comment doesn't bring back a kept entry" {
  note = "Is it brass or tin? It was tin in the first draft, and brass at the café. "
  input = """
    Her lantern stood there. <!-- {note.repeat(4)}-->
    At six she lit the lantern and sat down.

    """

  kept = """
    ECHOES

    1. "lantern" twice, 8 words apart (score 103)
       1:5                                Her [lantern] stood there. At six she…
       2:20        …there. At six she lit the [lantern] and sat down.

    13 words: 1 echo, 0 repeated openings, 0 repeats spared.

    """

  expected = """
    KEPT

    1. "lantern" twice, 8 words apart (score 103)
       1:5                                Her [lantern] stood there. At six she…
       2:20        …there. At six she lit the [lantern] and sat down.

    13 words: 0 echoes, 0 repeated openings, 0 repeats spared, 1 kept.

    """

  expect report_of("-k kept.txt -d", input, [("kept.txt", kept)]) == expected
}

test "ignore lists and saved reports have no Markdown comments" {
  expect report_of("-i ignore.txt story", files: [("ignore.txt", "<!-- door gossamer -->")])
    .starts_with("15 words: 0 echoes,")

  seen = report_of("story").replace("mist was", "mist<!---->was")
  expect report_of("-k kept.txt story", files: [("kept.txt", seen)]).ends_with(" 0 kept.\n")
}
