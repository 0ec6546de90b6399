// Runs the command on chapter breaks, and on lines that only look like them.
import server/scenarios
import ../main { report_of }

with scenarios

test "a long paragraph that starts like a heading is searched" {
  input = """
    The gossamer hung.

    Chapter one. That was all he had written, and it was all that he would write while the gossamer lay there.

    """

  expected = """
    ECHOES

    1. "gossamer" twice, 20 words apart (score 90)
       1:5                                The [gossamer] hung. Chapter one. That…
       3:88         …he would write while the [gossamer] lay there.

    24 words: 1 echo, 0 repeated openings, 0 repeats spared.

    """

  expect report_of("", input) == expected
}

test "a heading may have twenty words, or any number in Markdown" {
  input = """
    The gossamer hung.

    Chapter 2: In Which She Goes Down to the Well and Finds That It Is Not as She Left It

    A gossamer thread.

    # Chapter 3: In Which She Goes Down to the Well and Finds That It Is Not as She Left It at All

    Her gossamer tore.

    """

  expected = """
    9 words: 0 echoes, 0 repeated openings, 0 repeats spared.

    """

  expect report_of("", input) == expected
}

test "an ordinal after Chapter makes a break" {
  input = """
    The gossamer hung.

    Chapter First

    A gossamer thread.

    Chapter the Second

    Her gossamer tore.

    CHAPTER THE TWENTY-FIRST: The Well

    His gossamer shone.

    """

  expected = """
    12 words: 0 echoes, 0 repeated openings, 0 repeats spared.

    """

  expect report_of("-d", input) == expected
}

test "prose with an ordinal, and a number with a full stop, aren't breaks" {
  input = """
    The gossamer hung.

    Chapter the second was dull.

    Two.

    2. The Well

    A gossamer thread.

    """

  expected = """
    ECHOES

    1. "gossamer" twice, 12 words apart (score 97)
       1:5                                The [gossamer] hung. Chapter the second…
       9:3          …dull. Two. 2. The Well A [gossamer] thread.

    15 words: 1 echo, 0 repeated openings, 0 repeats spared.

    """

  expect report_of("", input) == expected
}

test "a comment beside or above a heading leaves it a break" {
  note = "This is too slow, so cut the walk to the mill and start it at the gate"
  input = """
    A moth.

    Chapter 2 <!-- {note}, when she has the letter. -->

    Her moth.
    <!-- move the next one? -->
    3 <!-- or 4 -->

    His moth.

    """

  expected = """
    6 words: 0 echoes, 0 repeated openings, 0 repeats spared.

    """

  expect report_of("", input) == expected
}

test "a comment can mark a chapter break" {
  input = """
    A moth.

    <!-- scene 2 -->

    Her moth.
      <!-- scene 3 --> The Well
    His moth.
    <!-- cut? --> * * *
    My moth. <!-- scene of the moth -->

    """

  expected = """
    8 words: 0 echoes, 0 repeated openings, 0 repeats spared.

    """

  expect report_of("-c '<!-- scene' -c '* * *'", input) == expected
}

test "a marker that ends in a space doesn't match a longer word" {
  input = """
    Day 1

    Daylight lay on the gossamer, and more gossamer hung there.

    Day

    Her gossamer tore.

    """

  expected = """
    ECHOES

    1. "gossamer" twice, 3 words apart (score 111)
       3:21               Daylight lay on the [gossamer], and more gossamer hung…
       3:40        …on the gossamer, and more [gossamer] hung there.

    13 words: 1 echo, 0 repeated openings, 0 repeats spared.

    """

  expect report_of("-c 'Day '", input) == expected
}

test "an underlined title and a lone numeral are breaks, and a scene break isn't" {
  input = """
    A moth.

    The Moth
    ========

    Her moth.

    XII

    His moth.

    * * *

    My moth.

    """

  expected = """
    ECHOES

    1. "moth" twice, 2 words apart (score 113)
       10:5                               His [moth]. * * * My moth.
       14:4                His moth. * * * My [moth].

    8 words: 1 echo, 0 repeated openings, 0 repeats spared.

    """

  expect report_of("", input) == expected
}
