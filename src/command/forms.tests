// Runs the command on the forms of a word, in a manuscript and on the ignore list.
import server/scenarios
import ../main { report_of }

with scenarios

test "a noun in i or s echoes its plural" {
  input = """
    She hailed a taxi, but all the taxis were full.
    The bus left, and no more buses came.

    """

  expected = """
    ECHOES

    1. "taxi" twice, 4 words apart (score 113)
       1:14                      She hailed a [taxi], but all the taxis were…
       1:32       …hailed a taxi, but all the [taxis] were full. The bus left,…

    2. "bus" twice, 5 words apart (score 110)
       2:5          …the taxis were full. The [bus] left, and no more buses…
       2:27        …The bus left, and no more [buses] came.

    18 words: 2 echoes, 0 repeated openings, 0 repeats spared.

    """

  expect report_of("", input) == expected
}

test "an adjective in -ic or -ble echoes its adverb" {
  input = """
    A frantic bird beat frantically at the pane.
    His feeble hand rose, and then it fell feebly.

    """

  expected = """
    ECHOES

    1. "frantic" twice, 3 words apart (score 117)
       1:3                                  A [frantic] bird beat frantically at…
       1:21               A frantic bird beat [frantically] at the pane. His feeble…

    2. "feeble" twice, 7 words apart (score 105)
       2:5                  …at the pane. His [feeble] hand rose, and then it…
       2:40           …rose, and then it fell [feebly].

    17 words: 2 echoes, 0 repeated openings, 0 repeats spared.

    """

  expect report_of("", input) == expected
}

test "a word echoes its own forms, and not its lookalikes" {
  input = """
    The new bell rang with the news, and his belly shook.
    An iris stood among irises, numb as he numbly waited.

    """

  expected = """
    ECHOES

    1. "iris" twice, 3 words apart (score 117)
       2:4           …and his belly shook. An [iris] stood among irises, numb…
       2:21       …shook. An iris stood among [irises], numb as he numbly waited.

    2. "numb" twice, 3 words apart (score 117)
       2:29         …iris stood among irises, [numb] as he numbly waited.
       2:40         …among irises, numb as he [numbly] waited.

    21 words: 2 echoes, 0 repeated openings, 0 repeats spared.

    """

  expect report_of("", input) == expected
}

test "a contraction of grammar words doesn't echo" {
  input = """
    She would've gone, but he would’ve stayed.
    I shouldn't've, and you shouldn't've either.
    So that'll do, if there'd been none, and that'll be all there'd be.
    Help yourselves, and seat yourselves.

    """

  expected = """
    31 words: 0 echoes, 0 repeated openings, 0 repeats spared.

    """

  expect report_of("-d", input) == expected
}

test "an ignored word is ignored in the singular and the plural" {
  input = """
    The taxis waited by the buses, and more taxis came behind other buses.
    One menu lay on another menu.

    """

  expected = """
    19 words: 0 echoes, 0 repeated openings, 0 repeats spared.

    """

  expect report_of("-i ignore.txt", input, [("ignore.txt", "taxi\nbus\nmenus\n")]) == expected
}

test "an ignored word can be inside a phrase, and a comment on the list ignores nothing" {
  input = """
    A gossamer moth cocoon hung by her gossamer moth cocoon, and one more moth.

    """

  expected = """
    ECHOES

    1. "gossamer moth cocoon" twice, 6 words apart (score 140)
       1:3                                  A [gossamer moth cocoon] hung by her gossamer moth…
       1:36          …moth cocoon hung by her [gossamer moth cocoon], and one more moth.

    14 words: 1 echo, 0 repeated openings, 0 repeats spared.

    """

  expect report_of("-i ignore.txt", input, [("ignore.txt", "MOTHS  # not gossamer\n")]) == expected
}
