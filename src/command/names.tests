// Runs the command on names, speakers and dialogue tags.
import server/scenarios
import ../main { report_of }

with scenarios

test "a name doesn't echo, and is listed on request" {
  expect report_of("-d", "Mara ran to Mara's aunt.")
    == "Free to repeat, as names: Mara\n\n5 words: 0 echoes, 0 repeated openings, 0 repeats spared.\n"
}

test "a name that folds with an ordinary word is still a name, and a separate word" {
  input = """
    He carried it to Carrie, and Carrie's aunt carries it now.

    # 2

    "Come in," Matt said. Matt stood on the mat.

    """

  expected = """
    ECHOES

    1. "carried" twice, 7 words apart (score 70)
       1:4                                 He [carried] it to Carrie, and Carrie's…
       1:44        …Carrie, and Carrie's aunt [carries] it now.

    Free to repeat, as names: Carrie, Matt

    20 words: 1 echo, 0 repeated openings, 0 repeats spared.

    """

  expect report_of("-d", input) == expected
}

test "only its own spelling in lower case stops a name" {
  input = """
    She marked a rose.

    # 2

    He waved to Mark, but Mark left.

    # 3

    He spoke to Rose, but Rose stayed.

    """

  expected = """
    ECHOES

    1. "Rose" twice, 2 words apart (score 117)
       9:13                       He spoke to [Rose], but Rose stayed.
       9:23             He spoke to Rose, but [Rose] stayed.

    Free to repeat, as names: Mark

    18 words: 1 echo, 0 repeated openings, 0 repeats spared.

    """

  expect report_of("-d", input) == expected
}

test "a speaker's name doesn't echo" {
  input = """
    "Come in," Tom said. She nodded. "Sit down," Tom said.

    """

  expected = """
    Free to repeat, as names: Tom

    10 words: 0 echoes, 0 repeated openings, 0 repeats spared.

    """

  expect report_of("-d", input) == expected
}

test "curly quotation marks show a speaker's name too" {
  input = """
    ‘Not now,’ Ines said. The kettle sang. “Very well,” Bram muttered.
    ‘Thank you,’ Ines whispered. “Goodnight,” Bram said.

    """

  expected = """
    Free to repeat, as names: Ines, Bram

    18 words: 0 echoes, 0 repeated openings, 0 repeats spared.

    """

  expect report_of("-d", input) == expected
}

test "a comma outside the quotation mark shows a speaker's name too" {
  input = """
    "Come in", Tom said. She nodded. "Sit down", Tom said.
    ‘Not now’, Ines muttered. The kettle sang. “Very well”, Ines whispered.

    """

  expected = """
    Free to repeat, as names: Tom, Ines

    21 words: 0 echoes, 0 repeated openings, 0 repeats spared.

    """

  expect report_of("-d", input) == expected
}

test "a capital that opens a quotation isn't a name" {
  input = """
    She said, "Gossamer is fine." He whispered, "Gossamer tears."

    """

  expected = """
    ECHOES

    1. "Gossamer" twice, 5 words apart (score 110)
       1:12                        She said, "[Gossamer] is fine." He whispered,…
       1:46         …is fine." He whispered, "[Gossamer] tears."

    9 words: 1 echo, 0 repeated openings, 0 repeats spared.

    """

  expect report_of("-d", input) == expected
}

test "a repeated dialogue tag is an echo" {
  input = """
    "Who is it?" I whispered. Nobody came. "Is that you?" I whispered.

    """

  expected = """
    ECHOES

    1. "whispered" twice, 7 words apart (score 105)
       1:16                    "Who is it?" I [whispered]. Nobody came. "Is that…
       1:57           …came. "Is that you?" I [whispered].

    12 words: 1 echo, 0 repeated openings, 0 repeats spared.

    """

  expect report_of("-d", input) == expected
}

test "a tag may start with a name or a title, and is only a refrain along with its speech" {
  input = """
    “Run!” Tom bellowed. We looked at Tom. “Faster…” Tom bellowed.

    # 2

    "Who?" Mr. Pell muttered. Nobody came. "Well..." Mr. Pell muttered.

    # 3

    "Jump!" I shrieked. Nobody did. "Jump!" I shrieked.

    # 4

    "Who?" She was cold. She was early.

    """

  expected = """
    ECHOES

    1. "muttered" twice, 6 words apart (score 107)
       5:17                   "Who?" Mr. Pell [muttered]. Nobody came. "Well..."…
       5:59         …came. "Well..." Mr. Pell [muttered].

    2. "bellowed" twice, 7 words apart (score 105)
       1:12                        “Run!” Tom [bellowed]. We looked at Tom.…
       1:54            …at Tom. “Faster…” Tom [bellowed].

    SENTENCE OPENINGS

    1. "She was" twice, 3 words apart (score 67)
       13:8                            "Who?" [She was] cold. She was early.
       13:22             "Who?" She was cold. [She was] early.

    35 words: 2 echoes, 1 repeated opening, 1 repeat spared.

    """

  expect report_of("", input) == expected
}

test "a speaker who only follows a question or a cry isn't a name" {
  input = """
    "Who?" Tom asked. "Run!" Tom said.

    """

  expected = """
    ECHOES

    1. "Tom" twice, 3 words apart (score 117)
       1:8                             "Who?" [Tom] asked. "Run!" Tom said.
       1:26          "Who?" Tom asked. "Run!" [Tom] said.

    6 words: 1 echo, 0 repeated openings, 0 repeats spared.

    """

  expect report_of("-d", input) == expected
}

test "a name includes its spelling in capitals, or all its forms if none is in lower case" {
  input = """
    The mat lay there. He met Matt. "MATT!" she cried. MATT ran to the mats.
    We saw Pell, and then the Pells.

    """

  expected = """
    ECHOES

    1. "mat" twice, 13 words apart (score 96)
       1:5                                The [mat] lay there. He met Matt.…
       1:68       …she cried. MATT ran to the [mats]. We saw Pell, and then the…

    Free to repeat, as names: Matt, Pell

    22 words: 1 echo, 0 repeated openings, 0 repeats spared.

    """

  expect report_of("-d", input) == expected
}
