// Runs the command on sentences that open alike.
import server/scenarios
import ../main { report_of }

with scenarios

test "openings have their own section" {
  expect report_of("", "It was cold.\nIt was late.")
    .starts_with("SENTENCE OPENINGS\n\n1. \"It was\" twice, 3 words apart")
}

test "a run of openings is listed though its first or last sentences repeat in another way" {
  input = """
    The ferry came. The ferry left. The rain began. She cursed the ferry.

    # 2

    He wept. He ran. He ran.

    """

  expected = """
    ECHOES

    1. "ferry" 3 times, the closest 3 words apart (score 111)
       1:5                                The [ferry] came. The ferry left. The…
       1:21               The ferry came. The [ferry] left. The rain began. She…
       1:64       …rain began. She cursed the [ferry].

    SENTENCE OPENINGS

    1. "He" 3 times, the closest 2 words apart (score 76)
       5:1                                    [He] wept. He ran. He ran.
       5:10                          He wept. [He] ran. He ran.
       5:18                  He wept. He ran. [He] ran.

    2. "The" 3 times, the closest 3 words apart (score 70)
       1:1                                    [The] ferry came. The ferry…
       1:17                   The ferry came. [The] ferry left. The rain…
       1:33            …came. The ferry left. [The] rain began. She cursed the…

    DELIBERATE

    1. "ran" twice, 2 words apart (a refrain)
       5:13                       He wept. He [ran]. He ran.
       5:21               He wept. He ran. He [ran].

    19 words: 1 echo, 2 repeated openings, 1 repeat spared.

    """

  expect report_of("-d", input) == expected
}

test "a run's distance leaves out neighbors that are the same sentence" {
  input = """
    It was so very late. It was. It was.

    """

  expected = """
    SENTENCE OPENINGS

    1. "It was" 3 times, the closest 5 words apart (score 80)
       1:1                                    [It was] so very late. It was. It…
       1:22              It was so very late. [It was]. It was.
       1:30        …was so very late. It was. [It was].

    9 words: 0 echoes, 1 repeated opening, 0 repeats spared.

    """

  expect report_of("", input) == expected
}

test "an opening is listed if its uses lie in separate uses of a phrase" {
  input = """
    He lit the lantern. It was gossamer by the lantern. It was. Gossamer burns.

    """

  expected = """
    ECHOES

    1. "lantern. It was gossamer" twice, 6 words apart (score 145)
       1:12                        He lit the [lantern. It was gossamer] by the lantern. It was.…
       1:44           …It was gossamer by the [lantern. It was. Gossamer] burns.

    SENTENCE OPENINGS

    1. "It was" twice, 6 words apart (score 57)
       1:21               He lit the lantern. [It was] gossamer by the lantern.…
       1:53         …gossamer by the lantern. [It was]. Gossamer burns.

    14 words: 1 echo, 1 repeated opening, 0 repeats spared.

    """

  expect report_of("", input) == expected
}
