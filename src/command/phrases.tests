// Runs the command on repeated phrases, and on repetition that was meant.
import server/scenarios
import ../main { report_of }

with scenarios

test "a word that's only in two repeated phrases has no entry" {
  input = """
    The storm lantern swung. We saw lantern light on it. Her storm lantern fell, and his lantern light died.

    """

  expected = """
    ECHOES

    1. "storm lantern" twice, 10 words apart (score 130)
       1:5                                The [storm lantern] swung. We saw lantern…
       1:58         …lantern light on it. Her [storm lantern] fell, and his lantern…

    2. "lantern light" twice, 10 words apart (score 114)
       1:33            …lantern swung. We saw [lantern light] on it. Her storm lantern…
       1:86            …lantern fell, and his [lantern light] died.

    19 words: 2 echoes, 0 repeated openings, 0 repeats spared.

    """

  expect report_of("-d", input) == expected
}

test "a word of two repeated phrases keeps its entry if it's also used alone" {
  input = """
    The storm lantern swung. We saw lantern light on it. Her storm lantern fell, and his lantern light died. I had a lantern too.

    """

  expected = """
    ECHOES

    1. "storm lantern" twice, 10 words apart (score 130)
       1:5                                The [storm lantern] swung. We saw lantern…
       1:58         …lantern light on it. Her [storm lantern] fell, and his lantern…

    2. "lantern light" twice, 10 words apart (score 111)
       1:33            …lantern swung. We saw [lantern light] on it. Her storm lantern…
       1:86            …lantern fell, and his [lantern light] died. I had a lantern too.

    3. "lantern" 5 times, the closest 4 words apart (score 100)
       1:11                         The storm [lantern] swung. We saw lantern…
       1:33            …lantern swung. We saw [lantern] light on it. Her storm…
       1:64           …light on it. Her storm [lantern] fell, and his lantern…
       1:86            …lantern fell, and his [lantern] light died. I had a…
       1:114             …light died. I had a [lantern] too.

    24 words: 3 echoes, 0 repeated openings, 0 repeats spared.

    """

  expect report_of("", input) == expected
}

test "a phrase whose uses overlap has one entry" {
  input = """
    It went drip, drip all night, then drip, drip, drip, and at dawn drip, drip again.

    """

  expected = """
    ECHOES

    1. "drip, drip" 4 times, the closest 5 words apart (score 120)
       1:9                            It went [drip, drip] all night, then drip,…
       1:36       …drip, drip all night, then [drip, drip], drip, and at dawn drip,…
       1:42       …drip all night, then drip, [drip, drip], and at dawn drip, drip…
       1:66          …drip, drip, and at dawn [drip, drip] again.

    16 words: 1 echo, 0 repeated openings, 0 repeats spared.

    """

  expect report_of("-d", input) == expected
}

test "deliberate repetition is only listed on request" {
  input = "A deep, deep well."
  expect report_of("", input) == "4 words: 0 echoes, 0 repeated openings, 1 repeat spared.\n"
  expect report_of("-d", input)
    .starts_with("DELIBERATE\n\n1. \"deep\" twice, 1 word apart (a doubling)\n   1:3 ")
}
