// Runs the command with --keep.
import server/scenarios
import ../main { ferry, report_of, run_once }

with scenarios

test "a kept entry frees its place in the top entries" {
  earlier = """
    The same lamp, on purpose:

    1. "storm lantern" twice, 54 words apart (score 109)
       4:1        …gossamer. Ines carried the [storm lantern] down to the landing, step…
       10:1        …by the glimmer of its own [storm lantern]. The ferry nudged the…

    """

  expected = """
    ECHOES

    1. "ferry" twice, 14 words apart (score 95)
       9:10       …under the planks. When the [ferry] came, Ines knew it by the…
       10:20      …its own storm lantern. The [ferry] nudged the posts and…

    2. "glimmered" twice, 18 words apart (score 91)
       7:1          …her cheek, and something [glimmered] in the deep, deep water…
       9:42        …came, Ines knew it by the [glimmer] of its own storm lantern.…

    …and 2 more, which --all lists.

    SENTENCE OPENINGS

    1. "She was" 3 times, the closest 3 words apart (score 87)
       5:1         …step by step, and waited. [She was] cold. She was early. She…
       5:15        …and waited. She was cold. [She was] early. She was not, she…
       5:30         …was cold. She was early. [She was] not, she told herself,…

    81 words: 4 echoes, 1 repeated opening, 2 repeats spared, 1 kept.

    """

  expect report_of("--keep keep.txt -n 2", ferry, [("keep.txt", earlier)]) == expected
}

test "entries stay kept when they move, and their lines are wrapped anew" {
  earlier = """
    ECHOES

    1. "storm lantern" twice, 54 words apart (score 109)
       4:1        …gossamer. Ines carried the [storm lantern] down to the landing, step…
       10:1        …by the glimmer of its own [storm lantern]. The ferry nudged the…

    2. "ferry" twice, 14 words apart (score 95)
       9:10       …under the planks. When the [ferry] came, Ines knew it by the…
       10:20      …its own storm lantern. The [ferry] nudged the posts and…

    3. "glimmered" twice, 18 words apart (score 91)
       7:1          …her cheek, and something [glimmered] in the deep, deep water…
       9:42        …came, Ines knew it by the [glimmer] of its own storm lantern.…

    4. "gossamer" twice, 29 words apart (score 79)
       3:37       …over the water meadow like [gossamer]. Ines carried the storm…
       6:11          …told herself, afraid. A [gossamer] thread brushed her cheek,…

    5. "water" twice, 44 words apart (score 44)
       3:19                 Mist lay over the [water] meadow like gossamer. Ines…
       7:29                …in the deep, deep [water] under the planks. When the…

    SENTENCE OPENINGS

    1. "She was" 3 times, the closest 3 words apart (score 87)
       5:1         …step by step, and waited. [She was] cold. She was early. She…
       5:15        …and waited. She was cold. [She was] early. She was not, she…
       5:30         …was cold. She was early. [She was] not, she told herself,…

    81 words: 5 echoes, 1 repeated opening, 2 repeats spared.

    """

  input = """
    # Before

    A kestrel hung over the weir, and a second kestrel joined it.

    # The Ferry

    Mist lay over the water meadow like gossamer. Ines carried the storm lantern down to the landing, step by step, and waited. She was cold. She was early. She was not, she told herself, afraid. A gossamer thread brushed her cheek, and something glimmered in the deep, deep water under the planks.

    When the ferry came, Ines knew it by the glimmer of its own storm lantern. The ferry nudged the posts and stopped.

    # The Far Bank

    By morning the gossamer had burned away.

    """

  expected = """
    ECHOES

    1. "kestrel" twice, 8 words apart (score 103)
       3:3                                  A [kestrel] hung over the weir, and a…
       3:44           …the weir, and a second [kestrel] joined it.

    93 words: 1 echo, 0 repeated openings, 2 repeats spared, 6 kept.

    """

  expect report_of("-k seen.txt", input, [("seen.txt", earlier)]) == expected
}

test "one saved entry keeps each copy of a passage" {
  earlier = """
    ECHOES

    1. "kestrel" twice, 6 words apart (score 107)
       1:17                   She saw [sic] a [kestrel] over the weir. Then the…
       1:49          …over the weir. Then the [kestrel] was gone.

    13 words: 1 echo, 0 repeated openings, 0 repeats spared.

    """

  input = """
    # One

    She saw [sic] a kestrel over the weir. Then the kestrel was gone.

    # Two

    She saw [sic] a kestrel over the weir. Then the kestrel was gone.

    """

  expected = """
    26 words: 0 echoes, 0 repeated openings, 0 repeats spared, 2 kept.

    """

  expect report_of("-k keep.txt", input, [("keep.txt", earlier)]) == expected
}

test "an entry comes back if it gains a use or an excerpt changes, but not if it loses a use" {
  earlier = """
    ECHOES

    1. "lantern" twice, 8 words apart (score 103)
       12:5                               Her [lantern] stood on the sill. She lit…
       12:44        …on the sill. She lit the [lantern] at six.

    2. "gossamer" twice, 17 words apart (score 92)
       1:3                                  A [gossamer] thread hung from the gate…
       2:34        …came up the lane, and the [gossamer] did not stir at all until…

    3. "kestrel" 3 times, the closest 14 words apart (score 89)
       6:5                                The [kestrel] hung above the weir for…
       7:27        …When the sun went in, the [kestrel] dropped behind the mill…
       8:31       …was nearly dark before the [kestrel] came back.

    75 words: 3 echoes, 0 repeated openings, 0 repeats spared.

    """

  input = """
    A gossamer thread hung from the gate all that long morning.
    Nobody came up the lane, and the gossamer did not stir at all until after the noon bell.
    By then it was only gossamer.

    # Two

    The kestrel hung above the weir for most of an hour.
    When the sun went in, the kestrel dropped behind the mill and was gone.
    It was nearly dark before the bird came back.

    # Three

    Her lantern stood on the sill. She trimmed the lantern at six.

    """

  expected = """
    ECHOES

    1. "lantern" twice, 8 words apart (score 103)
       13:5                               Her [lantern] stood on the sill. She…
       13:48       …the sill. She trimmed the [lantern] at six.

    2. "gossamer" 3 times, the closest 16 words apart (score 87)
       1:3                                  A [gossamer] thread hung from the gate…
       2:34        …came up the lane, and the [gossamer] did not stir at all until…
       3:21        …bell. By then it was only [gossamer].

    KEPT

    1. "kestrel" twice, 16 words apart (score 93)
       7:5                                The [kestrel] hung above the weir for…
       8:27        …When the sun went in, the [kestrel] dropped behind the mill…

    81 words: 2 echoes, 0 repeated openings, 0 repeats spared, 1 kept.

    """

  expect report_of("-k seen.txt -d", input, [("seen.txt", earlier)]) == expected
}

test "an entry comes back if its distance falls below half" {
  earlier = """
    ECHOES

    1. "kestrel" twice, 34 words apart (score 82)
       1:5                                The [kestrel] was there, as it had been…
       1:168       …all of that there was the [kestrel].

    2. "gossamer" twice, 35 words apart (score 82)
       5:5                                The [gossamer] was there, as it had been…
       5:176       …all of that there was the [gossamer].

    73 words: 2 echoes, 0 repeated openings, 0 repeats spared.

    """

  input = """
    The kestrel was there, as it had been before them. And after all of that there was the kestrel.

    # Two

    The gossamer was there, as it had been before them. And after all of that there was the gossamer.

    """

  expected = """
    ECHOES

    1. "gossamer" twice, 17 words apart (score 92)
       5:5                                The [gossamer] was there, as it had been…
       5:89        …all of that there was the [gossamer].

    38 words: 1 echo, 0 repeated openings, 0 repeats spared, 1 kept.

    """

  expect report_of("-k seen.txt", input, [("seen.txt", earlier)]) == expected
}

test "kept entries from several files are listed on request" {
  first = """
    4. "gossamer" twice, 29 words apart (score 79)
    3:37       …over the water meadow like [gossamer]. Ines carried the storm…
    6:11          …told herself, afraid. A [gossamer] thread brushed her cheek,…

    1. "deep" twice, 1 word apart (a doubling)
    7:18       …something glimmered in the [deep], deep water under the…
    7:24           …glimmered in the deep, [deep] water under the planks.…

    """

  second = """
    1. "She was" 3 times, the closest 3 words apart (score 87)
       5:1         …step by step, and waited. [She was] cold. She was early. She…
       5:15        …and waited. She was cold. [She was] early. She was not, she…
       5:30         …was cold. She was early. [She was] not, she told herself,…

    """

  expected = """
    ECHOES

    1. "storm lantern" twice, 54 words apart (score 109)
       4:1        …gossamer. Ines carried the [storm lantern] down to the landing, step…
       10:1        …by the glimmer of its own [storm lantern]. The ferry nudged the…

    2. "ferry" twice, 14 words apart (score 95)
       9:10       …under the planks. When the [ferry] came, Ines knew it by the…
       10:20      …its own storm lantern. The [ferry] nudged the posts and…

    3. "glimmered" twice, 18 words apart (score 91)
       7:1          …her cheek, and something [glimmered] in the deep, deep water…
       9:42        …came, Ines knew it by the [glimmer] of its own storm lantern.…

    4. "water" twice, 44 words apart (score 44)
       3:19                 Mist lay over the [water] meadow like gossamer. Ines…
       7:29                …in the deep, deep [water] under the planks. When the…

    DELIBERATE

    1. "deep" twice, 1 word apart (a doubling)
       7:18       …something glimmered in the [deep], deep water under the…
       7:24           …glimmered in the deep, [deep] water under the planks.…

    2. "step" twice, 2 words apart (a pairing)
       4:36             …down to the landing, [step] by step, and waited. She…
       4:44          …to the landing, step by [step], and waited. She was cold.…

    KEPT

    1. "She was" 3 times, the closest 3 words apart (score 87)
       5:1         …step by step, and waited. [She was] cold. She was early. She…
       5:15        …and waited. She was cold. [She was] early. She was not, she…
       5:30         …was cold. She was early. [She was] not, she told herself,…

    2. "gossamer" twice, 29 words apart (score 79)
       3:37       …over the water meadow like [gossamer]. Ines carried the storm…
       6:11          …told herself, afraid. A [gossamer] thread brushed her cheek,…

    Free to repeat, as names: Ines

    81 words: 4 echoes, 0 repeated openings, 2 repeats spared, 2 kept.

    """

  expect report_of("-d -k a.txt -k b.txt", ferry, [
    ("a.txt", "\u{feff}" + first.replace("\n", "\r\n")),
    ("b.txt", second),
  ]) == expected
}

test "split, spared and interrupted entries keep nothing" {
  earlier = """
    4. "gossamer" twice, 29 words apart (score 79)
       3:37       …over the water meadow like [gossamer]. Ines carried the storm…

    4. "gossamer" twice, 29 words apart (score 79)
       6:11          …told herself, afraid. A [gossamer] thread brushed her cheek,…

    1. "storm lantern" twice, 54 words apart (a refrain)
       4:1        …gossamer. Ines carried the [storm lantern] down to the landing, step…
       10:1        …by the glimmer of its own [storm lantern]. The ferry nudged the…

    3. "glimmered" twice, 18 words apart (score 91)

       7:1          …her cheek, and something [glimmered] in the deep, deep water…
       9:42        …came, Ines knew it by the [glimmer] of its own storm lantern.…

    """

  expected = """
    ECHOES

    1. "storm lantern" twice, 54 words apart (score 109)
       4:1        …gossamer. Ines carried the [storm lantern] down to the landing, step…
       10:1        …by the glimmer of its own [storm lantern]. The ferry nudged the…

    2. "ferry" twice, 14 words apart (score 95)
       9:10       …under the planks. When the [ferry] came, Ines knew it by the…
       10:20      …its own storm lantern. The [ferry] nudged the posts and…

    3. "glimmered" twice, 18 words apart (score 91)
       7:1          …her cheek, and something [glimmered] in the deep, deep water…
       9:42        …came, Ines knew it by the [glimmer] of its own storm lantern.…

    4. "gossamer" twice, 29 words apart (score 79)
       3:37       …over the water meadow like [gossamer]. Ines carried the storm…
       6:11          …told herself, afraid. A [gossamer] thread brushed her cheek,…

    5. "water" twice, 44 words apart (score 44)
       3:19                 Mist lay over the [water] meadow like gossamer. Ines…
       7:29                …in the deep, deep [water] under the planks. When the…

    SENTENCE OPENINGS

    1. "She was" 3 times, the closest 3 words apart (score 87)
       5:1         …step by step, and waited. [She was] cold. She was early. She…
       5:15        …and waited. She was cold. [She was] early. She was not, she…
       5:30         …was cold. She was early. [She was] not, she told herself,…

    81 words: 5 echoes, 1 repeated opening, 2 repeats spared, 0 kept.

    """

  expect report_of("-k keep.txt", ferry, [("keep.txt", earlier)]) == expected
}

test "a spared repeat is never kept, even by an entry with a score" {
  input = "A deep, deep well."
  report = report_of("-d", input)
  seen = report.replace("a doubling", "score 100")
  expect report_of("-d -k seen", input, [("seen", seen)])
    == report.replace("spared.", "spared, 0 kept.")
}

test "an empty file keeps nothing, and an entry ends with its file" {
  report = report_of("story")
  expect report_of("-k empty story", files: [("empty", "")])
    == report.replace("spared.", "spared, 0 kept.")

  at = report.find_bytes("   1:14") else panic("that's the first use")
  expect report_of("-k head -k rest story", files: [("head", report[..at]), ("rest", report[at..])])
    .starts_with("ECHOES\n\n1. \"gossamer\"")
}

test "a file to keep that can't be read is refused as an ignore list is" {
  for name in ["missing.txt", "."] {
    refusal = run_once("-k {name}", "A moth. Her moth.\n")
    expect refusal.exit_code == 2 and refusal.stdout == "" and refusal.stderr.contains(name)
    expect refusal == run_once("-i {name} story")
  }
}
