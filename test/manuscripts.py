#!/usr/bin/env python3
"""Runs the built program on generated manuscripts, and checks its reports against their text."""
import os
import random
import re
import subprocess
import tempfile

WINDOW = 40
STRIKING = [a + b + "ork" for a in "bdfgéдk" for b in "lmnprtvwz"]
IGNORED = ["ferry", "zoë"]
GRAMMAR = ["the", "she", "was", "wasn’t", "and"]
GAPS = [" "] * 12 + [", ", ". ", ".” ", "—", "\t", " 🙂 ", "\n", "\r\n", "\r", "\n\n"]


def report(text, *options):
    result = subprocess.run(
        [os.environ["PROGRAM"], *options], input=text.encode(), capture_output=True, check=True
    )
    return result.stdout.decode()


def generate(rng, chapter_count):
    """Returns a text, its chapters' root words, and the (chapter, index) at each position."""
    text, chapters, places = ["\ufeff"], [], {}
    line, column = 1, 1
    for chapter in range(chapter_count):
        roots, size = [], rng.randrange(400)
        while len(roots) < size:
            if roots and rng.random() < 0.05:
                roots += roots[-rng.randrange(1, 2 * WINDOW):][:rng.randrange(2, 9)]
            else:
                roots.append(rng.choice(rng.choice([STRIKING, STRIKING, GRAMMAR, IGNORED])))

        gap = ""
        for index, root in enumerate(roots):
            places[f"{line}:{column}"] = (chapter, index)
            word = root if root in GRAMMAR else root + rng.choice(["", "", "s", "’s"])
            word = word.upper() if gap == ".” " else word
            gap = rng.choice(GAPS)
            text.append(word + gap)
            line_ends = len(re.findall("\r\n|\r|\n", gap))
            line, column = (line + line_ends, 1) if line_ends else (line, column + len(word + gap))

        text.append(f".\nChapter {chapter + 2}\n")
        line, column = line + 2, 1
        chapters.append(roots)
    return "".join(text), chapters, places


def check_rules(seed, chapter_count=40):
    """Returns the manuscript that it checked."""
    text, chapters, places = generate(random.Random(seed), chapter_count)
    output = report(text, "--all", "--deliberate", f"--within={WINDOW}", "--ignore=ignored")
    reported, pairs = set(), set()
    for entry in re.findall(r"^\d+\. .*\n((?:   .*\n)+)", output, re.M):
        uses = re.findall(r"^   (\d+:\d+) .*\[(.*)\]", entry, re.M)
        starts = [places[position] for position, _ in uses]
        chapter, first = starts[0]
        phrase = chapters[chapter][first:first + len(re.findall(r"[\w’]+", uses[0][1]))]
        assert len(uses) >= 2 and not set(phrase) <= set(IGNORED), entry
        for (its_chapter, start), (_, shown) in zip(starts, uses):
            assert its_chapter == chapter and shown.lower().startswith(phrase[0]), entry
            assert chapters[chapter][start:start + len(phrase)] == phrase, entry
            reported.update((chapter, start + at) for at in range(len(phrase)))

        # No two entries pair up the same two words.
        for (_, earlier), (_, later) in zip(starts, starts[1:]):
            assert len(phrase) <= later - earlier <= WINDOW, entry
            new_pairs = {(chapter, earlier + at, later + at) for at in range(len(phrase))}
            assert not pairs & new_pairs, entry
            pairs |= new_pairs

    for chapter, roots in enumerate(chapters):
        for at, root in enumerate(roots):
            if root in STRIKING:
                is_repeated = roots[max(at - WINDOW, 0):at + WINDOW + 1].count(root) > 1
                assert ((chapter, at) in reported) == is_repeated, (seed, chapter, at)
    return text


def run_on_file(contents, *options, cores=4):
    with open("large", "wb") as file:
        file.write(contents)
    command = [os.environ["PROGRAM"], *options, "large"]
    result = subprocess.run(command, capture_output=True, env={"STET_CORES": str(cores)})
    return result.returncode, result.stdout.decode(), result.stderr.decode()


def check_large_file(text):
    """A large file is read in pieces by several cores, while a pipe is read whole."""
    for options in [[], ["--top=3", "--deliberate"], ["--all", "--deliberate"]]:
        expected = (0, report(text, *options), "")
        for cores in [1, 4]:
            assert run_on_file(text.encode(), *options, cores=cores) == expected, (options, cores)

    line = len(re.findall("\r\n|\r|\n", text)) + 1
    message = f"echoes: large isn't plain UTF-8 text, at line {line}, column 4\n"
    for byte in [b"\0", b"\xe9"]:
        assert run_on_file(text.encode() + b"caf" + byte + text.encode()) == (2, "", message)


def check_changing_file(text):
    """A file that seems to change while its pieces are read is read again, whole."""
    expected = run_on_file(text.encode(), "--top=3")[1]
    with tempfile.TemporaryFile() as output:
        process = subprocess.Popen([os.environ["PROGRAM"], "--top=3", "large"], stdout=output)
        seconds = 0
        while process.poll() is None:
            seconds += 1
            os.utime("large", (seconds, seconds))
        output.seek(0)
        assert (process.returncode, output.read().decode()) == (0, expected)


def check_million_words_on_one_line():
    filler = "".join(f"word{n % 70_000} " for n in range(1_000_000))
    output = report(filler + "gossamer, so gossamer")
    assert re.findall(r" 1:(\d+) ", output) == [str(len(filler) + 1), str(len(filler) + 14)]
    assert "1,000,003 words: 1 echo," in output


with open("ignored", "w", encoding="utf-8") as file:
    file.write("\n".join(IGNORED))
for seed in range(30):
    check_rules(seed)
large_text = check_rules(30, chapter_count=1600)
check_large_file(large_text)
check_changing_file(large_text)
check_million_words_on_one_line()
