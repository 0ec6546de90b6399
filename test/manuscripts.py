#!/usr/bin/env python3
"""Runs the built program on generated manuscripts, and checks its reports against their text."""
import collections
import itertools
import os
import random
import re
import subprocess
import tempfile

import entry_rules
import invented

WINDOW = 40
RULES = [f"--within={WINDOW}", "--ignore=ignored", f"--chapter={invented.MARKER}"]


def report(text, *options):
    result = subprocess.run(
        [os.environ["PROGRAM"], *options], input=text.encode(), capture_output=True, check=True
    )
    return result.stdout.decode()


def sections(output):
    """Returns the entries under each heading."""
    _, *parts = re.split(r"^([A-Z ]+)\n\n", output, flags=re.M)
    return {
        heading: re.findall(r"^\d+\. .*\n(?:   .*\n)+", body, re.M)
        for heading, body in zip(parts[::2], parts[1::2])
    }


def check_rules(seed, chapter_count=40):
    """Returns the text that it checked."""
    print(f"seed {seed}", flush=True)
    manuscript = invented.Manuscript(random.Random(seed), chapter_count)
    with open("ignored", "w", encoding="utf-8") as file:
        file.write(manuscript.ignore_list)
    output = report(manuscript.text, "--all", "--deliberate", *RULES)
    listed = sections(output)
    entry_rules.check_all(manuscript, listed, WINDOW)

    roots = {form: root for root, forms in manuscript.forms.items() for form in forms}
    roots.update((form, form) for form in manuscript.separate_names)
    names = re.findall(r"\w+", "".join(re.findall(r"^Free to .* names: (.*)", output, re.M)))
    assert sorted(roots[name.lower()] for name in names) == sorted(manuscript.names)
    assert f"\n{len(manuscript.places):,} words: " in output

    # A short report is the start of each section, though it only goes back to a few chapters.
    for top in [1, 5]:
        short = report(manuscript.text, f"--top={top}", "--deliberate", *RULES)
        assert sections(short) == {heading: entries[:top] for heading, entries in listed.items()}
        assert short.splitlines()[-1] == output.splitlines()[-1]
    return manuscript.text


def save(contents):
    with open("seen", "w", encoding="utf-8") as file:
        file.write(contents)


def unnumbered(entries):
    return [entry.partition(". ")[2] for entry in entries]


def excerpts(entry):
    return collections.Counter(line.split(maxsplit=1)[1] for line in entry.splitlines()[1:])


def check_keeping(seed):
    """Saves some of a draft's entries, less some of their lines, and then revises the draft."""
    rng = random.Random(seed)
    draft = check_rules(seed)
    output = report(draft, "--all", *RULES)
    save(output)
    assert sections(report(draft, "--keep=seen", *RULES)) == {}

    saved = []
    for entry in itertools.chain(*sections(output).values()):
        first_line, *uses = entry.splitlines(keepends=True)
        saved.append(first_line + "".join(use for use in uses if rng.random() < 0.9))
    save("".join(saved))
    seen = [excerpts(entry) for entry in saved]

    text = re.sub(" ", lambda _: " so " if rng.random() < 0.01 else " ", draft)
    before = sections(report(text, "--all", "--deliberate", *RULES))
    after = sections(report(text, "--all", "--deliberate", "--keep=seen", *RULES))
    short = sections(report(text, "--top=2", "--deliberate", "--keep=seen", *RULES))
    assert short == {heading: entries[:2] for heading, entries in after.items()}

    kept = unnumbered(after.pop("KEPT"))
    for entry in kept:
        uses = excerpts(entry)
        assert any(not uses - lines for lines in seen if uses.keys() <= lines.keys()), entry

    moved = []
    for heading, entries in before.items():
        left = [entry for entry in unnumbered(entries) if entry not in kept]
        assert unnumbered(after.pop(heading, [])) == left, (seed, heading)
        if heading != "DELIBERATE":
            moved += [entry for entry in unnumbered(entries) if entry in kept]
    assert sorted(moved) == sorted(kept) and not after and len(kept) < len(saved)


def check_comments(draft, seed):
    """Writes comments for some spaces, which may only move columns. Returns the new text."""
    rng = random.Random(seed)
    spellings = re.findall(r"\w+", draft)
    lines, moved = [], {}
    for number, line in enumerate(re.findall(r"[^\r\n]*(?:\r\n?|\n|$)", draft[1:]), 1):
        written = ""
        for column, char in enumerate(line, 1):
            if len(written) + 1 != column:
                moved[f"{number}:{column}"] = f"{number}:{len(written) + 1}"
            if char == " " and rng.random() < 0.2:
                note = rng.choices(spellings, k=rng.choice([0, 1, 2, 3, 30]))
                char = f"<!--{rng.choice([' ', '. ', '” <!-- ']).join(note)}-->"
            written += char
        lines.append(written)

    def move(use):
        return f"   {moved.get(use[1], use[1]):10} "

    text = "\ufeff" + "".join(lines)
    for options in [["--all", "-d", *RULES], ["--top=2", "-d", *RULES]]:
        expected = re.sub(r"^   (?=(\d+:\d+)).{11}", move, report(draft, *options), flags=re.M)
        assert report(text, *options) == expected, (seed, options)
    return text


def run_on_file(contents, *options, cores=4):
    with open("large", "wb") as file:
        file.write(contents)
    command = [os.environ["PROGRAM"], *options, "large"]
    result = subprocess.run(command, capture_output=True, env={"STET_CORES": str(cores)})
    return result.returncode, result.stdout.decode(), result.stderr.decode()


def check_large_file(text):
    """A large file is read in pieces by several cores, while a pipe is read whole."""
    save(report(text, "--top=500", *RULES))
    keeping = ["--keep=seen", "--top=3", "-d", *RULES]
    for options in [[], ["--top=3", "-d", *RULES], ["--all", "-d", *RULES], keeping]:
        expected = (0, report(text, *options), "")
        for cores in [1, 4]:
            assert run_on_file(text.encode(), *options, cores=cores) == expected, (options, cores)

    line = len(re.findall("\r\n|\r|\n", text)) + 1
    message = f"echoes: large isn't plain UTF-8 text, at line {line}, column 4\n"
    for byte in [b"\0", b"\xe9"]:
        assert run_on_file(text.encode() + b"caf" + byte + text.encode()) == (2, "", message)


def check_changing_file(text):
    """A file that seems to change while its pieces are read is read again, whole."""
    expected = run_on_file(text.encode(), "--top=3")[1]
    with tempfile.TemporaryFile() as output:
        process = subprocess.Popen([os.environ["PROGRAM"], "--top=3", "large"], stdout=output)
        seconds = 0
        while process.poll() is None:
            seconds += 1
            os.utime("large", (seconds, seconds))
        output.seek(0)
        assert (process.returncode, output.read().decode()) == (0, expected)


def check_million_words_on_one_line():
    filler = "".join(f"word{n % 70_000} " for n in range(1_000_000))
    output = report(filler + "gossamer, so gossamer")
    assert re.findall(r" 1:(\d+) ", output) == [str(len(filler) + 1), str(len(filler) + 14)]
    assert "1,000,003 words: 1 echo," in output


def check_millions_of_comment_marks():
    """Each of these would take many minutes if a search went over the same text again."""
    count = 2_000_000
    for lead in ["<!--é-->" * count, "<!--" * count, "<!--" + "moth " * count + "-->"]:
        output = report(lead + "moth, so moth")
        assert re.findall(r" 1:(\d+) ", output) == [str(len(lead) + 1), str(len(lead) + 10)]
        assert "\n3 words: 1 echo," in output
    assert "\n3 words: 1 echo," in report("<!--\n" * count + "moth, so moth -->")


def check_many_entries_becoming_one():
    """Each overlap but the last starts a new entry, so that one's second use is never paired."""
    text = "".join(f"drip, drip {n} {n}x drip, drip, drip {n}y " for n in range(100_000))
    assert report(text).count('"drip, drip" 299999 times') == 1


def check_keeping_is_quick(text, word_count=100_000):
    """Allows a second for 100,000 words. Goes by processor time, which varies less with load."""
    save(report(text, "--all"))
    start = os.times()
    output = report(text, "--keep=seen")
    end = os.times()
    assert " words: 0 echoes, 0 repeated openings, " in output
    assert end.children_user - start.children_user < word_count / 100_000


def check_keeping_novels(text):
    """Each has 100,000 words or more. In all but the first, many uses have the same excerpt."""
    check_keeping_is_quick(text, word_count=len(text.split()))
    check_keeping_is_quick("moth " * 100_000)
    check_keeping_is_quick("A moth met a moth.\n#\n" * 20_000)
    lead = "The moth was there as it had been before them, and "
    check_keeping_is_quick("".join(f"{lead}{n} the moth.\n#\n" for n in range(8000)))


# In 525, two phrases share only some words. In the other large seeds, an opening's two uses lie in
# separate uses of a phrase.
for seed in [*range(30), 94, 495, 522, 525, 678]:
    check_rules(seed)
for seed in range(5):
    check_keeping(seed)
    check_comments(check_rules(seed), seed)
large_text = check_rules(30, chapter_count=1600)
check_large_file(large_text)
check_large_file(check_comments(large_text, 30))
check_changing_file(large_text)
check_keeping_novels(large_text)
check_million_words_on_one_line()
check_millions_of_comment_marks()
check_many_entries_becoming_one()
