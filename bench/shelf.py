#!/usr/bin/env python3
"""Writes the load that the program is timed on: shelf.py FOLDER [NOVELS [COPIES]]

FOLDER gets shelf.txt, with invented novels of 100,000 words each, and ignore.txt, with 200 words.
"""
import itertools
import pathlib
import random
import sys
import textwrap

SOURCE = pathlib.Path(__file__).parent.parent / "src"
rng = random.Random(1)


def shuffled(name):
    words = (SOURCE / name).read_text().split()
    return rng.sample(words, len(words))


def invented():
    onsets = "b c d f g h l m n p r s t v w br ch cl gr pl sh st tr".split()
    vowels = "a e i o u a e i o ea ou".split()
    syllables = rng.choice([1, 2, 2, 2, 3, 3, 4])
    root = "".join(rng.choice(onsets) + rng.choice(vowels) for _ in range(syllables))
    return root + rng.choice(["", "n", "r", "t", "l", "m", "nt", "ck", "d"])


def zipf(words, offset, power):
    """Yields the words without end, the first ones most often."""
    weights = list(itertools.accumulate((rank + offset) ** -power for rank in range(len(words))))
    while True:
        yield from rng.choices(words, cum_weights=weights, k=10_000)


COMMONEST = "the and to of a I he was in it she that her his you had with for not at as but".split()
GRAMMAR = zipf(COMMONEST + shuffled("grammar_words.txt"), 2.5, 1)
LEXICON = shuffled("everyday_words.txt") + [invented() for _ in range(30_000)]
LEXICON[3000:3003] = ["café", "naïve", "fiancée"]
CONTENT = zipf(LEXICON, 60, 1.25)


def inflected(word):
    ending = rng.choice([""] * 40 + ["s"] * 7 + ["ed"] * 7 + ["ing"] * 4 + ["ly", "'s"])
    if (len(word) + ord(word[1]) + len(ending)) % 3 == 0:
        return word
    return (word.rstrip("e") if ending in ("ed", "ing") else word) + ending


def clause(names, recent):
    words = []
    for _ in range(2 + int(rng.expovariate(1 / 6))):
        roll = rng.random()
        if roll < 0.54:
            words.append(next(GRAMMAR))
        elif roll < 0.57:
            words.append(next(names))
        elif roll < 0.69 and len(recent) > 150:
            start = len(recent) - rng.randrange(4, 110)
            words += recent[start:start + rng.choice([1] * 9 + [2, 2, 3])]
        else:
            words.append(inflected(next(CONTENT)))
    recent += words
    return " ".join(words)


def sentence(names, recent):
    text = clause(names, recent)
    while rng.random() < 0.5:
        text += rng.choice([", "] * 10 + ["; ", "—", "-"]) + clause(names, recent)
    return text[0].upper() + text[1:]


def paragraph(names, recent):
    if rng.random() < 0.5:
        tag = rng.choice([f"said {next(names)}", f"{next(names)} said", "she said", "he asked"])
        more = f" “{sentence(names, recent)}{rng.choice('..?!')}”" * rng.randrange(2)
        return f"“{sentence(names, recent)}{rng.choice(',,,?!')}” {tag}.{more}"
    return " ".join(sentence(names, recent) + "." for _ in range(rng.randrange(1, 9)))


def novel(is_wrapped):
    cast = [rng.choice(["", "", "", "", "Mr. ", "Mrs. "]) + invented().title() for _ in range(40)]
    names, paragraphs = zipf(cast, 1, 1), []
    for chapter in range(25):
        paragraphs.append(f"CHAPTER {chapter + 1}")
        recent, size = [], rng.randrange(2900, 4900)
        while len(recent) < size:
            paragraphs.append(paragraph(names, recent))
    if is_wrapped:
        plain = str.maketrans({"“": '"', "”": '"', "—": "--", "é": "e", "ï": "i"})
        return "".join(textwrap.fill(text.translate(plain), 72) + "\n\n" for text in paragraphs)
    return "".join(text.replace("'", "’") + "\n\n" for text in paragraphs)


def main(folder, novels=22, copies=10):
    shelf = "".join(novel(number % 2 == 0) for number in range(int(novels)))
    pathlib.Path(folder, "shelf.txt").write_text(shelf * int(copies), encoding="utf-8")
    pathlib.Path(folder, "ignore.txt").write_text("\n".join(rng.sample(LEXICON[:2000], 200)))


main(*sys.argv[1:])
