"""Invents a manuscript, and notes what README.md and NOTES.md say about each of its words.

Nothing here reads text. A word's root, position and chapter are known from how it was written, so
a mistake that the program shares with its plain version doesn't carry over.
"""
import collections
import itertools
import re

# Each kind of word that README.md says is folded, with a ~ for its stem.
FAMILIES = [
    "~k ~ks ~k's ~k’s", "~a ~as", "~e ~es", "~i ~is ~i's", "~o ~os ~oes", "~u ~us ~u’s",
    "~eau ~eaus", "~y ~ies", "~as ~ases ~as's", "~is ~ises", "~os ~oses", "~us ~uses ~used",
    "~ess ~esses", "~ch ~ches ~ched", "~en ~ens ~ened ~ening ~eningly", "~e ~es ~ed ~ing",
    "~ise ~ises ~ised ~ising", "~y ~ies ~ied ~ying", "~ap ~aps ~apped ~apping", "~ish ~ishly",
    "~ty ~tily", "~ous ~ously", "~ic ~ically ~ical", "~ble ~bly", "~ed ~edly", "~ied ~iedly",
]
STEMS = ["".join(parts) for parts in itertools.product(
    "bdfgéдk", "lmnprtvwz", ["a", "i", "o", "ou"], ["rd", "nk", "lt", "mp", "rn"])]
GRAMMAR = ["the", "she", "was", "wasn’t", "and", "by", "said", "mr", "j", "1984"]

# What comes between two words, by whether a capital after it shows a name.
IN_CLAUSE = [" "] * 24 + [", ", "; ", "  "]
BEFORE_SPEAKER = [",” ", '," ', ",’ ", ",' ", ",’”  ", "”, ", '", ', "?’, ", ".', "]
SHOWING_NOTHING = [
    ". ", ". ", ". ", "? ", "! ", ".” ", "?” ", '!" ', "”, “", ", “", ' "', ": ", "—", "-", "\t",
    " 🙂 ", "\n", "\r\n", "\r", "\n\n", ",”\n", "”,\n", "\n  ",
]
ABBREVIATIONS = ["Mr", "J"]

MARKER = "§§"
LINE_ENDS = ["\n", "\r\n", "\r"]

# A | stands for a line end, and a ~ for a word that also appears in the chapters.
HEADINGS = [
    "# ~", "### ~ and ~", "#", "Chapter 12", "  CHAPTER XIV. ~", "chapter iv", "Chapter Twenty-one",
    "Chapter 2: ~", "**Chapter 2**", "PART II: The ~", "Book One", "Prologue", "Epilogue",
    "Interlude: ~", "Preface", "Foreword", "Afterword", "\ufeff# ~", "\fChapter 3", "|7", "|12.",
    "|XII", "|Twenty-One", "|- 7 -", "|The ~|===", "|The ~|---", MARKER, f"  {MARKER} ~",
    "Chapter One Hundred and One", "|*The ~*|---", "|  The ~|  ==",
    "Chapter First", "Chapter the twelfth", "CHAPTER THE NINETY-NINTH: ~",
    "Part 2:" + " ~" * 18, "# Part 2:" + " ~" * 19, "|Part 2:" + " ~" * 19 + "|===",
]

# These don't end a chapter, and their words are part of it.
LOOKALIKES = [
    "|* * *|", "|---|", "7", "|Chapter two was dull.|", "|Part of her knew.|", "|#hashtag|",
    "|She went.|---|", "|Book one, she said|", "§", "|Chapter one." + " she went," * 9 + " and|",
    "|Chapter the second was dull.|", "|Part the second|",
]
LOOKALIKE_GRAMMAR = ["7", "two", "of", "her", "one", "went"]

Word = collections.namedtuple("Word", "root spelling gap")


def form_of(spelling):
    return spelling.lower().removesuffix("'s").removesuffix("’s")


class Manuscript:
    def __init__(self, rng, chapter_count):
        self.rng = rng
        stems = rng.sample(STEMS, len(STEMS))
        self.forms = {
            stem: family.replace("~", stem).split()
            for stem, family in zip(stems, itertools.cycle(FAMILIES))
        }
        self.striking, self.ignored = stems[:60], stems[60:63]
        self.ignore_list = f"# {self.forms[self.striking[0]][0]}\n" + "\n".join(
            rng.choice([str.lower, str.upper])(rng.choice(self.forms[root]))
            for root in self.ignored
        )

        # Each of the cast is nearly always capitalized, and seldom where that shows a name. So a
        # chapter's echoes often depend on a single use, far away.
        self.cast = stems[63:63 + chapter_count // 2]
        self.shown_as_names, self.in_lower_case = set(), set()

        # Each chapter's words, and the (chapter, index) of the word at each "line:column".
        self.chapters, self.places = [], {}
        self.parts, self.line, self.column = ["\ufeff"], 1, 1
        for _ in range(chapter_count):
            self.add_chapter()

        self.text = "".join(self.parts)
        self.settle_names()
        self.not_striking = self.names | {*self.ignored, *GRAMMAR, *LOOKALIKE_GRAMMAR}

    def settle_names(self):
        """A name becomes its own root, if another of its root's forms is in lower case."""
        common = {root for root, _ in self.in_lower_case}
        shown = {use for use in self.shown_as_names - self.in_lower_case if use[0] not in GRAMMAR}
        self.separate_names = {form for root, form in shown if root in common}
        self.names = self.separate_names | {root for root, _ in shown if root not in common}
        self.ignored += [form for root, form in shown if root in common and root in self.ignored]
        for words in self.chapters:
            for at, word in enumerate(words):
                if form_of(word.spelling) in self.separate_names:
                    words[at] = word._replace(root=form_of(word.spelling))

    def add_chapter(self):
        rng = self.rng
        size = rng.choice([0, 3, 200, 300, 400])
        cast = rng.sample(self.cast, 2)

        # There's an echo just after the byte-order mark, and some short chapters only have one if
        # a word turns out not to be a name.
        roots = rng.choice([[], [cast[0]] * 2]) if self.chapters else [self.striking[0]] * 2
        while len(roots) < size:
            if roots and rng.random() < 0.05:
                roots += roots[-rng.randrange(1, 80):][:rng.randrange(2, 9)]
            else:
                kinds = rng.choices([self.striking, GRAMMAR, self.ignored, cast], [10, 6, 2, 1])
                roots.append(rng.choice(kinds[0]))

        self.chapters.append([])
        self.gap = ""
        for root in roots:
            self.add_prose(root, root in cast)
        if roots:
            self.write(".")
        title = self.forms[self.striking[0]][0].capitalize()
        self.write(self.lines(rng.choice(HEADINGS)).replace("~", title))

    def add_prose(self, root, is_cast):
        rng, words = self.rng, self.chapters[-1]
        spelling = rng.choice(self.forms.get(root, [root]))
        has_capital = is_cast or root in ("mr", "j") or rng.random() < 0.1
        if is_cast and rng.random() < 0.005:
            has_capital = False
        if has_capital:
            is_shout = rng.random() < 0.2 and root != "mr"
            spelling = spelling.upper() if is_shout else spelling.capitalize()

        shows_name = rng.random() < (0.02 if is_cast else 0.7)
        if not words:
            gap, shows_name = "", False
        elif words[-1].spelling in ABBREVIATIONS:
            gap = ". " if shows_name else "—"
        elif shows_name:
            gap = rng.choice(rng.choice([IN_CLAUSE, BEFORE_SPEAKER]) if is_cast else IN_CLAUSE)
        elif rng.random() < 0.02:
            gap = self.add_lookalike()
        else:
            gap = rng.choice(SHOWING_NOTHING)

        # A number alone after a blank line would be a heading.
        if root == "1984" and not shows_name:
            gap += "("
        self.write(gap)
        self.add_word(root, spelling, shows_name)

    def add_lookalike(self):
        """Returns what's left to write after its last word."""
        *pieces, rest = re.split(r"(\w+)", self.lines(self.rng.choice(LOOKALIKES)))
        for gap, spelling in zip(pieces[::2], pieces[1::2]):
            self.write(gap)
            self.add_word(spelling.lower(), spelling, False)
        return rest

    def lines(self, pattern):
        return f"|{pattern}|".replace("|", self.rng.choice(LINE_ENDS))

    def add_word(self, root, spelling, shows_name):
        words = self.chapters[-1]
        self.places[f"{self.line}:{self.column}"] = (len(self.chapters) - 1, len(words))
        words.append(Word(root, spelling, self.gap))
        self.write(spelling)
        self.gap = ""
        if spelling[0].islower():
            self.in_lower_case.add((root, form_of(spelling)))
        elif shows_name and spelling != spelling.upper():
            self.shown_as_names.add((root, form_of(spelling)))

    def write(self, text):
        *ended, last = re.split("\r\n|\r|\n", text)
        if self.parts[-1].endswith("\r") and text.startswith("\n"):
            self.write(" ")
        self.line += len(ended)
        self.column = (1 if ended else self.column) + len(last)
        self.gap += text
        if text:
            self.parts.append(text)
