"""Checks a report's entries against the invented manuscript that it's about, a rule at a time."""
import collections
import dataclasses
import itertools
import re


@dataclasses.dataclass
class Entry:
    text: str
    chapter: int
    starts: list  # The index in that chapter of each use's first word.
    phrase: tuple  # The roots of its words.
    is_opening: bool
    is_plain: bool  # It has no striking word.

    def steps(self):
        """Returns the start of each use but the last, along with the start of the next."""
        return zip(self.starts, self.starts[1:])

    def spans(self):
        return {(self.chapter, start, start + len(self.phrase)) for start in self.starts}


def read(text, heading, manuscript):
    """Also checks that its uses are where it says, in one chapter, and have the same words."""
    uses = re.findall(r"^   (\d+:\d+) .*\[(.*)\]", text, re.M)
    places = [manuscript.places[position] for position, _ in uses]
    chapter, first = places[0]
    words = manuscript.chapters[chapter]
    length = len(re.findall(r"\w+(?:['’]\w+)*", uses[0][1]))
    phrase = tuple(word.root for word in words[first:first + length])
    for (its_chapter, start), (_, shown) in zip(places, uses):
        assert its_chapter == chapter, ("crosses a chapter break", text)
        head, *rest = used = words[start:start + length]
        written = head.spelling + "".join(word.gap + word.spelling for word in rest)
        assert shown == " ".join(written.split()), ("isn't what's at its position", text)
        assert tuple(word.root for word in used) == phrase, ("has different words", text)

    starts = [start for _, start in places]
    is_plain = set(phrase) <= manuscript.not_striking
    return Entry(text, chapter, starts, phrase, heading == "SENTENCE OPENINGS", is_plain)


def check_all(manuscript, listed, window):
    """`listed` has the text of each entry, under its section's heading."""
    entries = [read(text, heading, manuscript) for heading in listed for text in listed[heading]]
    for entry in entries:
        check_words(entry, manuscript)
        check_first_line(entry)
        check_distances(entry, window)

    check_just_repeats_are_listed(entries, manuscript, window)
    check_no_use_is_listed_twice(entries)
    check_none_is_part_of_others(entries)
    check_no_words_are_paired_twice(entries)
    for same_words in group_by_words(entries):
        check_far_apart(same_words, window)
        check_not_split(same_words, manuscript, window)


def check_words(entry, manuscript):
    if entry.is_opening:
        counted = [root for root in entry.phrase if root not in manuscript.ignored]
        needed = 2 if entry.is_plain and len(entry.starts) == 2 else 1
        assert len(counted) >= needed, ("has too few words", entry.text)
    else:
        ends = {entry.phrase[0], entry.phrase[-1]}
        assert not ends & manuscript.not_striking, ("has an end that isn't striking", entry.text)


def check_first_line(entry):
    times, distance = re.search(r'" (twice|\d+ times), \D*(\d+) words? ap', entry.text).groups()
    count = len(entry.starts)
    assert times == ("twice" if count == 2 else f"{count} times"), ("is miscounted", entry.text)
    has_distance = any(start + int(distance) in entry.starts for start in entry.starts)
    assert has_distance, ("has no uses at its distance", entry.text)


def check_distances(entry, window):
    least = len(entry.phrase) if entry.is_opening else 1
    for earlier, later in entry.steps():
        assert least <= later - earlier <= window, ("has uses too near or far", entry.text)


def check_just_repeats_are_listed(entries, manuscript, window):
    """A striking word is in an entry exactly if it has another use within the window."""
    spans = (span for entry in entries for span in entry.spans())
    listed = {(chapter, at) for chapter, start, end in spans for at in range(start, end)}
    for chapter, words in enumerate(manuscript.chapters):
        roots = [word.root for word in words]
        for at, root in enumerate(roots):
            if root not in manuscript.not_striking:
                is_repeated = roots[max(at - window, 0):at + window + 1].count(root) > 1
                is_listed = (chapter, at) in listed
                assert is_listed == is_repeated, ("is missed or made up", chapter, at)


def check_no_use_is_listed_twice(entries):
    seen = set()
    for entry in entries:
        assert seen.isdisjoint(entry.spans()), ("is reported twice", entry.text)
        seen |= entry.spans()


def check_none_is_part_of_others(entries):
    in_longer = set()
    for entry in entries:
        for chapter, start, end in entry.spans():
            parts = itertools.combinations(range(start, end + 1), 2)
            in_longer.update((chapter, a, b) for a, b in parts if b - a < end - start)

    for entry in entries:
        is_part = not entry.is_opening and entry.spans() <= in_longer
        assert not is_part, ("is only part of longer entries", entry.text)


@dataclasses.dataclass
class Step:
    """Two neighboring uses of an entry, by their starts. They pair up each of its words."""
    entry: Entry
    earlier: int
    later: int

    @property
    def length(self):
        return len(self.entry.phrase)

    def is_midway(self):
        """Whether its entry has other uses on both sides."""
        return self.entry.starts[0] < self.earlier and self.later < self.entry.starts[-1]


def check_no_words_are_paired_twice(entries):
    steps_by_pair = collections.defaultdict(list)
    for entry in entries:
        for earlier, later in entry.steps():
            step = Step(entry, earlier, later)
            for at in range(step.length):
                steps_by_pair[entry.chapter, earlier + at, later + at].append(step)

    for steps in steps_by_pair.values():
        steps.sort(key=lambda step: step.length)
        for shorter, longer in itertools.combinations(steps, 2):
            texts = shorter.entry.text, longer.entry.text
            assert may_pair_same_words(shorter, longer), ("is paired twice", *texts)


def may_pair_same_words(shorter, longer):
    start = min(shorter.earlier, longer.earlier)
    together = max(shorter.earlier + shorter.length, longer.earlier + longer.length) - start

    # In "a b c a b c a", the phrases "a b c" and "b c a" can't be one, as it would overlap.
    if together > max(longer.length, longer.later - longer.earlier):
        return True

    # An entry points to the uses that it passes on its way to later ones, though another has them.
    if shorter.length < longer.length and shorter.is_midway():
        return True

    # So does either of two phrases that share only some words.
    if together > longer.length and (shorter.is_midway() or longer.is_midway()):
        return True

    is_run = shorter.entry.is_plain and shorter.length < longer.length
    is_long_run = is_run and len(shorter.entry.starts) > 2
    return is_long_run or (is_run and is_in_separate_uses(shorter, longer))


def is_in_separate_uses(opening, phrase):
    """A run of openings is only left out for a phrase if one use of that has the whole run."""
    end = phrase.earlier + phrase.length
    is_inside = phrase.earlier <= opening.earlier and opening.earlier + opening.length <= end
    return is_inside and opening.later + opening.length > end and not phrase.entry.is_plain


def group_by_words(entries):
    """Returns the entries for each striking word or phrase in each chapter, in reading order."""
    groups = collections.defaultdict(list)
    for entry in sorted(entries, key=lambda entry: entry.starts[0]):
        if not entry.is_plain:
            groups[entry.chapter, entry.phrase].append(entry)
    return groups.values()


def check_far_apart(same_words, window):
    others = [entry for entry in same_words if not entry.is_opening]
    for one, other in zip(others, others[1:]):
        assert other.starts[0] - one.starts[-1] > window, ("has two entries", one.text, other.text)


def check_not_split(same_words, manuscript, window):
    """No chain of uses leads from one entry to the next, even if one of them is an opening."""
    for one, other in zip(same_words, same_words[1:]):
        roots = tuple(word.root for word in manuscript.chapters[one.chapter])
        length = len(one.phrase)
        between = range(one.starts[-1], other.starts[0] + 1)
        starts = [at for at in between if roots[at:at + length] == one.phrase]

        # An opening's uses can't overlap, so "ha ha ha" may end one of "ha ha" and begin an entry.
        gaps = [later - earlier for earlier, later in zip(starts, starts[1:])]
        assert not all(length <= gap <= window for gap in gaps), ("is split", one.text, other.text)
