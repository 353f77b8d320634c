#!/usr/bin/env python3
"""Proofreads each {where:NAME} in books that the built program, $PROGRAM, makes with real processes.

A label is written as NAME={label:NAME}, and a reference as NAME>{where:NAME}, so that both can be found in
print. The first argument, if any, is the number of small books, and the second is the number of chapters
in the large one.
"""
import collections
import random
import re
import sys

from books import read_pages, run, write_book

REFERENCE = re.compile(r"(L\d+)([>@])(this page|opposite|overleaf|page \w+|\w+)")


class Book:
    def __init__(self, folder, seed, chapter_count, paragraph_count, **page_size):
        self.folder, self.rng, self.front_count, self.page_size = folder, random.Random(seed), seed % 4, page_size
        self.paragraph_count, self.texts = paragraph_count, [""] * chapter_count

    def draft_chapter(self, position, most_words):
        """Each block has a label, and most references are to one that's near."""
        rng, blocks, label_count = self.rng, [], len(self.texts) * self.paragraph_count
        for own in range(position * self.paragraph_count, (position + 1) * self.paragraph_count):
            words = ["w" * rng.randrange(1, 10) for _ in range(rng.randrange(most_words))]
            words.append(f"L{own}={{label:L{own}}}")
            for _ in range(rng.randrange(3)):
                cited = (own + rng.choice([rng.randint(-4, 4)] * 4 + [rng.randrange(label_count)])) % label_count
                words.append(rng.choice([f"L{cited}>{{where:L{cited}}}"] * 4 + [f"L{cited}@{{page:L{cited}}}"]))
            rng.shuffle(words)
            blocks.append(rng.choice([""] * 7 + ["## "]) + " ".join(words) + rng.choice(["", "", "{index:t}"]))
        if rng.random() < 0.1:
            blocks.insert(rng.randrange(len(blocks)), "{index}")
        self.texts[position] = "\n\n".join(blocks)

    def build_and_proofread(self):
        """Counts the references that print each kind of words, and those with reserved room."""
        write_book(self.folder, self.texts, self.front_count, **self.page_size)
        news = run("build", self.folder).stdout
        reserved = set(re.findall(r"\{(?:where|page):(\w+)\} kept flipping", news))
        pages, width = read_pages(self.folder), self.page_size["width"]
        feet = {page.number: page.foot for page in pages}
        rows = [(page.number, row) for page in pages for row in page.rows]
        page_of = {name: number for number, row in rows for name in re.findall(r"(L\d+)=", row)}

        seen, cited = collections.Counter(reserved=len(re.findall(r"\{where:\w+\} kept", news))), []
        for number, row in rows:
            assert len(row) <= width, (self.folder, row)
            for name, sign, printed in REFERENCE.findall(row):
                expected = words_for(number, page_of[name], feet) if sign == ">" else feet[page_of[name]]
                assert printed == expected, (self.folder, number, row)
                seen[printed.split()[0]] += 1
                cited.append(name)
        assert cited == re.findall(r"\{(?:where|page):(\w+)\}", "".join(self.texts)), self.folder

        # A line only ends early for room that was reported. A page's last line may end its block.
        for (number, row), (next_number, below) in zip(rows, rows[1:]):
            if number == next_number and row and below[:1] in ("w", "L") and row[0] in "wL":
                word = (REFERENCE.match(below) or re.match(r"\S+", below))[0]
                if not reserved & {name for name, _, _ in REFERENCE.findall(f"{row} {word}")}:
                    assert len(f"{row} {word}") > width, (self.folder, number, row)
        return seen


def words_for(here, target, feet):
    if target == here:
        return "this page"
    if target == here ^ 1:
        return "opposite"
    if here % 2 == 1 and target == here + 1:
        return "overleaf"
    return f"page {feet[target]}"


def small_books_are_true_and_again_after_an_edit(count):
    seen = collections.Counter()
    for seed in range(count):
        book = Book(f"small{seed}", seed, 4, 1 + seed % 7, width=20 + seed % 3, lines=4 + seed % 5)
        for positions in [range(4), [book.rng.randrange(4)]]:
            for position in positions:
                book.draft_chapter(position, 6)
            seen += book.build_and_proofread()
    assert all(seen[kind] for kind in ["this", "opposite", "overleaf", "page", "reserved"]), seen


def a_textbook_is_true_and_seldom_has_room_reserved(chapter_count):
    book = Book("large", 2, chapter_count, 125, width=60, lines=40)
    for position in range(chapter_count):
        book.draft_chapter(position, 130)
    seen = book.build_and_proofread()
    count = seen["this"] + seen["opposite"] + seen["overleaf"] + seen["page"]
    assert count >= 90 * chapter_count and seen["reserved"] <= count / 500, seen


small_books_are_true_and_again_after_an_edit(int(sys.argv[1]) if sys.argv[1:] else 100)
a_textbook_is_true_and_seldom_has_room_reserved(int(sys.argv[2]) if sys.argv[2:] else 200)
