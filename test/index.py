#!/usr/bin/env python3
"""Proofreads the index of books that the built program, $PROGRAM, makes with real processes.

Each mark is on a word of its own, such as M17, so its page can be found in print. The first argument,
if any, is the number of small books, and the second is the number of chapters in the large one.
"""
import collections
import random
import re
import sys
import unicodedata

from books import read_pages, run, write_book


class Book:
    def __init__(self, folder, seed, terms):
        self.folder, self.rng, self.terms = folder, random.Random(seed), terms
        self.word_count, self.texts, self.spans = 0, {}, {}

    def marked_word(self, keyword, term):
        self.word_count += 1
        name = f"M{self.word_count}"
        return name, f"{name}{{{keyword}:{' ! '.join(term)}}}{{label:{name}}}"

    def draft_chapter(self, position, paragraph_count, most_words, index_count):
        rng, paragraphs, spans, open_spans = self.rng, [], [], {}
        for _ in range(paragraph_count):
            words = ["w" * rng.randrange(1, 10) for _ in range(rng.randrange(most_words))]
            for _ in range(rng.randrange(1, 4)):
                term = rng.choice(self.terms)
                kind = "index-to" if term in open_spans else rng.choice(["index"] * 6 + ["index-from"])
                word, text = self.marked_word(kind, term)
                if kind == "index-from":
                    open_spans[term] = word
                else:
                    spans.append((term, open_spans.pop(term, word), word))
                words.append(text)
            paragraphs.append(" ".join(words + [f"{word}@{{page:{word}}}"]))
        for term, first in open_spans.items():
            word, text = self.marked_word("index-to", term)
            spans.append((term, first, word))
            paragraphs.append(text)
        for _ in range(index_count):
            paragraphs.insert(rng.randrange(len(paragraphs) + 1), "BEGIN\n{index}\nEND")
        self.texts[position], self.spans[position] = "\n\n".join(paragraphs), spans

    def build(self, front_count, **page_size):
        write_book(self.folder, list(self.texts.values()), front_count, **page_size)
        return run("build", self.folder).stdout

    def proofread(self):
        """Returns the number of pages."""
        pages = read_pages(self.folder)
        feet = {page.number: page.foot for page in pages}
        page_of = {word: page.number for page in pages for word in page.words}
        text = "\n".join(row for page in pages for row in page.rows if row)
        assert all(feet[page_of[word]] == cited for word, cited in re.findall(r"(M\d+)@(\w+)", text))

        marked = collections.defaultdict(set)
        for term, first, last in sum(self.spans.values(), []):
            marked[term].update(range(page_of[first], page_of[last] + 1))
            marked.setdefault(term[:1], set())
        expected = [entry(term, marked[term], feet) for term in sorted(marked, key=sort_key)]

        listed = run("index", self.folder).stdout
        assert re.sub(r"-\n    ", "-", listed).replace("\n    ", " ").splitlines() == expected, self.folder
        index_count = sum(written.count("{index}") for written in self.texts.values())
        assert re.findall(r"BEGIN\n(.*?)END", text, re.DOTALL) == [listed] * index_count, self.folder
        return len(pages)


def sort_key(term):
    def plain(text):
        return "".join(c for c in unicodedata.normalize("NFD", text) if not unicodedata.combining(c)).lower()

    return [(plain(part), part) for part in term]


def entry(term, pages, feet):
    def joins_next(page):
        return {page, page + 1} <= pages and feet[page].isdigit() == feet[page + 1].isdigit()

    firsts = [page for page in sorted(pages) if not joins_next(page - 1)]
    lasts = [page for page in sorted(pages) if not joins_next(page)]
    ranges = [feet[a] if a == b else f"{feet[a]}-{feet[b]}" for a, b in zip(firsts, lasts)]
    return ", ".join(["  " * (len(term) - 1) + term[-1]] + ranges)


def small_books_settle_with_a_true_index_and_again_after_an_edit(count):
    terms = [("rain",), ("Rain",), ("rain", "frozen"), ("Émile",), ("river bank", "left"), ("sea", "é"), ("sea", "F")]
    reservations = 0
    for seed in range(count):
        book = Book(f"small{seed}", seed, terms)
        for positions in [range(4), [book.rng.randrange(4)]]:
            for position in positions:
                book.draft_chapter(position, book.rng.randrange(1, 8), 8, book.rng.choice([0, 0, 1, 1, 2]))
            news = book.build(seed % 5, width=20 + seed % 3, lines=4 + seed % 4)
            reservations += news.count("{index} kept flipping")
            book.proofread()
    assert reservations > 0, "no index flipped"


def a_textbook_has_a_true_index_at_each_end(chapter_count):
    terms = [(f"term {i}",) for i in range(1500)] + [(f"term {i * 7}", f"part {j}") for i in range(300) for j in range(3)]
    book = Book("large", 1, terms)
    for i in range(chapter_count):
        book.draft_chapter(i, 160, 110, int(i in (0, chapter_count - 1)))
    book.build(2)
    assert book.proofread() >= 30 * chapter_count and book.word_count >= 333 * chapter_count


small_books_settle_with_a_true_index_and_again_after_an_edit(int(sys.argv[1]) if sys.argv[1:] else 60)
a_textbook_has_a_true_index_at_each_end(int(sys.argv[2]) if sys.argv[2:] else 30)
