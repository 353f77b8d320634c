#!/usr/bin/env python3
"""Proofreads the index of books that the built program, $PROGRAM, makes with real processes.

Each mark is on a word of its own, such as M17, so its page can be found in print. The first argument,
if any, is the number of small books, and the second is the number of chapters in the large one.
"""
import collections
import json
import os
import random
import re
import subprocess
import sys
import unicodedata

PROGRAM = os.environ["PROGRAM"]


class Book:
    def __init__(self, folder, seed, terms):
        self.folder, self.rng, self.terms = folder, random.Random(seed), terms
        self.word_count, self.texts, self.spans = 0, {}, {}
        os.mkdir(folder)

    def marked_word(self, keyword, term):
        self.word_count += 1
        name = f"M{self.word_count}"
        return name, f"{name}{{{keyword}:{' ! '.join(term)}}}{{label:{name}}}"

    def write_chapter(self, name, paragraph_count, most_words, index_count):
        rng, paragraphs, spans, open_spans = self.rng, [], [], {}
        for _ in range(paragraph_count):
            words = ["w" * rng.randrange(1, 10) for _ in range(rng.randrange(most_words))]
            for _ in range(rng.randrange(1, 4)):
                term = rng.choice(self.terms)
                kind = "index-to" if term in open_spans else rng.choice(["index"] * 6 + ["index-from"])
                word, text = self.marked_word(kind, term)
                if kind == "index-from":
                    open_spans[term] = word
                else:
                    spans.append((term, open_spans.pop(term, word), word))
                words.append(text)
            paragraphs.append(" ".join(words + [f"{word}@{{page:{word}}}"]))
        for term, first in open_spans.items():
            word, text = self.marked_word("index-to", term)
            spans.append((term, first, word))
            paragraphs.append(text)
        for _ in range(index_count):
            paragraphs.insert(rng.randrange(len(paragraphs) + 1), "BEGIN\n{index}\nEND")
        self.texts[name], self.spans[name] = "\n\n".join(paragraphs), spans
        with open(f"{self.folder}/{name}", "w", encoding="utf-8") as file:
            file.write(self.texts[name])

    def write_contents(self, front_count, **page_size):
        names = list(self.texts)
        with open(f"{self.folder}/book.json", "w") as file:
            json.dump({"front": names[:front_count], "chapters": names[front_count:], **page_size}, file)

    def run(self, *arguments):
        command = [PROGRAM, *arguments, self.folder]
        return subprocess.run(command, capture_output=True, encoding="utf-8", check=True, timeout=120).stdout

    def proofread(self):
        """Returns the number of pages."""
        feet, page_of, rows = [], {}, []
        with open(f"{self.folder}/layout/book.txt", encoding="utf-8") as file:
            for number, page in enumerate(file.read().split("\f")):
                *body, foot = page.splitlines()
                feet.append(foot.strip())
                rows += filter(None, body)
                page_of.update((word, number) for word in page.split())
        text = "\n".join(rows)
        assert all(feet[page_of[word]] == cited for word, cited in re.findall(r"(M\d+)@(\w+)", text))

        marked = collections.defaultdict(set)
        for term, first, last in sum(self.spans.values(), []):
            marked[term].update(range(page_of[first], page_of[last] + 1))
            marked.setdefault(term[:1], set())
        expected = [entry(term, marked[term], feet) for term in sorted(marked, key=sort_key)]

        listed = self.run("index")
        assert re.sub(r"-\n    ", "-", listed).replace("\n    ", " ").splitlines() == expected, self.folder
        index_count = sum(written.count("{index}") for written in self.texts.values())
        assert re.findall(r"BEGIN\n(.*?)END", text, re.DOTALL) == [listed] * index_count, self.folder
        return len(feet)


def sort_key(term):
    def plain(text):
        return "".join(c for c in unicodedata.normalize("NFD", text) if not unicodedata.combining(c)).lower()

    return [(plain(part), part) for part in term]


def entry(term, pages, feet):
    def joins_next(page):
        return {page, page + 1} <= pages and feet[page].isdigit() == feet[page + 1].isdigit()

    firsts = [page for page in sorted(pages) if not joins_next(page - 1)]
    lasts = [page for page in sorted(pages) if not joins_next(page)]
    ranges = [feet[a] if a == b else f"{feet[a]}-{feet[b]}" for a, b in zip(firsts, lasts)]
    return ", ".join(["  " * (len(term) - 1) + term[-1]] + ranges)


def small_books_settle_with_a_true_index_and_again_after_an_edit(count):
    terms = [("rain",), ("Rain",), ("rain", "frozen"), ("Émile",), ("river bank", "left"), ("sea", "é"), ("sea", "F")]
    reservations = 0
    for seed in range(count):
        book = Book(f"small{seed}", seed, terms)
        for names in ["abcd", book.rng.choice("abcd")]:
            for name in names:
                book.write_chapter(name, book.rng.randrange(1, 8), 8, book.rng.choice([0, 0, 1, 1, 2]))
            book.write_contents(seed % 5, width=20 + seed % 3, lines=4 + seed % 4)
            reservations += book.run("build").count("{index} kept flipping")
            book.proofread()
    assert reservations > 0, "no index flipped"


def a_textbook_has_a_true_index_at_each_end(chapter_count):
    terms = [(f"term {i}",) for i in range(1500)] + [(f"term {i * 7}", f"part {j}") for i in range(300) for j in range(3)]
    book = Book("large", 1, terms)
    for i in range(chapter_count):
        book.write_chapter(f"{i}.txt", 160, 110, int(i in (0, chapter_count - 1)))
    book.write_contents(2)
    book.run("build")
    assert book.proofread() >= 30 * chapter_count and book.word_count >= 333 * chapter_count


small_books_settle_with_a_true_index_and_again_after_an_edit(int(sys.argv[1]) if sys.argv[1:] else 60)
a_textbook_has_a_true_index_at_each_end(int(sys.argv[2]) if sys.argv[2:] else 30)
