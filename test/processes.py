#!/usr/bin/env python3
"""Runs the built program, $PROGRAM, as real processes with real locks and signals.

The first argument, if any, is the number of chapters in the large book.
"""
import fcntl
import glob
import os
import random
import sys
import time

from books import finish, read, read_pages, start, write, write_book

ROMAN = [(100, "c"), (90, "xc"), (50, "l"), (40, "xl"), (10, "x"), (9, "ix"), (5, "v"), (4, "iv"), (1, "i")]


def roman(number):
    for value, symbol in ROMAN:
        if number >= value:
            return symbol + roman(number - value)
    return ""


def write_random_book(folder, chapter_count, paragraph_count, **page_size):
    """Each paragraph has a label, as NAME={label:NAME}, and a reference, as NAME@{page:NAME}."""
    rng = random.Random(1)
    vocabulary = ["w" * size for size in range(1, 11)]

    def paragraph(label):
        words = rng.choices(vocabulary, k=rng.randrange(20, 140))
        cited = f"L{rng.randrange(chapter_count)}.{rng.randrange(paragraph_count)}"
        for tagged in [f"{label}={{label:{label}}}", f"{cited}@{{page:{cited}}}"]:
            words.insert(rng.randrange(len(words)), tagged)
        return " ".join(words) + "\n\n"

    chapters = [[paragraph(f"L{i}.{j}") for j in range(paragraph_count)] for i in range(chapter_count)]
    texts = ["START\n\n" + "".join(paragraphs) for paragraphs in chapters]
    return write_book(folder, texts, front_count=2, **page_size)


def proofread(folder, paths):
    printed, folio_of, started = [], {}, 0
    for number, _, words, foot in read_pages(folder):
        if "START" in words:
            assert words[0] == "START" and number % 2 == 1, f"a chapter starts on page {number}"
            started += 1
        assert foot == (roman(number) if started <= 2 else str(number)), foot
        folio_of.update((word[:-1], foot) for word in words if word.endswith("="))
        printed += words

    def as_printed(word):
        text, _, tag = word.partition("{")
        return text + folio_of[text[:-1]] if tag.startswith("page:") else text

    written = [as_printed(word) for path in paths for word in read(path).split()]
    assert printed == written, "the book isn't what was written"


def settle(worker):
    """Waits for the worker to say that the book has settled, and returns all that it printed."""
    output = finish(worker).stdout
    assert "settled: " in output, output
    return output


def nothing_settles_while_another_worker_is_in_a_round():
    paths = write_random_book("held", 4, 5)
    settle(start("work", "held"))
    os.remove("held/layout/book.txt")
    with open("held/layout/gate") as gate:
        fcntl.flock(gate, fcntl.LOCK_SH)
        worker = start("work", "held")
        time.sleep(0.5)
        assert worker.poll() is None and not os.path.exists("held/layout/book.txt")
        write(paths[0], "late " * 3000, mode="a")
    settle(worker)
    proofread("held", paths)


def a_claimed_chapter_is_left_until_it_is_released():
    paths = write_random_book("claimed", 4, 5)
    settle(start("work", "claimed"))
    for path in paths[:2]:
        write(path, "more", mode="a")
    with open(glob.glob("claimed/layout/claims/*-0.txt")[0]) as claim:
        fcntl.flock(claim, fcntl.LOCK_EX)
        worker = start("work", "claimed")
        assert "laid out 1.txt" in worker.stdout.readline()
        time.sleep(0.3)
        assert worker.poll() is None
    settle(worker)
    proofread("claimed", paths)


def the_last_worker_finishes_what_the_killed_ones_left():
    paths = write_random_book("killed", 30, 40)
    workers = [start("work", "killed") for _ in range(6)]
    for worker in workers[1:]:
        worker.stdout.readline()
        worker.kill()
        worker.communicate()
    settle(workers[0])
    proofread("killed", paths)


def a_large_book_is_shared_out_and_published_once(chapter_count):
    paths = write_random_book("large", chapter_count, 100)
    output = settle(start("build", "large", "--workers", "4"))
    assert output.count("(it's new)") == chapter_count and output.count("published") == 1
    assert len({line.split(":")[0] for line in output.splitlines() if "laid out" in line}) > 1
    proofread("large", paths)
    assert "laid out" not in settle(start("build", "large"))


def a_book_of_very_many_pages_is_printed_whole_and_brought_up_to_date():
    paths = write_random_book("long", 800, 20, width=20, lines=4)
    settle(start("build", "long"))
    write(paths[-1], "late", mode="a")
    settle(start("build", "long"))
    assert len(read_pages("long")) > 100_001
    proofread("long", paths)


nothing_settles_while_another_worker_is_in_a_round()
a_claimed_chapter_is_left_until_it_is_released()
the_last_worker_finishes_what_the_killed_ones_left()
a_book_of_very_many_pages_is_printed_whole_and_brought_up_to_date()
a_large_book_is_shared_out_and_published_once(int(sys.argv[1]) if sys.argv[1:] else 200)
