#!/usr/bin/env python3
"""Runs the built program, $PROGRAM, as real processes with real locks and signals.

The first argument, if any, is the number of chapters in the large book.
"""
import fcntl
import glob
import json
import os
import random
import subprocess
import sys
import time

PROGRAM = os.environ["PROGRAM"]
ROMAN = [(100, "c"), (90, "xc"), (50, "l"), (40, "xl"), (10, "x"), (9, "ix"), (5, "v"), (4, "iv"), (1, "i")]


def roman(number):
    for value, symbol in ROMAN:
        if number >= value:
            return symbol + roman(number - value)
    return ""


def write_book(folder, chapter_count, paragraph_count, **page_size):
    """Each paragraph has a label, as NAME={label:NAME}, and a reference, as NAME@{page:NAME}."""
    rng = random.Random(1)
    vocabulary = ["w" * size for size in range(1, 11)]
    os.mkdir(folder)
    names = [f"{i}.txt" for i in range(chapter_count)]
    for i, name in enumerate(names):
        with open(f"{folder}/{name}", "w") as file:
            file.write("START\n\n")
            for j in range(paragraph_count):
                words = rng.choices(vocabulary, k=rng.randrange(20, 140))
                cited = f"L{rng.randrange(chapter_count)}.{rng.randrange(paragraph_count)}"
                for mark in [f"L{i}.{j}={{label:L{i}.{j}}}", f"{cited}@{{page:{cited}}}"]:
                    words.insert(rng.randrange(len(words)), mark)
                file.write(" ".join(words) + "\n\n")
    with open(f"{folder}/book.json", "w") as file:
        json.dump({"front": names[:2], "chapters": names[2:], **page_size}, file)
    return names


def proofread(folder, names):
    printed, folio_of, started = [], {}, 0
    for index, page in enumerate(open(f"{folder}/layout/book.txt").read().split("\f")):
        *words, folio = page.split()
        if "START" in words:
            assert words[0] == "START" and index % 2 == 0, f"a chapter starts on page {index + 1}"
            started += 1
        assert folio == (roman(index + 1) if started <= 2 else str(index + 1)), folio
        folio_of.update((word[:-1], folio) for word in words if word.endswith("="))
        printed += words

    def as_printed(word):
        text, _, mark = word.partition("{")
        return text + folio_of[text[:-1]] if mark.startswith("page:") else text

    written = [as_printed(word) for name in names for word in open(f"{folder}/{name}").read().split()]
    assert printed == written, "the book isn't what was written"


def start(*arguments):
    return subprocess.Popen([PROGRAM, *arguments], stdout=subprocess.PIPE, text=True)


def finish(process):
    output, _ = process.communicate(timeout=600)
    assert process.returncode == 0 and "settled: " in output, output
    return output


def nothing_settles_while_another_worker_is_in_a_round():
    names = write_book("held", 4, 5)
    finish(start("work", "held"))
    os.remove("held/layout/book.txt")
    with open("held/layout/gate") as gate:
        fcntl.flock(gate, fcntl.LOCK_SH)
        worker = start("work", "held")
        time.sleep(0.5)
        assert worker.poll() is None and not os.path.exists("held/layout/book.txt")
        with open("held/0.txt", "a") as file:
            file.write("late " * 3000)
    finish(worker)
    proofread("held", names)


def a_claimed_chapter_is_left_until_it_is_released():
    names = write_book("claimed", 4, 5)
    finish(start("work", "claimed"))
    for name in names[:2]:
        with open(f"claimed/{name}", "a") as file:
            file.write("more")
    with open(glob.glob("claimed/layout/claims/*-0.txt")[0]) as claim:
        fcntl.flock(claim, fcntl.LOCK_EX)
        worker = start("work", "claimed")
        assert "laid out 1.txt" in worker.stdout.readline()
        time.sleep(0.3)
        assert worker.poll() is None
    finish(worker)
    proofread("claimed", names)


def the_last_worker_finishes_what_the_killed_ones_left():
    names = write_book("killed", 30, 40)
    workers = [start("work", "killed") for _ in range(6)]
    for worker in workers[1:]:
        worker.stdout.readline()
        worker.kill()
        worker.communicate()
    finish(workers[0])
    proofread("killed", names)


def a_large_book_is_shared_out_and_published_once(chapter_count):
    names = write_book("large", chapter_count, 100)
    output = finish(start("build", "large", "--workers", "4"))
    assert output.count("(it's new)") == chapter_count and output.count("published") == 1
    assert len({line.split(":")[0] for line in output.splitlines() if "laid out" in line}) > 1
    proofread("large", names)
    assert "laid out" not in finish(start("build", "large"))


def a_book_of_very_many_pages_is_printed_whole_and_brought_up_to_date():
    names = write_book("long", 800, 20, width=20, lines=4)
    finish(start("build", "long"))
    with open(f"long/{names[-1]}", "a") as file:
        file.write("late")
    finish(start("build", "long"))
    assert open("long/layout/book.txt").read().count("\f") > 100_000
    proofread("long", names)


nothing_settles_while_another_worker_is_in_a_round()
a_claimed_chapter_is_left_until_it_is_released()
the_last_worker_finishes_what_the_killed_ones_left()
a_book_of_very_many_pages_is_printed_whole_and_brought_up_to_date()
a_large_book_is_shared_out_and_published_once(int(sys.argv[1]) if sys.argv[1:] else 200)
