#!/usr/bin/env python3
"""Gives the built program, $PROGRAM, books whose files are reached through symbolic links.

The runtime prints advice of its own when it denies a link, and only the built program shows that.
The first argument, if any, is the number of books.
"""
import os
import random
import sys

from books import run, write, write_contents


def a_link_is_followed_exactly_when_it_stays_in_the_book(seed):
    rng, top = random.Random(seed), os.path.realpath(f"case{seed}")
    is_contents, is_outside = rng.random() < 0.4, rng.random() < 0.6
    write(f"{top}/book/plain", "Linked")
    os.makedirs(f"{top}/book/part/deep")
    os.symlink("book", f"{top}/alias")

    homes = ["", "away/", "book2/", "away/book/"] if is_outside else ["book/", "book/part/"]
    path = f"{top}/{rng.choice(homes)}text/{rng.choice(['a', 'book.json'])}"
    if not is_outside or rng.random() < 0.8:
        if is_contents:
            write_contents(path, ["plain"])
        else:
            write(path, "Linked")

    def link(target, at):
        os.symlink(rng.choice([target, os.path.relpath(target, os.path.dirname(at))]), at)
        return at

    # Each link is to the path so far, or to its folder.
    for i in range(rng.randint(0 if is_contents else 1, 3)):
        at = f"{top}/book/{rng.choice(['', 'part/', 'part/deep/'])}link{i}"
        folder, name = os.path.split(path)
        is_folder = folder != f"{top}/book" and rng.random() < 0.4
        path = f"{link(folder, at)}/{name}" if is_folder else link(path, at)

    if is_contents:
        path = link(path, f"{top}/book/book.json")
    name = os.path.relpath(path, f"{top}/book")
    if not is_contents:
        write_contents(f"{top}/book/book.json", [name])

    book, folder = rng.choice([("book", top), ("alias", top), (f"{top}/book", "/"), (".", f"{top}/book")])
    ran = run(rng.choice(["build", "work", "assist", "index"]), book, cwd=folder, exit_code=2 if is_outside else 0)
    if is_outside:
        assert ran.stdout == "", ran
        assert ran.stderr.startswith(f'chapters: "{book}/{name}": ') and ran.stderr.count("\n") == 1, ran
        assert ran.stderr.endswith(" a link that leads out of the book's folder\n"), ran


def the_contents_may_be_named_by_way_of_the_folder_above():
    write("back/book/a", "Text")
    write_contents("back/book/formats/print.json", ["a"])
    os.symlink("book", "back/alias")
    for folder in ["../book", "../alias", os.path.realpath("back") + "/alias"]:
        os.symlink(f"{folder}/formats/print.json", "back/book/book.json")
        run("work", "book", cwd="back")
        os.remove("back/book/book.json")


def a_chapter_may_be_named_as_the_command_line_names_the_book():
    write_contents("named/book/book.json", ["a"])
    write("named/book/c", "Text")
    os.symlink("book", "named/alias")
    os.symlink(os.path.realpath("named") + "/alias/b", "named/book/a")
    os.symlink(os.path.realpath("named") + "/alias/c", "named/book/b")
    run("work", "alias", cwd="named")


def a_link_to_nothing_or_to_itself_is_not_said_to_lead_out():
    write_contents("broken/book.json", ["a"])
    for target, reason in [("b", "no such file or folder"), ("a", "the path or the operation is invalid")]:
        os.symlink(target, "broken/a")
        ran = run("work", "broken", exit_code=2)
        assert ran.stderr == f'chapters: "broken/a": {reason}\n', ran
        os.remove("broken/a")


the_contents_may_be_named_by_way_of_the_folder_above()
a_chapter_may_be_named_as_the_command_line_names_the_book()
a_link_to_nothing_or_to_itself_is_not_said_to_lead_out()
for seed in range(int(sys.argv[1]) if sys.argv[1:] else 400):
    try:
        a_link_is_followed_exactly_when_it_stays_in_the_book(seed)
    except AssertionError as failure:
        raise AssertionError(f"with seed {seed}") from failure
