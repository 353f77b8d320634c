#!/usr/bin/env python3
"""Times the built program, $PROGRAM, on books in which each {where:NAME} decides what another prints.

A book is compared with its twin, which has `page {page:NAME}` instead, so that the machine's speed
doesn't matter. Each book is proofread too.
"""
import random
import re
import resource
import shutil

from books import read_pages, run, write_book


def timed_run(*arguments):
    """Returns the finished process, and the processor time that it took."""
    before = sum(resource.getrusage(resource.RUSAGE_CHILDREN)[:2])
    ran = run(*arguments)
    return ran, sum(resource.getrusage(resource.RUSAGE_CHILDREN)[:2]) - before


def proofread(folder, texts):
    """Reads the book beside its sources, in which each {where:NAME} is a word of its own."""
    rows = ((page.number, row) for page in read_pages(folder) for row in page.rows if row != "(no entries)")
    printed = ((number, word) for number, row in rows for word in row.split() if word.strip("-="))
    page_of, references = {}, []
    for written in re.sub(r"(?m)^##? |\{index:.*?\}|^\{index\}$", "", "\n".join(texts)).split():
        here, word = next(printed)
        page_of.update((name, here) for name in re.findall(r"\{label:(\w+)\}", written))
        if cited := re.search(r"\{where:(\w+)\}", written):
            words = f"{word} {next(printed)[1]}" if word in ("this", "page") else word
            references.append((here, cited[1], words))
        else:
            assert word == re.sub(r"\{label:\w+\}", "", written), (folder, here, word, written)
    assert next(printed, None) is None, folder

    for here, name, words in references:
        near = {here + 1: "overleaf", here ^ 1: "opposite", here: "this page"}
        assert words == near.get(page_of[name], f"page {page_of[name]}"), (folder, here, name, words)


def settle_chapter(folder, text, **page_size):
    """Returns the index."""
    write_book(f"{folder}-twin", [text.replace("{where:", "page {page:")], **page_size)
    write_book(folder, [text], **page_size)
    _, twin_seconds = timed_run("index", f"{folder}-twin")
    ran, seconds = timed_run("index", folder)
    assert seconds < 25 * twin_seconds, f"{folder} took {seconds:.2f} s, and its twin {twin_seconds:.2f} s"
    proofread(folder, [text])
    return ran.stdout


def a_parts_list_settles_quickly(count):
    blocks = ["Parts list.{index:parts}", "Each part names its mate."]
    for i in range(count):
        blocks += [f"## Tray {i // 3}"] * (i % 3 == 0)
        blocks.append(f"{{label:p{i}}}Part {i:05} mates with the next one, {{where:p{min(i + 1, count - 1)}}}")
    assert settle_chapter(f"parts{count}", "\n\n".join(blocks), width=44, lines=12) == "parts, 1\n"


def any_list_of_like_entries_settles_quickly(seed):
    """A few entries about fill a page. Each ends in a line with room for "opposite", but not "this page"."""
    rng = random.Random(seed)
    width, per_page, full_lines = rng.randint(20, 60), rng.randint(1, 4), rng.randint(0, 2)
    heading, separator = rng.choice([("## Tray\n", "\n\n")] * 3 + [("", "\n\n"), ("", "\n")])
    entry_rows = full_lines + 1 + len(separator)
    lines = max(4, per_page * entry_rows + 3 * bool(heading) - rng.randint(0, 3))
    line, step, count = "w" * width + " ", rng.choice([-1, 0, 1, 1, 2]), 4_000
    text = line * rng.randrange(lines) + "\n\n"
    for i in range(count):
        text += heading * (i % per_page == 0) + f"{{label:p{i}}}" + line * full_lines + "w" * (width - 9)
        text += f" {{where:p{(i + step) % count}}}{separator}"
    settle_chapter(f"list{seed}", text, width=width, lines=lines)


def settle_chapters(folder, texts, command, **page_size):
    """Returns what the command printed. The twin is built from an empty layout folder."""
    shutil.rmtree(f"{folder}-twin", ignore_errors=True)
    write_book(f"{folder}-twin", [text.replace("{where:", "page {page:") for text in texts], **page_size)
    write_book(folder, texts, **page_size)
    _, twin_seconds = timed_run(*command, f"{folder}-twin")
    ran, seconds = timed_run(*command, folder)
    layouts = (ran.stdout + ran.stderr).count("laid out")
    assert layouts <= 15 * len(texts), f"{folder} took {layouts} layouts for {len(texts)} chapters"
    assert seconds < 25 * twin_seconds, f"{folder} took {seconds:.2f} s, and its twin {twin_seconds:.2f} s"
    proofread(folder, texts)
    return ran.stdout


def an_edit_to_a_book_of_job_cards_settles_quickly():
    def card(i, *warnings):
        mark = "{index:final check}" * (i in (0, 499, 500, 501, 1499))
        blocks = [f"# Card {i}", *warnings, f"Do the last card's final check now, {{where:end{max(i - 1, 0)}}}"]
        blocks += ["Do a step."] * 8 + ["Tighten every bolt and screw, and then wipe the housing clean."]
        return "\n\n".join(blocks + [f"{{label:end{i}}}{mark}Final check.\n"])

    def settle(*command):
        return settle_chapters("cards", texts, command, width=44, lines=12)

    texts = [card(i) for i in range(1500)]
    assert settle("index") == "final check, 2, 1000, 1002, 1004, 3000\n"
    texts[500] = card(500, "Wear gloves.")
    assert settle("index") == "final check, 2, 1000, 1003, 1007, 4999\n"

    texts += [card(i) for i in range(1500, 2000)]
    for workers in ["1", "4"]:
        shutil.rmtree("cards/layout")
        printed = settle("build", "--workers", workers)
        assert "settled: 2,000 chapters on 7,000 pages" in printed and "kept flipping" not in printed


def any_book_of_like_chapters_settles_quickly_after_an_edit_and_its_undoing(seed):
    """Each chapter's label ends a page, unless its reference needs more room than "opposite" does.

    A line more then moves the label, and may add a sheet.
    """
    rng = random.Random(seed)
    width, lines, count = rng.randint(20, 60), rng.randint(5, 12), 200
    line, label_page, index_every = "w" * width + " ", rng.randint(1, 2), rng.choice([count, count, 1, 2])
    edited = rng.sample(range(1, count // 4), rng.randint(1, 3))

    def chapter(i, extra_lines):
        has_index = i % index_every == 0
        text = "{index}\n" * has_index + "w" * (width - 9) + f" {{where:end{i - 1}}} "
        text += line * (label_page * lines - 2 - 2 * has_index + extra_lines)
        return text + f"{{label:end{i}}}{line}" + line * (label_page == 1)

    # From page 1,000 on, "page 1234" is wider than "opposite".
    opening = line * (1000 * lines - 1) + "{label:end0}End"
    for extra_lines in [0, 1, 0]:
        texts = [opening] + [chapter(i, extra_lines * (i in edited)) for i in range(1, count)]
        command = ["build", "--workers", rng.choice("124")]
        settle_chapters(f"book{seed}", texts, command, width=width, lines=lines)


for seed in range(60):
    any_list_of_like_entries_settles_quickly(seed)
a_parts_list_settles_quickly(5_000)
a_parts_list_settles_quickly(40_000)
an_edit_to_a_book_of_job_cards_settles_quickly()
for seed in range(12):
    any_book_of_like_chapters_settles_quickly_after_an_edit_and_its_undoing(seed)
