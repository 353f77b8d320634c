"""How the scripts here write a book, run the built program, $PROGRAM, on it, and read its pages.

Each script has a proofreader of its own.
"""
import collections
import json
import os
import subprocess

# `number` counts from 1, and `foot` is that number as it's printed.
Page = collections.namedtuple("Page", "number rows words foot")


def write(path, text, mode="w"):
    os.makedirs(os.path.dirname(path), exist_ok=True)
    with open(path, mode, encoding="utf-8") as file:
        file.write(text)


def read(path):
    with open(path, encoding="utf-8") as file:
        return file.read()


def write_contents(path, names, front_count=0, **page_size):
    write(path, json.dumps({"front": names[:front_count], "chapters": names[front_count:], **page_size}))


def write_book(folder, texts, front_count=0, **page_size):
    """Returns the chapters' paths. Their names are 0.txt, 1.txt and so on."""
    names = [f"{i}.txt" for i in range(len(texts))]
    write_contents(f"{folder}/book.json", names, front_count, **page_size)
    for name, text in zip(names, texts):
        write(f"{folder}/{name}", text)
    return [f"{folder}/{name}" for name in names]


def start(*arguments, cwd=None):
    command = [os.environ["PROGRAM"], *arguments]
    return subprocess.Popen(command, cwd=cwd, stdout=subprocess.PIPE, stderr=subprocess.PIPE, encoding="utf-8")


def finish(process, exit_code=0):
    """Waits for the process to end with that code, and returns its `stdout` and `stderr`."""
    try:
        stdout, stderr = process.communicate(timeout=120)
    finally:
        process.kill()
    ran = subprocess.CompletedProcess(process.args, process.returncode, stdout, stderr)
    assert ran.returncode == exit_code, ran
    return ran


def run(*arguments, cwd=None, exit_code=0):
    return finish(start(*arguments, cwd=cwd), exit_code)


def read_pages(folder):
    pages = []
    for number, text in enumerate(read(f"{folder}/layout/book.txt").split("\f"), 1):
        *rows, gap, foot = text.splitlines()
        assert gap == "", (folder, number, gap)
        pages.append(Page(number, rows, " ".join(rows).split(), foot.strip()))
    return pages
