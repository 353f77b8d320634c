# Reviews

## 2027-01-09, at 44c98a4
One bug, which costs time. I found no wrong reference, lost text, panic or book that never settles.

### Bug: a long chapter of like entries with `{where:NAME}` takes minutes
The input is a parts list of 683 KB, in one chapter, with the example's page size:

    mkdir parts
    echo '{"width": 44, "lines": 12, "chapters": ["a.txt"]}' > parts/book.json
    python3 - 10000 > parts/a.txt <<'EOF'
    import sys
    n = int(sys.argv[1])
    print("Parts list.\n\nEach part names its mate.\n")
    for i in range(n):
        if i % 3 == 0: print(f"## Tray {i // 3}\n")
        print(f"{{label:p{i}}}Part {i:05} mates with the next one, {{where:p{min(i + 1, n - 1)}}}\n")
    EOF
    tmp/main build parts

**Right answer:** the book, in about a second or less. README.md gives a second for 11 MB with 20,000
references. This very chapter takes 0.1 s without its first paragraph, "Parts list.". With 20,000
parts and `page {page:NAME}` in place of each `{where:NAME}`, it takes 0.2 s.

**What it did:** it took 57 s, and as long again after a blank line was added at the end. Twice the
parts take four times as long: run side by side, 2,500 took 7 s, 5,000 took 28 s, 10,000 took 105 s and
20,000 (1.4 MB) took 390 s. Each run did settle.

It needs entries of one shape, whose last line has room for `opposite` but not for `this page`. Such
entries show it on 60 by 40 pages too, where 20,000 (4 MB) took 49 s with no room reserved, against
0.2 s with `{page:NAME}`. Ordinary prose didn't show it: 7 MB in one chapter took 1.4 s.

### For the owner to decide
These are known, and README.md gives the first three as limits. I saw each of them.
- **A label in Chinese can name the page before its target.** On pages of 20 by 4, forty `字` and then
  `{label:x}洪水` put 洪水 on page 2. There `{page:x}` prints `1`, and `{where:x}` prints `page 1`, with
  no warning. It only happens where a page ends just at the label.
- **A label above a one-line index that keeps flipping can name the page before it.** It printed `viii`
  for an entry on ix. It takes marks at both ends of that index, so a real book is unlikely to meet it.
- **Long front matter gets much reserved room.** 3,690 roman pages with 20,000 references gave 5,153
  "kept flipping" lines. The only harm is some short lines, and the noise.
- **The message for a mistyped `{where:NAME}` suggests that there's no such mark.** `{where floods}`
  gets "expected {label:NAME}, {page:NAME}, or {{ for a brace".

### What I tried
- 12,000 random books on small pages, each built three times with edits between. They had front matter,
  headings, cut words, both kinds of reference, and indexes anywhere. A separate proofreader checked
  every reference in print, and a further run laid nothing out again.
- 60 rounds of four real workers, with two killed and three edits during each round, followed by a
  galley cut short. The book was sometimes cut short too, and in another trial two galleys were swapped.
- Odd text: invisible terms, control characters, emoji, Chinese, Arabic and Devanagari, CR LF, `{{`
  beside marks, and empty chapters. Also bad book.json files, and odd chapter and folder names.
- A chapter that's a link, a hard link to the book or a pipe, layout/ as a link, and a book in a book.
- Size: 3,000 chapters, 200,000 pages, 100,000 terms, 50,000 open spans, 200,000 headings, a word of
  1.2 million characters, and the timing of 2,500 shapes of repeated entry.

## 2027-01-09, at f4e83a8
One more bug, which also costs only time. I found no wrong reference, wrong index, lost text, panic or
book that never settles. The code hasn't changed since the review above, so its bug is still open.

### Bug: one edit takes minutes in a book of many like chapters with `{where:NAME}`
The input is 2,000 job cards, 505 KB in all. Each is a chapter, and refers to the end of the one before:

    mkdir cards
    (cd cards && python3 - 2000) <<'EOF'
    import json, sys
    n = int(sys.argv[1])
    for i in range(n):
        print(f"# Card {i}\n\nDo the last card's final check now, {{where:end{max(i - 1, 0)}}}\n\n"
              + "Do a step.\n\n" * 8
              + "Tighten every bolt and screw, and then wipe the housing clean.\n\n"
              + f"{{label:end{i}}}Final check.", file=open(f"{i}.txt", "w"))
    names = [f"{i}.txt" for i in range(n)]
    json.dump({"width": 44, "lines": 12, "chapters": names}, open("book.json", "w"))
    EOF
    tmp/main build cards
    sed -i 's/^# Card 500$/&\n\nWear gloves./' cards/500.txt
    tmp/main build cards

**Right answer:** the edited book, in a few seconds. README.md gives six for 2,000 far longer chapters.
The first build here takes 1 s. With `page {page:NAME}` in place of each `{where:NAME}`, the edited book
has the same 7,000 pages, and takes under a second. The same edit to card 100 takes 0.6 s.

**What it did:** the second build took 127 s on four cores, and printed 721,077 "laid out" lines.
Deleting layout/ didn't help: that took 136 s. With 750 cards it took 4 s, and with 1,000 it took 16 s,
so the time grows with about the square of the cards after the edit. Each run settled, and in the
2,000-card book every reference to an earlier card was right.

I built this input on purpose, and a user would be unlucky to meet it. It needs hundreds of chapters
that each just fill their sheet, past page 1,000, with a line that has room for `opposite` but not for
`page 1003`. Random prose in 3,000 short chapters took 1 s. It's like the bug above, but here each
chapter is tiny and has one reference, so try both inputs on any cure.

### For the owner to decide
- **With `{where:NAME}`, an ordinary textbook seldom comes out the same twice.** README.md says that
  "some books" can settle in more than one way. I built 200 chapters of random prose, with 20,000
  references to nearby labels, four times from an empty layout/, and got four different books. In six
  more builds, up to 9 of the 3,238 pages differed from the first, and in three so did the index. Each
  had 21 to 28 reserved rooms. So proofs that were read from one build may not match a clean build of
  the same text. With `--workers 1`, or with `{page:NAME}`, every clean build was the same.
- **A stalled reader stops the other workers,** as README.md says. While nothing read `build`'s output,
  a second worker waited until something did. After 10 s it prints the library's message, which speaks
  of WASI and of removing a `.saving~` file. That's no help to an author.
- **Arabic vowel signs are ignored in sorting,** though NOTES.md says "Vowel signs aren't accents".
  `كَتب` is listed between `كبير` and `كثير`, and by that rule it would come after both. Readers of Arabic
  would probably want today's order, so it may be the note that should change. Russian `й` counts as an
  accented `и`, as the note allows, so `йод` comes before `ирис`, unlike in a Russian dictionary.
- **book.json can't be a link that leads out of the book's folder.** NOTES.md only says that of chapters.
  Both are refused with exit code 2, and with advice on editing package.stet.

### What I tried
- 70,000 random books on small pages, against a separate model of NOTES.md's rules for lines, pages,
  headings, spans, subterms and index wrapping. Each was built three times, and between builds a chapter
  was rewritten, the chapters reordered, the front matter's end moved or the page size changed. About
  200,000 builds matched the model on every line. The 10,000 with reserved room were only checked to
  settle and fit their pages. Two books had a cut word, which the model doesn't handle.
- Every Unicode character but controls, the space, braces and `!`, inside a word and inside an index
  term. All were printed, and the index of 1.1 million terms took 8 s. Sorting in five scripts.
- The program from before `{where:NAME}`, on 200 chapters without it: the same book in the same time.
- Time with the index first, with one in every chapter, with a book all in roman, and with 3,000 tiny
  chapters. None took over 5 s.
- Chapters reached by absolute links, linked folders and a link into layout/, and 16 spellings of the
  book's folder.
- 64 workers, a limit of 24 open files, a limit on file size while publishing (the old book stayed),
  closed standard streams, SIGCHLD ignored, an empty environment, and the gate held for 75 s.
