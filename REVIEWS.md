# Reviews

## 2027-01-09, at 44c98a4
One bug, which costs time. I found no wrong reference, lost text, panic or book that never settles.

### Bug: a long chapter of like entries with `{where:NAME}` takes minutes
The input is a parts list of 683 KB, in one chapter, with the example's page size:

    mkdir parts
    echo '{"width": 44, "lines": 12, "chapters": ["a.txt"]}' > parts/book.json
    python3 - 10000 > parts/a.txt <<'EOF'
    import sys
    n = int(sys.argv[1])
    print("Parts list.\n\nEach part names its mate.\n")
    for i in range(n):
        if i % 3 == 0: print(f"## Tray {i // 3}\n")
        print(f"{{label:p{i}}}Part {i:05} mates with the next one, {{where:p{min(i + 1, n - 1)}}}\n")
    EOF
    tmp/main build parts

**Right answer:** the book, in about a second or less. README.md gives a second for 11 MB with 20,000
references. This very chapter takes 0.1 s without its first paragraph, "Parts list.". With 20,000
parts and `page {page:NAME}` in place of each `{where:NAME}`, it takes 0.2 s.

**What it did:** it took 57 s, and as long again after a blank line was added at the end. Twice the
parts take four times as long: run side by side, 2,500 took 7 s, 5,000 took 28 s, 10,000 took 105 s and
20,000 (1.4 MB) took 390 s. Each run did settle.

It needs entries of one shape, whose last line has room for `opposite` but not for `this page`. Such
entries show it on 60 by 40 pages too, where 20,000 (4 MB) took 49 s with no room reserved, against
0.2 s with `{page:NAME}`. Ordinary prose didn't show it: 7 MB in one chapter took 1.4 s.

### For the owner to decide
These are known, and README.md gives the first three as limits. I saw each of them.
- **A label in Chinese can name the page before its target.** On pages of 20 by 4, forty `字` and then
  `{label:x}洪水` put 洪水 on page 2. There `{page:x}` prints `1`, and `{where:x}` prints `page 1`, with
  no warning. It only happens where a page ends just at the label.
- **A label above a one-line index that keeps flipping can name the page before it.** It printed `viii`
  for an entry on ix. It takes marks at both ends of that index, so a real book is unlikely to meet it.
- **Long front matter gets much reserved room.** 3,690 roman pages with 20,000 references gave 5,153
  "kept flipping" lines. The only harm is some short lines, and the noise.
- **The message for a mistyped `{where:NAME}` suggests that there's no such mark.** `{where floods}`
  gets "expected {label:NAME}, {page:NAME}, or {{ for a brace".

### What I tried
- 12,000 random books on small pages, each built three times with edits between. They had front matter,
  headings, cut words, both kinds of reference, and indexes anywhere. A separate proofreader checked
  every reference in print, and a further run laid nothing out again.
- 60 rounds of four real workers, with two killed and three edits during each round, followed by a
  galley cut short. The book was sometimes cut short too, and in another trial two galleys were swapped.
- Odd text: invisible terms, control characters, emoji, Chinese, Arabic and Devanagari, CR LF, `{{`
  beside marks, and empty chapters. Also bad book.json files, and odd chapter and folder names.
- A chapter that's a link, a hard link to the book or a pipe, layout/ as a link, and a book in a book.
- Size: 3,000 chapters, 200,000 pages, 100,000 terms, 50,000 open spans, 200,000 headings, a word of
  1.2 million characters, and the timing of 2,500 shapes of repeated entry.
