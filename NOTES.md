# Notes

## Open questions
- **May two runs give different books?** The spec doesn't say. Some books can settle in more than
  one way, and which one is reached can depend on the workers' timing and on earlier runs. Every one
  of them keeps the rules below, so any is accepted.
- **Is an author's edit "a relevant update"?** It's taken to be, like another worker's report.
  Editors take no lock, so an edit that's saved after the book was written may be left to the next run.

## Rules that must always hold
1. Every page reference in the published book names the page where its target really falls.
2. Every chapter starts on a right-hand page, and the pages are numbered from 1 with no gaps.
3. The book is never called settled while another worker's report, or my edit, is still unread.
4. Every word that I wrote is in the book, once and in order.
5. The workers always finish, even if a reference keeps flipping or one of them is killed.
6. A chapter is only laid out again if something that it assumed has changed.
7. A run that fails or is killed leaves a whole book, old or new, and never touches my chapters.

## Other rules that a user would notice
- Page 1 is a right-hand page. Every chapter, even an empty or last one, takes whole sheets, and a
  blank page still has its number.
- Numbering doesn't restart after the front matter: page iv is followed by page 5. Roman numbers
  above 3,999 are printed in digits.
- A label goes with the word that it touches, or else the next word of its paragraph or heading, or
  else the last. One that's alone in a paragraph goes with the chapter's next word, or else its last.
- A label's name is made of any script's letters, accents, vowel signs and digits, and `-`, `_` and
  `.`. It's matched exactly, so an accent has to be typed the same way each time.
- A label that's missing or repeated, an unknown `{mark}`, a control character or text that isn't
  UTF-8 is a mistake. Nothing is published, and the last book stays.
- Runs of spaces, tabs and line ends become one space. Lines are ragged right and never hyphenated,
  but a word that's wider than the page is cut. A label in such a word stays with the character before
  it, or else the first. A single character that's wider than the page overruns its line.
- Unicode spaces and zero-width characters aren't words, so no label goes with them alone. They're
  only printed as part of a word that can be seen, and a line that has nothing else counts as blank.
  A direction mark that stands alone is kept, and goes with a word as a label does.
- A heading stays with the first line of text below it, and any headings between them, if they fit
  on one page. Otherwise it's at least kept whole with its underline, if that fits.
- Any narrowing counts toward reserving room, even one from a number that only wandered while the book
  was settling. Each reservation is printed. After any edit, a chapter's counts start again the next
  time that it's laid out.
- A chapter is a path below the book's folder, outside layout/, and is listed once.
- A chapter is edited if its bytes differ, whatever its modification time.
- A book that comes out the same isn't written again.
- A worker that's suspended keeps its locks, so the others wait until it's resumed or killed.
- `build` uses no more workers than there are chapters. If a helper dies, it says so and carries on.
