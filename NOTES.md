# Notes

## Rules that must always hold
Each holds wherever in the book the index is.

1. Every page reference in the published book names the page where its target really falls.
2. Every chapter starts on a right-hand page, and the pages are numbered from 1 with no gaps.
3. The book is never called settled while another worker's report, or my edit, is still unread, or
   while its index is stale.
4. Every word that I wrote is in the book, once and in order.
5. The workers always finish, even if a reference or an index keeps flipping, or one of them is killed.
6. A chapter is only laid out again if something that it assumed has changed. So an edit that changes
   no entry is no reason to lay the index out again.
7. A run that fails or is killed leaves a whole book, old or new, and never touches my chapters.
8. The published index lists a page under a term exactly when a mark or span of that term really
   falls on that page.
9. An index mark takes no room: the text is set just as if a label stood there.
10. In the published book, each `{where:NAME}` prints the first of these that applies: `this page` if
    its label is on the page that the words are printed on, `opposite` if it's on the facing page,
    `overleaf` if it's on the back of this right-hand page, or else `page 12` or `page iv`.
11. Every term and subterm in the index has something that a reader can see.

## Other rules that a user would notice
### Files and runs
- A chapter is a path below the book's folder, outside layout/, and is listed once.
- A chapter or book.json may be a symbolic link. One that leads out of the book's folder, or a chapter
  in a linked folder that does, is refused with exit code 2, and one line that names the file.
- A chapter is edited if its bytes differ, whatever its modification time.
- A book that comes out the same isn't written again.
- `build` uses no more workers than there are chapters. If a helper dies, it says so and carries on.
- A book of like entries or like chapters that point to their neighbors with `{where:NAME}` settles in
  time that's about in proportion to its length.

### Pages and lines
- Page 1 is a right-hand page. Every chapter, even an empty or last one, takes whole sheets, and a
  blank page still has its number.
- Numbering doesn't restart after the front matter: page iv is followed by page 5. Roman numbers
  above 3,999 are printed in digits.
- A chapter's lines end in LF or CR LF. A lone CR or a form feed counts as a space.
- Runs of spaces, tabs and line ends become one space. Lines are ragged right and never hyphenated,
  but a word that's wider than the page is cut. A single character that's wider overruns its line.
- A heading stays with the first line of text below it, and any headings between them, if they fit
  on one page. Otherwise it's at least kept whole with its underline, if that fits.

### Labels and references
- A label goes with the word that it touches, or else the next word of its paragraph or heading, or
  else the last. One that's alone in a paragraph goes with the chapter's next word, or else its last.
  In a word that's cut, it stays with the character before it, or else the first.
- A label's name is made of any script's letters, accents, vowel signs and digits, and `-`, `_` and
  `.`. It's matched exactly, so an accent has to be typed the same way each time.
- A `{where:NAME}` may stand wherever `{page:NAME}` may. Its words are never split across lines, and
  are part of any word that they touch.
- An even page faces the next one, whatever their chapters or numerals, so iv faces 5. Page 1 faces
  nothing. From a left-hand page, the page before is named by its number.

### The index
- A term or subterm may hold spaces and punctuation. Outer spaces and tabs are dropped, inner runs
  become one space, and the rest is matched exactly. Different terms' spans may overlap.
- `{index}` may be in any chapter, and more than once. Spacing, headings and labels treat it as a
  paragraph of its own. With no marks it prints `(no entries)`.
- An entry has its pages in order and once each. Two or more in a row become a range, but no range
  joins front matter to main pages.
- Subterms follow their term, indented two spaces. A term with no pages of its own prints bare, and
  stays with its first subterm as a heading does with its text.
- Terms, and each term's subterms, are sorted character by character in Unicode order, ignoring case
  and accents. Ties go by the exact text. Arabic vowel signs are ignored, as accents are, but those of
  Indic scripts aren't. `ø` and `ß` are letters of their own, which come after `z`.
- Long entries wrap at spaces, with further lines indented four. A word that's too wide starts a new
  line and is cut, with its comma. Page numbers never are: such a range breaks after its hyphen.
- `index` prints the same lines that `{index}` does, without page feet or reserved room, even if no
  chapter has `{index}`. What `work` would print goes to standard error.

### Reserved room
- A reference takes just the room of what it prints, until it has narrowed twice. From then on it
  keeps its widest width, and the spare room is left at the end of the line, or underlined in a heading.
  Each `{where:NAME}` is counted alone, whatever others to the same label print.
- An index keeps its greatest length from the third time that it shrinks after growing. That includes
  any lines that a bare term leaves empty at the foot of a page. The blank lines go after the last entry,
  or above the last line if a mark on the index's last word would still flip.
- After any edit, a chapter's counts start afresh the next time that it's laid out.

### What can't be seen
- In the text, Unicode spaces and zero-width characters aren't words, so no label goes with them
  alone. They're only printed as part of a word, and a line that has nothing else counts as blank.
  A direction mark that stands alone is kept, and goes with a word as a label does.
- A term or subterm that has only those is empty. So is one that adds only others that show nothing,
  such as a soft hyphen, a Hangul filler or Braille's blank. In the text, though, any of those that
  takes a column is a word.

### Mistakes
After a mistake nothing is published, and the last book stays. These are mistakes:
- A label that's repeated or missing. A missing one is reported once for each chapter and kind of
  reference, as `{page:NAME}` or `{where:NAME}`.
- A control character, text that isn't UTF-8, a bad name, or an unknown `{tag}`. The message for that
  names all the tags that there are.
- An empty term or subterm, a second `!`, a `{` in a term, an index mark that isn't closed on its line,
  a `to` with no open `from`, a `from` that's already open or never closed, and `{index}` sharing its
  line with anything but spaces. Each is reported with its chapter and line.
