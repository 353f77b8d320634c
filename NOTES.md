# Notes

## Open questions
- Should book.json be held to the same rule as a chapter, so that its link may not leave the book's
  folder even to come back? The program may not look outside, so it can't always tell such a link from
  one that stays out. It takes a link to come back if it ends like the path of a file in the book, as
  `../book/print.json` does, and that leaves two rare cases:
  - A link to a second link outside, which leads back to a file of another name, is refused.
  - A link to `../other/print.json`, in a book that has its own print.json, is refused with the
    runtime's advice on package.stet above the one line. So is a chapter's absolute link to another
    folder of the book's name, if the book has a file where that link would lead.

## Rules that must always hold
1. Every page reference in the published book names the page where its target really falls.
2. Every chapter starts on a right-hand page, and the pages are numbered from 1 with no gaps.
3. The book is never called settled while another worker's report, or my edit, is still unread.
4. Every word that I wrote is in the book, once and in order.
5. The workers always finish, even if a reference keeps flipping or one of them is killed.
6. A chapter is only laid out again if something that it assumed has changed.
7. A run that fails or is killed leaves a whole book, old or new, and never touches my chapters.
8. The published index lists a page under a term exactly when a mark or span of that term really
   falls on that page.
9. Wherever the index is, the workers finish, every page reference stays right, and the book is never
   called settled with a stale index.
10. A mark takes no room: the text is set just as if a label stood there.
11. In the published book, each `{where:NAME}` prints the first of these that applies: `this page` if
    its label is on the page that the words are printed on, `opposite` if it's on the facing page,
    `overleaf` if it's on the back of this right-hand page, or else `page 12` or `page iv`.
12. Every term and subterm in the index has something that a reader can see.

## Other rules that a user would notice
- Page 1 is a right-hand page. Every chapter, even an empty or last one, takes whole sheets, and a
  blank page still has its number.
- Numbering doesn't restart after the front matter: page iv is followed by page 5. Roman numbers
  above 3,999 are printed in digits.
- A label goes with the word that it touches, or else the next word of its paragraph or heading, or
  else the last. One that's alone in a paragraph goes with the chapter's next word, or else its last.
- A label's name is made of any script's letters, accents, vowel signs and digits, and `-`, `_` and
  `.`. It's matched exactly, so an accent has to be typed the same way each time.
- A label that's missing or repeated, an unknown `{mark}`, a control character or text that isn't
  UTF-8 is a mistake. Nothing is published, and the last book stays. The message for an unknown mark
  names all those that there are.
- A chapter's lines end in LF or CR LF. A lone CR or a form feed counts as a space.
- Runs of spaces, tabs and line ends become one space. Lines are ragged right and never hyphenated,
  but a word that's wider than the page is cut. A label in such a word stays with the character before
  it, or else the first. A single character that's wider than the page overruns its line.
- Unicode spaces and zero-width characters aren't words, so no label goes with them alone. They're
  only printed as part of a word that can be seen, and a line that has nothing else counts as blank.
  A direction mark that stands alone is kept, and goes with a word as a label does.
- A heading stays with the first line of text below it, and any headings between them, if they fit
  on one page. Otherwise it's at least kept whole with its underline, if that fits.
- Any narrowing counts toward reserving room, even one from a number that only wandered while the book
  was settling. Each reservation is printed. After any edit, a chapter's counts start again the next
  time that it's laid out. A heading's underline runs under any room that's reserved in it.
- A chapter is a path below the book's folder, outside layout/, and is listed once.
- A chapter or book.json may be a symbolic link, but not one that leads out of the book's folder, and a
  chapter can't be reached through such a linked folder. That's refused with exit code 2, and one line
  that names the file.
- A chapter is edited if its bytes differ, whatever its modification time.
- A book that comes out the same isn't written again.
- `build` uses no more workers than there are chapters. If a helper dies, it says so and carries on.

### `{where:NAME}`
- An even page faces the next one, whatever their chapters or numerals, so iv faces 5. Page 1 faces
  nothing. From a left-hand page, the page before is named by its number.
- Its words are never split across lines, and are part of any word that they touch.
- Each one takes just the room of its own words, whatever others to the same label print. If it keeps
  flipping, as when its words push it on to a page where it needs shorter ones, it alone gets reserved
  room, as a page number does.
- A book of like entries or like chapters that point to their neighbors settles in time that's about
  in proportion to its length. That mustn't make ordinary books slower, or give them more reserved room.
- It may stand wherever `{page:NAME}` may, and has the same mistakes. A missing label is reported once
  for each chapter and kind of reference, as `{page:NAME}` or `{where:NAME}`.

### The index
- A mark goes with a word exactly as a label does. A span marks the pages of its `from` and its `to`,
  which are in one chapter, and all between. Different terms' spans may overlap.
- A term or subterm may hold spaces and punctuation. Outer spaces and tabs are dropped, inner runs
  become one space, and the rest is matched exactly.
- A term or subterm is empty if it has nothing but Unicode spaces, zero-width characters, direction
  marks and others that show nothing, such as a soft hyphen, a Hangul filler or Braille's blank.
- These are mistakes, reported with chapter and line: an empty term or subterm, a second `!`, a `{` in
  a term, a mark that isn't closed on its line, a `to` with no open `from`, a `from` that's already
  open or never closed, and `{index}` sharing its line with anything but spaces.
- `{index}` may be in any chapter, and more than once. Spacing, headings and labels treat it as a
  paragraph of its own. With no marks it prints `(no entries)`.
- An entry has its pages in order and once each. Two or more in a row become a range, but no range
  joins front matter to main pages.
- Subterms follow their term, indented two spaces. A term with no pages of its own prints bare, and
  stays with its first subterm as a heading does with its text.
- Terms, and each term's subterms, are sorted character by character in Unicode order, ignoring case
  and accents. Ties go by the exact text. Arabic vowel signs are ignored, as accents are, but those of
  Indic scripts aren't. `ø` and `ß` are letters of their own, which come after `z`.
- Long entries wrap at spaces, with further lines indented four. A word that's too wide starts a new
  line and is cut, with its comma. Page numbers never are: such a range breaks after its hyphen.
- An edit that changes the entries updates the index in the same run. One that changes no entry is no
  reason to lay the index out again.
- If the index's length keeps flipping, it keeps its greatest length, with blank lines after the last
  entry, and the run says so. That's the third time that it shrinks after growing, counted afresh after
  any edit. The length includes any lines that a bare term leaves empty at the foot of a page.
- `index` prints the same lines that `{index}` does, without page feet or reserved room, even if no
  chapter has `{index}`. What `work` would print goes to standard error.
