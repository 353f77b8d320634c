# Notes

## Open questions
- **May two runs give different books?** The spec doesn't say. Some books can settle in more than
  one way, and which one is reached can depend on the workers' timing and on earlier runs. Every one
  of them keeps the rules below, so any is accepted.
- **Is an author's edit "a relevant update"?** It's taken to be, like another worker's report.
  Editors take no lock, so an edit that's saved after the book was written may be left to the next run.
- **Which side does a label mark in text without spaces,** such as Chinese? A paragraph there is one
  long word, so the label stays with the character before it. If a page ends just there,
  `{label:x}洪水` names the page before 洪水. It could go with the character after it instead.
- **Should a number that only wandered get reserved room?** In long front matter it can, and it's
  reported as having "kept flipping". Waiting for a true cycle would avoid that, but take more rounds.
- **Should a stalled worker hold up the others?** It does, so that its update can't go unread. The
  alternative is to give up with an error after a time limit.
- **May several users work on one book?** Only the user who made layout/'s locks may open them, so
  another has to delete layout/ first. The locks could be opened to all who may write there.

## Rules that must always hold
1. Every page reference in the published book names the page where its target really falls.
2. Every chapter starts on a right-hand page, and the pages are numbered from 1 with no gaps.
3. The book is never called settled while another worker's report, or my edit, is still unread.
4. Every word that I wrote is in the book, once and in order.
5. The workers always finish, even if a reference keeps flipping or one of them is killed.
6. A chapter is only laid out again if something that it assumed has changed.
7. A run that fails or is killed leaves a whole book, old or new, and never touches my chapters.

## Other rules that a user would notice
- Page 1 is a right-hand page. Every chapter, even an empty or last one, takes whole sheets, and a
  blank page still has its number.
- Numbering doesn't restart after the front matter: page iv is followed by page 5. Roman numbers
  above 3,999 are printed in digits.
- A label goes with the word that it touches, or else the next word of its paragraph or heading, or
  else the last. One that's alone in a paragraph goes with the chapter's next word, or else its last.
- A label's name is made of any script's letters, accents, vowel signs and digits, and `-`, `_` and
  `.`. It's matched exactly, so an accent has to be typed the same way each time.
- A label that's missing or repeated, an unknown `{mark}`, a control character or text that isn't
  UTF-8 is a mistake. Nothing is published, and the last book stays.
- A chapter's lines end in LF or CR LF. A lone CR or a form feed counts as a space.
- Runs of spaces, tabs and line ends become one space. Lines are ragged right and never hyphenated,
  but a word that's wider than the page is cut. A label in such a word stays with the character before
  it, or else the first. A single character that's wider than the page overruns its line.
- Unicode spaces and zero-width characters aren't words, so no label goes with them alone. They're
  only printed as part of a word that can be seen, and a line that has nothing else counts as blank.
  A direction mark that stands alone is kept, and goes with a word as a label does.
- A heading stays with the first line of text below it, and any headings between them, if they fit
  on one page. Otherwise it's at least kept whole with its underline, if that fits.
- Any narrowing counts toward reserving room, even one from a number that only wandered while the book
  was settling. Each reservation is printed. After any edit, a chapter's counts start again the next
  time that it's laid out. A heading's underline runs under any room that's reserved in it.
- A chapter is a path below the book's folder, outside layout/, and is listed once. It may be a link,
  but not one that leads out of that folder.
- A chapter is edited if its bytes differ, whatever its modification time.
- A book that comes out the same isn't written again.
- A worker that's suspended, or whose output is waiting for a reader such as `less`, keeps its locks.
  The others wait until it goes on or is killed.
- `build` uses no more workers than there are chapters. If a helper dies, it says so and carries on.
