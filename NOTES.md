# Notes

## Open questions
- **May two runs give different books?** The spec doesn't say. Some books can settle in more than
  one way, and which one is reached can depend on the workers' timing and on earlier runs. Every one
  of them keeps the rules below, so any is accepted.
- **Is an author's edit "a relevant update"?** It's taken to be, like another worker's report.
  Editors take no lock, so an edit that's saved after the book was written may be left to the next run.

## Rules that must always hold
1. Every page reference in the published book names the page where its target really falls.
2. Every chapter starts on a right-hand page, and the pages are numbered from 1 with no gaps.
3. The book is never called settled while another worker's report, or my edit, is still unread.
4. Every word that I wrote is in the book, once and in order.
5. The workers always finish, even if a reference keeps flipping or one of them is killed.
6. A chapter is only laid out again if something that it assumed has changed.
7. A run that fails or is killed leaves a whole book, old or new, and never touches my chapters.
