import ./lines { Insert }
import ./slots { Slot }

// A {where:NAME} comes after that many letters, and points to the label of an entry that's nearby.
data Entry { letter_count: LetterCount, step: Step, before: Separator }
type LetterCount = Int where 1 <= it <= 35
type Step = Int where -4 <= it <= 4

table Separator | source: Str {
  space         | " "
  paragraph     | "\n\n"
  heading       | "\n## H\n"
}

// The chapter's pages all have four digits, so a label that's far ahead needs no good guess.
test "fitting by stretches leaves nothing for another setting to change" (pattern: List<Entry>) {
  count = 60
  if pattern.is_empty() { return }
  entries = List.filled_by(count, i => {
    Entry { letter_count, step, before } = pattern[i % pattern.size]
    cited = (i + step).floor_mod(count)
    "{before.source}\{label:{i}}{"w".repeat(letter_count)} \{where:{cited}}"
  })

  text = entries.join("")
  blocks = markup.parse(text)
  var inserts = Map<Citation, Insert>()
  for piece in blocks.flat_map(block => block.words.flat_map(word => word)) {
    if piece is :reference(citation) { inserts[citation] = Insert { folio: none, slot: Slot {} } }
  }

  format = Format { width: 20, lines: each(4, 6), numerals: :arabic }
  first = typeset.set_pages(blocks, format, 1001, inserts)
  fit_by_stretches(edit inserts, blocks, format, [], first)
  set = typeset.set_pages(blocks, format, 1001, inserts)
  expect fit_to_pages(edit inserts, set, book.folios_of_labels(set)) is none
}
