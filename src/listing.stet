// Spells out the index's entries, and breaks them into lines.
import unicode
import ./folios { Folio }
import ./indexing { Entry, Run }
import ./pages { Columns }

const subterm_indent = 2
const further_indent = 4

// A bare term's lines are kept with its first subterm.
pub data IndexLine { text: Text, keeps_with_next: Bool = false }

// A blank line only takes up room that's reserved.
pub fn IndexLine.is_spare(self) -> Bool { @text.is_empty() }

// The parts of a word, between which it may be cut if no line has room for all of it.
type Parts = List<Text>

pub fn lines_of(entries: [Entry], width: Columns) -> List<IndexLine> {
  claim not result.is_empty()

  if entries.is_empty() { return [IndexLine { text: "(no entries)" }] }

  var listed = List<IndexLine>()
  for i, entry in entries {
    Entry { term, runs } = entry
    if term.sub is not none and (i == 0 or entries[i - 1].term.main != term.main) {
      for text in wrap(words_of(term.main, []), 0, width) {
        listed.push(IndexLine { text, keeps_with_next: true })
      }
    }

    indent = if term.sub is none { 0 } else { subterm_indent }
    for text in wrap(words_of(term.sub else term.main, runs), indent, width) {
      listed.push(IndexLine { text })
    }
  }

  listed
}

fn words_of(name: Str, runs: [Run]) -> List<Parts> {
  spelled = if runs.is_empty() { Text(name) } else { "{name}," }
  var words = spelled.words().map(word => unicode.graphemes(word).map(part => Text(part)))
  for i, run in runs {
    comma = if i + 1 < runs.size { "," } else { "" }
    first = Folio { number: run.first, numerals: run.numerals }.text()
    last = Folio { number: run.last, numerals: run.numerals }.text()
    words.push(
      if run.first == run.last { ["{last}{comma}"] } else { ["{first}-", "{last}{comma}"] }
    )
  }

  words
}

fn wrap(words: [Parts], first_indent: Size, width: Columns) -> List<Text> {
  claim not result.is_empty()

  var wrapper = Wrapper { indent: first_indent }
  for i, word in words {
    if i > 0 {
      needed = 1 + word.sum(part => unicode.display_width(part))
      if wrapper.has_room(needed, width) { wrapper.add(" ", 1) } else { wrapper.end_line() }
    }

    for part in word {
      columns = unicode.display_width(part)
      if columns > 0 and wrapper.used > 0 and not wrapper.has_room(columns, width) {
        wrapper.end_line()
      }

      wrapper.add(part, columns)
    }
  }

  wrapper.end_line()
  wrapper.finished
}

// `line` and the columns that it has `used` leave out its indent.
type Wrapper { finished: List<Text> = [], indent: Size, line: Text = "", used: Int = 0 }

fn Wrapper.has_room(self, columns: Int, width: Columns) -> Bool {
  @indent + @used + columns <= width
}

fn Wrapper.add(edit self, text: Str, columns: Int) {
  @line.add(text)
  @used += columns
}

fn Wrapper.end_line(edit self) {
  @finished.push(" ".repeat(@indent) + replace(edit @line, ""))
  @indent = further_indent
  @used = 0
}
