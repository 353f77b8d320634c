// Breaks a block's words into lines.
import unicode
import ./markup { Piece, Word }
import ./pages { Columns, Item, Reference }

// What a reference prints, and how many columns of its line it takes. Any that it doesn't fill are
// left at the end of the line.
pub data Insert { reference: Reference, width: Int }

// There is one for each label that the text refers to.
pub type Inserts = Map<Text, Insert>

pub data Line { items: List<Item> = [], width: Int = 0 }

type Breaker { width: Columns, finished: List<Line> = [], line: Line = Line {} }

pub fn break_into_lines(words: [Word], width: Columns, inserts: Inserts) -> List<Line> {
  var breaker = Breaker { width }
  for word in words {
    word_width = word.sum(piece => width_of(piece, inserts))
    if not breaker.line.items.is_empty() {
      if breaker.has_room(1 + word_width) {
        breaker.line.add_text(" ", 1)
      } else {
        breaker.end_line()
      }
    }

    if word_width <= width {
      for piece in word { breaker.line.add(piece, inserts) }
    } else {
      breaker.add_long_word(word, inserts)
    }
  }

  breaker.end_line()
  breaker.finished
}

fn Breaker.has_room(self, columns: Int) -> Bool { @line.width + columns <= @width }
fn Breaker.end_line(edit self) { @finished.push(replace(edit @line, Line {})) }

// A word that's wider than the page is cut between two characters, but never inside a page number.
fn Breaker.add_long_word(edit self, word: Word, inserts: Inserts) {
  for piece in word {
    if piece is :text(text) {
      for character in unicode.graphemes(text) { @add_wrapping(:text(character), inserts) }
    } else {
      @add_wrapping(piece, inserts)
    }
  }
}

// One character can be wider than the page. Cutting next to it mustn't leave its label behind.
fn Breaker.add_wrapping(edit self, piece: Piece, inserts: Inserts) {
  width = width_of(piece, inserts)
  if width > 0 and @line.width > 0 and not @has_room(width) { @end_line() }
  @line.add(piece, inserts)
}

fn Line.add(edit self, piece: Piece, inserts: Inserts) {
  match piece {
    :text(text) => @add_text(text, unicode.display_width(text))
    :label(name) => @items.push(:label(name))
    :reference(name) => {
      insert = insert_for(name, inserts)
      @items.push(:reference(insert.reference))
      @width += insert.width
    }
  }
}

fn Line.add_text(edit self, text: Str, width: Int) {
  if edit @items.last() is some(:text(run)) { run.add(text) } else { @items.push(:text(text)) }
  @width += width
}

fn width_of(piece: Piece, inserts: Inserts) -> Int {
  match piece {
    :text(text) => unicode.display_width(text)
    :label(_) => 0
    :reference(name) => insert_for(name, inserts).width
  }
}

fn insert_for(label: Str, inserts: Inserts) -> read Insert {
  inserts.get(label) else panic("every reference has an insert")
}
