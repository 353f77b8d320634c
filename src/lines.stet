// Breaks a block's words into lines.
import unicode
import ./citations { Citation }
import ./folios { Folio }
import ./ink { Ink }
import ./markup { Piece, Word }
import ./pages { Columns, Item, Reference }
import ./slots { Slot }

// What a reference prints, and how many columns of its line it takes. Any that it doesn't fill are
// left at the end of the line.
pub data Insert { folio: Folio?, slot: Slot }

// There is one for each of the text's citations.
pub type Inserts = Map<Citation, Insert>

// It begins with, or in the middle of, the word at position `word` in its block.
pub data Line { items: List<Item> = [], width: Int = 0, word: Size = 0 }

type Breaker { width: Columns, finished: List<Line> = [], line: Line = Line {}, word: Size = 0 }

pub spec fn ink_of(broken: [Line]) -> [Ink] { broken.flat_map(line => ink.of_items(line.items)) }

spec fn ink_so_far(breaker: Breaker) -> [Ink] {
  ink_of(breaker.finished) + ink.of_items(breaker.line.items)
}

// The word is no wider than the page.
pub spec fn fits(word: [Piece], width: Int, inserts: Inserts) -> Bool {
  word.sum(piece => match piece {
    :text(text) => unicode.display_width(text)
    :label(_) | :index_mark(_) | :index => 0
    :reference(citation) => inserts.get(citation)?.slot.width else 0
  }) <= width
}

spec fn has_whole(broken: [Line], word: [Piece]) -> Bool {
  any line in broken { ink.has_word(line.items, word) }
}

spec fn has_set_whole(breaker: Breaker, word: [Piece]) -> Bool {
  has_whole(breaker.finished, word) or ink.has_word(breaker.line.items, word)
}

spec fn keeps_whole_words(before: Breaker, after: Breaker) -> Bool {
  every word: Word {
    if has_set_whole(before, word) { has_set_whole(after, word) }
  }
}

// Each reference has an insert, and prints its folio.
pub spec fn prints_inserts(items: [Item], inserts: Inserts) -> Bool {
  every item in items {
    if item is :reference(reference) {
      inserts.get(reference.citation) is some(insert) and insert.folio == reference.folio
    }
  }
}

spec fn has_printed(breaker: Breaker, inserts: Inserts) -> Bool {
  prints_inserts(breaker.line.items, inserts)
    and every line in breaker.finished { prints_inserts(line.items, inserts) }
}

pub fn break_into_lines(words: [Word], width: Columns, inserts: Inserts) -> List<Line> {
  // Every character, label and reference is on the lines, once and in order.
  claim ink_of(result) == ink.of_words(words)

  // A word that fits is all on one line, with its labels.
  claim every word in words {
    if fits(word, width, inserts) { has_whole(result, word) }
  }

  claim every line in result { prints_inserts(line.items, inserts) }

  var breaker = Breaker { width }
  for i, word in words {
    invariant ink_so_far(breaker) == ink.of_words(words[..i])
    invariant has_printed(breaker, inserts)
    invariant every done in words[..i] {
      if fits(done, width, inserts) { has_set_whole(breaker, done) }
    }

    breaker.word = i
    word_width = width_of_word(word, inserts)
    prove fits(word, width, inserts) == (word_width <= width)
    if not breaker.line.items.is_empty() {
      if breaker.has_room(1 + word_width) {
        breaker.line.add_text(" ", 1)
      } else {
        breaker.end_line()
      }
    }

    if word_width <= width {
      breaker.line.add_word(word, inserts)
    } else {
      breaker.add_long_word(word, inserts)
    }
  }

  breaker.end_line()
  breaker.finished
}

fn Breaker.has_room(self, columns: Int) -> Bool { @line.width + columns <= @width }

fn Breaker.end_line(edit self) {
  claim ink_so_far(self) == ink_so_far(old self)
  claim keeps_whole_words(old self, self)

  @finished.push(replace(edit @line, Line { word: @word }))
}

// A word that's wider than the page is cut between two characters, but never inside a reference.
fn Breaker.add_long_word(edit self, word: Word, inserts: Inserts) {
  claim ink_so_far(self) == ink_so_far(old self) + ink.of_word(word)
  claim keeps_whole_words(old self, self)
  claim if has_printed(old self, inserts) { has_printed(self, inserts) }

  for piece in word {
    if piece is :text(text) {
      @add_characters(text, inserts)
    } else {
      @add_wrapping(piece, inserts)
    }
  }
}

fn Breaker.add_characters(edit self, text: Str, inserts: Inserts) {
  claim ink_so_far(self) == ink_so_far(old self) + ink.of_text(text)
  claim keeps_whole_words(old self, self)
  claim if has_printed(old self, inserts) { has_printed(self, inserts) }

  var characters = unicode.graphemes(text)
  while not characters.rest.is_empty() {
    invariant ink_so_far(self) + ink.of_text(characters.rest)
      == ink_so_far(old self) + ink.of_text(text)

    character = characters.next() else panic("text that isn't empty has a first character")
    @add_wrapping(:text(character), inserts)
  }
}

// One character can be wider than the page. Cutting next to it mustn't leave its label behind.
fn Breaker.add_wrapping(edit self, piece: Piece, inserts: Inserts) {
  claim ink_so_far(self) == ink_so_far(old self) + ink.of_piece(piece)
  claim keeps_whole_words(old self, self)
  claim if has_printed(old self, inserts) { has_printed(self, inserts) }

  width = width_of(piece, inserts)
  if width > 0 and @line.width > 0 and not @has_room(width) { @end_line() }
  @line.add(piece, inserts)
}

fn Line.add_word(edit self, word: Word, inserts: Inserts) {
  claim ink.of_items(@items) == ink.of_items(old @items) + ink.of_word(word)
  claim ink.has_word(@items, word)
  claim if prints_inserts(old @items, inserts) { prints_inserts(@items, inserts) }

  for piece in word { @add(piece, inserts) }
  proof ink.ends_with_run(ink.of_items(old @items), ink.of_word(word))
}

fn Line.add(edit self, piece: Piece, inserts: Inserts) {
  claim ink.of_items(@items) == ink.of_items(old @items) + ink.of_piece(piece)
  claim if prints_inserts(old @items, inserts) { prints_inserts(@items, inserts) }

  match piece {
    :text(text) => @add_text(text, unicode.display_width(text))
    :label(name) => @items.push(:label(name))
    :index_mark(mark) => @items.push(:index_mark(mark))
    :index => @items.push(:index)
    :reference(citation) => {
      insert = insert_for(citation, inserts)
      @items.push(:reference(Reference { citation, folio: insert.folio }))
      @width += insert.slot.width
    }
  }
}

fn Line.add_text(edit self, text: Str, width: Int) {
  claim ink.of_items(@items) == ink.of_items(old @items) + ink.of_text(text)

  if edit @items.last() is some(:text(run)) { run.add(text) } else { @items.push(:text(text)) }
  @width += width
}

pub fn width_of_word(word: Word, inserts: Inserts) -> Int {
  word.sum(piece => width_of(piece, inserts))
}

fn width_of(piece: Piece, inserts: Inserts) -> Int {
  match piece {
    :text(text) => unicode.display_width(text)
    :label(_) | :index_mark(_) | :index => 0
    :reference(citation) => insert_for(citation, inserts).slot.width
  }
}

fn insert_for(citation: Citation, inserts: Inserts) -> read Insert {
  inserts.get(citation) else panic("every reference has an insert")
}
