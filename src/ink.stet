// For claims: what a text says, leaving out how it's spaced, broken into lines and underlined, and
// what its index lists.
// Setting a chapter must keep its ink, so that nothing is lost, repeated or moved.
import ./citations { Citation }
import ./markup { Block, Piece, Word }
import ./pages { Item, Page }
import ./terms { IndexMark }

pub spec type Mark = byte(u8) | label(Text) | reference(Citation) | index_mark(IndexMark) | index

pub spec fn of_text(text: [u8]) -> [Mark] {
  text.flat_map(byte => if byte == ' ' { [] } else { [Mark.byte(byte)] })
}

pub spec fn of_piece(piece: Piece) -> [Mark] {
  match piece {
    :text(text) => of_text(text)
    :label(name) => [Mark.label(name)]
    :reference(citation) => [Mark.reference(citation)]
    :mark(mark) => [Mark.index_mark(mark)]
    :index => [Mark.index]
  }
}

pub spec fn of_word(word: [Piece]) -> [Mark] { word.flat_map(piece => of_piece(piece)) }
pub spec fn of_words(words: [Word]) -> [Mark] { words.flat_map(word => of_word(word)) }
pub spec fn of_blocks(blocks: [Block]) -> [Mark] { blocks.flat_map(block => of_words(block.words)) }

pub spec fn of_item(item: Item) -> [Mark] {
  match item {
    :text(text) => of_text(text)
    :label(name) => [Mark.label(name)]
    :reference(reference) => [Mark.reference(reference.citation)]
    :mark(mark) => [Mark.index_mark(mark)]
    :index => [Mark.index]
    :underline(_) | :entry(_) | :line_end => []
  }
}

pub spec fn of_items(items: [Item]) -> [Mark] { items.flat_map(item => of_item(item)) }
pub spec fn of_pages(set: [Page]) -> [Mark] { set.flat_map(page => of_items(page.items)) }

// The marks as an author writes them, without the spaces in index terms.
pub spec fn spelled(marks: [Mark]) -> [u8] { marks.flat_map(mark => spaceless(written(mark))) }

pub spec fn spaceless(text: [u8]) -> [u8] { text.filter(byte => byte != ' ') }

spec fn written(mark: Mark) -> [u8] {
  match mark {
    :byte(byte) => if byte == '{' { [byte, byte] } else { [byte] }
    :label(name) => "\{label:".bytes + name.bytes + "}".bytes
    :reference(it) if it.is_where() => "\{where:".bytes + it.label.bytes + "}".bytes
    :reference(it) => "\{page:".bytes + it.label.bytes + "}".bytes
    :index_mark(it) => "\{".bytes + it.kind.keyword.bytes + ":".bytes + it.written.bytes + "}".bytes
    :index => "\{index}".bytes
  }
}

// `run` is somewhere in `marks`, in one piece.
pub spec fn has_run(marks: [Mark], run: [Mark]) -> Bool {
  opaque

  any at in 0..=marks.size - run.size { marks[at..at + run.size] == run }
}

pub spec fn has_word(items: [Item], word: [Piece]) -> Bool {
  has_run(of_items(items), of_word(word))
}

pub proof fn ends_with_run(before: [Mark], run: [Mark]) { claim has_run(before + run, run) }

pub proof fn keeps_run(marks: [Mark], after: [Mark], run: [Mark]) {
  about has_run(marks + after, run)
  claim if has_run(marks, run) { has_run(marks + after, run) }
}

pub proof fn has_inner_run(marks: [Mark], outer: [Mark], inner: [Mark]) {
  claim if has_run(marks, outer) and has_run(outer, inner) { has_run(marks, inner) }

  prove every i in 0..=marks.size - outer.size {
    every j in 0..=outer.size - inner.size {
      if marks[i..i + outer.size] == outer and outer[j..j + inner.size] == inner {
        has_run(marks, inner)
      }
    }
  } by {
    run_is_at(marks, inner, i + j)
  }
}

proof fn run_is_at(marks: [Mark], run: [Mark], at: Int) {
  claim if 0 <= at <= marks.size - run.size and marks[at..at + run.size] == run {
    has_run(marks, run)
  }
}
