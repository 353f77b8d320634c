// For claims: what a text says, leaving out how it's spaced, broken into lines and underlined, and
// what its index lists.
// Setting a chapter must keep its ink, so that nothing is lost, repeated or moved.
import ./citations { Citation }
import ./markup { Block, Piece, Word }
import ./pages { Item, Page }
import ./terms { IndexMark }

pub spec type Ink = byte(u8) | label(Text) | reference(Citation) | index_mark(IndexMark) | index

pub spec fn of_text(text: [u8]) -> [Ink] {
  text.flat_map(byte => if byte == ' ' { [] } else { [Ink.byte(byte)] })
}

pub spec fn of_piece(piece: Piece) -> [Ink] {
  match piece {
    :text(text) => of_text(text)
    :label(name) => [Ink.label(name)]
    :reference(citation) => [Ink.reference(citation)]
    :index_mark(mark) => [Ink.index_mark(mark)]
    :index => [Ink.index]
  }
}

pub spec fn of_word(word: [Piece]) -> [Ink] { word.flat_map(piece => of_piece(piece)) }
pub spec fn of_words(words: [Word]) -> [Ink] { words.flat_map(word => of_word(word)) }
pub spec fn of_blocks(blocks: [Block]) -> [Ink] { blocks.flat_map(block => of_words(block.words)) }

pub spec fn of_item(item: Item) -> [Ink] {
  match item {
    :text(text) => of_text(text)
    :label(name) => [Ink.label(name)]
    :reference(reference) => [Ink.reference(reference.citation)]
    :index_mark(mark) => [Ink.index_mark(mark)]
    :index => [Ink.index]
    :underline(_) | :entry(_) | :line_end => []
  }
}

pub spec fn of_items(items: [Item]) -> [Ink] { items.flat_map(item => of_item(item)) }
pub spec fn of_pages(set: [Page]) -> [Ink] { set.flat_map(page => of_items(page.items)) }

// The ink as an author writes it, without the spaces in index terms.
pub spec fn spelled(bits: [Ink]) -> [u8] { bits.flat_map(bit => spaceless(written(bit))) }

pub spec fn spaceless(text: [u8]) -> [u8] { text.filter(byte => byte != ' ') }

spec fn written(bit: Ink) -> [u8] {
  match bit {
    :byte(byte) => if byte == '{' { [byte, byte] } else { [byte] }
    :label(name) => "\{label:".bytes + name.bytes + "}".bytes
    :reference(it) if it.is_where() => "\{where:".bytes + it.label.bytes + "}".bytes
    :reference(it) => "\{page:".bytes + it.label.bytes + "}".bytes
    :index_mark(it) => "\{".bytes + it.kind.keyword.bytes + ":".bytes + it.written.bytes + "}".bytes
    :index => "\{index}".bytes
  }
}

// `run` is somewhere in `whole`, in one piece.
pub spec fn has_run(whole: [Ink], run: [Ink]) -> Bool {
  opaque

  any at in 0..=whole.size - run.size { whole[at..at + run.size] == run }
}

pub spec fn has_word(items: [Item], word: [Piece]) -> Bool {
  has_run(of_items(items), of_word(word))
}

pub proof fn ends_with_run(before: [Ink], run: [Ink]) { claim has_run(before + run, run) }

pub proof fn keeps_run(whole: [Ink], after: [Ink], run: [Ink]) {
  about has_run(whole + after, run)
  claim if has_run(whole, run) { has_run(whole + after, run) }
}

pub proof fn has_inner_run(whole: [Ink], outer: [Ink], inner: [Ink]) {
  claim if has_run(whole, outer) and has_run(outer, inner) { has_run(whole, inner) }

  prove every i in 0..=whole.size - outer.size {
    every j in 0..=outer.size - inner.size {
      if whole[i..i + outer.size] == outer and outer[j..j + inner.size] == inner {
        has_run(whole, inner)
      }
    }
  } by {
    run_is_at(whole, inner, i + j)
  }
}

proof fn run_is_at(whole: [Ink], run: [Ink], at: Int) {
  claim if 0 <= at <= whole.size - run.size and whole[at..at + run.size] == run {
    has_run(whole, run)
  }
}
