// For claims: what a text says, leaving out how it's spaced, broken into lines and underlined.
// Setting a chapter must keep its ink, so that nothing is lost, repeated or moved.
import ./markup { Block, Piece, Word }
import ./pages { Item, Page }

pub spec type Mark = byte(u8) | label(Text) | reference(Text)

pub spec fn of_text(text: [u8]) -> [Mark] {
  text.flat_map(byte => if byte == ' ' { [] } else { [Mark.byte(byte)] })
}

pub spec fn of_piece(piece: Piece) -> [Mark] {
  match piece {
    :text(text) => of_text(text)
    :label(name) => [Mark.label(name)]
    :reference(name) => [Mark.reference(name)]
  }
}

pub spec fn of_word(word: [Piece]) -> [Mark] { word.flat_map(piece => of_piece(piece)) }
pub spec fn of_words(words: [Word]) -> [Mark] { words.flat_map(word => of_word(word)) }
pub spec fn of_blocks(blocks: [Block]) -> [Mark] { blocks.flat_map(block => of_words(block.words)) }

pub spec fn of_item(item: Item) -> [Mark] {
  match item {
    :text(text) => of_text(text)
    :label(name) => [Mark.label(name)]
    :reference(reference) => [Mark.reference(reference.label)]
    :underline(_) | :line_end => []
  }
}

pub spec fn of_items(items: [Item]) -> [Mark] { items.flat_map(item => of_item(item)) }
pub spec fn of_pages(set: [Page]) -> [Mark] { set.flat_map(page => of_items(page.items)) }
