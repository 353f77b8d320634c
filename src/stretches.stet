// Sets a few pages from the middle of a chapter, without setting the rest.
part of typeset

// The top of a page. Setting begins with that word of that block, and leaves out the `rows_above`,
// which are on earlier pages.
pub type Bookmark { block: Size = 0, word: Size = 0, rows_above: Size = 0, indexes_above: Size = 0 }

pub fn Bookmark.first_page() -> Bookmark { Bookmark {} }

// Some pages in a row, and the top of each.
pub data Stretch { pages: List<Page> = [], tops: List<Bookmark> = [], ends_chapter: Bool }

// Where the last pages of an excerpt break can depend on the text that was left out.
const unsure_pages = 2

// Returns about `page_count` pages from `top` on, just as `set_pages` would set them. Only the
// underline of a heading that began above them may differ, in its length.
pub fn set_stretch(
  blocks: [Block],
  format: Format,
  first_page: Int,
  inserts: Inserts,
  indexes: [List<IndexLine>],
  top: Bookmark,
  page_count: Size,
) -> Stretch {
  row_count = top.rows_above + (page_count + unsure_pages) * format.lines
  (excerpt, ends_chapter) = excerpt_of(blocks, top, row_count, format.width, inserts)
  var rows = rows_of(excerpt, format.width, inserts, indexes[top.indexes_above..])
  bookmarks = bookmarks_of(rows, blocks, top)
  bodies = break_into_pages(rows.split_off(top.rows_above), format.lines)

  var stretch = Stretch { ends_chapter }, rows_above = top.rows_above
  for offset, body in bodies {
    if not ends_chapter and offset + unsure_pages >= bodies.size { break }
    folio = Folio { number: first_page + offset, numerals: format.numerals }
    stretch.pages.push(Page { folio, items: fill_page(body, format.lines) })
    stretch.tops.push(bookmarks[rows_above])
    rows_above += body.count(row => not row.is_gap())
  }

  stretch
}

// Returns enough of the text from `top` on to fill that many rows, and whether that's all of it.
fn excerpt_of(
  blocks: [Block],
  top: Bookmark,
  row_count: Int,
  width: Columns,
  inserts: Inserts,
) -> (List<Block>, Bool) {
  from blocks

  // Each word counts the space after it, so each row counts one more column.
  var excerpt = List<Block>(), columns_left = row_count * (width + 1)
  for i, block in blocks[top.block..] {
    words = block.words[if i == 0 { top.word } else { 0 }..]
    var count = 0
    while count < words.size and columns_left > 0 {
      columns_left -= lines.width_of_word(words[count], inserts) + 1
      count += 1
    }

    if count > 0 {
      excerpt.push(Block { style: block.style, words: copy words[..count] })
    }

    if count < words.size { return (excerpt, false) }
    columns_left -= width + 1  // This is the gap below the block.
  }

  (excerpt, true)
}

// Returns a bookmark for each row that isn't a gap. The rows begin at `top`'s word.
fn bookmarks_of(rows: [Row], blocks: [Block], top: Bookmark) -> List<Bookmark> {
  var bookmarks = List<Bookmark>(), next = Bookmark { ..top, rows_above: 0 }, first_word = top.word
  for row in rows {
    if row.is_gap() {
      index_count = if blocks[next.block].style is :index { 1 } else { 0 }
      next = Bookmark { block: next.block + 1, indexes_above: next.indexes_above + index_count }
      first_word = 0
      continue
    }

    if row.word is some(word) and first_word + word > next.word {
      next = Bookmark { ..next, word: first_word + word, rows_above: 0 }
    }

    bookmarks.push(next)
    next.rows_above += 1
  }

  bookmarks
}
